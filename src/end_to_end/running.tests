// The command itself: its options, its input and signals.
import unix { SignalKind }
import server/scenarios {
  CommandResult, run_command, set_disk_fault, start_command, wait, write_file,
}
import ./harness { at_depot, expect_run, say, says_after, usual, with_appraiser }

const new_journal = "journal: journal wasn't in data, so a new empty one was created there\n"

const example_config: [u8] = embed "../../example/depot.json"

test "README.md's example runs as shown" with scenarios {
  at_depot(() => {
    write_file("depot.json", example_config)
    expect_run(["scan B1 books", "scan R1 jewellery", "seal 1", "delivered 1", "return B1"], """
      B1 -> cage 1 (high-street)
      R1 -> side shelf
      cage 1 (high-street) is sealed, with 1 item
      * cage 1 (high-street) is sealed, with 1 item
          B1  books
      cage 1 (high-street) is delivered, with 1 item
      B1 -> cage 2 (riverside)
      """)

    Exec.register("appraise", says_after(20s, "75.00\n"))
    expect run_command(with_appraiser).stdout + say("scan R1") == """
      * R1 is on the side shelf, valued at 75.00
      * fetch R1 from the side shelf, and scan it
      * fetch R1 from the side shelf, and scan it
      R1 -> auction

      """
  })
}

test "scans can be piped in, with any line endings" with scenarios {
  at_depot(() => {
    expect run_command(usual, input: "scan a books\r\n\nscan b books")
      == CommandResult { stdout: "A -> cage 1 (north)\nB -> cage 2 (south)\n", stderr: new_journal }
  })
}

test "a signal stops it, without acting on a half-typed line" with scenarios {
  at_depot(() => {
    sorter = start_command(usual)
    sorter.type_text("scan a books")
    wait(1s)
    (signal, exit_code) = each((SignalKind.term, 143), (SignalKind.int, 130), (SignalKind.hup, 129))
    sorter.signal(signal)
    expect sorter.wait_for_exit(1s) == exit_code
    expect sorter.stdout() == "" and sorter.stderr() == ""
  })
}

test "a signal lets a scan that's being saved get its answer" with scenarios {
  at_depot(() => {
    sorter = start_command(usual)
    wait(500ms)
    set_disk_fault(:slow(1s))
    sorter.type_text("scan a books\n")
    wait(100ms)
    expect sorter.stdout() == ""
    sorter.signal(each(SignalKind.term, SignalKind.int, SignalKind.hup))
    expect sorter.wait_for_exit(5s) is not none and sorter.stdout() == "A -> cage 1 (north)\n"
  })
}

test "a bad option is refused" with scenarios {
  at_depot(() => {
    expect run_command(each("--data data", "{usual} --appraisal-timeout 0s")).exit_code == 2
  })
}

test "a mistake in the config is named" with scenarios {
  at_depot(() => {
    // A ConfigFile can't misspell a field.
    write_file(
      "depot.json",
      `{ "shops": { "north": { "space": 10 } }, "categories": { "books": {} }, "chance": 2 }`,
    )
    refused = run_command(usual)
    expect refused.exit_code == 2 and refused.stderr.contains("chance")
  })
}

test "help lists all that can be said" with scenarios {
  at_depot(() => {
    expect_run(["help"], """
      scan TAG CATEGORY           find a place for a donation
      scan TAG CATEGORY valuable  set it aside for the appraiser
      scan TAG                    find a place for an item from the side or holding shelf
      return TAG                  find a place for an item that a shop didn't sell
      pull TAG                    take an item out of an open cage
      value TAG PRICE             say what an item on the side shelf is worth
      sold TAG                    say that a shop has sold an item
      writeoff TAG                say that an item is lost or broken
      where TAG                   show where an item is
      seal CAGE                   seal a cage now
      loaded CAGE                 say that a sealed cage is on a van
      delivered CAGE              say that a cage has reached its shop
      divert CAGE SHOP            send a sealed or loaded cage to another shop
      list CAGE                   print a cage's list
      recall SHOP                 call back all that's due from a shop
      check RECALL                print what's still on a recall
      keep TAG                    let a shop keep a recalled item
      close RECALL                say that all that's still on a recall is missing
      status                      show the shops, the cages, the recalls and the shelves
      """)
  })
}

// These tests run the real main on a simulated machine.
import unix { SignalKind }
import server/scenarios {
  CommandResult, becomes_true, move_clock, power_loss, run_command, set_disk_fault, start_command,
  wait, write_file,
}
import ./samples { Category, ConfigFile, books, coats, usual_config }
import ./end_to_end/harness { at_depot, expect_answer, expect_run, set_config, usual }

const new_journal = "journal: journal wasn't in data, so a new empty one was created there\n"

test "scans can be piped in, with any line endings" with scenarios {
  at_depot(() => {
    expect run_command(usual, input: "scan a books\r\n\nscan b books")
      == CommandResult { stdout: "A -> cage 1 (north)\nB -> cage 2 (south)\n", stderr: new_journal }
  })
}

test "an overdue cage is sealed in the middle of a half-typed line" with scenarios {
  at_depot(() => {
    sorter = start_command(usual)
    expect_answer(sorter, "scan a books", "A -> cage 1 (north)")
    sorter.type_text("scan b")
    wait(299s)
    expect not sorter.stdout().contains("sealed")
    expect becomes_true(
      2s,
      () => sorter.stdout().ends_with("* cage 1 (north) is sealed, with 1 item\n    A  books\n"),
    )
    expect_answer(sorter, "2 books", "B2 -> cage 2 (south)")
  })
}

test "a signal stops it, without acting on a half-typed line" with scenarios {
  at_depot(() => {
    sorter = start_command(usual)
    sorter.type_text("scan a books")
    wait(1s)
    (signal, exit_code) = each((SignalKind.term, 143), (SignalKind.int, 130), (SignalKind.hup, 129))
    sorter.signal(signal)
    expect sorter.wait_for_exit(1s) == exit_code
    expect sorter.stdout() == "" and sorter.stderr() == ""
  })
}

test "a signal lets a scan that's being saved get its answer" with scenarios {
  at_depot(() => {
    sorter = start_command(usual)
    wait(500ms)
    set_disk_fault(:slow(1s))
    sorter.type_text("scan a books\n")
    wait(100ms)
    expect sorter.stdout() == ""
    sorter.signal(each(SignalKind.term, SignalKind.int, SignalKind.hup))
    expect sorter.wait_for_exit(5s) is not none and sorter.stdout() == "A -> cage 1 (north)\n"
  })
}

test "a bad option is refused" with scenarios {
  at_depot(() => {
    expect run_command(each("--data data", "{usual} --appraisal-timeout 0s")).exit_code == 2
  })
}

test "a mistake in the config is named" with scenarios {
  at_depot(() => {
    // A ConfigFile can't misspell a field.
    write_file(
      "depot.json",
      `{ "shops": { "north": { "space": 10 } }, "categories": { "books": {} }, "chance": 2 }`,
    )
    refused = run_command(usual)
    expect refused.exit_code == 2 and refused.stderr.contains("chance")
  })
}

test "a restart remembers everything, and prints the lists that are waiting for a van"
    with scenarios {
  at_depot(() => {
    _ = run_command(usual, input: "scan a coats\nscan b books\nseal 1\nseal 2\ndelivered 2\nsold b")
    expect run_command(usual, input: "delivered 1\nwriteoff a\nscan c books").stdout == """
      * cage 1 (north) is sealed, with 1 item
          A  coats
      cage 1 (north) is delivered, with 1 item
      A was written off
      C -> cage 3 (south)

      """
  })
}

test "a cage's wait runs on across a restart" with scenarios {
  at_depot(() => {
    _ = run_command(usual, input: "scan a books")
    move_clock(4m)
    expect run_command(usual).stdout == ""
    move_clock(1m)
    expect run_command(usual).stdout == "* cage 1 (north) is sealed, with 1 item\n    A  books\n"
  })
}

test "a sale counts for the config's recent_days, and a restart doesn't renew it" with scenarios {
  days = each(3, 28, 40)
  (age, shop) = each((days - 1, "south"), (days, "north"))
  at_depot(() => {
    set_config(ConfigFile { ..usual_config, recent_days: days })
    _ = run_command(usual, input: "scan a books\nscan b books\nseal 2\ndelivered 2\nsold b\npull a")
    move_clock(age * 24h)
    expect run_command(usual, input: "scan a").stdout.ends_with(" ({shop})\n")
  })
}

test "whatever fails, a return is saved whole, or else neither saved nor answered" with scenarios {
  at_depot(() => {
    _ = run_command(usual, input: "scan a books\nscan b coats\nscan c coats\nseal 1\ndelivered 1")
    told = simulate(() => run_command(usual, input: "return a\n")).stdout
    found = run_command(usual, input: "where a").stdout
    if told == "" and found == "A is on sale at north\n" { return }
    expect found == """
      * cage 2 (south) is sealed, with 2 items
          A  books
          B  coats
      A is in cage 2 (south), which is sealed; unsold at north

      """
  })
}

const fetch_r = "* fetch R from the side shelf, and scan it\n"

fn unknown(tag: Str) -> Text { "! not done: {tag} has never been scanned with a category\n" }

test "whatever fails, no answer is forgotten, even one that the next run gave" with scenarios {
  lines = ["scan a books", "scan r rings", "value r 9"]
  answers = [
    "A -> cage 1 (north)\n",
    "R -> side shelf\n",
    "R is on the side shelf, valued at 9.00\n{fetch_r}",
  ]

  // What `where` says after each number of those lines.
  in_cage = "A is in cage 1 (north), which is open\n"
  states = [
    "{unknown("A")}{unknown("R")}",
    "{in_cage}{unknown("R")}",
    "{in_cage}R is on the side shelf, waiting to be valued\n",
    "{fetch_r}{in_cage}R is on the side shelf, valued at 9.00\n",
  ]

  at_depot(() => {
    told = simulate(() => {
      sorter = start_command(usual)
      for line in lines {
        wait(100ms)
        sorter.type_text("{line}\n")
      }

      sorter.close_input()
      _ = sorter.wait_for_exit(2m)
      sorter.stdout()
    })

    answered = [0, 1, 2, 3].first_where(count => told == answers[..count].join(""))
      else panic("it said {told}")
    found = run_command(usual, input: "where a\nwhere r\n").stdout
    expect states[answered..].has(found)
    power_loss()
    expect run_command(usual, input: "where a\nwhere r\n").stdout == found
  })
}

test "a scan that can't be saved gets no destination" with scenarios {
  at_depot(() => {
    sorter = start_command(usual)
    expect_answer(sorter, "scan a books", "A -> cage 1 (north)")
    set_disk_fault(:error)
    sorter.type_text("scan b books\n")
    expect sorter.wait_for_exit(1m) == 1 and sorter.stdout() == "A -> cage 1 (north)\n"
  })
}

test "a second worker can't use the same journal" with scenarios {
  at_depot(() => {
    sorter = start_command(usual)
    expect_answer(sorter, "scan a books", "A -> cage 1 (north)")
    expect run_command(usual, input: "scan b coats").exit_code == 1
    expect_answer(sorter, "scan b books", "B -> cage 2 (south)")
  })
}

const north_renamed = ConfigFile {
  ..usual_config,
  shops: [("northern", 10), ("south", 10), ("west", 4)],
}

test "a shop can't leave the config while its goods are on their way or on sale" with scenarios {
  journey = each("seal 1", "seal 1\nloaded 1", "seal 1\ndelivered 1")
  at_depot(() => {
    _ = run_command(usual, input: "scan a books\n{journey}")
    set_config(north_renamed)
    expect run_command(usual).exit_code == 2
  })
}

test "a shop that has goods can be closed, but not renamed" with scenarios {
  at_depot(() => {
    _ = run_command(usual, input: "scan a books")
    set_config(north_renamed)
    expect run_command(usual) == CommandResult {
      exit_code: 2,
      stderr: "sorter: north still has goods, so the config has to list it\n",
    }

    set_config(ConfigFile { ..usual_config, shops: [("north", 0), ("south", 0), ("west", 4)] })
    expect run_command(usual, input: "scan b coats\nscan c coats").stdout
      == "B -> cage 2 (west)\nC -> holding shelf\n"
  })
}

fn furniture_shops(north: Int, south: Int, sofa: Int) -> ConfigFile {
  ConfigFile {
    shops: [("north", north), ("south", south)],
    categories: [Category { name: "sofas", size: sofa }, Category { name: "pianos", size: 55 }],
  }
}

const sofa_to_north = "scan s1 sofas\nseal 1\ndelivered 1\n"

test "a held sofa is called for and scanned at its corrected size" with scenarios {
  at_depot(() => {
    set_config(furniture_shops(north: 12, south: 10, sofa: 3))
    _ = run_command(usual, input: "{sofa_to_north}scan s2 sofas\npull s2\n")
    sofa = each(11, 30)
    set_config(furniture_shops(north: 12, south: 10, sofa: sofa))
    expect run_command(usual, input: "scan s2\nstatus\n").stdout == """
      S2 -> holding shelf
      north: {sofa} of 12 space taken
      south: 0 of 10 space taken
      cage 2 (south) is open, with 0 items
      side shelf: 0 items
      holding shelf: 1 item

      """
  })
}

test "scans alone can't overfill a shop after a size is raised" with scenarios {
  at_depot(() => {
    set_config(furniture_shops(north: 40, south: 0, sofa: 3))
    _ = run_command(usual, input: sofa_to_north)
    set_config(furniture_shops(north: 40, south: 0, sofa: 30))
    expect run_command(usual, input: "scan s2 sofas\n").stdout == "S2 -> holding shelf\n"
  })
}

test "a returned sofa is recycled if it's too big for the other shop, but a new piano is held"
    with scenarios {
  at_depot(() => {
    set_config(furniture_shops(north: 50, south: 10, sofa: 30))
    input = "scan p1 pianos\n{sofa_to_north}return s1\nwhere s1\nscan p1\n"
    expect run_command(usual, input: input).stdout == """
      P1 -> holding shelf
      S1 -> cage 1 (north)
      cage 1 (north) is sealed, with 1 item
      * cage 1 (north) is sealed, with 1 item
          S1  sofas
      cage 1 (north) is delivered, with 1 item
      S1 -> recycling
      S1 went to recycling; unsold at north
      P1 -> holding shelf

      """
  })
}

test "a closed shop is waited for, until it reopens too small" with scenarios {
  at_depot(() => {
    set_config(furniture_shops(north: 50, south: 0, sofa: 30))
    expect run_command(usual, input: "{sofa_to_north}return s1\nscan s1\n").stdout
      .ends_with("S1 -> holding shelf\nS1 -> holding shelf\n")
    set_config(furniture_shops(north: 50, south: 29, sofa: 30))
    expect run_command(usual, input: "where s1\nscan s1\n").stdout == """
      * fetch S1 from the holding shelf, and scan it
      S1 is on the holding shelf; unsold at north
      S1 -> recycling

      """
  })
}

test "a shop is too small by the size that the config now gives" with scenarios {
  at_depot(() => {
    set_config(furniture_shops(north: 12, south: 10, sofa: 3))
    _ = run_command(usual, input: "{sofa_to_north}scan s2 sofas\npull s2\n")
    set_config(furniture_shops(north: 12, south: 10, sofa: 11))
    expect run_command(usual, input: "scan s2\nreturn s1\n").stdout == """
      S2 -> holding shelf
      S1 -> recycling
      * fetch S2 from the holding shelf, and scan it

      """
  })
}

test "a cage is sealed when it's full or the next item doesn't fit, but not by a cut to cage_size"
    with scenarios {
  at_depot(() => {
    set_config(ConfigFile {
      shops: [("north", 10), ("south", 10)],
      categories: [books, coats(3)],
      cage_size: 4,
    })

    expect_run(
      [
        "scan B1 books", "scan B2 books", "seal 2", "delivered 2", "sold B2", "scan B3 books",
        "scan B4 books", "scan C1 coats", "scan C2 coats", "pull B1",
      ],
      """
        B1 -> cage 1 (north)
        B2 -> cage 2 (south)
        cage 2 (south) is sealed, with 1 item
        * cage 2 (south) is sealed, with 1 item
            B2  books
        cage 2 (south) is delivered, with 1 item
        B2 was sold
        B3 -> cage 3 (south)
        B4 -> cage 3 (south)
        C1 -> cage 1 (north)
        * cage 1 (north) is sealed, with 2 items
            B1  books
            C1  coats
        C2 -> cage 4 (south)
        * cage 3 (south) is sealed, with 2 items
            B3  books
            B4  books
        ! not done: B1 is in cage 1 (north), which is sealed
        """,
    )

    set_config(ConfigFile {
      shops: [("north", 10), ("south", 10)],
      categories: [books, coats(3)],
      cage_size: 3,
    })

    expect_run(["list 4", "delivered 3", "loaded 3", "status"], """
      * cage 1 (north) is sealed, with 2 items
          B1  books
          C1  coats
      * cage 3 (south) is sealed, with 2 items
          B3  books
          B4  books
      cage 4 (south) is open, with 1 item
          C2  coats
      cage 3 (south) is delivered, with 2 items
      ! not done: cage 3 (south) is delivered, with 2 items
      north: 4 of 10 space taken
      south: 5 of 10 space taken
      cage 1 (north) is sealed, with 2 items
      cage 4 (south) is open, with 1 item
      side shelf: 0 items
      holding shelf: 0 items
      """)

    set_config(ConfigFile { shops: [("north", 10)], categories: [books, coats(3)], cage_size: 3 })
    refused = run_command(usual, input: "status\n")
    expect refused.exit_code == 2 and refused.stdout == "" and refused.stderr.contains("south")
  })
}

test "help lists all that can be said" with scenarios {
  at_depot(() => {
    expect_run(["help"], """
      scan TAG CATEGORY           find a place for a donation
      scan TAG CATEGORY valuable  set it aside for the appraiser
      scan TAG                    find a place for an item from the side or holding shelf
      return TAG                  find a place for an item that a shop didn't sell
      pull TAG                    take an item out of an open cage
      value TAG PRICE             say what an item on the side shelf is worth
      sold TAG                    say that a shop has sold an item
      writeoff TAG                say that an item is lost or broken
      where TAG                   show where an item is
      seal CAGE                   seal a cage now
      loaded CAGE                 say that a sealed cage is on a van
      delivered CAGE              say that a cage has reached its shop
      divert CAGE SHOP            send a sealed or loaded cage to another shop
      list CAGE                   print a cage's list
      recall SHOP                 call back all that's due from a shop
      check RECALL                print what's still on a recall
      keep TAG                    let a shop keep a recalled item
      close RECALL                say that all that's still on a recall is missing
      status                      show the shops, the cages, the recalls and the shelves
      """)
  })
}

// When a cage is sealed.
import server/scenarios { becomes_true, move_clock, run_command, start_command, wait }
import /src/samples { ConfigFile, books, coats }
import ./harness { at_depot, expect_answer, expect_run, set_config, usual }

test "a cage is sealed when it's full or the next item doesn't fit, but not by a cut to cage_size"
    with scenarios {
  at_depot(() => {
    set_config(ConfigFile {
      shops: [("north", 10), ("south", 10)],
      categories: [books, coats(3)],
      cage_size: 4,
    })

    expect_run(
      [
        "scan B1 books", "scan B2 books", "seal 2", "delivered 2", "sold B2", "scan B3 books",
        "scan B4 books", "scan C1 coats", "scan C2 coats", "pull B1",
      ],
      """
        B1 -> cage 1 (north)
        B2 -> cage 2 (south)
        cage 2 (south) is sealed, with 1 item
        * cage 2 (south) is sealed, with 1 item
            B2  books
        cage 2 (south) is delivered, with 1 item
        B2 was sold
        B3 -> cage 3 (south)
        B4 -> cage 3 (south)
        C1 -> cage 1 (north)
        * cage 1 (north) is sealed, with 2 items
            B1  books
            C1  coats
        C2 -> cage 4 (south)
        * cage 3 (south) is sealed, with 2 items
            B3  books
            B4  books
        ! not done: B1 is in cage 1 (north), which is sealed
        """,
    )

    set_config(ConfigFile {
      shops: [("north", 10), ("south", 10)],
      categories: [books, coats(3)],
      cage_size: 3,
    })

    expect_run(["list 4", "delivered 3", "loaded 3", "status"], """
      * cage 1 (north) is sealed, with 2 items
          B1  books
          C1  coats
      * cage 3 (south) is sealed, with 2 items
          B3  books
          B4  books
      cage 4 (south) is open, with 1 item
          C2  coats
      cage 3 (south) is delivered, with 2 items
      ! not done: cage 3 (south) is delivered, with 2 items
      north: 4 of 10 space taken
      south: 5 of 10 space taken
      cage 1 (north) is sealed, with 2 items
      cage 4 (south) is open, with 1 item
      side shelf: 0 items
      holding shelf: 0 items
      """)

    set_config(ConfigFile { shops: [("north", 10)], categories: [books, coats(3)], cage_size: 3 })
    refused = run_command(usual, input: "status\n")
    expect refused.exit_code == 2 and refused.stdout == "" and refused.stderr.contains("south")
  })
}

test "an overdue cage is sealed in the middle of a half-typed line" with scenarios {
  at_depot(() => {
    sorter = start_command(usual)
    expect_answer(sorter, "scan a books", "A -> cage 1 (north)")
    sorter.type_text("scan b")
    wait(299s)
    expect not sorter.stdout().contains("sealed")
    expect becomes_true(
      2s,
      () => sorter.stdout().ends_with("* cage 1 (north) is sealed, with 1 item\n    A  books\n"),
    )
    expect_answer(sorter, "2 books", "B2 -> cage 2 (south)")
  })
}

test "a cage's wait runs on across a restart" with scenarios {
  at_depot(() => {
    _ = run_command(usual, input: "scan a books")
    move_clock(4m)
    expect run_command(usual).stdout == ""
    move_clock(1m)
    expect run_command(usual).stdout == "* cage 1 (north) is sealed, with 1 item\n    A  books\n"
  })
}

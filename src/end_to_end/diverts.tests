// Sending a cage to another shop.
import server/scenarios { run_command }
import /src/samples { ConfigFile, books, coats }
import ./harness { at_depot, expect_run, say, set_config, usual }

test "a diverted cage is the new shop's in every way, even after a restart" with scenarios {
  at_depot(() => {
    set_config(ConfigFile { shops: [("north", 20), ("south", 0)], categories: [books, coats(2)] })
    expect_run(
      [
        "scan B1 books", "scan A1 coats", "divert 9 west", "divert 1 west", "divert 1 south",
        "seal 1", "divert 1 north", "divert 1 south", "status",
      ],
      """
        B1 -> cage 1 (north)
        A1 -> cage 1 (north)
        ! not done: there is no cage 9
        ! not done: west isn't a shop; try north, south
        ! not done: cage 1 (north) is open, with 2 items
        cage 1 (north) is sealed, with 2 items
        * cage 1 (north) is sealed, with 2 items
            A1  coats
            B1  books
        ! not done: cage 1 (north) is sealed, with 2 items
        ! not done: south has no room for cage 1
        north: 3 of 20 space taken
        south: 0 of 0 space taken
        cage 1 (north) is sealed, with 2 items
        side shelf: 0 items
        holding shelf: 0 items
        """,
    )

    set_config(ConfigFile { shops: [("north", 0), ("south", 10)], categories: [books, coats(2)] })
    expect_run(["scan B2 books", "divert 1 SOUTH", "where A1", "scan B3 books", "status"], """
      * cage 1 (north) is sealed, with 2 items
          A1  coats
          B1  books
      B2 -> cage 2 (south)
      cage 1 (south) is sealed, with 2 items
          A1  coats
          B1  books
      A1 is in cage 1 (south), which is sealed
      B3 -> cage 2 (south)
      north: 0 of 0 space taken
      south: 5 of 10 space taken
      cage 1 (south) is sealed, with 2 items
      cage 2 (south) is open, with 2 items
      side shelf: 0 items
      holding shelf: 0 items
      """)

    set_config(ConfigFile {
      shops: [("north", 20), ("south", 10)],
      categories: [books, coats(2)],
      shelf_days: 0,
    })

    expect_run(
      [
        "delivered 1", "divert 1 north", "where B1", "recall north", "recall south", "sold A1",
        "return B1", "status",
      ],
      """
        * cage 1 (south) is sealed, with 2 items
            A1  coats
            B1  books
        cage 1 (south) is delivered, with 2 items
        ! not done: cage 1 (south) is delivered, with 2 items
        B1 is on sale at south
        ! not done: nothing is due back from north
        recall 1 (south) has 2 items to come back
            B1  books
            A1  coats
        A1 was sold
        B1 -> cage 3 (north)
        north: 1 of 20 space taken
        south: 2 of 10 space taken
        cage 2 (south) is open, with 2 items
        cage 3 (north) is open, with 1 item
        side shelf: 0 items
        holding shelf: 0 items
        """,
    )
  })
}

test "a cage on a van can be diverted once there's room, and diverted again" with scenarios {
  at_depot(() => {
    set_config(ConfigFile {
      shops: [("north", 6), ("south", 3), ("east", 3)],
      categories: [books, coats(2)],
    })

    expect_run(
      [
        "scan A1 coats", "scan A2 coats", "scan A3 coats", "scan B1 books", "seal 1", "loaded 1",
        "seal 2", "delivered 2", "divert 1 south", "sold A2", "divert 1 south", "where B1",
        "divert 1 east", "divert 1 north", "status",
      ],
      """
        A1 -> cage 1 (north)
        A2 -> cage 2 (south)
        A3 -> cage 3 (east)
        B1 -> cage 1 (north)
        cage 1 (north) is sealed, with 2 items
        * cage 1 (north) is sealed, with 2 items
            A1  coats
            B1  books
        cage 1 (north) is on a van, with 2 items
        cage 2 (south) is sealed, with 1 item
        * cage 2 (south) is sealed, with 1 item
            A2  coats
        cage 2 (south) is delivered, with 1 item
        ! not done: south has no room for cage 1
        A2 was sold
        cage 1 (south) is on a van, with 2 items
            A1  coats
            B1  books
        B1 is in cage 1 (south), which is on a van
        ! not done: east has no room for cage 1
        cage 1 (north) is on a van, with 2 items
            A1  coats
            B1  books
        north: 3 of 6 space taken
        south: 0 of 3 space taken
        east: 2 of 3 space taken
        cage 1 (north) is on a van, with 2 items
        cage 3 (east) is open, with 1 item
        side shelf: 0 items
        holding shelf: 0 items
        """,
    )
  })
}

test "a held item is called for when a divert frees its space" with scenarios {
  at_depot(() => {
    set_config(ConfigFile { shops: [("north", 6), ("south", 2)], categories: [books, coats(6)] })
    expect_run(["scan B1 books", "scan A1 coats", "seal 1", "divert 1 south"], """
      B1 -> cage 1 (north)
      A1 -> holding shelf
      cage 1 (north) is sealed, with 1 item
      * cage 1 (north) is sealed, with 1 item
          B1  books
      cage 1 (south) is sealed, with 1 item
          B1  books
      * fetch A1 from the holding shelf, and scan it
      """)
  })
}

test "diverted goods need room for today's size, but never for less than they were packed at"
    with scenarios {
  at_depot(() => {
    set_config(ConfigFile {
      shops: [("north", 4), ("south", 0), ("east", 0)],
      categories: [books, coats(2)],
    })

    expect_run(["scan A1 coats", "scan A2 coats", "seal 1"], """
      A1 -> cage 1 (north)
      A2 -> cage 1 (north)
      cage 1 (north) is sealed, with 2 items
      * cage 1 (north) is sealed, with 2 items
          A1  coats
          A2  coats
      """)

    set_config(ConfigFile {
      shops: [("north", 4), ("south", 5), ("east", 6)],
      categories: [books, coats(3)],
    })

    expect_run(["divert 1 south", "divert 1 east", "status"], """
      * cage 1 (north) is sealed, with 2 items
          A1  coats
          A2  coats
      ! not done: south has no room for cage 1
      cage 1 (east) is sealed, with 2 items
          A1  coats
          A2  coats
      north: 0 of 4 space taken
      south: 0 of 5 space taken
      east: 6 of 6 space taken
      cage 1 (east) is sealed, with 2 items
      side shelf: 0 items
      holding shelf: 0 items
      """)

    set_config(ConfigFile {
      shops: [("north", 4), ("south", 3), ("east", 6)],
      categories: [books, coats(1)],
    })

    expect_run(["divert 1 south", "divert 1 north", "status"], """
      * cage 1 (east) is sealed, with 2 items
          A1  coats
          A2  coats
      ! not done: south has no room for cage 1
      cage 1 (north) is sealed, with 2 items
          A1  coats
          A2  coats
      north: 4 of 4 space taken
      south: 0 of 3 space taken
      east: 0 of 6 space taken
      cage 1 (north) is sealed, with 2 items
      side shelf: 0 items
      holding shelf: 0 items
      """)
  })
}

test "goods that were packed too small count at their corrected size" with scenarios {
  at_depot(() => {
    set_config(ConfigFile { shops: [("north", 10), ("south", 0)], categories: [books, coats(3)] })
    _ = say("scan S1 coats\nseal 1\nscan S2 coats\nseal 2")
    set_config(ConfigFile { shops: [("north", 10), ("south", 40)], categories: [books, coats(30)] })
    expect_run(
      [
        "status", "divert 1 south", "divert 2 south", "scan S3 coats", "scan B1 books", "status",
        "delivered 1", "sold S1",
      ],
      """
        * cage 1 (north) is sealed, with 1 item
            S1  coats
        * cage 2 (north) is sealed, with 1 item
            S2  coats
        north: 60 of 10 space taken
        south: 0 of 40 space taken
        cage 1 (north) is sealed, with 1 item
        cage 2 (north) is sealed, with 1 item
        side shelf: 0 items
        holding shelf: 0 items
        cage 1 (south) is sealed, with 1 item
            S1  coats
        ! not done: south has no room for cage 2
        S3 -> holding shelf
        B1 -> cage 3 (south)
        north: 30 of 10 space taken
        south: 31 of 40 space taken
        cage 1 (south) is sealed, with 1 item
        cage 2 (north) is sealed, with 1 item
        cage 3 (south) is open, with 1 item
        side shelf: 0 items
        holding shelf: 1 item
        cage 1 (south) is delivered, with 1 item
        S1 was sold
        * fetch S3 from the holding shelf, and scan it
        """,
    )
  })
}

test "a cage isn't diverted to a shop that has tried one of its items" with scenarios {
  at_depot(() => {
    set_config(ConfigFile {
      shops: [("north", 9), ("south", 0), ("east", 0)],
      categories: [books, coats(2)],
    })

    _ = say("scan C books\nscan B books\nseal 1\ndelivered 1")
    set_config(ConfigFile {
      shops: [("north", 0), ("south", 9), ("east", 0)],
      categories: [books, coats(2)],
    })

    _ = say("scan A coats\nreturn C\nreturn B\nseal 2\nloaded 2")
    expect_run(["divert 2 north"], "! not done: north has no room for cage 2")

    set_config(ConfigFile {
      shops: [("north", 9), ("south", 0), ("east", 9)],
      categories: [books, coats(2)],
    })

    expect_run(["divert 2 north", "where A", "divert 2 east", "divert 2 north", "where B"], """
      ! not done: north has already tried B
      A is in cage 2 (south), which is on a van
      cage 2 (east) is on a van, with 3 items
          A  coats
          B  books
          C  books
      ! not done: north has already tried B
      B is in cage 2 (east), which is on a van; unsold at north
      """)
  })
}

// Cage 1 is on a van to north, with a coat that was packed at a size of 2.
fn load_coat() {
  set_config(ConfigFile { shops: [("north", 9), ("south", 0)], categories: [books, coats(2)] })
  _ = say("scan A coats\nseal 1\nloaded 1")
}

const diverted_coat = "cage 1 (south) is on a van, with 1 item\n    A  coats"

test "goods whose category has left the config need the room that they were packed at"
    with scenarios {
  (space, answer) = each((1, "! not done: south has no room for cage 1"), (2, diverted_coat))
  at_depot(() => {
    load_coat()
    set_config(ConfigFile { shops: [("north", 9), ("south", space)], categories: [books] })
    expect_run(["divert 1 south"], answer)
  })
}

test "a shop can leave the config once its cage is diverted, but the new one can't" with scenarios {
  at_depot(() => {
    load_coat()
    set_config(ConfigFile { shops: [("north", 0), ("south", 2)], categories: [books, coats(2)] })
    expect_run(["divert 1 south"], diverted_coat)
    set_config(ConfigFile { shops: [("north", 9)], categories: [books, coats(2)] })
    expect run_command(usual).exit_code == 2
    set_config(ConfigFile { shops: [("south", 2)], categories: [books, coats(2)] })
    expect_run(["list 1"], diverted_coat)
  })
}

test "whatever fails, a divert is saved whole, or else neither saved nor printed" with scenarios {
  at_depot(() => {
    load_coat()
    set_config(ConfigFile { shops: [("north", 9), ("south", 9)], categories: [books, coats(2)] })
    before = say("status")
    told = simulate(() => run_command(usual, input: "divert 1 south\n")).stdout
    if told == "" and say("status") == before { return }
    expect_run(["status"], """
      north: 0 of 9 space taken
      south: 2 of 9 space taken
      cage 1 (south) is on a van, with 1 item
      side shelf: 0 items
      holding shelf: 0 items
      """)
  })
}

test "help lists divert" with scenarios {
  at_depot(() => {
    set_config(ConfigFile { shops: [("north", 9)], categories: [books, coats(2)] })
    expect say("help").contains("\ndivert CAGE SHOP ")
  })
}

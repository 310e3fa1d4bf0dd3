// When goods are due back, and what becomes of those that are recalled.
import time
import server/scenarios { move_clock, run_command, start_command, wait, write_file }
import /src/samples { Category, ConfigFile, books, coats }
import ./harness { at_depot, expect_run, say, set_config, usual }

const one_shop = ConfigFile { shops: [("north", 20)], categories: [books] }
const two_shops = ConfigFile { shops: [("north", 20), ("south", 10)], categories: [books] }

// Sets the clock to a day of January 2027, in UTC. It's a second into the minute, since
// `move_clock` can land a millisecond early.
fn set_clock(day: Int, hour: Int, minute: Int = 0) {
  date = time.Date.of(2027, 1, day) else panic("it's in January")
  move_clock(date.start_of_day() + hour * 1h + minute * 1m + 1s - Clock.now())
}

test "delivered on the 1st with 14 days, an item is due from the 15th" with scenarios {
  (hour, minute) = each((0, 0), (23, 59))
  at_depot(() => {
    set_config(one_shop)
    set_clock(1, hour, minute)
    _ = say("scan a books\nseal 1\ndelivered 1")
    set_config(ConfigFile { ..one_shop, shelf_days: 14 })
    set_clock(14, 23, 59)
    expect say("status").starts_with("north: 1 of 20 space taken\n")
    set_clock(15, 0)
    expect say("status").starts_with("north: 1 of 20 space taken, 1 item due back\n")
  })
}

test "days in a cage or a van don't count" with scenarios {
  at_depot(() => {
    set_config(ConfigFile { ..one_shop, shelf_days: 1 })
    set_clock(1, 9)
    _ = say("scan a books\nseal 1\nloaded 1")
    set_clock(20, 9)
    expect not say("status\ndelivered 1\nstatus").contains("due back")
  })
}

test "nothing is due with no shelf_days, a huge one, or a delivery that's dated in the future"
    with scenarios {
  (days, today) = each((none, 31), (some(Int.max_value()), 31), (some(0), 9))
  at_depot(() => {
    set_config(ConfigFile { ..one_shop, shelf_days: days })
    set_clock(10, 9)
    _ = say("scan a books\nseal 1\ndelivered 1")
    set_clock(today, 9)
    expect say("status").starts_with("north: 1 of 20 space taken\n")
  })
}

test "a negative shelf_days is named as the mistake" with scenarios {
  at_depot(() => {
    set_config(ConfigFile { ..one_shop, shelf_days: -1 })
    refused = run_command(usual, input: "status\n")
    expect refused.exit_code == 2 and refused.stdout == "" and refused.stderr.contains("shelf_days")
  })
}

const toys = Category { name: "toys", shelf_days: 14 }
const mixed_goods = ConfigFile { ..two_shops, categories: [books, coats(2), toys] }

// Recall 1 has A1, B1 and B2, and recall 2 has B3. T1 is on sale at north too.
fn recall_twice() {
  set_config(ConfigFile { ..mixed_goods, shops: [("north", 20), ("south", 0)] })
  _ = say("scan B2 books\nscan A1 coats\nscan B1 books\nscan T1 toys\nseal 1\ndelivered 1")
  expect_run(["scan B3 books", "recall north", "recall west", "check 1"], """
    B3 -> cage 2 (north)
    ! not done: nothing is due back from north
    ! not done: west isn't a shop; try north, south
    ! not done: there is no recall 1
    """)

  set_config(ConfigFile { ..mixed_goods, shelf_days: 0 })
  expect_run(["status", "recall south", "recall NORTH", "recall north", "where B1"], """
    north: 6 of 20 space taken, 3 items due back
    south: 0 of 10 space taken
    cage 2 (north) is open, with 1 item
    side shelf: 0 items
    holding shelf: 0 items
    ! not done: nothing is due back from south
    recall 1 (north) has 3 items to come back
        B1  books
        B2  books
        A1  coats
    ! not done: nothing is due back from north
    B1 is on sale at north, on recall 1
    """)
  expect_run(["seal 2", "delivered 2", "recall north", "status"], """
    cage 2 (north) is sealed, with 1 item
    * cage 2 (north) is sealed, with 1 item
        B3  books
    cage 2 (north) is delivered, with 1 item
    recall 2 (north) has 1 item to come back
        B3  books
    north: 6 of 20 space taken
    south: 0 of 10 space taken
    recall 1 (north) has 3 items to come back
    recall 2 (north) has 1 item to come back
    side shelf: 0 items
    holding shelf: 0 items
    """)
}

test "a recall lists what's due, and keeps it through a restart and a longer shelf_days"
    with scenarios {
  at_depot(() => {
    recall_twice()
    set_config(ConfigFile { ..mixed_goods, shelf_days: each(none, some(14)) })
    expect_run(["return B1", "sold B3", "writeoff A1", "return T1", "check 1", "check 2"], """
      B1 -> cage 3 (south)
      B3 was sold
      A1 was written off
      T1 -> cage 3 (south)
      recall 1 (north) has 1 item to come back
          B2  books
      recall 2 (north) has 0 items to come back
      """)
  })
}

test "only a recall that has been made can be checked" with scenarios {
  number = each(Int.min_value(), 0, 3)
  at_depot(() => {
    recall_twice()
    expect_run(["check {number}"], "! not done: there is no recall {number}")
  })
}

test "whatever fails, a recall is saved whole, or else neither saved nor printed" with scenarios {
  at_depot(() => {
    set_config(ConfigFile { ..one_shop, shelf_days: 0 })
    _ = say("scan a books\nscan b books\nseal 1\ndelivered 1")
    told = simulate(() => run_command(usual, input: "recall north\n")).stdout
    found = say("check 1")
    if told == "" and found == "! not done: there is no recall 1\n" { return }
    expect found == "recall 1 (north) has 2 items to come back\n    A  books\n    B  books\n"
  })
}

const none_due = "! not done: nothing is due back from north"

// A is on recall 1, since the 15th. South can take it next.
fn recall_a() {
  set_config(ConfigFile { ..two_shops, shelf_days: 14 })
  set_clock(1, 9)
  _ = say("scan a books\nseal 1\ndelivered 1")
  set_clock(15, 9)
  expect_run(["recall north"], "recall 1 (north) has 1 item to come back\n    A  books")
}

test "a kept item uses no chance, and its days start on the day that it's kept" with scenarios {
  at_depot(() => {
    recall_a()
    set_clock(16, 23, 59)
    expect_run(["keep a", "keep a", "keep b", "check 1"], """
      A is on sale at north
      ! not done: A is on sale at north
      ! not done: B has never been scanned with a category
      recall 1 (north) has 0 items to come back
      """)
    set_clock(29, 23, 59)
    expect_run(["recall north"], none_due)
    set_clock(30, 0)
    expect_run(["recall north"], "recall 2 (north) has 1 item to come back\n    A  books")
  })
}

test "an item's days start afresh in its next shop, even if it was kept in the last"
    with scenarios {
  is_kept = each(false, true)
  at_depot(() => {
    recall_a()
    if is_kept { _ = say("keep a") }
    set_clock(17, 9)
    _ = say("return a\nseal 2\ndelivered 2")
    set_clock(30, 23, 59)
    expect_run(["recall south"], "! not done: nothing is due back from south")
    set_clock(31, 0)
    expect_run(["recall south", "where a"], """
      recall 2 (south) has 1 item to come back
          A  books
      A is on sale at south, on recall 2; unsold at north
      """)
  })
}

test "what never came back is missing, and goes to another shop when it turns up" with scenarios {
  at_depot(() => {
    recall_twice()
    set_config(ConfigFile { ..mixed_goods, shelf_days: 14 })
    expect_run(
      [
        "check 1", "return B1", "keep A1", "keep A1", "sold B3", "check 2", "close 2",
        "recall north", "close 1", "close 1", "where B2", "scan B2", "keep B2", "status",
      ],
      """
        recall 1 (north) has 3 items to come back
            B1  books
            B2  books
            A1  coats
        B1 -> cage 3 (south)
        A1 is on sale at north
        ! not done: A1 is on sale at north
        B3 was sold
        recall 2 (north) has 0 items to come back
        ! not done: recall 2 (north) has 0 items to come back
        ! not done: nothing is due back from north
        recall 1 (north) is closed, with 1 item missing
            B2  books
        ! not done: recall 1 (north) has 0 items to come back
        B2 is missing from north
        ! not done: B2 is missing from north
        ! not done: B2 is missing from north
        north: 3 of 20 space taken
        south: 1 of 10 space taken
        cage 3 (south) is open, with 1 item
        side shelf: 0 items
        holding shelf: 0 items
        """,
    )

    set_config(ConfigFile {
      ..two_shops,
      categories: [Category { ..books, shelf_days: 0 }, coats(2), toys],
      shelf_days: 14,
    })

    expect_run(
      [
        "return B2", "seal 3", "delivered 3", "recall south", "where B2", "writeoff B1",
        "return B2", "check 3", "status",
      ],
      """
        B2 -> cage 3 (south)
        cage 3 (south) is sealed, with 2 items
        * cage 3 (south) is sealed, with 2 items
            B1  books
            B2  books
        cage 3 (south) is delivered, with 2 items
        recall 3 (south) has 2 items to come back
            B1  books
            B2  books
        B2 is on sale at south, on recall 3; unsold at north
        B1 was written off; unsold at north
        B2 -> recycling
        recall 3 (south) has 0 items to come back
        north: 3 of 20 space taken
        south: 0 of 10 space taken
        side shelf: 0 items
        holding shelf: 0 items
        """,
    )
  })
}

test "an item's space is freed when it goes missing, and not again when it's sold" with scenarios {
  at_depot(() => {
    set_config(ConfigFile { shops: [("north", 2)], categories: [books], shelf_days: 0 })
    expect_run(
      [
        "scan B1 books", "scan B2 books", "seal 1", "delivered 1", "scan B3 books", "recall north",
        "scan B3", "keep B2", "recall north", "close 1",
      ],
      """
        B1 -> cage 1 (north)
        B2 -> cage 1 (north)
        cage 1 (north) is sealed, with 2 items
        * cage 1 (north) is sealed, with 2 items
            B1  books
            B2  books
        cage 1 (north) is delivered, with 2 items
        B3 -> holding shelf
        recall 1 (north) has 2 items to come back
            B1  books
            B2  books
        B3 -> holding shelf
        B2 is on sale at north
        recall 2 (north) has 1 item to come back
            B2  books
        recall 1 (north) is closed, with 1 item missing
            B1  books
        * fetch B3 from the holding shelf, and scan it
        """,
    )

    write_file("data/sales/inbox/monday", "B1\nB2\n")
    expect_run([], """
      * fetch B3 from the holding shelf, and scan it
      * sales report monday: 2 sold, 0 already known, 0 refused
      """)
    expect_run(["where B1", "check 2", "scan B3", "scan B4 books", "scan B5 books", "status"], """
      * fetch B3 from the holding shelf, and scan it
      B1 was sold
      recall 2 (north) has 0 items to come back
      B3 -> cage 2 (north)
      B4 -> cage 2 (north)
      B5 -> holding shelf
      north: 2 of 2 space taken
      cage 2 (north) is open, with 2 items
      side shelf: 0 items
      holding shelf: 1 item
      """)
  })
}

test "nothing else changes a missing item" with scenarios {
  line = each("scan a", "scan a books valuable", "scan a coats", "pull a", "value a 5", "keep a")
  at_depot(() => {
    recall_a()
    _ = say("close 1")
    set_config(ConfigFile {
      ..two_shops,
      categories: [Category { ..books, size: 2 }, Category { name: "coats" }],
      shelf_days: 0,
    })

    expect_run([line, "recall north", "close 2", "where a"], """
      ! not done: A is missing from north
      {none_due}
      ! not done: there is no recall 2
      A is missing from north
      """)
  })
}

test "a shop can leave the config with an item missing, but not with one on a recall"
    with scenarios {
  (line, answer) = each(
    ("return a", "A -> cage 2 (south)"),
    ("sold a", "A was sold"),
    ("writeoff a", "A was written off"),
  )
  at_depot(() => {
    recall_a()
    set_config(ConfigFile { shops: [("south", 10)], categories: [books], shelf_days: 14 })
    expect run_command(usual).exit_code == 2
    set_config(ConfigFile { ..two_shops, shelf_days: 14 })
    _ = say("close 1")
    set_config(ConfigFile { shops: [("south", 10)], categories: [books], shelf_days: 14 })
    expect_run([line, "check 1"], "{answer}\nrecall 1 (north) has 0 items to come back")
  })
}

test "a missing item's sale counts for its shop" with scenarios {
  (line, shop) = each(("", "south"), ("sold a", "north"))
  at_depot(() => {
    recall_a()
    _ = say("close 1\n{line}")

    // Both shops are empty, and a tie goes to south.
    set_config(ConfigFile { ..two_shops, shops: [("south", 10), ("north", 20)], shelf_days: 14 })
    expect_run(["scan b books"], "B -> cage 2 ({shop})")
  })
}

test "a recall can be closed in the middle of a report that sells from it" with scenarios {
  at_depot(() => {
    set_config(ConfigFile { ..one_shop, shelf_days: 0 })
    _ = say("scan a books\nscan b books\nscan c books\nseal 1\ndelivered 1\nrecall north")
    _ = say("scan d books")
    write_file("data/sales/working/year", "A\n".repeat(150_000) + "B\n")
    sorter = start_command(usual)
    wait(100ms)
    sorter.type_text("close 1\n")
    sorter.close_input()
    expect sorter.wait_for_exit(1m) == 0 and sorter.stdout() == """
      recall 1 (north) is closed, with 2 items missing
          B  books
          C  books
      * sales report year: 2 sold, 149999 already known, 0 refused

      """
    expect say("status").starts_with("north: 1 of 20 space taken\n")
  })
}

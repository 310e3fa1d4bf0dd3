// Reading and filing the shops' sales reports.
import server/scenarios {
  CommandResult, becomes_true, power_loss, read_file, remove_file, run_command, start_command, wait,
  write_file,
}
import /src/samples { ConfigFile, books, coats, usual_config }
import ./harness {
  at_depot, expect_answer, expect_news, expect_run, says_after, set_config, usual, with_appraiser,
}

// A is on sale at north, and B is still in its cage.
fn stock_north() {
  _ = run_command(usual, input: "scan a books\nscan b books\nseal 1\ndelivered 1")
}

test "a report's refused lines are kept, and can be sent in again" with scenarios {
  at_depot(() => {
    stock_north()
    write_file("data/sales/inbox/mon", "\u{feff}a\r\nA\n\n# from the till\nb\nA B")
    expect run_command(usual)
      == CommandResult { stdout: "* sales report mon: 1 sold, 1 already known, 2 refused\n" }
    expect read_file("data/sales/inbox/mon") is none
      and read_file("data/sales/done/mon") is not none
    refused = "b  # B is in cage 2 (south), which is open\nA B  # this isn't a tag\n"
    expect read_file("data/sales/refused/mon") == refused

    write_file("data/sales/inbox/again", refused)
    expect run_command(usual, input: "seal 2\ndelivered 2\n").stdout
      .ends_with("* sales report again: 1 sold, 0 already known, 1 refused\n")
  })
}

test "a stalled upload doesn't sell the item whose tag it stopped at" with scenarios {
  at_depot(() => {
    set_config(ConfigFile { shops: [("north", 10)], categories: [books] })
    scans = "scan A1 books\nscan A2 books\nscan A3 books\nscan A12 books\n"
    _ = run_command(usual, input: "{scans}seal 1\ndelivered 1\n")
    write_file("data/sales/inbox/monday", "A2\nA1")
    expect run_command(usual).stdout
      == "* sales report monday: 1 sold, 0 already known, 1 refused\n"
    refused = "# A1 may have been cut short\n"
    expect read_file("data/sales/refused/monday") == refused

    write_file("data/sales/inbox/again", refused)
    expect run_command(usual).stdout == "* sales report again: 0 sold, 0 already known, 0 refused\n"

    write_file("data/sales/inbox/tuesday", "A1\nA3")
    expect run_command(usual, input: "where A1\nwhere A2\n").stdout == """
      A1 is on sale at north
      A2 was sold
      * sales report tuesday: 2 sold, 0 already known, 0 refused

      """
  })
}

test "a report isn't read while it's growing or hidden" with scenarios {
  at_depot(() => {
    stock_north()
    write_file("data/sales/inbox/.upload", "A")
    sorter = start_command(usual)
    for size in 0..8 {
      write_file("data/sales/inbox/mon", "A" + "1".repeat(size))
      wait(700ms)
    }

    expect_news(sorter, 3s, "sales report mon: 0 sold, 0 already known, 1 refused")
    expect_answer(sorter, "where a", "A is on sale at north")
  })
}

test "a report that's overwritten while it waits its turn isn't read half-written" with scenarios {
  at_depot(() => {
    stock_north()
    write_file("data/sales/inbox/last-year", "B\n".repeat(50_000))
    write_file("data/sales/inbox/till", "Z\n")
    sorter = start_command(usual)
    for _ in 0..300 {
      if read_file("data/sales/working/last-year") is none { wait(10ms) }
    }

    expect read_file("data/sales/working/last-year") is not none
    write_file("data/sales/inbox/till", "A")
    wait(700ms)
    write_file("data/sales/inbox/till", "A12\n")
    expect_news(sorter, 3s, "sales report till: 0 sold, 0 already known, 1 refused")
    expect_answer(sorter, "where a", "A is on sale at north")
  })
}

test "a reported sale counts from the day that it's read, and a lost item isn't sold"
    with scenarios {
  at_depot(() => {
    set_config(ConfigFile { ..usual_config, recent_days: 1 })
    _ = run_command(
      usual,
      input: "scan a books\nscan b books\nseal 2\ndelivered 2\npull a\nwriteoff a",
    )
    write_file("data/sales/inbox/mon\u{1b}", "A\nB\n")  // The escape mustn't reach a terminal.
    expect run_command(usual).stdout
      == "* sales report mon\u{fffd}: 1 sold, 0 already known, 1 refused\n"
    expect run_command(usual, input: "scan c books").stdout == "C -> cage 3 (south)\n"
  })
}

test "a second report of the same name replaces the first, but adds to its refused lines"
    with scenarios {
  at_depot(() => {
    for text in ["1 1", "2 2"] {
      write_file("data/sales/inbox/till", text)
      _ = run_command(usual)
    }

    expect read_file("data/sales/done/till") == "2 2"
    expect read_file("data/sales/refused/till")
      == "1 1  # this isn't a tag\n2 2  # this isn't a tag\n"
  })
}

// A report that sells A, and is padded with a comment.
fn report_of_size(bytes: Int) -> Text { "A\n" + "#".repeat(bytes - 2) }

const not_read = "* sales report big: not read, since it's over 10000000 bytes\n"

test "a report over the limit is refused unread, and just once" with scenarios {
  // An earlier release may have been stopped while it was reading one.
  folder = each("inbox", "working")
  at_depot(() => {
    stock_north()
    write_file("data/sales/refused/big", "B  # from last week\n")
    write_file("data/sales/{folder}/big", report_of_size(10_000_001))
    sorter = start_command(usual)
    wait(2m)
    expect sorter.stdout() == not_read and sorter.stderr() == ""
    expect_answer(sorter, "where a", "A is on sale at north")
    expect read_file("data/sales/refused/big") == report_of_size(10_000_001)
    expect read_file("data/sales/{each("inbox", "working", "done")}/big") is none
  })
}

test "a report over the limit is announced only once it has been moved" with scenarios {
  at_depot(() => {
    write_file("data/sales/refused", "a file in the folder's place")
    write_file("data/sales/inbox/big\u{1b}", report_of_size(10_000_001))
    sorter = start_command(usual)
    wait(90s)
    expect sorter.stdout() == "" and sorter.stderr().contains("will be tried again")
    remove_file("data/sales/refused")
    wait(2m)
    expect sorter.stdout() == not_read.replace("big", "big\u{fffd}")
  })
}

test "whatever fails, a report over the limit sells nothing and isn't lost" with scenarios {
  at_depot(() => {
    stock_north()
    write_file("data/sales/inbox/big", report_of_size(10_000_001))
    _ = simulate(() => run_command(usual))

    // After a kill, a late power cut can undo the move, which the next run then makes again.
    _ = run_command(usual)
    power_loss()
    expect run_command(usual, input: "where a").stdout.replace(not_read, "")
      == "A is on sale at north\n"
    expect read_file("data/sales/refused/big") == report_of_size(10_000_001)
    expect read_file("data/sales/inbox/big") is none
  })
}

test "a report of exactly the limit is read" with scenarios {
  at_depot(() => {
    stock_north()
    write_file("data/sales/inbox/big", report_of_size(10_000_000))
    expect run_command(usual).stdout == "* sales report big: 1 sold, 0 already known, 0 refused\n"
  })
}

test "a folder in the inbox is left alone" with scenarios {
  at_depot(() => {
    stock_north()
    write_file("data/sales/inbox/old/mon", "A")
    expect run_command(usual) == CommandResult {}
    expect read_file("data/sales/inbox/old/mon") == "A"
  })
}

test "a long report is finished after the input has ended" with scenarios {
  at_depot(() => {
    stock_north()
    write_file("data/sales/inbox/year", "A\n".repeat(5000))
    expect run_command(usual).stdout
      == "* sales report year: 1 sold, 4999 already known, 0 refused\n"
  })
}

test "a report that comes during a long one is read before the worker exits" with scenarios {
  at_depot(() => {
    stock_north()
    write_file("data/sales/working/year", "A\n".repeat(600_000))
    sorter = start_command(usual)
    wait(50ms)
    write_file("data/sales/inbox/mon", "A")
    wait(1s)
    sorter.close_input()
    expect sorter.wait_for_exit(1m) == 0
    expect sorter.stdout().ends_with("* sales report mon: 0 sold, 1 already known, 0 refused\n")
  })
}

test "a new report doesn't replace an unfinished one of the same name" with scenarios {
  at_depot(() => {
    stock_north()
    write_file("data/sales/working/till", "A")
    write_file("data/sales/inbox/till", "B")
    expect run_command(usual).stdout.lines() == [
      "* sales report till: 1 sold, 0 already known, 0 refused",
      "* sales report till: 0 sold, 0 already known, 1 refused",
    ]
  })
}

test "trouble with a report doesn't stop the scanning" with scenarios {
  at_depot(() => {
    stock_north()
    write_file("data/sales/done", "a file in the folder's place")
    write_file("data/sales/inbox/mon", "A")
    sorter = start_command(usual)
    expect becomes_true(3s, () => sorter.stderr().contains("will be tried again"))
    expect_answer(sorter, "scan c books", "C -> cage 3 (north)")
    remove_file("data/sales/done")
    wait(55s)
    expect read_file("data/sales/done/mon") is none
    expect becomes_true(7s, () => read_file("data/sales/done/mon") == "A")
  })
}

test "whatever fails, no line of a report is lost" with scenarios {
  at_depot(() => {
    stock_north()
    write_file("data/sales/inbox/mon", "A\nB\n")
    _ = simulate(() => run_command(usual))
    _ = run_command(usual)

    // A late power cut can undo the move to done/. The report is then read again, and sells
    // nothing.
    reread = "* sales report mon: 0 sold, 1 already known, 1 refused\n"
    expect run_command(usual, input: "where a").stdout.replace(reread, "") == "A was sold\n"
    expect read_file("data/sales/refused/mon") is some(refused) and refused.starts_with("B  # ")
  })
}

test "a scan is answered in the middle of a long report and an appraisal" with scenarios {
  at_depot(() => {
    stock_north()
    Exec.register("appraise", says_after(30s, "9"))
    write_file("data/sales/working/year", "A\n".repeat(150_000))
    sorter = start_command(with_appraiser)
    wait(100ms)
    expect_answer(sorter, "scan r rings", "R -> side shelf")
    expect_answer(sorter, "where a", "A was sold")
    expect_answer(sorter, "scan c books", "C -> cage 3 (north)")
    expect not sorter.stdout().contains("*")
    expect_news(sorter, 1s, "sales report year: 1 sold, 149999 already known, 0 refused")
    expect_news(sorter, 30s, "fetch R from the side shelf, and scan it")
  })
}

test "odd lines are understood or refused, whether they're typed or in a report" with scenarios {
  at_depot(() => {
    set_config(ConfigFile { shops: [("north", 10)], categories: [books, coats(3)] })
    expect_run(
      [
        "hello", "", "scan A1 hats", "scan A1", "scan -A1 books", "  SCAN a1 Books\r",
        "scan A2 books", "scan A3 books", "scan A4 books", "scan A5 books", "seal 1", "delivered 1",
        "writeoff A5",
      ],
      """
        ! not understood: type help to see what you can say
        ! not done: hats isn't a category; try books, coats
        ! not done: A1 has never been scanned with a category
        ! not understood: type help to see what you can say
        A1 -> cage 1 (north)
        A2 -> cage 1 (north)
        A3 -> cage 1 (north)
        A4 -> cage 1 (north)
        A5 -> cage 1 (north)
        cage 1 (north) is sealed, with 5 items
        * cage 1 (north) is sealed, with 5 items
            A1  books
            A2  books
            A3  books
            A4  books
            A5  books
        cage 1 (north) is delivered, with 5 items
        A5 was written off
        """,
    )

    write_file(
      "data/sales/inbox/monday",
      "# north\rA3\n a1\r\nA2 # till 2\n#A3\nA1\nA5\nZ9\nA3,2.50\n",
    )
    write_file("data/sales/inbox/.tuesday", "A4\n")
    write_file("data/sales/inbox/old/friday", "A4\n")
    expect_run([], "* sales report monday: 2 sold, 1 already known, 3 refused")
    expect_run(["where A1", "where A2", "where A3", "where A4", "where A5"], """
      A1 was sold
      A2 was sold
      A3 is on sale at north
      A4 is on sale at north
      A5 was written off
      """)
  })
}

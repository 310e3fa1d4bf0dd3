// Running the appraiser, and what becomes of its prices.
import exec { Script }
import server/scenarios { run_command, start_command, wait }
import /src/samples { Category, ConfigFile, books, rings }
import ./harness {
  at_depot, expect_answer, expect_news, expect_run, says_after, set_config, usual, with_appraiser,
}

test "the appraiser's answer sends an item to auction or a shop, or leaves it for a person"
    with scenarios {
  at_depot(() => {
    set_config(ConfigFile { shops: [("north", 10)], categories: [rings] })
    Exec.register("appraise", says_after(1s, "50\n"), ["R1"])
    Exec.register("appraise", says_after(1s, "49.99\n"), ["R2"])
    Exec.register("appraise", Script { code: 3, steps: [:stdout("80\n")] }, ["R3"])
    Exec.register("appraise", says_after(1s, "priceless\n"), ["R4"])
    input = "scan R1 rings\nscan R2 rings\nscan R3 rings\nscan R4 rings\n"
    run = run_command(with_appraiser, input: input)
    expect run.exit_code == 0 and run.stdout == """
      R1 -> side shelf
      R2 -> side shelf
      R3 -> side shelf
      R4 -> side shelf
      * R1 is on the side shelf, valued at 50.00
      * fetch R1 from the side shelf, and scan it
      * R2 is on the side shelf, valued at 49.99
      * fetch R2 from the side shelf, and scan it
      * R3 isn't valued yet: the appraiser exited with code 3
      * R4 isn't valued yet: the appraiser didn't print a price

      """

    expect_run(
      ["scan R1", "scan R2", "scan R3", "value R2 60", "scan R1", "writeoff R4", "value R3 7.5"],
      """
        * fetch R1 from the side shelf, and scan it
        * fetch R2 from the side shelf, and scan it
        R1 -> auction
        R2 -> cage 1 (north)
        R3 -> side shelf
        ! not done: R2 is in cage 1 (north), which is open
        ! not done: R1 went to auction
        R4 was written off
        R3 is on the side shelf, valued at 7.50
        * fetch R3 from the side shelf, and scan it
        """,
    )
  })
}

test "scans are answered while the appraiser works through the side shelf in order" with scenarios {
  at_depot(() => {
    Exec.register("appraise", says_after(30s, "80\n"), ["R"])
    Exec.register("appraise", says_after(30s, "2.50\n"), ["B"])
    sorter = start_command(with_appraiser)
    expect_answer(sorter, "scan r rings", "R -> side shelf")
    expect_answer(sorter, "scan b books valuable", "B -> side shelf")
    expect_answer(sorter, "scan a books", "A -> cage 1 (north)")
    expect_news(sorter, 31s, "R is on the side shelf, valued at 80.00")
    expect_answer(sorter, "scan r", "R -> auction")
    expect_answer(sorter, "scan b", "B -> side shelf")
    expect_news(sorter, 31s, "B is on the side shelf, valued at 2.50")
    expect_answer(sorter, "scan b", "B -> cage 2 (south)")
    expect Exec.calls == [["appraise", "R", "rings"], ["appraise", "B", "books"]]
  })
}

test "a failed appraisal lets the next item go first, and is tried again later" with scenarios {
  (script, reason) = each(
    (Script { code: 3, steps: [:stdout("1")] }, "exited with code 3"),
    (says_after(1s, "priceless"), "didn't print a price"),
    (Script { steps: [:stdout("9".repeat(5000)), :sleep(1h)] }, "didn't print a price"),
    (says_after(1h, "1"), "took too long"),
    (Script { steps: [:stdout("1"), :sleep(1h)] }, "took too long"),
    (Script { steps: [:stdout("1" + " ".repeat(5000)), :sleep(1h)] }, "didn't print a price"),
    (Script { runnable: false }, "couldn't be run"),
  )
  at_depot(() => {
    Exec.register("appraise", says_after(1s, "7"))
    Exec.register_once("appraise", script, ["R"])
    sorter = start_command(with_appraiser)
    sorter.type_text("scan r rings\nscan s rings\n")
    expect_news(sorter, 61s, "R isn't valued yet: the appraiser {reason}")
    expect_news(sorter, 2s, "S is on the side shelf, valued at 7.00")
    expect_answer(sorter, "scan r", "R -> side shelf")
    expect_news(sorter, 302s, "R is on the side shelf, valued at 7.00")
  })
}

fn tags_in(calls: [List<Text>]) -> Text { calls.map(call => copy call[1]).join(" ") }

test "a failure is reported once, and tried again every five minutes" with scenarios {
  at_depot(() => {
    Exec.register("appraise", Script { code: 3 })
    sorter = start_command(with_appraiser)
    sorter.type_text("scan r rings\n")
    for tries in ["R", "R R"] {
      wait(295s)
      expect tags_in(Exec.calls) == tries
    }

    expect sorter.stdout()
      == "R -> side shelf\n* R isn't valued yet: the appraiser exited with code 3\n"
  })
}

test "the earliest donation is appraised first, but one that has failed goes last" with scenarios {
  at_depot(() => {
    Exec.register("appraise", says_after(6m, "7"))
    Exec.register_once("appraise", Script { code: 3 }, ["R"])
    input = "scan r rings\nscan s rings\nscan t rings\nscan u rings\n"
    expect run_command("{usual} --appraiser appraise", input: input).exit_code == 0
    expect tags_in(Exec.calls) == "R S T U R"
  })
}

test "it exits after its input has ended, even if the appraiser always hangs" with scenarios {
  at_depot(() => {
    Exec.register("appraise", says_after(24h, "7"))
    sorter = start_command("{usual} --appraiser appraise")
    sorter.type_text("scan r rings\nscan s rings\n")
    sorter.close_input()
    expect sorter.wait_for_exit(31m) == 0
  })
}

type Minutes = Int where 0 <= it <= 7
data Appraisal { takes: Minutes, gives_price: Bool }
type Appraisals = List<Appraisal> where it.size <= 4

test "after the input ends, no item is left untried, and none is started twice" (
  appraisals: Appraisals,
  open_for: Minutes,
) with scenarios {
  at_depot(() => {
    sorter = start_command("{usual} --appraiser appraise --appraisal-timeout 390s")
    for index, appraisal in appraisals {
      said = if appraisal.gives_price { "7" } else { "" }
      Exec.register("appraise", says_after(appraisal.takes * 1m, said), ["T{index}"])
      sorter.type_text("scan t{index} rings\n")
    }

    wait(open_for * 1m + 10s)
    started_before = Exec.calls.size
    sorter.close_input()
    expect sorter.wait_for_exit((appraisals.size + 1) * 7m) == 0
    for index in 0..appraisals.size {
      expect sorter.stdout().contains("* T{index} is")
      expect Exec.calls[started_before..].count(call => call[1] == "T{index}") <= 1
    }
  })
}

test "the appraiser moves on from an item that someone has dealt with" with scenarios {
  at_depot(() => {
    Exec.register("appraise", says_after(30s, "7"))
    sorter = start_command(with_appraiser)
    sorter.type_text("scan r rings\nscan s rings\n")
    wait(1s)
    sorter.type_text(each("value r 500\n", "writeoff r\n"))
    expect_news(sorter, 32s, "S is on the side shelf, valued at 7.00")
    expect tags_in(Exec.calls) == "R S" and not sorter.stdout().contains("* R ")
  })
}

test "an item that's set aside again starts with no failures" with scenarios {
  at_depot(() => {
    Exec.register("appraise", Script { code: 3 })
    sorter = start_command(with_appraiser)
    sorter.type_text("scan r rings\n")
    wait(2s)
    sorter.type_text("value r 5\nscan r\npull r\n")
    wait(2s)
    sorter.type_text("scan r rings valuable\n")
    wait(2s)
    expect tags_in(Exec.calls) == "R R" and sorter.stdout().count("R isn't valued yet") == 2
  })
}

test "a person's value isn't replaced by the program's" with scenarios {
  at_depot(() => {
    Exec.register("appraise", says_after(30s, "1"))
    sorter = start_command(with_appraiser)
    expect_answer(sorter, "scan r rings", "R -> side shelf")
    sorter.type_text("value r 500\n")
    wait(1m)
    expect_answer(sorter, "scan r", "R -> auction")
    expect not sorter.stdout().contains("appraiser")
  })
}

test "an item whose category is corrected during its appraisal is valued as what it is"
    with scenarios {
  at_depot(() => {
    Exec.register("appraise", says_after(30s, "2"), ["books"])
    Exec.register("appraise", says_after(30s, "80"), ["rings"])
    sorter = start_command(with_appraiser)
    expect_answer(sorter, "scan r books valuable", "R -> side shelf")
    expect_answer(sorter, "scan r rings", "R -> side shelf")
    wait(31s)
    expect_answer(sorter, "scan r", "R -> auction")
  })
}

test "a corrected category drops the appraiser's value, but not a person's" with scenarios {
  at_depot(() => {
    Exec.register("appraise", says_after(1s, "8.50"), ["books"])
    Exec.register("appraise", says_after(1s, "75.00"), ["rings"])
    _ = run_command(usual, input: "scan r2 books valuable\nvalue r2 20\n")
    expect run_command(with_appraiser, input: "scan r1 books valuable\n").stdout
      .contains("* R1 is on the side shelf, valued at 8.50\n")
    expect run_command(with_appraiser, input: "scan r2 rings\nscan r1 rings\n").stdout == """
      * fetch R2 from the side shelf, and scan it
      * fetch R1 from the side shelf, and scan it
      R2 -> cage 1 (north)
      R1 -> side shelf
      * R1 is on the side shelf, valued at 75.00
      * fetch R1 from the side shelf, and scan it

      """
    expect run_command(usual, input: "scan r1 rings").stdout.ends_with("R1 -> auction\n")
  })
}

test "a held item's corrected category drops the appraiser's value, but not a person's"
    with scenarios {
  at_depot(() => {
    set_config(ConfigFile {
      shops: [("north", 0)],
      categories: [books, Category { name: "sofas", size: 30 }],
    })

    Exec.register("appraise", says_after(1s, "8.50"), ["books"])
    Exec.register("appraise", says_after(1s, "75.00"), ["sofas"])
    input = "scan V1 books valuable\nscan V2 books valuable\nvalue V2 8.50\n"
    expect run_command(with_appraiser, input: input).stdout
      .contains("* V1 is on the side shelf, valued at 8.50\n")
    rescans = "scan V1\nscan V2\nscan V1 books\nscan V2 sofas\nscan V1 sofas\n"
    expect run_command(with_appraiser, input: rescans).stdout == """
      * fetch V1 from the side shelf, and scan it
      * fetch V2 from the side shelf, and scan it
      V1 -> holding shelf
      V2 -> holding shelf
      V1 -> holding shelf
      V2 -> holding shelf
      V1 -> side shelf
      * V1 is on the side shelf, valued at 75.00
      * fetch V1 from the side shelf, and scan it

      """
    expect run_command(usual, input: "scan V1").stdout.ends_with("V1 -> auction\n")
  })
}

test "an appraisal that a signal cut short is finished by the next run" with scenarios {
  at_depot(() => {
    Exec.register("appraise", says_after(30s, "9"))
    sorter = start_command(with_appraiser)
    expect_answer(sorter, "scan r rings", "R -> side shelf")
    sorter.signal(:term)
    expect sorter.wait_for_exit(1s) == 143
    expect run_command(with_appraiser).stdout
      .starts_with("* R is on the side shelf, valued at 9.00\n")
  })
}

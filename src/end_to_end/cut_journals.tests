// Journals that are cut short between runs.
import server/scenarios {
  power_loss, read_file_bytes, remove_file, run_command, start_command, wait, write_file,
}
import ./harness { at_depot, usual }

const journal_file = "data/journal.0"

fn read_journal() -> List<u8> {
  read_file_bytes(journal_file) else panic("the worker has run")
}

// The size of the journal's first line, of its first two lines, and so on.
fn line_ends(journal: [u8]) -> List<Int> {
  var ends = List<Int>()
  for at, byte in journal {
    if byte == '\n' { ends.push(at + 1) }
  }

  ends
}

fn keep_lines(count: Int) {
  journal = read_journal()
  write_file(journal_file, journal[..line_ends(journal)[count - 1]])
}

test "a journal that's cut at a line's end is warned of once, and what's left is used"
    with scenarios {
  at_depot(() => {
    _ = run_command(usual, input: "scan A1 books\n")
    expect run_command(usual, input: "scan A2 books\n").stdout == "A2 -> cage 2 (south)\n"
    keep_lines(4)
    run = run_command(usual, input: "where A1\nwhere A2\n")
    expect run.exit_code == 0 and run.stdout == """
      A1 is in cage 1 (north), which is open
      ! not done: A2 has never been scanned with a category

      """
    expect run.stderr.contains("has been cut short")
    expect run_command(usual, input: "scan A2 books\n").stderr == ""
    expect run_command(usual).stderr == ""
  })
}

test "a journal with no count, as an earlier version left it, opens quietly and gets one"
    with scenarios {
  // After none, these are what a power cut could leave.
  count = each(none, some(""), some("0000000000000000009 0000000000000000002\n"))
  at_depot(() => {
    for tag in ["A1", "A2"] { _ = run_command(usual, input: "scan {tag} books\n") }
    remove_file("data/journal.count")
    if count is some(text) { write_file("data/journal.count", text) }
    run = run_command(usual, input: "where A2\n")
    expect run.stdout == "A2 is in cage 2 (south), which is open\n" and run.stderr == ""
    keep_lines(4)
    expect run_command(usual).stderr
      == "sorter: the journal has been cut short, to 1 of its 2 saves\n"
  })
}

type Stop = end_of_input | signal | kill
type Scans = Int where 0 <= it <= 2
data Run { scans: Scans, stop: Stop }
type Runs = List<Run> where 1 <= it.size <= 3

// Returns the lines that ask where each scanned item is.
fn play(runs: Runs) -> Text {
  var questions = ""
  for index, run in runs {
    sorter = start_command(usual)
    wait(100ms)
    for count in 0..run.scans {
      sorter.type_text("scan T{index}-{count} books\n")
      wait(100ms)
      questions += "where T{index}-{count}\n"
    }

    match run.stop {
      :end_of_input => sorter.close_input()
      :signal => sorter.signal(:term)
      :kill => sorter.signal(:kill)
    }

    expect sorter.wait_for_exit(2s) is not none and sorter.stdout().count("->") == run.scans
    expect index == 0 or sorter.stderr() == ""
  }

  questions
}

test "however the runs ended and wherever the journal is cut, no scan is lost in silence" (
  runs: Runs,
  line: u8,
  bytes_more: u8?,
) with scenarios {
  at_depot(() => {
    questions = play(runs)

    // The first two lines are a heading, and a journal without them is refused as damaged.
    journal = read_journal()
    ends = line_ends(journal)[1..]
    write_file(journal_file, journal.first_items(ends[line % ends.size] + (bytes_more else 0)))

    run = run_command(usual, input: questions)
    expect run.exit_code == 0
    expect run.stderr.contains("has been cut short") == run.stdout.contains("never been scanned")
    expect run_command(usual, input: questions).stderr == ""
  })
}

test "whatever fails, a journal that nobody has cut isn't said to be" with scenarios {
  at_depot(() => {
    _ = run_command(usual, input: "scan a books\n")
    failed = simulate(() => run_command(usual, input: "scan b books\n"))
    next = run_command(usual, input: "scan c books\n")
    power_loss()
    last = run_command(usual)
    expect next.exit_code == 0 and last.exit_code == 0
    expect not "{failed.stderr}{next.stderr}{last.stderr}".contains("has been cut short")
  })
}

// These tests cut the journal short between runs of the real main, on a simulated machine.
import server/scenarios { read_file_bytes, run_command, write_file }
import ./main
import ./samples

const usual = "--config depot.json --data data"
const journal_file = "data/journal.0"

fn at_depot(scene: fn()) {
  scenarios.run(main.main, autostart: false, files: [("depot.json", samples.config_text)], scene)
}

fn read_journal() -> List<u8> {
  read_file_bytes(journal_file) else panic("the worker has run")
}

// The size of the journal's first line, of its first two lines, and so on.
fn line_ends(journal: [u8]) -> List<Int> {
  var ends = List<Int>()
  for at, byte in journal {
    if byte == '\n' { ends.push(at + 1) }
  }

  ends
}

fn keep_lines(count: Int) {
  journal = read_journal()
  write_file(journal_file, journal[..line_ends(journal)[count - 1]])
}

test "a journal that's cut at a line's end is warned of once, and what's left is used"
    with scenarios {
  at_depot(() => {
    _ = run_command(usual, input: "scan A1 books\n")
    expect run_command(usual, input: "scan A2 books\n").stdout == "A2 -> cage 2 (south)\n"
    keep_lines(4)
    run = run_command(usual, input: "where A1\nwhere A2\n")
    expect run.exit_code == 0 and run.stdout == """
      A1 is in cage 1 (north), which is open
      ! not done: A2 has never been scanned with a category

      """
    expect run.stderr.contains("has been cut short")
    expect run_command(usual, input: "scan A2 books\n").stderr == ""
    expect run_command(usual).stderr == ""
  })
}

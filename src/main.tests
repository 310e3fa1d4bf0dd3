// These tests run the real main on a simulated machine.
import server/scenarios {
  CommandResult, HostProcess, becomes_true, run_command, start_command, wait, write_file,
}
import ./samples

const usual = "--config depot.json"

fn at_depot(scene: fn()) {
  scenarios.run(main, autostart: false, files: [("depot.json", samples.config_text)], scene)
}

// Types a line, and expects the answer before anyone could put the item down.
fn expect_answer(sorter: HostProcess, line: Str, answer: Str) {
  from = sorter.stdout().size
  sorter.type_text("{line}\n")
  wait(50ms)
  expect sorter.stdout()[from..] == "{answer}\n"
}

test "scans can be piped in, with any line endings" with scenarios {
  at_depot(() => {
    expect run_command(usual, input: "scan a books\r\n\nscan b books")
      == CommandResult { stdout: "A -> cage 1 (north)\nB -> cage 2 (south)\n" }
  })
}

test "an overdue cage is sealed in the middle of a half-typed line" with scenarios {
  at_depot(() => {
    sorter = start_command(usual)
    expect_answer(sorter, "scan a books", "A -> cage 1 (north)")
    sorter.type_text("scan b")
    wait(299s)
    expect not sorter.stdout().contains("sealed")
    expect becomes_true(
      2s,
      () => sorter.stdout().ends_with("* cage 1 (north) is sealed, with 1 item\n    A  books\n"),
    )
    expect_answer(sorter, "2 books", "B2 -> cage 2 (south)")
  })
}

test "a signal stops it, without acting on a half-typed line" with scenarios {
  at_depot(() => {
    sorter = start_command(usual)
    sorter.type_text("scan a books")
    wait(1s)
    sorter.signal(:term)
    expect sorter.wait_for_exit(1s) == 143
    expect sorter.stdout() == "" and sorter.stderr() == ""
  })
}

test "a mistake in the config is named" with scenarios {
  at_depot(() => {
    write_file("depot.json", samples.config_text.replace("chances", "chance"))
    refused = run_command(usual)
    expect refused.exit_code == 2 and refused.stderr.contains("chance")
  })
}

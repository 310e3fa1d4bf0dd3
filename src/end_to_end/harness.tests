// What the tests in this folder share. They run the real main on a simulated machine.
import exec { Script }
import server/scenarios { HostProcess, becomes_true, run_command, wait, write_file }
import /src/main
import /src/samples { ConfigFile, usual_config }

pub const usual = "--config depot.json --data data"
pub const with_appraiser = "{usual} --appraiser appraise --appraisal-timeout 1m"

pub fn at_depot(scene: fn()) {
  scenarios.run(main.main, autostart: false, files: [("depot.json", usual_config.text())], scene)
}

pub fn set_config(config: ConfigFile) { write_file("depot.json", config.text()) }

// One run of the worker, which returns what it printed.
pub fn say(lines: Str) -> Text {
  run = run_command(usual, input: lines)
  expect run.exit_code == 0
  run.stdout
}

pub fn expect_run(lines: [Str], printed: Str) { expect say(lines.join("\n")) == "{printed}\n" }

// Types a line, and expects the answer before anyone could put the item down.
pub fn expect_answer(sorter: HostProcess, line: Str, answer: Str) {
  from = sorter.stdout().size
  sorter.type_text("{line}\n")
  wait(50ms)
  expect sorter.stdout()[from..] == "{answer}\n"
}

pub fn expect_news(sorter: HostProcess, within: Duration, news: Str) {
  expect becomes_true(within, () => sorter.stdout().contains("* {news}\n"))
}

pub fn says_after(time: Duration, text: Str) -> Script {
  Script { steps: [:sleep(time), :stdout(text)] }
}

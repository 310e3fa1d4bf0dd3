import file_details
import system { FakeDisk }
import tasks
import ./depot { Depot }
import ./records { Records }
import ./samples { monday, three_shops }

with Fs, Disk, FileInfo, FileControl = FakeDisk.new()

type Till = north | south | west
type Pause = Int where 0 <= it <= 15  // in tenths of a second

type Step =
  | append(Till)
  | overwrite(Till)
  | fill_to_limit(Till)
  | link_back(Till)
  | withdraw(Till)
  | pause(Pause)
  | take_next

// A report that's in the inbox, and when its shop last touched it. One that's linked back in had
// settled before it was filed, and hasn't changed since.
data Upload { text: Text, at: MonotonicTime, had_settled: Bool = false }

fn path_of(till: Till) -> Path { "sales/inbox/{till.name}" }

fn upload(till: Till, text: Str, edit uploads: Map<Text, Upload>) {
  io.save(path_of(till), text)
  uploads[till.name] = Upload { text, at: Clock.monotonic() }
}

// Sends a report in again, as a second name for the one that was filed.
fn link_back(till: Till, edit uploads: Map<Text, Upload>) {
  for folder in ["refused", "done"] {
    filed: Path = "sales/{folder}/{till.name}"
    if uploads.has(till.name) or not io.exists(filed) { continue }
    file_details.make_hard_link(filed, path_of(till))
    uploads[till.name] = Upload {
      text: io.read_text(filed),
      at: Clock.monotonic(),
      had_settled: true,
    }
  }
}

fn Inbox.expect_settled_next(edit self, edit uploads: Map<Text, Upload>) {
  arrival = @next() else return
  (name, folder) = match arrival {
    :opened(report) => {
      @put_away(report)
      (copy report.name, "done")
    }
    :too_large(name) => (copy name, "refused")
  }

  sent = uploads.swap_remove(name) else panic("{name} was already dealt with")
  expect sent.had_settled or Clock.monotonic() - sent.at >= 1s
  expect (arrival is :too_large(_)) == (sent.text.size > 10_000_000)
  expect io.read_text("sales/{folder}/{name}") == sent.text
}

test "whatever the shops do, each report is read unless it's too large, and only after a second unchanged" (
  steps: List<Step>,
) {
  var inbox = Inbox.new("sales"), uploads = Map<Text, Upload>()
  io.make_folders("sales/inbox")
  for till in Till.all { upload(till, "A\n", edit uploads) }
  inbox.expect_settled_next(edit uploads)
  for index, step in steps {
    match step {
      :append(till) => upload(till, "{uploads.get(till.name)?.text else ""}1", edit uploads)
      :overwrite(till) => upload(till, "T{index}\n", edit uploads)
      :fill_to_limit(till) => upload(till, "#".repeat(10_000_000), edit uploads)
      :link_back(till) => link_back(till, edit uploads)
      :withdraw(till) => {
        io.remove(path_of(till))
        _ = uploads.swap_remove(till.name)
      }
      :pause(tenths) => _ = tasks.sleep(tenths * 100ms)
      :take_next => inbox.expect_settled_next(edit uploads)
    }

    // The worker may exit once it's told this.
    if inbox.has_nothing_due() {
      expect uploads.all((_, sent) => Clock.monotonic() - sent.at < 1s)
    }
  }

  for _ in 0..40 {
    _ = tasks.sleep(100ms)
    inbox.expect_settled_next(edit uploads)
  }

  expect uploads.is_empty() and inbox.has_nothing_due()
}

// Drops a report in the inbox, and returns what the inbox makes of it once it has settled.
fn Inbox.receive(edit self, text: Str) -> Arrival? {
  io.make_folders("sales/inbox")
  io.save(path_of(:north), text)
  _ = tasks.sleep(1s)
  expect @next() is none
  _ = tasks.sleep(1s)
  @next()
}

test "a huge file in refused/ isn't loaded and rewritten when lines are added to it" {
  var inbox = Inbox.new("sales")
  huge = "#".repeat(10_000_001)
  expect inbox.receive(huge) is some(:too_large("north"))
  before = io.stat("sales/refused/north") else panic("it was moved there")

  some(:opened(opened)) = inbox.receive("A B") else panic("it's small")
  var report = opened, depot = Depot.new(Records.new(three_shops()))
  report.apply(1, edit depot, monday)
  inbox.put_away(report)
  expect io.stat("sales/refused/north")?.is_same_file(before) == true
  expect io.read_text("sales/refused/north") == "{huge}\nA B  # this isn't a tag\n"
}

test "a report is filed even if it's a second name for the file that it replaces" {
  (folder, size) = each(("done", 1), ("refused", 10_000_001))
  for name in [folder, "inbox"] { io.make_folders("sales/{name}") }
  io.save("sales/{folder}/north", "#".repeat(size))
  file_details.make_hard_link("sales/{folder}/north", path_of(:north))

  var inbox = Inbox.new("sales"), arrivals = 0
  for _ in 0..5 {
    _ = tasks.sleep(1s)
    arrival = inbox.next() else continue
    arrivals += 1
    if arrival is :opened(report) { inbox.put_away(report) }
  }

  expect arrivals == 1 and io.stat("sales/{folder}/north")?.size == size
}

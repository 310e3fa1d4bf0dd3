// The event loop. It owns the desk, waits for everything at once, and handles what came in a round.
import error
import io
import streams
import system
import tasks
import ./appraiser { Appraiser }
import ./desk { Desk }
import ./inbox { Inbox }
import ./journal { Journal }
import ./records { Records }
import ./report { Report }

// How often it looks for work that nothing announces, such as an overdue cage.
const tick = 1s

// A long sales report is spread over many rounds, so that scans are answered in between.
const sales_per_round = 500

type Worker {
  desk: Desk,
  journal: Journal,
  appraiser: Appraiser,
  inbox: Inbox,
  report: Report? = none,
  lines: streams.LineReader,
  is_input_open: Bool = true,
}

// Works until the task is canceled, or the input has ended and the background work is done.
pub fn run(take desk: Desk, take journal: Journal, take appraiser: Appraiser, take inbox: Inbox) {
  // Nothing is printed before it's saved, and no event goes around the journal.
  claim never uses Stdout except [Worker.publish]
  claim never uses Records.apply except [Records.add]

  lines = streams.LineReader.new(system.no_limit)
  var worker = Worker { desk, journal, appraiser, inbox, lines }
  var typed = List<u8>()
  loop {
    // A signal waits for the round, so that whatever was decided is also said.
    tasks.uncanceled(forever, () => worker.round(edit typed))
    if tasks.is_canceled() or worker.is_finished() { return }
    typed = worker.wait()
  }
}

fn Worker.round(edit self, edit typed: List<u8>) {
  // A report is only put away once its sales are saved.
  claim before Inbox.put_away(_, _) { Worker.publish returned _ }
  claim if succeeds { Worker.publish never failed }

  now = Clock.now()
  @desk.seal_overdue(now)
  while @lines.next_from_buffer(edit typed, not @is_input_open) { @desk.answer(@lines.line(), now) }
  if @appraiser.collect(@desk.depot.ledger().inventory) is some(outcome) {
    @desk.hear_appraiser(outcome, now)
  }

  if @report is none {
    match @inbox.next() {
      some(:opened(report)) => @report = report
      some(:too_large(name)) => @desk.announce_too_large(name, inbox.max_report_bytes)
      none => {}
    }
  }

  if edit @report is some(report) { @desk.read_report(edit report, sales_per_round, now) }

  @publish()
  if @report is some(report) and report.is_done() {
    @inbox.put_away(report)
    @report = none
  }

  @appraiser.keep_busy(@desk.depot.ledger().inventory)
}

// If the save fails, the desk is ahead of the disk, so the failure has to end the worker.
fn Worker.publish(edit self) {
  claim before io.write_stdout(_) {
    last Desk.take_batch returned taken and Journal.save(_, taken.entries) returned _
  }

  claim never uses Stdout except [io.write_stdout]
  claim if succeeds { Journal.save returned _ }

  batch = @desk.take_batch()
  @journal.save(batch.entries)
  if not batch.text.is_empty() { io.write_stdout(batch.text) }
}

fn Worker.is_finished(self) -> Bool {
  not @is_input_open and @appraiser.is_idle() and @report is none and @inbox.has_nothing_due()
}

// Waits until there may be something to do, and returns whatever was typed.
fn Worker.wait(edit self) -> List<u8> {
  is_open = @is_input_open
  pause = if @report is not none or @inbox.has_queue() { 1ms } else { tick }
  (_, input, _) =
    tasks.race(() => @appraiser.wait(), () => read_input(is_open), () => tasks.sleep(pause))
  match input {
    :ok(typed) => return typed
    :timed_out | :canceled => {}
    :closed => {
      @is_input_open = false
      @appraiser.wind_down()
    }
    :failed(_) | :malformed => fail error.other("standard input can't be read")
  }

  []
}

// Input that has ended would win every race, so then this just waits to be canceled.
fn read_input(is_open: Bool) -> Stdin.read {
  if is_open { return Stdin.read(4096) }
  _ = tasks.sleep(forever)
  :canceled
}

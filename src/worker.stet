// The event loop. It owns the desk, waits for everything at once, and handles what came in a round.
import error
import io
import streams
import system
import tasks
import ./desk { Desk }
import ./journal { Journal }

// How often it looks for work that nothing announces, such as an overdue cage.
const tick = 1s

type Worker { desk: Desk, journal: Journal, lines: streams.LineReader, is_input_open: Bool = true }

// Works until the input ends or the task is canceled.
pub fn run(take desk: Desk, take journal: Journal) {
  var worker = Worker { desk, journal, lines: streams.LineReader.new(system.no_limit) }
  var typed = List<u8>()
  loop {
    // A signal waits for the round, so that whatever was decided is also said.
    tasks.uncanceled(forever, () => worker.round(edit typed))
    if tasks.is_canceled() or worker.is_finished() { return }
    typed = worker.wait()
  }
}

fn Worker.round(edit self, edit typed: List<u8>) {
  now = Clock.now()
  @desk.seal_overdue(now)
  while @lines.next_from_buffer(edit typed, not @is_input_open) { @desk.answer(@lines.line(), now) }
  @publish()
}

// If the save fails, the desk is ahead of the disk, so the failure has to end the worker.
fn Worker.publish(edit self) {
  claim before io.write_stdout(_) { Journal.save returned _ }

  batch = @desk.take_batch()
  @journal.save(batch.entries)
  if not batch.text.is_empty() { io.write_stdout(batch.text) }
}

fn Worker.is_finished(self) -> Bool { not @is_input_open }

// Waits until there may be something to do, and returns whatever was typed.
fn Worker.wait(edit self) -> List<u8> {
  (input, _) = tasks.race(() => Stdin.read(4096), () => tasks.sleep(tick))
  match input {
    :ok(typed) => return typed
    :timed_out | :canceled => {}
    :closed => @is_input_open = false
    :failed(_) | :malformed => fail error.other("standard input can't be read")
  }

  []
}

// Runs the appraiser's program on one item of the side shelf at a time. The shelf is the queue, so
// nothing more has to be saved.
import children
import exec
import system
import ./inventory { Inventory }
import ./names { Price, Tag, read_price }

const retry_delay = 5m

// A program that prints more than this isn't printing a price, and is stopped.
const max_output_bytes = 4096

pub type Outcome = valued(Tag, Price) | failed(Tag, reason: Text)

data Setback { count: Int, retry_at: MonotonicTime }

pub type Appraiser {
  // With no program, people type the values in.
  program: system.Setting?,
  time_limit: Duration,
  child: children.Children<Tag>,
  current: Tag? = none,
  output: List<u8> = [],
  setbacks: Map<Tag, Setback> = Map(),
}

pub fn Appraiser.new(take program: system.Setting?, time_limit: Duration) -> Appraiser {
  Appraiser { program, time_limit, child: children.Children<Tag>.new(0) }
}

pub fn Appraiser.is_idle(self) -> Bool { @current is none }

// Waits until `collect` has something to do. Canceling it loses nothing.
pub fn Appraiser.wait(edit self) { @child.wait() }

// Starts on the next item, or gives up on one that someone has valued or written off meanwhile.
pub fn Appraiser.keep_busy(edit self, inventory: Inventory) {
  @setbacks.retain((tag, _) => inventory.unvalued.has(tag))
  if @current is some(tag) {
    if not inventory.unvalued.has(tag) { @child.stop(tag) }
    return
  }

  program = @program else return
  tag = @next_item(inventory) else return
  category = inventory.items[tag].goods.category
  options = exec.Start { output: :pipe, error: :inherit, group: :tree(0s) }
  started = exec.start("{program} {exec.any_argument(tag)} {exec.any_argument(category)}", options)
  if not @child.add(tag, started, @time_limit) { panic("only one appraisal runs at a time") }
  @current = tag
}

// The earliest donation goes first, except that one that keeps failing mustn't hold up the others.
fn Appraiser.next_item(self, inventory: Inventory) -> Tag? {
  now = Clock.monotonic()
  due = inventory.unvalued.keys().filter(tag => (@setbacks.get(tag)?.retry_at else now) <= now)
  due.min_by(tag => (@failures(tag), inventory.arrival(tag)))
}

fn Appraiser.failures(self, tag: Tag) -> Int { @setbacks.get(tag)?.count else 0 }

// Returns the news of an appraisal that has just ended. Only an item's first failure is news.
pub fn Appraiser.collect(edit self, inventory: Inventory) -> Outcome? {
  while @child.next() is some(event) {
    match event {
      :output(tag, chunk) => {
        @output.extend(chunk)
        if @output.size > max_output_bytes { @child.stop(tag) }
      }
      :exited(tag, run) => return @finish(tag, run.status, inventory)
      :error(_, _) | :writable(_) => {}
    }
  }

  none
}

fn Appraiser.finish(
  edit self,
  tag: Tag,
  status: exec.ExitStatus,
  inventory: Inventory,
) -> Outcome? {
  @current = none
  outcome = judge(tag, status, replace(edit @output, []))
  if not inventory.unvalued.has(tag) { return none }
  if outcome is :failed(_, _) {
    count = @failures(tag) + 1
    @setbacks[tag] = Setback { count, retry_at: Clock.monotonic() + retry_delay }
    if count > 1 { return none }
  }

  outcome
}

fn judge(tag: Tag, status: exec.ExitStatus, output: [u8]) -> Outcome {
  if status is :exited(0) and read_price(output.trim().utf8_lossy()) is some(price) {
    return :valued(tag, price)
  }

  :failed(tag, match status {
    :exited(0) | :too_large | :canceled => "didn't print a price"
    :exited(code) => "exited with code {code}"
    :killed(signal) => "was killed by signal {signal}"
    :timed_out => "took too long"
    :needs_terminal => "needed the terminal"
    :not_runnable => "couldn't be run"
    :failed(cause) => "couldn't be run ({cause})"
  })
}

// Runs the appraiser's program on one item of the side shelf at a time. The shelf is the queue, so
// nothing more has to be saved.
import children
import exec
import system
import ./inventory { Inventory }
import ./names { Name, Price, Tag, read_price }

const retry_delay = 5m

// How long the processes that the program leaves behind may go on printing, such as a `tee`.
const helpers_time = 2s

// A program that prints more than this isn't printing a price, and is stopped.
const max_output_bytes = 4096

pub type Outcome = valued(Tag, Price) | failed(Tag, reason: Text)

// What the program is asked. Its answer holds only while the item still has this category.
data Job { tag: Tag, category: Name }

// Returns none unless the item is waiting for a value.
fn job_for(tag: Tag, inventory: Inventory) -> Job? {
  if not inventory.unvalued.has(tag) { return none }
  Job { tag, category: inventory.items[tag].goods.category }
}

fn Job.is_wanted(self, inventory: Inventory) -> Bool { job_for(@tag, inventory) == self }

data Setback { count: Int, retry_at: MonotonicTime }

pub type Appraiser {
  // With no program, people type the values in.
  program: system.Setting?,
  time_limit: Duration,
  child: children.Children<Tag>,
  // This is none while a child that was given up on is being stopped.
  current: Job? = none,
  output: List<u8> = [],
  setbacks: Map<Job, Setback> = Map(),
  // The items that have been started since `wind_down`.
  last_tries: Set<Tag>? = none,
}

pub fn Appraiser.new(take program: system.Setting?, time_limit: Duration) -> Appraiser {
  Appraiser { program, time_limit, child: children.Children<Tag>.new(0) }
}

pub fn Appraiser.is_idle(self) -> Bool { @child.is_empty() }

// From now on each item gets one more try at most, or slow failures could take turns for ever.
pub fn Appraiser.wind_down(edit self) { @last_tries = Set() }

// Waits until `collect` has something to do. Canceling it loses nothing.
pub fn Appraiser.wait(edit self) { @child.wait() }

// Starts on the next item, or gives up on one that someone has valued, corrected or written off
// meanwhile.
pub fn Appraiser.keep_busy(edit self, inventory: Inventory) {
  @setbacks.retain((job, _) => job.is_wanted(inventory))
  if @current is some(job) and not job.is_wanted(inventory) {
    @child.stop(job.tag)
    @current = none
  }

  if not @is_idle() { return }
  program = @program else return
  job = @next_job(inventory) else return
  options = exec.Start { output: :pipe, error: :inherit, group: :tree(helpers_time) }
  started =
    exec.start("{program} {exec.any_argument(job.tag)} {exec.any_argument(job.category)}", options)
  if not @child.add(job.tag, started, @time_limit) { panic("only one appraisal runs at a time") }
  @current = job
  if edit @last_tries is some(tried) { tried.add(job.tag) }
}

// The earliest donation goes first, except that one that keeps failing mustn't hold up the others.
fn Appraiser.next_job(self, inventory: Inventory) -> Job? {
  now = Clock.monotonic()
  waiting = inventory.unvalued.keys().filter_map(tag => job_for(tag, inventory))
  due = waiting.filter(job => {
    (@setbacks.get(job)?.retry_at else now) <= now and @last_tries?.has(job.tag) != true
  })

  due.min_by(job => (@failures(job), inventory.arrival(job.tag)))
}

fn Appraiser.failures(self, job: Job) -> Int { @setbacks.get(job)?.count else 0 }

// Returns the news of an appraisal that has just ended. Only an item's first failure is news.
pub fn Appraiser.collect(edit self, inventory: Inventory) -> Outcome? {
  while @child.next() is some(event) {
    match event {
      :output(tag, chunk) => {
        @output.extend(chunk)
        if @output.size > max_output_bytes { @child.stop(tag) }
      }
      :exited(_, run) => return @finish(own_status(run), inventory)
      :error(_, _) | :writable(_) => {}
    }
  }

  none
}

// The time limit may have stopped only the helpers of a program that had already exited.
fn own_status(run: exec.RunResult) -> exec.ExitStatus {
  if run.status is :timed_out and run.stop_result is some(:exited(code)) { return :exited(code) }
  run.status
}

fn Appraiser.finish(edit self, status: exec.ExitStatus, inventory: Inventory) -> Outcome? {
  output = replace(edit @output, [])
  job = try @current.take()
  if not job.is_wanted(inventory) { return none }
  outcome = judge(job.tag, status, output)
  if outcome is :failed(_, _) {
    count = @failures(job) + 1
    @setbacks[job] = Setback { count, retry_at: Clock.monotonic() + retry_delay }
    if count > 1 { return none }
  }

  outcome
}

fn judge(tag: Tag, status: exec.ExitStatus, output: [u8]) -> Outcome {
  if status is :exited(0) and read_price(output.trim().utf8_lossy()) is some(price) {
    return :valued(tag, price)
  }

  :failed(tag, match status {
    :exited(0) | :too_large | :canceled => "didn't print a price"
    :exited(code) => "exited with code {code}"
    :killed(signal) => "was killed by signal {signal}"
    :timed_out => "took too long"
    :needs_terminal => "needed the terminal"
    :not_runnable => "couldn't be run"
    :failed(cause) => "couldn't be run ({cause})"
  })
}

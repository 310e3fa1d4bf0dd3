// The folder that shops drop their sales reports into. A report goes from inbox/ to working/, and
// to done/ once its sales are saved, so a crash can only make it be read again. One that's too
// large goes straight to refused/.
import io
import ./report { Report }

const look_every = 1s
const retry_delay = 1m

pub const max_report_bytes = 10_000_000

// A report that's too large has already been moved, so it isn't put away.
pub type Arrival = opened(Report) | too_large(name: Text)

pub type Inbox {
  top: Path,
  next_look: MonotonicTime,
  // The files that were new or had changed at the last look, and so may still be being written.
  unsettled: Map<Text, io.Stat> = Map(),
  // The files to read, each as it was at the last look.
  queue: Deque<io.Entry> = Deque(),
  // When to try a file again, after it couldn't be read or moved.
  retry_at: Map<Text, MonotonicTime> = Map(),
}

pub fn Inbox.new(top: Path) -> Inbox { Inbox { top, next_look: Clock.monotonic() } }

pub fn Inbox.has_queue(self) -> Bool { not @queue.is_empty() }

// A report may have come since the last look, so that has to be recent.
pub fn Inbox.has_nothing_due(self) -> Bool {
  @queue.is_empty() and @unsettled.is_empty() and Clock.monotonic() < @next_look
}

// Trouble with reports is only logged, here and in `put_away`, since it mustn't stop the scanning.
pub fn Inbox.next(edit self) -> Arrival? {
  // No more than 10,000,000 bytes of a report are loaded.
  claim before io.read(_, max_bytes) { max_bytes <= 10_000_000 }
  claim never uses files except [
    io.read,
    io.exists,
    io.stat,
    io.list,
    io.make_folders,
    io.rename,
    io.sync_parent,
    io.is_same_file,
    io.remove,
  ]

  if @queue.is_empty() and Clock.monotonic() >= @next_look {
    @look() catch e {
      Log.line("can't look for sales reports: {e}")
      @next_look = Clock.monotonic() + retry_delay
    }
  }

  queued = try @queue.pop_front()
  @open(queued) catch e {
    @postpone(queued.name, e)
    return none
  }
}

// Call this only once the report's sales have been saved.
pub fn Inbox.put_away(edit self, report: Report) {
  // No more than 10,000,000 bytes of a file in refused/ are loaded.
  claim before io.update(_, max_bytes, _, _) { max_bytes <= 10_000_000 }
  claim before io.File.read_exact(_, _, size) { size <= 10_000_000 }
  claim never uses files except [
    io.update,
    io.open_to_write,
    io.File.size,
    io.File.add,
    io.File.sync,
    io.File.read_exact,
    io.exists,
    io.make_folders,
    io.rename,
    io.is_same_file,
    io.remove,
  ]

  {
    if not report.refused.is_empty() {
      add_lines(@file("refused", report.name), report.refused.join(""))
    }

    move_over(@file("working", report.name), @file("done", report.name))
  } catch e {
    @postpone(report.name, e)
  }
}

// A file that may be tried again is replaced whole, since a line that a crash cut short could name
// another item. One that's over the limit can't be tried again, and is too large to load.
fn add_lines(file: Path, lines: Str) {
  if lines.size > max_report_bytes { return append_in_place(file, lines) }
  io.update(file, max_report_bytes, had => concat([
    had else [],
    lines,
  ])) catch io.Error { reason: :too_large, .. } {
    append_in_place(file, lines)
  }
}

// `io.append_lines` would copy the lines, and makes `stet needs` say that any file may be read.
fn append_in_place(path: Path, lines: Str) {
  file = io.open_to_write(path)
  size = file.size()
  if size > 0 and file.read_exact(size - 1, 1)?.first() != '\n' { file.add("\n") }
  file.add(lines)
  file.sync()
}

fn Inbox.look(edit self) {
  now = Clock.monotonic()
  @retry_at.retain((_, time) => time > now)
  before = replace(edit @unsettled, Map())
  for entry in @reports_in("working") { @queue.push_back(entry) }
  for entry in @reports_in("inbox") {
    if before.get(entry.name) == entry.stat {
      @queue.push_back(entry)
    } else {
      @unsettled[entry.name] = entry.stat
    }
  }

  @put_off_next_look()
}

// Call this after noting a file as unsettled, so that it has a whole second in which to change.
fn Inbox.put_off_next_look(edit self) { @next_look = Clock.monotonic() + look_every }

fn Inbox.reports_in(self, stage: Str) -> List<io.Entry> {
  io.list(@folder(stage)).filter(entry => {
    entry.stat.kind is :file and not entry.name.starts_with(".") and not @retry_at.has(entry.name)
  })
}

// An unfinished report goes before a newer one of the same name, which would replace it. Returns
// none if the file has changed or gone while it waited its turn.
fn Inbox.open(edit self, queued: io.Entry) -> Arrival? {
  (arrived, working) = (@file("inbox", queued.name), @file("working", queued.name))
  if io.stat(working) is some(unfinished) {
    if unfinished.size > max_report_bytes { return @turn_away(working, queued.name) }
  } else {
    stat = try io.stat(arrived)
    if stat != queued.stat {
      @unsettled[queued.name] = stat
      @put_off_next_look()
      return none
    }

    if stat.size > max_report_bytes { return @turn_away(arrived, queued.name) }
    io.rename(arrived, working)
  }

  :opened(Report.new(queued.name, io.read(working, max_report_bytes)))
}

// Only the move is synced, since a scan would have to wait while a huge file was written out.
fn Inbox.turn_away(self, from: Path, name: Str) -> Arrival {
  refused = @file("refused", name)
  io.sync_parent(@folder("refused"))  // The run that made the folder may have been killed.
  move_over(from, refused, durable: false)
  io.sync_parent(refused)
  io.sync_parent(from)
  :too_large(name)
}

// A rename does nothing if one file has both names, which a hard link or a power cut can cause.
fn move_over(from: Path, to: Path, durable: Bool = true) {
  if io.is_same_file(from, to) { io.remove(to) }
  io.rename(from, to, durable)
}

fn Inbox.postpone(edit self, name: Str, cause: io.Error) {
  Log.line("a sales report will be tried again: {cause}")
  @retry_at[name] = Clock.monotonic() + retry_delay
}

// Makes the folder if need be, since someone may have tidied it away.
fn Inbox.folder(self, stage: Str) -> Path {
  path: Path = "{@top}/{stage}"
  if not io.exists(path) { io.make_folders(path) }
  path
}

fn Inbox.file(self, stage: Str, name: Str) -> Path { "{@folder(stage)}/{name}" }

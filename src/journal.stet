// Keeps every event on disk, and rebuilds the records from them at each start. There are no
// checkpoints, so nothing reaches the ledger except through its own checks.
import bytes { Bytes }
import io
import server/wal
import ./records { Entry, Records }

// One round's entries, which are saved all together or not at all.
data Round { entries: List<Entry> }
Round is Bytes { is_saved = true }

pub type Journal {
  log: wal.BlockingLog,
  rounds: Int,
  // A log that has lost whole lines looks complete, so another file says how many rounds it had.
  count_file: io.File,
}

// Replays the journal into `records`, and locks it against other workers.
pub fn Journal.open(folder: Path, edit records: Records) -> Journal {
  var rounds = 0
  log = wal.open_blocking(folder, "journal", saved => {
    rounds += 1
    replay(saved, edit records)
  })

  count_file = io.open_to_write("{folder}/journal.count")
  if read_count(count_file) is some(count) and count > rounds {
    Log.line("sorter: the journal has been cut short, to {rounds} of its {count} saves")
  }

  // Otherwise a power cut could still take away a round that was just replayed.
  if log.is_ok() {
    count_file.write_at(0, count_line(rounds))
    count_file.sync()
  }

  Journal { log, rounds, count_file }
}

// Each line is the same size, and has the count twice so that a torn write can't pass for a count.
fn count_line(rounds: Int) -> Text { "{rounds.zero_pad(19)} {rounds.zero_pad(19)}\n" }

// Returns none if the file is new, as it is beside an earlier version's journal, or is damaged.
fn read_count(file: io.File) -> Int? {
  line = try file.read_exact(0, count_line(0).size)
  count = try line.cut(' ').0.to_int()
  if line == count_line(count).bytes { count } else { none }
}

fn replay(saved: [u8], edit records: Records) -> Bool {
  // An entry keeps the time that it was saved with.
  claim never uses Clock

  round = bytes.try_decode<Round>(saved) else return false
  for entry in round.entries {
    records.apply(entry) catch _ { return false }
  }

  true
}

// Returns once the entries would survive a power cut.
pub fn Journal.save(edit self, take entries: List<Entry>) {
  claim if succeeds and not (old entries).is_empty() { wal.BlockingLog.append returned _ }

  // The count is never ahead of the log, or a kill could cause a false alarm.
  claim before io.File.write_at(_, _, _) { wal.BlockingLog.append returned _ }

  if entries.is_empty() { return }
  @log.append(bytes.encode(Round { entries }))
  @rounds += 1

  // A scan doesn't wait for a second sync, so a power cut can leave the count too low.
  @count_file.write_at(0, count_line(@rounds))
}

// Keeps every event on disk, and rebuilds the records from them at each start. There are no
// checkpoints, so nothing reaches the ledger except through its own checks.
import bytes { Bytes }
import server/wal
import ./records { Entry, Records }

// One round's entries, which are saved all together or not at all.
data Round { entries: List<Entry> }
Round is Bytes { is_saved = true }

pub type Journal { log: wal.BlockingLog }

// Replays the journal into `records`, and locks it against other workers.
pub fn Journal.open(folder: Path, edit records: Records) -> Journal {
  Journal { log: wal.open_blocking(folder, "journal", saved => replay(saved, edit records)) }
}

fn replay(saved: [u8], edit records: Records) -> Bool {
  // An entry keeps the time that it was saved with.
  claim never uses Clock

  round = bytes.try_decode<Round>(saved) else return false
  for entry in round.entries {
    records.apply(entry) catch _ { return false }
  }

  true
}

// Returns once the entries would survive a power cut.
pub fn Journal.save(edit self, take entries: List<Entry>) {
  claim if succeeds and not (old entries).is_empty() { wal.BlockingLog.append returned _ }

  if not entries.is_empty() { @log.append(bytes.encode(Round { entries })) }
}

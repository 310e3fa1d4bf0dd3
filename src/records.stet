// All that the depot knows, which follows from the events that it has recorded.
import ./config { Config }
import ./ledger { Event, Ledger }
import ./sales { Sales }

pub data Entry { at: Moment, event: Event }

pub type Records {
  pub readonly ledger: Ledger,
  pub readonly sales: Sales,
  new_entries: List<Entry> = [],
}

pub fn Records.new(take config: Config) -> Records {
  Records { ledger: Ledger.new(config), sales: Sales.new() }
}

// Applies an event that is happening now, and keeps it for `take_new_entries`.
pub fn Records.add(edit self, event: Event, now: Moment) {
  claim @new_entries
    == if succeeds { old @new_entries + [Entry { at: now, event }] } else { old @new_entries }

  entry = Entry { at: now, event }
  @apply(entry)
  @new_entries.push(entry)
}

pub fn Records.take_new_entries(edit self) -> List<Entry> {
  claim result == old @new_entries and @new_entries.is_empty()

  replace(edit @new_entries, [])
}

pub fn Records.apply(edit self, entry: Entry) {
  sold = if entry.event is :moved(tag, :left(:sold)) { copy @ledger.item(tag) } else { none }
  @ledger.apply(entry.event, entry.at)
  if sold is some(item) and item.place is :sent(shop, _) | :missing(shop) {
    @sales.add(shop, item.goods.category, entry.at)
  }
}

// Decides which goods have sat unsold for long enough to be called back.
import time
import ./config { Config }
import ./inventory { Item }
import ./ledger { Ledger }
import ./names { Name, Tag }

// The shop that the item is due back from, or none if it isn't due.
fn due_from(item: Item, config: Config, ledger: Ledger, today: time.Date) -> Name? {
  :sent(shop, number) = item.place else return none
  days = try config.shelf_days_for(item.goods.category)
  first_day = match item.stay {
    :as_delivered => try ledger.cages.all[number].delivered_on
    :kept_on(day) => day
    :on_recall(_) => return none
  }

  if time.days_between(first_day, today) >= days { shop } else { none }
}

pub fn due_at(shop: Name, config: Config, ledger: Ledger, now: Moment) -> List<Tag> {
  today = time.date(now)
  var due = List<Tag>()
  for tag, item in ledger.inventory.items {
    if due_from(item, config, ledger, today) == shop { due.push(tag) }
  }

  due
}

// A shop that has nothing due is left out.
pub fn count_due(config: Config, ledger: Ledger, now: Moment) -> Map<Name, Int> {
  today = time.date(now)
  var counts = Map<Name, Int>()
  for _, item in ledger.inventory.items {
    if due_from(item, config, ledger, today) is some(shop) { counts.increment(shop) }
  }

  counts
}

// Decides which goods have sat unsold for long enough to be called back.
import time
import ./cages { Cage }
import ./config { Config }
import ./inventory { Item }
import ./ledger { Ledger }
import ./names { Name, Tag }

// The rule in README.md.
pub spec fn is_due(
  item: Item,
  shop: Name,
  config: Config,
  cages: Map<Int, Cage>,
  now: Moment,
) -> Bool {
  :sent(at, number) = item.place else return false
  delivered_on = cages.get(number)?.delivered_on else return false
  days = (config.categories.get(item.goods.category)?.shelf_days else config.shelf_days)
    else return false
  first_day = if item.stay is :kept_on(day) { day } else { delivered_on }
  at == shop
    and item.stay is not :on_recall(_)
    and time.days_between(first_day, time.date(now)) >= days
}

// The shop that the item is due back from, or none if it isn't due.
fn due_from(item: Item, config: Config, ledger: Ledger, today: time.Date) -> Name? {
  :sent(shop, number) = item.place else return none
  days = try config.shelf_days_for(item.goods.category)
  first_day = match item.stay {
    :as_delivered => try ledger.cages.all[number].delivered_on
    :kept_on(day) => day
    :on_recall(_) => return none
  }

  if time.days_between(first_day, today) >= days { shop } else { none }
}

pub fn due_at(shop: Name, config: Config, ledger: Ledger, now: Moment) -> List<Tag> {
  claim every tag: Tag {
    result.has(tag)
      == (ledger.inventory.items.get(tag) is some(item)
        and is_due(item, shop, config, ledger.cages.all, now))
  }

  today = time.date(now)
  var due = List<Tag>()
  for tag, item in ledger.inventory.items {
    if due_from(item, config, ledger, today) == shop { due.push(tag) }
  }

  due
}

// A shop that has nothing due is left out.
pub fn count_due(config: Config, ledger: Ledger, now: Moment) -> Map<Name, Int> {
  today = time.date(now)
  var counts = Map<Name, Int>()
  for _, item in ledger.inventory.items {
    if due_from(item, config, ledger, today) is some(shop) { counts.increment(shop) }
  }

  counts
}

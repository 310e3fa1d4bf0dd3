// Decides whether an item is for a shop, and chooses the one that is likeliest to sell it.
import ./config { Config, Shop }
import ./inventory { Inventory, Item }
import ./names { Name, Space, Tag }
import ./sales { Sales }
import ./sizes { size_today, spec_at_size_today, spec_size_today }
import ./valuing

// This can be negative if the shop's space was cut, or a size raised, after goods were sent to it.
pub fn free_space(shop: Name, config: Config, inventory: Inventory) -> Int {
  config.shops[shop].space - inventory.load(shop)
}

pub spec fn can_take(shop: Name, item: Item, config: Config, inventory: Inventory) -> Bool {
  config.shops.get(shop) is some(found)
    and not item.tried.has(shop)
    and inventory.load(shop) + item.goods.size <= found.space
}

pub spec fn has_had_every_chance(item: Item, config: Config) -> Bool {
  size = spec_size_today(item.goods, config)
  item.tried.size >= config.chances
    or (not item.tried.is_empty()
      and every name, shop in config.shops { item.tried.has(name) or 0 < shop.space < size })
}

pub fn is_out_of_chances(item: Item, config: Config) -> Bool {
  claim result == has_had_every_chance(item, config)

  // A new donation always gets a chance.
  claim if item.tried.is_empty() { not result }

  if item.tried.is_empty() { return false }
  size = size_today(item.goods, config)
  item.tried.size >= config.chances
    or config.shops.all((name, shop) => item.tried.has(name) or is_too_small(shop, size))
}

// A shop with a space of 0 is closed, and may reopen.
fn is_too_small(shop: Shop, size: Space) -> Bool { 0 < shop.space < size }

pub type Course = appraise | auction | recycle | sell

// This is asked each time that an item is sent on, since the config may have been edited since the
// last. Nothing is recycled that may be worth more.
pub fn course(item: Item, config: Config) -> Course {
  if valuing.must_set_aside(item, none, config) { return :appraise }
  if item.value is some(value) and value.price >= config.auction_from { return :auction }
  if is_out_of_chances(item, config) { :recycle } else { :sell }
}

// The formula in README.md.
spec fn score(
  shop: Name,
  category: Name,
  config: Config,
  inventory: Inventory,
  sales: Sales,
  now: Moment,
) -> F64 {
  found = config.shops.get(shop) else return 0.0
  sold = sales.recent(shop, category, now, config.recent_days)
  (F64(sold + 1) * F64(found.space - inventory.load(shop)))
    / (F64(inventory.stock(shop, category) + 1) * F64(found.space))
}

// A shop's recent sales for each like item that would compete with this one, times the share of its
// space that's free. One sale is assumed, so that a shop with no history still gets a trial.
fn prospect(
  shop: Name,
  category: Name,
  config: Config,
  inventory: Inventory,
  sales: Sales,
  now: Moment,
) -> F64 {
  claim identical(result, score(shop, category, config, inventory, sales, now))

  recent_sales = sales.recent(shop, category, now, config.recent_days)
  stock = inventory.stock(shop, category)
  free = free_space(shop, config, inventory)

  // Dividing just once makes equal fractions tie exactly.
  (F64(recent_sales + 1) * F64(free)) / (F64(stock + 1) * F64(config.shops[shop].space))
}

// A tie goes to the shop that's first in the config.
pub fn best_shop(
  item: Item,
  config: Config,
  inventory: Inventory,
  sales: Sales,
  now: Moment,
) -> Name? {
  claim if result is some(chosen) { can_take(chosen, item, config, inventory) }
  claim if result is none {
    every shop, _ in config.shops { not can_take(shop, item, config, inventory) }
  }

  // No shop that could take it has a higher score.
  claim if result is some(chosen) {
    every shop, _ in config.shops {
      if can_take(shop, item, config, inventory) {
        not (prospect(shop, item.goods.category, config, inventory, sales, now)
          > prospect(chosen, item.goods.category, config, inventory, sales, now))
      }
    }
  }

  category = item.goods.category
  candidates = config.shops.keys().filter(shop => {
    not item.tried.has(shop) and free_space(shop, config, inventory) >= item.goods.size
  })

  candidates.max_by(shop => prospect(shop, category, config, inventory, sales, now))
}

spec fn waits_for_space(item: Item, config: Config) -> Bool {
  item.place is :holding_shelf and course(item, config) is :sell
}

// Some shop that's new to the item could take it once it has emptied, or may when it reopens.
spec fn has_shop_to_wait_for(item: Item, config: Config) -> Bool {
  any name, shop in config.shops {
    not item.tried.has(name) and (shop.space == 0 or shop.space >= item.goods.size)
  }
}

spec fn can_move_on(item: Item, config: Config, inventory: Inventory) -> Bool {
  item.awaits_scan()
    and (not waits_for_space(item, config) or any shop, _ in config.shops {
      can_take(shop, spec_at_size_today(item, config), config, inventory)
    })
}

// The items on the depot's shelves that are worth scanning again, earliest donation first. Each
// free space is promised to just one item from the holding shelf, so one sale doesn't call for all.
pub fn worth_fetching(config: Config, inventory: Inventory) -> List<Tag> {
  // Nobody is sent for an item that could only go back on its shelf.
  claim every tag in result {
    inventory.items.get(tag) is some(item) and can_move_on(item, config, inventory)
  }

  // An item that needs no shop's space is always called for, and so is a valued one.
  claim every tag, item in inventory.items {
    if item.awaits_scan() and not waits_for_space(item, config) { result.has(tag) }
  }

  // A returned item isn't left on the holding shelf with nowhere that it could ever go.
  claim every tag, item in inventory.items {
    if item.place is :holding_shelf and not item.tried.is_empty() {
      result.has(tag) or has_shop_to_wait_for(spec_at_size_today(item, config), config)
    }
  }

  // This doesn't rest on `awaits_scan`, which the code uses too.
  claim every tag, item in inventory.items {
    if item.place is :side_shelf { result.has(tag) == (item.value is not none) }
  }

  var free = Map.of(config.shops.keys(), shop => (shop, free_space(shop, config, inventory)))
  shops = free.keys().filter(shop => free[shop] > 0)
  var waiting = inventory.awaiting_scan.keys(), found = List<Tag>()
  waiting.sort_by_int(tag => inventory.arrival(tag))
  prove every tag, item in inventory.items {
    if item.awaits_scan() { waiting.has(tag) }
  }

  for at, tag in waiting {
    invariant every shop in shops {
      config.shops.has(shop)
        and free.has(shop)
        and free[shop] <= config.shops[shop].space - inventory.load(shop)
    }

    invariant every called in found {
      inventory.items.get(called) is some(item) and can_move_on(item, config, inventory)
    }

    invariant every seen in waiting[..at] {
      if inventory.items.get(seen) is some(item) and not waits_for_space(item, config) {
        found.has(seen)
      }
    }

    item = inventory.items[tag]
    if item.place is :holding_shelf and course(item, config) is :sell {
      size = size_today(item.goods, config)
      shop =
        shops.first_where(name => free[name] >= size and not item.tried.has(name)) else continue
      prove can_take(shop, spec_at_size_today(item, config), config, inventory)
      free[shop] -= size
    }

    found.push(tag)
  }

  found
}

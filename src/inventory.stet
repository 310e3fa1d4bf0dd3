// Every item that has been scanned and where it is, with running totals for each shop. Which moves
// are allowed is up to the ledger.
import time
import ./config { Config }
import ./names { Name, Price, Space, Tag }
import ./sizes { size_in_shop }

pub data Goods { category: Name, size: Space }

pub type Valuer = appraiser | person

// `category` is the one that the item had when it was valued.
pub data Valuation { price: Price, by: Valuer, category: Name }

pub type Fate = sold | auctioned | recycled | written_off

pub type Place =
  | holding_shelf
  | side_shelf
  // From its scan until it's sold, back or missing. The cage's stage says how far it has got.
  | sent(shop: Name, cage: Int)
  // It was still on a recall when that was closed. It may yet turn up.
  | missing(shop: Name)
  | gone(Fate)

// How things stand with an item that's on sale. Any other item's is `as_delivered`.
pub type Stay = as_delivered | on_recall(Int) | kept_on(time.Date)

pub data Item {
  goods: Goods,
  place: Place = :holding_shelf,
  // The shops that sent it back unsold.
  tried: List<Name> = [],
  // What it was valued at when it was last on the side shelf.
  value: Valuation? = none,
  stay: Stay = :as_delivered,
}

pub fn Item.is_unvalued(self) -> Bool { @place is :side_shelf and @value is none }

pub fn Item.awaits_scan(self) -> Bool {
  @place is :holding_shelf or (@place is :side_shelf and @value is not none)
}

pub spec fn space_taken(item: Item, shop: Name, config: Config) -> Int {
  if item.place is :sent(to, _) and to == shop { size_in_shop(item.goods, config) } else { 0 }
}

pub spec fn is_stock(item: Item, shop: Name, category: Name) -> Bool {
  item.place is :sent(to, _) and to == shop and item.goods.category == category
}

pub type Inventory {
  pub readonly items: Map<Tag, Item> = Map(),
  pub readonly unvalued: Set<Tag> = Set(),
  pub readonly awaiting_scan: Set<Tag> = Set(),
  pub readonly recalled: Set<Tag> = Set(),
  // The loads go by this config's sizes. It never changes, and the depot shares it.
  pub readonly config: Frozen<Config>,
  loads: Map<Name, Int> = Map(),
  stocks: Map<(Name, Name), Int> = Map(),
}
  claim every tag: Tag {
    @unvalued.has(tag) == (@items.get(tag) is some(item) and item.is_unvalued())
  }

  claim every tag: Tag {
    @awaiting_scan.has(tag) == (@items.get(tag) is some(item) and item.awaits_scan())
  }

  claim every tag: Tag {
    @recalled.has(tag) == (@items.get(tag)?.stay is some(:on_recall(_)))
  }

  // Goods count against a shop's space from the moment that they're scanned into its cage.
  claim every shop: Name {
    (@loads.get(shop) else 0) == @items.values().sum(item => space_taken(item, shop, @config))
  }

  claim every shop: Name {
    every category: Name {
      (@stocks.get((shop, category)) else 0)
        == @items.values().count(item => is_stock(item, shop, category))
    }
  }

pub fn Inventory.new(take config: Config) -> Inventory {
  claim result.items.is_empty()
  claim identical(result.config.value, old config)

  Inventory { config: Frozen.of(config) }
}

// The space taken by all that's in this shop or heading there.
pub fn Inventory.load(self, shop: Name) -> Int {
  claim result == @items.values().sum(item => space_taken(item, shop, @config))

  @loads.get(shop) else 0
}

// How many items of a category are in this shop or heading there.
pub fn Inventory.stock(self, shop: Name, category: Name) -> Int {
  claim result == @items.values().count(item => is_stock(item, shop, category))

  @stocks.get((shop, category)) else 0
}

// What's still on a recall, in no particular order.
pub fn Inventory.on_recall(self, number: Int) -> List<Tag> {
  claim every tag: Tag {
    result.has(tag) == (@items.get(tag)?.stay == :on_recall(number))
  }

  @recalled.keys().filter(tag => @items[tag].stay == :on_recall(number))
}

// Those of these items that the shop has sent back unsold.
pub fn Inventory.tried_by(self, shop: Name, tags: [Tag]) -> List<Tag> {
  claim result.is_empty() == every tag in tags { not @items[tag].tried.has(shop) }

  tags.filter(tag => @items[tag].tried.has(shop))
}

// How many items were donated before this one. That's its position, since none is ever removed.
pub fn Inventory.arrival(self, tag: Tag) -> Int {
  @items.position(tag) else panic("it has been scanned")
}

// Adds an item, or replaces the one that has this tag.
pub fn Inventory.put(edit self, tag: Tag, item: Item) {
  claim @items.get(tag) == item
  claim every other: Tag { other == tag or @items.get(other) == (old @items).get(other) }
  claim every shop: Name {
    @load(shop)
      == old @load(shop)
        + space_taken(item, shop, @config)
        - if (old @items).get(tag) is some(replaced) {
          space_taken(replaced, shop, @config)
        } else {
          0
        }
  }

  if @items.get(tag) is some(was) and was.place is :sent(shop, _) {
    @loads.get_or_insert(shop, 0) -= size_in_shop(was.goods, @config)
    @stocks.get_or_insert((shop, was.goods.category), 0) -= 1
  }

  if item.place is :sent(shop, _) {
    @loads.get_or_insert(shop, 0) += size_in_shop(item.goods, @config)
    @stocks.get_or_insert((shop, item.goods.category), 0) += 1
  }

  if item.is_unvalued() { @unvalued.add(tag) } else { @unvalued.swap_remove(tag) }
  if item.awaits_scan() { @awaiting_scan.add(tag) } else { @awaiting_scan.swap_remove(tag) }
  if item.stay is :on_recall(_) { @recalled.add(tag) } else { @recalled.swap_remove(tag) }
  @items[tag] = item
}

// The items on this list are now sent to `to`, and their space is taken there and not at `from`.
pub spec fn is_redirected(
  before: Inventory,
  inventory: Inventory,
  contents: Map<Tag, Goods>,
  number: Int,
  from: Name,
  to: Name,
) -> Bool {
  size = contents.values().sum(goods => size_in_shop(goods, before.config))
  (every shop: Name {
    inventory.load(shop)
      == before.load(shop)
        + (if shop == to { size } else { 0 })
        - (if shop == from { size } else { 0 })
  })
    and every tag: Tag {
      if contents.has(tag) {
        before.items.get(tag) is some(was)
          and inventory.items.get(tag) == Item { ..was, place: :sent(to, number) }
      } else {
        inventory.items.get(tag) == before.items.get(tag)
      }
    }
}

// Counts all that's on a cage's list as heading for another shop.
pub fn Inventory.redirect(edit self, contents: Map<Tag, Goods>, number: Int, from: Name, to: Name) {
  proved require every tag, goods in contents {
    @items.get(tag) is some(item) and item.goods == goods and item.place == :sent(from, number)
  }

  claim is_redirected(old self, self, contents, number, from, to)

  spec size = contents.values().sum(goods => size_in_shop(goods, @config))
  for tag, _ in contents {
    invariant every shop: Name {
      moved = size - _rest.entry_list().sum(line => size_in_shop(line.value, @config))
      @load(shop)
        == old @load(shop)
          + (if shop == to { moved } else { 0 })
          - (if shop == from { moved } else { 0 })
    }

    invariant every other: Tag {
      if contents.has(other) and not _rest.has(other) {
        (old @items).get(other) is some(was)
          and @items.get(other) == Item { ..was, place: :sent(to, number) }
      } else {
        @items.get(other) == (old @items).get(other)
      }
    }

    @put(tag, Item { ..copy @items[tag], place: :sent(to, number) })
  }
}

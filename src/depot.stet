// The depot's policy: what to record for each thing that a person does. It uses no ports.
import time
import ./cages { Cage, Stage }
import ./config { Config }
import ./inventory { Goods, Inventory, Item, Place, Valuation, Valuer }
import ./ledger { Event, Ledger, Move, is_diverted }
import ./names { Name, Price, Tag }
import ./recalls
import ./records { Entry, Records }
import ./routing

part depot/scans, depot/packing, depot/specs

pub type Refusal =
  | unknown_item(Tag)
  | unknown_category(Name)
  | unknown_cage(Int)
  | unknown_shop(Name)
  | unknown_recall(Int)
  | nothing_due(shop: Name)
  | empty_recall(Int)
  | wrong_place(Tag)
  | wrong_stage(cage: Int)
  | no_room(shop: Name, cage: Int)
  | already_tried(shop: Name, tag: Tag)

pub type Depot { pub readonly config: Config, records: Records }
  // The shops' loads are measured by this config.
  claim identical(@records.ledger.inventory.categories, @config.categories)

  // Nothing is sent to a shop unless it fits beside all that is there, in cages and in vans.
  claim every method {
    every shop: Name {
      @load(shop) <= old @load(shop)
        or (@config.shops.get(shop) is some(found) and @load(shop) <= found.space)
    }
  }

  // An item is packed at the size that the config now gives it, and keeps that size while it's
  // away, even if its cage is diverted.
  claim every pub method {
    every tag, item in @records.ledger.inventory.items {
      if item.place is :sent(_, _) {
        if old @find(tag) is some(was)
            and (was.place == item.place or old @is_in_sealed_cage(tag)) {
          item.goods == was.goods
        } else {
          item.goods == routing.resized(item, @config).goods
        }
      }
    }
  }

  // Nothing is recycled while it still has a chance, or before any shop has tried it.
  claim every method {
    every tag, item in @records.ledger.inventory.items {
      if item.place is :gone(:recycled) {
        (old @records.ledger.inventory.items).get(tag) == item
          or (not item.tried.is_empty() and routing.has_had_every_chance(item, @config))
      }
    }
  }

  // Nothing that's worth auctioning, or that should have been valued first, is put in a cage or
  // recycled. Nothing goes to auction for less than the config says.
  claim every method {
    every tag, item in @records.ledger.inventory.items {
      if (old @find(tag))?.place != item.place {
        match item.place {
          :sent(_, _) if old @is_in_sealed_cage(tag) => true  // Its cage was diverted.
          :sent(_, _) | :gone(:recycled) => {
            not is_precious(item, @config) and not lacks_value(item, @config)
          }
          :gone(:auctioned) => is_precious(item, @config)
          else => true
        }
      }
    }
  }

  // Nothing is put in a cage, auctioned or recycled on the appraiser's price for another category,
  // however it came by that price.
  claim every method {
    every tag, item in @records.ledger.inventory.items {
      if item.place is :sent(_, _) | :gone(:auctioned | :recycled) and is_mispriced(item) {
        (old @find(tag))?.place == item.place or old @is_in_sealed_cage(tag)
      }
    }
  }

  // An item that the appraiser has valued, or has yet to, can't change its category without waiting
  // to be valued again.
  claim every method {
    every tag, was in old @records.ledger.inventory.items {
      if was.is_unvalued() or was.value?.by == :appraiser {
        @find(tag) is some(item)
          and (item.goods.category == was.goods.category or item.is_unvalued())
      }
    }
  }

  // An item only joins a recall as that's made, and never straight from another.
  claim every method {
    every tag, item in @records.ledger.inventory.items {
      if item.stay is :on_recall(number) {
        old @find(tag) is some(was)
          and if was.stay is :on_recall(earlier) {
            earlier == number
          } else {
            number > old @records.ledger.recalls.size
          }
      }
    }
  }

pub fn Depot.new(take config: Config, take records: Records) -> Depot {
  records.measure_by(config.categories)
  Depot { config, records }
}

pub fn Depot.ledger(self) -> read Ledger { @records.ledger }
pub fn Depot.take_new_entries(edit self) -> List<Entry> { @records.take_new_entries() }

pub fn Depot.item(self, tag: Tag) -> Item {
  @records.ledger.item(tag) else fail Refusal.unknown_item(tag)
}

pub fn Depot.sell(edit self, tag: Tag, now: Moment) { @move(tag, :left(:sold), now) }
pub fn Depot.write_off(edit self, tag: Tag, now: Moment) { @move(tag, :left(:written_off), now) }

// Sends a cage that's sealed or on a van to another shop, with its goods as they were packed.
pub fn Depot.divert(edit self, number: Int, shop: Name, now: Moment) {
  claim succeeds == old @can_divert(number, shop)
  claim if fails { identical(self, old self) }

  // Only the cage's shop changes. Its items keep their sizes and their chances, and no others move.
  claim if succeeds {
    is_diverted(old @records.ledger, @records.ledger, number, shop)
  }

  // The new shop isn't overfilled.
  claim if succeeds {
    @config.shops.get(shop) is some(found) and @load(shop) <= found.space
  }

  cage = @records.ledger.cage(number) else fail Refusal.unknown_cage(number)
  if not @config.shops.has(shop) { fail Refusal.unknown_shop(shop) }
  if not cage.can_divert_to(shop) { fail Refusal.wrong_stage(number) }

  needed = cage.contents.values().sum(goods => goods.footprint(@config.categories))
  free = routing.free_space(shop, @config, @records.ledger.inventory)
  if needed > free { fail Refusal.no_room(shop, number) }

  // Nobody unpacks the cage, so one item that has been there before rules the shop out.
  if @records.ledger.inventory.tried_by(shop, cage.contents.keys()).min() is some(tag) {
    fail Refusal.already_tried(shop, tag)
  }

  prove @can_divert(number, shop)
  record(edit @records, :cage_diverted(number, shop), now)
  prove is_diverted(old @records.ledger, @records.ledger, number, shop)

  // These two steps lead to the depot's own claims, which otherwise take a long search.
  prove every other: Name { other == shop or @load(other) <= old @load(other) }
  prove every tag, item in @records.ledger.inventory.items {
    old @find(tag) is some(was)
      and (item == was
        or (old @is_in_sealed_cage(tag) and item == Item { ..was, place: :sent(shop, number) }))
  }
}

// Puts all that's due back from a shop on a new recall, whose number is `recalls.size`.
pub fn Depot.recall(edit self, shop: Name, now: Moment) {
  claim if fails { identical(self, old self) }
  claim every tag: Tag {
    if @config.shops.has(shop) and old @is_due(tag, shop, now) { succeeds }
  }

  // It takes all that's due, and nothing whose days aren't up.
  claim if succeeds {
    every tag, was in old @records.ledger.inventory.items {
      @find(tag)
        == if old @is_due(tag, shop, now) {
          Item { ..was, stay: :on_recall(@records.ledger.recalls.size) }
        } else {
          was
        }
    }
  }

  if not @config.shops.has(shop) { fail Refusal.unknown_shop(shop) }
  due = recalls.due_at(shop, @config, @records.ledger, now)
  if due.is_empty() { fail Refusal.nothing_due(shop) }

  record(edit @records, :recall_opened(shop), now)
  prove identical(@records.ledger.inventory, old @records.ledger.inventory)
  prove @records.ledger.recalls.size == old @records.ledger.recalls.size + 1
  move_all(edit @records, due, :recalled(@records.ledger.recalls.size), now)
}

pub fn Depot.keep(edit self, tag: Tag, now: Moment) {
  claim succeeds == ((old @find(tag))?.stay is some(:on_recall(_)))
  claim if succeeds and old @find(tag) is some(was) {
    @find(tag) == Item { ..was, stay: :kept_on(time.date(now)) }
  }

  @move(tag, :kept, now)
}

// Returns the items that were still on the recall, which are now missing.
pub fn Depot.close(edit self, number: Int, now: Moment) -> List<Tag> {
  claim if fails { identical(self, old self) }

  // All that's on the recall goes missing from its shop, and no other item is touched.
  claim every tag, was in old @records.ledger.inventory.items {
    if was.stay == :on_recall(number) and was.place is :sent(shop, _) {
      @find(tag) == Item { ..was, place: :missing(shop), stay: :as_delivered }
    } else {
      @find(tag) == was
    }
  }

  if not @records.ledger.recalls.has(number) { fail Refusal.unknown_recall(number) }
  tags = @records.ledger.inventory.on_recall(number)
  if tags.is_empty() { fail Refusal.empty_recall(number) }

  move_all(edit @records, tags, :went_missing, now)
  tags
}

fn Depot.move(edit self, tag: Tag, move: Move, now: Moment) {
  require move is not (:relabeled(_) | :left(:recycled | :auctioned) | :recalled(_))
  claim every other: Tag { other == tag or @find(other) == old @find(other) }
  claim if move is :returned { succeeds == old @is_on_sale_or_missing(tag) }
  claim if move is :returned
      and succeeds
      and old @find(tag) is some(was)
      and was.place is :sent(shop, _) | :missing(shop) {
    @find(tag) is some(item)
      and item.place is :holding_shelf
      and item.tried == was.tried + [shop]
      and item.goods == was.goods
      and item.value == was.value
  }

  @records.add(:moved(tag, move), now) catch _ { fail @refusal_for(tag) }
}

fn Depot.refusal_for(self, tag: Tag) -> Refusal {
  if @records.ledger.item(tag) is none { :unknown_item(tag) } else { :wrong_place(tag) }
}

fn move_all(edit records: Records, tags: [Tag], move: Move, now: Moment) {
  require move is :recalled(_) | :went_missing
  claim have_moved(old records.ledger, records.ledger, tags, move)

  for at, tag in tags {
    invariant have_moved(old records.ledger, records.ledger, tags[..at], move)

    record(edit records, :moved(tag, move), now)
  }
}

// Records one of the depot's own decisions.
fn record(edit records: Records, event: Event, now: Moment) {
  records.add(event, now) catch _ { panic("the depot only decides on what's possible") }
}

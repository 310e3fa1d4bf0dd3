// The depot's policy: what to record for each thing that a person does. It uses no ports. This
// file has what all of the actions share, and the claims that each has to keep. Most of the actions
// are in the parts.
import time
import ./cages { Cage, Stage }
import ./config { Config }
import ./inventory { Goods, Inventory, Item, Place, Valuation, Valuer }
import ./ledger { Event, Ledger, Move, is_diverted }
import ./names { Name, Price, Space, Tag }
import ./recalls
import ./records { Entry, Records }
import ./routing
import ./sizes { size_in_shop, size_today, spec_at_size_today, spec_size_in_shop, spec_size_today }
import ./valuing

part depot/scans, depot/packing, depot/diverts, depot/recalling, depot/specs

pub type Refusal =
  | unknown_item(Tag)
  | unknown_category(Name)
  | unknown_cage(Int)
  | unknown_shop(Name)
  | unknown_recall(Int)
  | nothing_due(shop: Name)
  | empty_recall(Int)
  | wrong_place(Tag)
  | wrong_stage(cage: Int)
  | no_room(shop: Name, cage: Int)
  | already_tried(shop: Name, tag: Tag)

pub type Depot { pub readonly config: Frozen<Config>, records: Records }
  // The shops' loads are measured by this config.
  claim identical(@records.ledger.inventory.config, @config)

  // Nothing is sent to a shop unless it fits beside all that is there, in cages and in vans.
  claim every method {
    every shop: Name {
      @load(shop) <= old @load(shop)
        or (@config.shops.get(shop) is some(found) and @load(shop) <= found.space)
    }
  }

  // An item is packed at the size that the config now gives it, and keeps that size while it's
  // away, even if its cage is diverted.
  claim every pub method {
    every tag, item in @records.ledger.inventory.items {
      if item.place is :sent(_, _) {
        if old @find(tag) is some(was)
            and (was.place == item.place or old @is_in_sealed_cage(tag)) {
          item.goods == was.goods
        } else {
          item.goods == spec_at_size_today(item, @config).goods
        }
      }
    }
  }

  // Nothing is recycled while it still has a chance, or before any shop has tried it.
  claim every method {
    every tag, item in @records.ledger.inventory.items {
      if item.place is :gone(:recycled) {
        (old @records.ledger.inventory.items).get(tag) == item
          or (not item.tried.is_empty() and routing.has_had_every_chance(item, @config))
      }
    }
  }

  // Nothing that's worth auctioning, or that should have been valued first, is put in a cage or
  // recycled. Nothing goes to auction for less than the config says.
  claim every method {
    every tag, item in @records.ledger.inventory.items {
      if (old @find(tag))?.place != item.place {
        match item.place {
          :sent(_, _) if old @is_in_sealed_cage(tag) => true  // Its cage was diverted.
          :sent(_, _) | :gone(:recycled) => {
            not is_precious(item, @config) and not lacks_value(item, @config)
          }
          :gone(:auctioned) => is_precious(item, @config)
          else => true
        }
      }
    }
  }

  // Nothing is put in a cage, auctioned or recycled on the appraiser's price for another category,
  // however it came by that price.
  claim every method {
    every tag, item in @records.ledger.inventory.items {
      if item.place is :sent(_, _) | :gone(:auctioned | :recycled) and is_mispriced(item) {
        (old @find(tag))?.place == item.place or old @is_in_sealed_cage(tag)
      }
    }
  }

  // An item that the appraiser has valued, or has yet to, can't change its category without waiting
  // to be valued again.
  claim every method {
    every tag, was in old @records.ledger.inventory.items {
      if was.is_unvalued() or was.value?.by == :appraiser {
        @find(tag) is some(item)
          and (item.goods.category == was.goods.category or item.is_unvalued())
      }
    }
  }

  // An item only joins a recall as that's made, and never straight from another.
  claim every method {
    every tag, item in @records.ledger.inventory.items {
      if item.stay is :on_recall(number) {
        old @find(tag) is some(was)
          and if was.stay is :on_recall(earlier) {
            earlier == number
          } else {
            number > old @records.ledger.recalls.size
          }
      }
    }
  }

// The depot goes by the config that the records were made with.
pub fn Depot.new(take records: Records) -> Depot {
  Depot { config: records.ledger.inventory.config, records }
}

pub fn Depot.ledger(self) -> read Ledger { @records.ledger }
pub fn Depot.take_new_entries(edit self) -> List<Entry> { @records.take_new_entries() }

pub fn Depot.item(self, tag: Tag) -> read Item {
  @records.ledger.item(tag) else fail Refusal.unknown_item(tag)
}

pub fn Depot.sell(edit self, tag: Tag, now: Moment) { @move(tag, :left(:sold), now) }
pub fn Depot.write_off(edit self, tag: Tag, now: Moment) { @move(tag, :left(:written_off), now) }

fn Depot.move(edit self, tag: Tag, move: Move, now: Moment) {
  require move is not (:relabeled(_) | :left(:recycled | :auctioned) | :recalled(_))
  claim every other: Tag { other == tag or @find(other) == old @find(other) }
  claim if move is :returned { succeeds == old @is_on_sale_or_missing(tag) }
  claim if move is :returned
      and succeeds
      and old @find(tag) is some(was)
      and was.place is :sent(shop, _) | :missing(shop) {
    @find(tag) is some(item)
      and item.place is :holding_shelf
      and item.tried == was.tried + [shop]
      and item.goods == was.goods
      and item.value == was.value
  }

  @records.add(:moved(tag, move), now) catch _ { fail @refusal_for(tag) }
}

fn Depot.refusal_for(self, tag: Tag) -> Refusal {
  if @records.ledger.item(tag) is none { :unknown_item(tag) } else { :wrong_place(tag) }
}

// Records one of the depot's own decisions.
fn record(edit records: Records, event: Event, now: Moment) {
  // The ledger claims this too, but without it here, `divert` takes a long search.
  claim if event is :cage_diverted(number, shop) {
    is_diverted(old records.ledger, records.ledger, number, shop)
  }

  records.add(event, now) catch _ { panic("the depot only decides on what's possible") }
}

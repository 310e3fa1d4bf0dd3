// Finding a place for an item that's scanned or returned.
part of depot

// What a volunteer says about an item as they scan it.
pub data Label { category: Name, may_be_valuable: Bool = false }

// Finds a place for a new donation, or for an item from one of the depot's shelves. Only a new one
// needs a label.
pub fn Depot.scan(edit self, tag: Tag, label: Label?, now: Moment) {
  claim succeeds == can_scan(old @find(tag), label, @config)

  // An item that may be valuable waits on the side shelf, whether it's new, pulled or held, and so
  // does one that was appraised as something else. Any other keeps its value, and is sent on as the
  // rules say.
  claim if succeeds {
    @find(tag) is some(item)
      and if has_to_wait(old @find(tag), label, @config) {
        item.is_unvalued()
      } else {
        item.value == (old @find(tag))?.value
          and is_fair(item.place, item, @config, old @records.ledger.inventory)
      }
  }

  // It takes up the space of the category that it's scanned as.
  claim if succeeds and label is some(said) {
    @find(tag) is some(item) and is_labeled(item, said, @config)
  }

  // With no label it keeps its category, and takes the size that the config now gives that.
  claim if succeeds and label is none and old @find(tag) is some(was) {
    @find(tag)?.goods == spec_at_size_today(was, @config).goods
  }

  // It doesn't use up a chance.
  claim if @find(tag) is some(item) { item.tried == ((old @find(tag))?.tried else []) }

  // No other item is touched, so a cage's list gains only what was scanned.
  claim every other: Tag { other == tag or @find(other) == old @find(other) }

  if label is some(given) { @label(tag, given, now) } else { @resize(tag, now) }
  match @item(tag).place {
    :side_shelf if @item(tag).is_unvalued() => {}
    :side_shelf => {
      @move(tag, :fetched, now)

      // No load has changed, so a place that `route` finds fair was fair before the scan too.
      prove every shop: Name { @load(shop) == old @load(shop) }
      @route(tag, now)
    }
    :holding_shelf => @route(tag, now)
    :sent(_, _) | :missing(_) | :gone(_) => fail Refusal.wrong_place(tag)
  }
}

pub fn Depot.take_back(edit self, tag: Tag, now: Moment) {
  claim succeeds == old @is_on_sale_or_missing(tag)

  // The shop has used up one of its chances. It's sent on as the rules say, unless it was appraised
  // as something else.
  claim if succeeds
      and old @find(tag) is some(was)
      and was.place is :sent(shop, _) | :missing(shop) {
    @find(tag) is some(item)
      and item.tried == was.tried + [shop]
      and item.goods == spec_at_size_today(was, @config).goods
      and if is_mispriced(was) {
        item.is_unvalued()
      } else {
        item.value == was.value
          and is_fair(item.place, item, @config, old @records.ledger.inventory)
      }
  }

  @move(tag, :returned, now)
  @resize(tag, now)

  // The return only frees space in a shop that can't have the item again.
  prove @find(tag) is some(item)
    and every shop: Name { item.tried.has(shop) or @load(shop) == old @load(shop) }

  // So the same shops can take it as before the return.
  prove @find(tag) is some(item) and every shop: Name {
    routing.can_take(shop, item, @config, @records.ledger.inventory)
      == routing.can_take(shop, item, @config, old @records.ledger.inventory)
  }

  @route(tag, now)

  // It isn't back in its old cage, where the depot claims that it would keep its old size.
  prove @find(tag)?.place != (old @find(tag))?.place
}

pub fn Depot.value(edit self, tag: Tag, price: Price, by: Valuer, now: Moment) {
  claim succeeds == ((old @find(tag))?.place == :side_shelf)
  claim if succeeds {
    @find(tag) is some(item)
      and item.place is :side_shelf
      and item.value == Valuation { price, by, category: item.goods.category }
  }

  match by {
    :appraiser => @move(tag, :valued(price), now)
    :person => @move(tag, :valued_by_hand(price), now)
  }
}

fn Depot.label(edit self, tag: Tag, label: Label, now: Moment) {
  claim if succeeds and calls_for_appraisal(label, old @find(tag), @config) {
    @find(tag) is some(item) and item.is_unvalued()
  }

  claim if succeeds {
    @find(tag) is some(item) and is_labeled(item, label, @config)
  }

  claim if old @find(tag) is some(was) and was.place is not (:holding_shelf | :side_shelf) {
    @find(tag)?.place == was.place
  }

  claim every shop: Name { @load(shop) == old @load(shop) }
  claim identical(@config, old @config)
  claim every other: Tag { other == tag or @find(other) == old @find(other) }

  category =
    @config.categories.get(label.category) else fail Refusal.unknown_category(label.category)
  goods = Goods { category: label.category, size: category.size }
  if @records.ledger.item(tag) is none { record(edit @records, :received(tag, goods), now) }
  before = @item(tag)
  must_set_aside = valuing.must_set_aside(before, label, @config)

  // These are two events, since older journals have items that were relabeled and then fetched.
  if before.goods != goods { relabel(edit @records, tag, goods, now) }
  if must_set_aside { @move(tag, :set_aside, now) }
}

fn Depot.resize(edit self, tag: Tag, now: Moment) {
  claim every other: Tag { other == tag or @find(other) == old @find(other) }
  claim @find(tag)?.place == (old @find(tag))?.place
  claim every shop: Name { @load(shop) == old @load(shop) }
  claim if old @find(tag) is some(was) and was.place is :holding_shelf {
    succeeds and @find(tag) == spec_at_size_today(was, @config)
  }

  goods = @item(tag).goods
  size = size_today(goods, @config)
  if size != goods.size { relabel(edit @records, tag, Goods { ..goods, size }, now) }
}

// This isn't a method, since the depot's claims may not hold again until the item is set aside.
fn relabel(edit records: Records, tag: Tag, goods: Goods, now: Moment) {
  spec before = old records.ledger.inventory
  claim succeeds == (before.items.get(tag)?.place is some(:holding_shelf | :side_shelf))
  claim if fails { identical(records.ledger, old records.ledger) }
  claim if succeeds and before.items.get(tag) is some(was) {
    identical(records.ledger.inventory.items.get(tag), some(Item { ..was, goods }))
  }

  claim every other: Tag {
    other == tag or records.ledger.inventory.items.get(other) == before.items.get(other)
  }

  claim every shop: Name { records.ledger.inventory.load(shop) == before.load(shop) }

  records.add(:moved(tag, :relabeled(goods)), now) catch _ { fail Refusal.wrong_place(tag) }
}

// Sends an item on from the holding shelf. It stays there if no shop that's new to it has room.
fn Depot.route(edit self, tag: Tag, now: Moment) {
  proved require @find(tag) is some(held)
    and held.goods.size == spec_size_today(held.goods, @config)
  claim if old @find(tag) is some(was) and was.place is :holding_shelf {
    succeeds
      and @find(tag) is some(routed)
      and is_fair(routed.place, was, @config, old @records.ledger.inventory)
  }

  claim every other: Tag { other == tag or @find(other) == old @find(other) }
  claim if old @find(tag) is some(was) {
    value = if is_mispriced(was) { none } else { was.value }
    @find(tag) is some(routed) and identical(routed, Item { ..was, place: routed.place, value })
  }

  item = @item(tag)
  match routing.course(item, @config) {
    :appraise => return record(edit @records, :moved(tag, :set_aside), now)
    :auction => return record(edit @records, :moved(tag, :left(:auctioned)), now)
    :recycle => return record(edit @records, :moved(tag, :left(:recycled)), now)
    :sell => {}
  }

  shop =
    routing.best_shop(item, @config, @records.ledger.inventory, @records.sales, now) else return
  number = @cage_with_room(shop, item.goods.size, now)
  pack(edit @records, tag, number, now)
  if @room_in(number) <= 0 { @seal(number, now) }
}

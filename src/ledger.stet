// The items, the cages and the recalls together. They change only by an Event, and the ledger
// refuses one that couldn't have happened. That doesn't depend on the config, so old events replay
// after it's edited.
import time
import ./cages { Cage, Cages, Stage }
import ./config { Config }
import ./inventory { Fate, Goods, Inventory, Item, Stay, Valuation, is_redirected }
import ./names { Name, Price, Tag }
import ./sizes { size_in_shop }

pub type Event =
  | received(Tag, Goods)
  | packed(Tag, cage: Int)
  | pulled(Tag)  // out of an open cage
  | moved(Tag, Move)
  | cage_opened(shop: Name)
  | cage_advanced(cage: Int, Stage)
  | recall_opened(shop: Name)
  | cage_diverted(cage: Int, shop: Name)

// What can happen to an item that isn't in a cage.
pub type Move =
  | relabeled(Goods)
  | set_aside      // to be valued, or valued again
  | valued(Price)  // by the appraiser, or by anyone before journals had `valued_by_hand`
  | valued_by_hand(Price)
  | fetched  // from the side shelf
  | returned
  | left(Fate)
  | recalled(recall: Int)
  | kept  // by its shop, after it was recalled
  | went_missing

pub data Impossible {}

pub type Ledger {
  pub readonly inventory: Inventory,
  pub readonly cages: Cages,
  // Each recall's shop, by its number. An item says which recall it's on, so it can't be on two.
  pub readonly recalls: Map<Int, Name> = Map(),
}
  // An item that was scanned into a cage is on its list, and is new to the cage's shop.
  claim every tag, item in @inventory.items {
    if item.place is :sent(shop, number) {
      @cages.all.get(number) is some(cage)
        and cage.shop == shop
        and cage.contents.get(tag) == item.goods
        and not item.tried.has(shop)
    }
  }

  // Everything on a cage's list is in that cage, at least until it's delivered.
  claim every number, cage in @cages.all {
    every tag, _ in cage.contents {
      @inventory.items.get(tag) is some(item) and is_accounted_for(item, number, cage)
    }
  }

  claim every number: Int { @recalls.has(number) == (1 <= number <= @recalls.size) }

  // A recalled or kept item is on sale, so it takes its shop's space. Its recall is that shop's.
  claim every _, item in @inventory.items {
    if item.stay is not :as_delivered {
      item.place is :sent(shop, number)
        and @cages.all.get(number)?.stage == :delivered
        and if item.stay is :on_recall(recall) { @recalls.get(recall) == shop }
    }
  }

  // A shop's chance isn't used up until its missing item is returned.
  claim every _, item in @inventory.items {
    if item.place is :missing(shop) { not item.tried.has(shop) }
  }

  // No shop uses up more than one of an item's chances.
  claim every _, item in @inventory.items { has_no_repeats(item.tried) }

  // `tried` starts empty, gains a shop each time that one sends the item back, and nothing else.
  claim every method {
    every tag, item in @inventory.items {
      was = (old @inventory.items).get(tag) else Item { goods: item.goods }
      if returned_by(was, item, old @cages.all) is some(shop) {
        item.tried == was.tried + [shop]
      } else {
        item.tried == was.tried
      }
    }
  }

  // No item is forgotten, and one that's gone stays as it was.
  claim every method {
    every tag, was in old @inventory.items {
      @inventory.items.get(tag) is some(item) and (was.place is not :gone(_) or item == was)
    }
  }

  // An item is never put in a cage for a shop that has had it in another.
  claim every method {
    every tag, item in @inventory.items {
      if item.place is :sent(shop, _) and (old @inventory.items).get(tag)?.place != item.place {
        not has_been_packed_for(shop, tag, old @cages.all)
      }
    }
  }

  // An item that turns up is sold, written off or returned, and so is never on sale there again.
  claim every method {
    every tag, was in old @inventory.items {
      if was.place is :missing(shop) {
        @inventory.items.get(tag) is some(item)
          and (item == was or item.place is :gone(:sold | :written_off) or item.tried.has(shop))
      }
    }
  }

  // An item that hasn't been valued can't leave the side shelf, unless it's written off.
  claim every method {
    every tag, was in old @inventory.items {
      if was.is_unvalued() {
        @inventory.items.get(tag)?.place is some(:side_shelf | :gone(:written_off))
      }
    }
  }

spec fn is_accounted_for(item: Item, number: Int, cage: Cage) -> Bool {
  item.place == :sent(cage.shop, number)
    or (cage.stage is :delivered
      and (item.place is :gone(_)
        or item.place == :missing(cage.shop)
        or item.tried.has(cage.shop)))
}

spec fn has_no_repeats(shops: [Name]) -> Bool {
  every later in 0..shops.size {
    every earlier in 0..later { shops[earlier] != shops[later] }
  }
}

// The shop that had the item on sale or missing, if it has since come back from there.
spec fn returned_by(was: Item, item: Item, all: Map<Int, Cage>) -> Name? {
  if item.place == was.place or item.place is :missing(_) | :gone(:sold | :written_off) {
    return none
  }

  match was.place {
    :sent(shop, number) if all.get(number)?.stage == :delivered => shop
    :missing(shop) => shop
    else => none
  }
}

spec fn has_been_packed_for(shop: Name, tag: Tag, all: Map<Int, Cage>) -> Bool {
  any _, cage in all { cage.shop == shop and cage.contents.has(tag) }
}

pub fn Ledger.new(take config: Config) -> Ledger {
  Ledger { inventory: Inventory.new(config), cages: Cages.new() }
}

pub fn Ledger.item(self, tag: Tag) -> read Item? { @inventory.items.get(tag) }
pub fn Ledger.cage(self, number: Int) -> read Cage? { @cages.all.get(number) }

pub fn Ledger.apply(edit self, event: Event, now: Moment) {
  claim if fails { identical(self, old self) }

  // An item's category and size are the last that it was given, and so is its value.
  claim if succeeds {
    every tag, item in @inventory.items {
      was = (old @inventory.items).get(tag)
      goods_after(event, tag, was?.goods) == item.goods
        and value_after(event, tag, item.goods.category, was?.value) == item.value
    }
  }

  // Only a divert changes a cage's shop.
  claim if succeeds {
    every number, was in old @cages.all {
      @cages.all.get(number)?.shop
        == if event is :cage_diverted(named, shop) and named == number { shop } else { was.shop }
    }
  }

  claim if succeeds and event is :cage_diverted(number, shop) {
    is_diverted(old self, self, number, shop)
  }

  // An item's days start with its cage's delivery or when it's kept, and afresh once it has left.
  claim if succeeds {
    every number, cage in @cages.all {
      cage.delivered_on
        == if event == :cage_advanced(number, :delivered) {
          some(time.date(now))
        } else {
          (old @cages.all).get(number)?.delivered_on
        }
    }
  }

  claim if succeeds {
    every tag, item in @inventory.items {
      item.stay
        == stay_after(event, tag, (old @inventory.items).get(tag)?.stay else :as_delivered, now)
    }
  }

  // A recalled item frees its space as it leaves its shop or goes missing, and not when it turns
  // up.
  claim if succeeds
      and event is :moved(tag, move)
      and (old @inventory.items).get(tag) is some(was) {
    every shop: Name {
      is_freed = was.place is :sent(from, _)
        and from == shop
        and move is :returned | :left(_) | :went_missing
      freed = if is_freed { size_in_shop(was.goods, @inventory.config) } else { 0 }
      @inventory.load(shop) == old @inventory.load(shop) - freed
    }
  }

  match event {
    :received(tag, goods) if @item(tag) is none => @inventory.put(tag, Item { goods })
    :packed(tag, number) => @pack(tag, number, now)
    :pulled(tag) => @pull(tag)
    :moved(tag, move) => @move_item(tag, move, now)
    :cage_opened(shop) if @cages.open_for(shop) is none => @cages.start(shop)
    :cage_advanced(number, to) if @cage(number) is some(cage) and cage.can_advance(to) => {
      @cages.advance(number, to, now)
    }
    :recall_opened(shop) => @recalls[@recalls.size + 1] = shop
    :cage_diverted(number, shop) => @divert(number, shop)
    else => fail Impossible {}
  }
}

spec fn goods_after(event: Event, tag: Tag, before: Goods?) -> Goods? {
  match event {
    :received(named, goods) | :moved(named, :relabeled(goods)) if named == tag => goods
    else => before
  }
}

spec fn value_after(event: Event, tag: Tag, category: Name, before: Valuation?) -> Valuation? {
  match event {
    :moved(named, :valued(price)) if named == tag => Valuation { price, by: :appraiser, category }
    :moved(named, :valued_by_hand(price)) if named == tag => Valuation {
      price,
      by: :person,
      category,
    }
    :moved(named, :set_aside) if named == tag => none
    else => before
  }
}

spec fn stay_after(event: Event, tag: Tag, before: Stay, now: Moment) -> Stay {
  match event {
    :moved(named, :recalled(recall)) if named == tag => :on_recall(recall)
    :moved(named, :kept) if named == tag => :kept_on(time.date(now))
    :moved(named, :returned | :left(_) | :went_missing) if named == tag => :as_delivered
    else => before
  }
}

fn Ledger.pack(edit self, tag: Tag, number: Int, now: Moment) {
  item = @inventory.items.get(tag) else fail Impossible {}
  shop = @cages.all.get(number)?.shop else fail Impossible {}
  if item.place is not :holding_shelf or item.tried.has(shop) or not @cages.open.has(number) {
    fail Impossible {}
  }

  @cages.add(number, tag, item.goods, now)

  // Every other line of every list was there before, so its item is still accounted for.
  prove every listed_in, cage in @cages.all {
    every listed, _ in cage.contents {
      (listed_in == number and listed == tag)
        or (@inventory.items.get(listed) is some(other)
          and is_accounted_for(other, listed_in, cage))
    }
  }

  @inventory.put(tag, Item { ..item, place: :sent(shop, number) })
}

fn Ledger.pull(edit self, tag: Tag) {
  item = @inventory.items.get(tag) else fail Impossible {}
  :sent(_, number) = item.place else fail Impossible {}
  if not @cages.open.has(number) { fail Impossible {} }

  @cages.remove(number, tag)

  // Every line that's left was there before, so its item is still accounted for.
  prove every listed_in, cage in @cages.all {
    every listed, _ in cage.contents {
      @inventory.items.get(listed) is some(other) and is_accounted_for(other, listed_in, cage)
    }
  }

  @inventory.put(tag, Item { ..item, place: :holding_shelf })
}

// The cage and its items are this shop's, and the space that they take has moved with them. No
// other cage or item has changed, and nothing else about these.
pub spec fn is_diverted(before: Ledger, ledger: Ledger, number: Int, shop: Name) -> Bool {
  cage = before.cages.all.get(number) else return false
  is_redirected(before.inventory, ledger.inventory, cage.contents, number, cage.shop, shop)
    and identical(ledger.cages.all.get(number), some(Cage { ..cage, shop }))
    and every other: Int {
      other == number or identical(ledger.cages.all.get(other), before.cages.all.get(other))
    }
}

fn Ledger.divert(edit self, number: Int, shop: Name) {
  claim if succeeds { is_diverted(old self, self, number, shop) }

  cage = @cages.all.get(number) else fail Impossible {}
  if not cage.can_divert_to(shop)
      or not @inventory.tried_by(shop, cage.contents.keys()).is_empty() {
    fail Impossible {}
  }

  // The items that are in this cage are just those on its list.
  prove every tag, item in @inventory.items {
    cage.contents.has(tag) == (item.place is :sent(_, packed_in) and packed_in == number)
  }

  // `tried_by` speaks of a list of tags, and the ledger's claims speak of every item.
  prove every tag, item in @inventory.items {
    if cage.contents.has(tag) { not item.tried.has(shop) }
  }

  @inventory.redirect(cage.contents, number, cage.shop, shop)

  // Only this cage's items now name a shop that isn't their cage's.
  prove every _, item in @inventory.items {
    if item.place is :sent(to, packed_in) {
      if packed_in == number { to == shop } else { @cages.all.get(packed_in)?.shop == to }
    }
  }

  @cages.divert(number, shop)

  // So changing the cage restores the claim that every item is bound for its cage's shop.
  prove every _, item in @inventory.items {
    if item.place is :sent(to, packed_in) { @cages.all.get(packed_in)?.shop == to }
  }
}

fn Ledger.move_item(edit self, tag: Tag, move: Move, now: Moment) {
  item = @inventory.items.get(tag) else fail Impossible {}
  if item.place is :sent(_, number) and @cages.all[number].stage is not :delivered {
    fail Impossible {}
  }

  if move is :recalled(recall) {
    :sent(shop, _) = item.place else fail Impossible {}
    if @recalls.get(recall) != shop { fail Impossible {} }
  }

  moved = after(item, move, now) else fail Impossible {}
  @inventory.put(tag, moved)
}

// Returns the item as this move leaves it, or none if the move can't be made from where it is.
fn after(item: Item, move: Move, now: Moment) -> Item? {
  category = item.goods.category
  match (item.place, move) {
    (:holding_shelf | :side_shelf, :relabeled(goods)) => Item { ..item, goods }
    (:holding_shelf, :set_aside) => Item { ..item, place: :side_shelf, value: none }
    (:side_shelf, :set_aside) if item.value?.by == :appraiser => Item { ..item, value: none }
    (:side_shelf, :valued(price)) => Item {
      ..item,
      value: Valuation { price, by: :appraiser, category },
    }
    (:side_shelf, :valued_by_hand(price)) => Item {
      ..item,
      value: Valuation { price, by: :person, category },
    }
    (:side_shelf, :fetched) if item.value is not none => Item { ..item, place: :holding_shelf }
    (:sent(shop, _) | :missing(shop), :returned) => Item {
      ..item,
      place: :holding_shelf,
      tried: item.tried + [shop],
      stay: :as_delivered,
    }
    (_, :left(fate)) if can_leave(item, fate) => Item {
      ..item,
      place: :gone(fate),
      stay: :as_delivered,
    }
    (:sent(_, _), :recalled(recall)) if item.stay is not :on_recall(_) => Item {
      ..item,
      stay: :on_recall(recall),
    }
    (_, :kept) if item.stay is :on_recall(_) => Item { ..item, stay: :kept_on(time.date(now)) }
    (:sent(shop, _), :went_missing) if item.stay is :on_recall(_) => Item {
      ..item,
      place: :missing(shop),
      stay: :as_delivered,
    }
    else => none
  }
}

fn can_leave(item: Item, fate: Fate) -> Bool {
  match fate {
    :sold => item.place is :sent(_, _) | :missing(_)
    :auctioned => item.awaits_scan() and item.value is not none
    :recycled => item.place is :holding_shelf
    :written_off => item.place is not :gone(_)
  }
}

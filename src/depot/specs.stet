// The terms that the depot's claims use. None of this runs. Where one says what some code says too,
// keep the two apart, so that one slip can't change both.
part of depot

spec fn Depot.find(self, tag: Tag) -> Item? { @records.ledger.inventory.items.get(tag) }
spec fn Depot.load(self, shop: Name) -> Int { @records.ledger.inventory.load(shop) }

spec fn Depot.is_in_sealed_cage(self, tag: Tag) -> Bool {
  @find(tag)?.place is some(:sent(_, number))
    and @records.ledger.cages.all.get(number)?.stage is some(:sealed | :loaded)
}

spec fn Depot.is_on_sale(self, tag: Tag) -> Bool {
  @find(tag)?.place is some(:sent(_, number))
    and @records.ledger.cages.all.get(number)?.stage == :delivered
}

spec fn Depot.is_on_sale_or_missing(self, tag: Tag) -> Bool {
  @is_on_sale(tag) or @find(tag)?.place is some(:missing(_))
}

// The load that every decision goes by has each item at the larger of its packed size and today's.
pub proof fn load_is_all_goods(depot: Depot, shop: Name) {
  claim depot.load(shop) == depot.records.ledger.inventory.items.values().sum(item => {
    if item.place is :sent(to, _) and to == shop {
      spec_size_in_shop(item.goods, depot.config)
    } else {
      0
    }
  })
}

spec fn is_precious(item: Item, config: Config) -> Bool {
  item.value is some(value) and value.price >= config.auction_from
}

spec fn lacks_value(item: Item, config: Config) -> Bool {
  item.value is none and config.categories.get(item.goods.category)?.appraise == true
}

spec fn is_mispriced(item: Item) -> Bool {
  item.value is some(value) and value.by is :appraiser and value.category != item.goods.category
}

// `before` is none for a new donation.
spec fn calls_for_appraisal(label: Label, before: Item?, config: Config) -> Bool {
  is_suspect = config.categories.get(label.category)?.appraise == true
  was = before else return label.may_be_valuable or is_suspect
  is_corrected = was.goods.category != label.category
  is_price_stale = is_corrected and was.value?.by == :appraiser
  match was.place {
    :holding_shelf => label.may_be_valuable or (is_suspect and is_corrected) or is_price_stale
    :side_shelf => is_price_stale
    :sent(_, _) | :missing(_) | :gone(_) => false
  }
}

// This and `lacks_value` are the spec of `valuing.must_set_aside`.
spec fn has_to_wait(before: Item?, label: Label?, config: Config) -> Bool {
  (before is some(was) and (was.is_unvalued() or is_mispriced(was)))
    or (label is some(said) and calls_for_appraisal(said, before, config))
}

spec fn can_scan(before: Item?, label: Label?, config: Config) -> Bool {
  if label is some(said) and not config.categories.has(said.category) { return false }
  was = before else return label is not none
  was.place is :holding_shelf | :side_shelf
}

spec fn is_labeled(item: Item, label: Label, config: Config) -> Bool {
  config.categories.get(label.category) is some(category)
    and item.goods.category == label.category
    and item.goods.size == category.size
}

// The rules allow this place for an item that's being sent on.
spec fn is_fair(destination: Place, item: Item, config: Config, inventory: Inventory) -> Bool {
  if is_mispriced(item) { return destination is :side_shelf }
  if is_precious(item, config) { return destination is :gone(:auctioned) }
  if lacks_value(item, config) { return destination is :side_shelf }
  if routing.is_out_of_chances(item, config) { return destination is :gone(:recycled) }
  if destination is :sent(shop, _) { return routing.can_take(shop, item, config, inventory) }
  destination is :holding_shelf
    and every shop, _ in config.shops { not routing.can_take(shop, item, config, inventory) }
}

spec fn Depot.can_divert(self, number: Int, shop: Name) -> Bool {
  cage = @records.ledger.cages.all.get(number) else return false
  found = @config.shops.get(shop) else return false
  free = found.space - @load(shop)
  cage.stage is :sealed | :loaded
    and cage.shop != shop
    and cage.contents.values().sum(goods => spec_size_in_shop(goods, @config)) <= free
    and every tag, _ in cage.contents { @find(tag) is some(item) and not item.tried.has(shop) }
}

spec fn Depot.is_due(self, tag: Tag, shop: Name, now: Moment) -> Bool {
  @find(tag) is some(item) and recalls.is_due(item, shop, @config, @records.ledger.cages.all, now)
}

// These items, and no others, have joined a recall or gone missing. No shop has gained anything.
spec fn have_moved(before: Ledger, ledger: Ledger, tags: [Tag], move: Move) -> Bool {
  ledger.recalls.size == before.recalls.size
    and (every shop: Name { ledger.inventory.load(shop) <= before.inventory.load(shop) })
    and every tag: Tag {
      if tags.has(tag) {
        before.inventory.items.get(tag) is some(was)
          and was.place is :sent(shop, _)
          and ledger.inventory.items.get(tag)
            == if move is :recalled(number) {
              Item { ..was, stay: :on_recall(number) }
            } else {
              Item { ..was, place: :missing(shop), stay: :as_delivered }
            }
      } else {
        ledger.inventory.items.get(tag) == before.inventory.items.get(tag)
      }
    }
}

// Changing a cage's shop.
part of depot

// Sends a cage that's sealed or on a van to another shop, with its goods as they were packed.
pub fn Depot.divert(edit self, number: Int, shop: Name, now: Moment) {
  claim succeeds == old @can_divert(number, shop)
  claim if fails { identical(self, old self) }

  // Only the cage's shop changes. Its items keep their sizes and their chances, and no others move.
  claim if succeeds {
    is_diverted(old @records.ledger, @records.ledger, number, shop)
  }

  // The new shop isn't overfilled.
  claim if succeeds {
    @config.shops.get(shop) is some(found) and @load(shop) <= found.space
  }

  cage = @cage(number)
  if not @config.shops.has(shop) { fail Refusal.unknown_shop(shop) }
  if not cage.can_divert_to(shop) { fail Refusal.wrong_stage(number) }

  needed = cage.contents.values().sum(goods => size_in_shop(goods, @config))
  free = routing.free_space(shop, @config, @records.ledger.inventory)
  if needed > free { fail Refusal.no_room(shop, number) }

  // Nobody unpacks the cage, so one item that has been there before rules the shop out.
  if @records.ledger.inventory.tried_by(shop, cage.contents.keys()).min() is some(tag) {
    fail Refusal.already_tried(shop, tag)
  }

  // The checks above add up to the spec's, which is easiest to see before anything changes.
  prove @can_divert(number, shop)
  record(edit @records, :cage_diverted(number, shop), now)

  // These steps lead from the ledger's claim to the depot's, which otherwise take a long search.
  prove is_diverted(old @records.ledger, @records.ledger, number, shop)
  prove every other: Name { other == shop or @load(other) <= old @load(other) }
  prove every tag, item in @records.ledger.inventory.items {
    old @find(tag) is some(was)
      and (item == was
        or (old @is_in_sealed_cage(tag) and item == Item { ..was, place: :sent(shop, number) }))
  }
}

// Filling cages, sealing them, and seeing them to their shops.
part of depot

pub fn Depot.cage(self, number: Int) -> read Cage {
  @records.ledger.cage(number) else fail Refusal.unknown_cage(number)
}

pub fn Depot.pull(edit self, tag: Tag, now: Moment) {
  @records.add(:pulled(tag), now) catch _ { fail @refusal_for(tag) }
}

pub fn Depot.advance(edit self, number: Int, to: Stage, now: Moment) {
  _ = @cage(number)  // This refuses an unknown one.
  @records.add(:cage_advanced(number, to), now) catch _ { fail Refusal.wrong_stage(number) }
}

pub fn Depot.seal_overdue(edit self, now: Moment) {
  for number in @records.ledger.cages.open.keys().sorted() {
    if @records.ledger.cages.all[number].is_overdue(now, @config.cage_wait()) { @seal(number, now) }
  }
}

// A cage that the next item doesn't fit in is full, so it's sealed and another is opened.
fn Depot.cage_with_room(edit self, shop: Name, size: Space, now: Moment) -> Int {
  claim @records.ledger.cages.all.get(result)?.shop == shop
  claim identical(@records.ledger.inventory, old @records.ledger.inventory)

  if @records.ledger.cages.open_for(shop) is some(number) {
    // An empty cage takes anything, since an item whose category has left the config may be over
    // `cage_size`.
    if size <= @room_in(number) or @records.ledger.cages.all[number].contents.is_empty() {
      return number
    }

    @seal(number, now)
  }

  record(edit @records, :cage_opened(shop), now)
  @records.ledger.cages.all.size
}

fn Depot.room_in(self, number: Int) -> Int {
  @config.cage_size - @records.ledger.cages.all[number].filled
}

fn Depot.seal(edit self, number: Int, now: Moment) {
  claim identical(@records.ledger.inventory, old @records.ledger.inventory)

  record(edit @records, :cage_advanced(number, :sealed), now)
}

// This is apart from `route` so that its claims can say just what packing does to the shops.
fn pack(edit records: Records, tag: Tag, number: Int, now: Moment) {
  claim (old records.ledger.inventory.items).get(tag) is some(was)
    and (old records.ledger.cages.all).get(number) is some(cage)
    and records.ledger.inventory.items.get(tag) == Item { ..was, place: :sent(cage.shop, number) }
    and every shop: Name {
      records.ledger.inventory.load(shop)
        == old records.ledger.inventory.load(shop)
          + (if shop == cage.shop {
            size_in_shop(was.goods, records.ledger.inventory.config)
          } else {
            0
          })
    }

  claim every other: Tag {
    other == tag
      or records.ledger.inventory.items.get(other)
        == (old records.ledger.inventory.items).get(other)
  }

  record(edit records, :packed(tag, number), now)
}

// Calling goods back from a shop. src/recalls.stet says which are due.
part of depot

// Puts all that's due back from a shop on a new recall, and returns its number.
pub fn Depot.recall(edit self, shop: Name, now: Moment) -> Int {
  claim if fails { identical(self, old self) }
  claim if succeeds { result == @records.ledger.recalls.size }
  claim every tag: Tag {
    if @config.shops.has(shop) and old @is_due(tag, shop, now) { succeeds }
  }

  // It takes all that's due, and nothing whose days aren't up.
  claim if succeeds {
    every tag, was in old @records.ledger.inventory.items {
      @find(tag)
        == if old @is_due(tag, shop, now) {
          Item { ..was, stay: :on_recall(@records.ledger.recalls.size) }
        } else {
          was
        }
    }
  }

  if not @config.shops.has(shop) { fail Refusal.unknown_shop(shop) }
  due = recalls.due_at(shop, @config, @records.ledger, now)
  if due.is_empty() { fail Refusal.nothing_due(shop) }

  record(edit @records, :recall_opened(shop), now)

  // Opening it has touched no item, so `move_all` starts from those that the claims call `old`.
  prove identical(@records.ledger.inventory, old @records.ledger.inventory)

  // The depot claims that an item only joins a recall that's new.
  prove @records.ledger.recalls.size == old @records.ledger.recalls.size + 1
  number = @records.ledger.recalls.size
  move_all(edit @records, due, :recalled(number), now)
  number
}

pub fn Depot.still_on_recall(self, number: Int) -> List<Tag> {
  if not @records.ledger.recalls.has(number) { fail Refusal.unknown_recall(number) }
  @records.ledger.inventory.on_recall(number)
}

pub fn Depot.keep(edit self, tag: Tag, now: Moment) {
  claim succeeds == ((old @find(tag))?.stay is some(:on_recall(_)))
  claim if succeeds and old @find(tag) is some(was) {
    @find(tag) == Item { ..was, stay: :kept_on(time.date(now)) }
  }

  @move(tag, :kept, now)
}

// Returns the items that were still on the recall, which are now missing.
pub fn Depot.close(edit self, number: Int, now: Moment) -> List<Tag> {
  claim if fails { identical(self, old self) }

  // All that's on the recall goes missing from its shop, and no other item is touched.
  claim every tag, was in old @records.ledger.inventory.items {
    if was.stay == :on_recall(number) and was.place is :sent(shop, _) {
      @find(tag) == Item { ..was, place: :missing(shop), stay: :as_delivered }
    } else {
      @find(tag) == was
    }
  }

  tags = @still_on_recall(number)
  if tags.is_empty() { fail Refusal.empty_recall(number) }

  move_all(edit @records, tags, :went_missing, now)
  tags
}

fn move_all(edit records: Records, tags: [Tag], move: Move, now: Moment) {
  require move is :recalled(_) | :went_missing
  claim have_moved(old records.ledger, records.ledger, tags, move)

  for at, tag in tags {
    invariant have_moved(old records.ledger, records.ledger, tags[..at], move)

    record(edit records, :moved(tag, move), now)
  }
}

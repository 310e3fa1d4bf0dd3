import codec
import system { FakeDisk }
import ./inventory { Goods, Item, Valuation }
import ./ledger { Event }
import ./samples { monday, three_shops }

with Fs, Disk, FileInfo, FileControl = FakeDisk.new()

const book = Goods { category: "books", size: 1 }

// A is on sale at north.
const first_journey: List<Event> = [
  :received("A", book),
  :cage_opened("north"),
  :packed("A", 1),
  :cage_advanced(1, :sealed),
  :cage_advanced(1, :delivered),
]

fn round_of(events: [Event]) -> List<u8> {
  bytes.encode(Round { entries: events.map(event => Entry { at: monday, event }) })
}

fn reopened_with(last_round: [u8]) -> Records {
  var records = Records.new(three_shops())
  var journal = Journal.open("data", edit records)
  journal.log.append(round_of(first_journey))
  journal.log.append(last_round)
  wal.ended(journal.log)
  _ = Journal.open("data", edit records)
  records
}

test "entries are replayed with the times that they were saved with" {
  records = reopened_with(round_of([:moved("A", :left(:sold))]))
  expect records.ledger.cages.all[1].started == monday
  expect records.sales.recent("north", "books", monday, 1) == 1
}

// Saved before the journal said whose a value was. B is received as a book, set aside, valued at
// 8.50, relabeled as a ring and fetched.
const older_round =
  "81abeda502af2ead42c21e364142825e8dfcfa45626f6f6b73011e0004ebb63a6406c2411e4142c07c081e0004eb"
    + "b63a6406c2411e4142c1ad131952031e0004ebb63a6406c2411e4142c1513a825e8dfcfa4572696e6773011e"
    + "0004ebb63a6406c2411e4142c06f4e1e0004ebb63a6406"

test "an older journal still opens, and its values count as the appraiser's" {
  records = reopened_with(codec.from_hex(older_round) else panic("it's hex"))
  expect records.ledger.item("B") == Item {
    goods: Goods { category: "rings", size: 1 },
    value: Valuation { price: 8.50, by: :appraiser, category: "books" },
  }
}

test "a person's value is still theirs when it's replayed" {
  records = reopened_with(round_of([
    :received("B", book),
    :moved("B", :set_aside),
    :moved("B", :valued(8.50)),
    :moved("B", :valued_by_hand(8.50)),
  ]))
  expect records.ledger.item("B")?.value
    == Valuation { price: 8.50, by: :person, category: "books" }
}

test "a journal that breaks a rule, or can't be read, is refused" {
  last_round = each(
    round_of([:moved("A", :returned), :cage_opened("north"), :packed("A", 2)]),
    round_of([:received("B", book), :packed("B", 1)]),
    round_of([:received("B", book), :moved("B", :left(:auctioned))]),
    round_of([:received("B", book), :packed("B", 2)]),
    round_of([:cage_opened("north"), :packed("B", 2)]),
    round_of([:cage_opened("north"), :cage_opened("north")]),
    round_of([:pulled("B")]),
    round_of([:cage_diverted(1, "south")]),
    round_of([:moved("A", :kept)]),
    round_of([:moved("A", :went_missing)]),
    round_of([:moved("A", :recalled(1))]),
    round_of([:recall_opened("south"), :moved("A", :recalled(1))]),
    round_of([
      :recall_opened("north"),
      :moved("A", :recalled(1)),
      :recall_opened("north"),
      :moved("A", :recalled(2)),
    ]),
    copy "not a round".bytes,
  )
  expect reopened_with(last_round) fails _
}

import ./samples { three_shops }

const book = Goods { category: "books", size: 1 }

fn Ledger.play(edit self, events: [Event]) {
  for event in events { @apply(event, Moment.epoch()) }
}

// A is in cage 1, for north, and B is on the holding shelf.
fn with_cage_at(stages: [Stage]) -> Ledger {
  var ledger = Ledger.new(three_shops())
  ledger.play([:received("A", book), :received("B", book)])
  ledger.play([:cage_opened("north"), :packed("A", 1)])
  for stage in stages { ledger.play([:cage_advanced(1, stage)]) }
  ledger
}

test "a returned item can go to another shop, but not back to the same one" {
  var ledger = with_cage_at([:sealed, :delivered])
  ledger.play([:moved("A", :returned), :cage_opened("north"), :cage_opened("south")])
  expect ledger.play([:packed("A", 2)]) fails Impossible {}
  ledger.play([:packed("A", 3)])
  expect ledger.item("A") == Item { goods: book, place: :sent("south", 3), tried: ["north"] }
}

test "a pulled item is off the list, and hasn't used up a chance" {
  var ledger = with_cage_at([])
  ledger.play([:pulled("A")])
  expect ledger.item("A") == Item { goods: book }
  expect ledger.cages.all[1].contents.is_empty() and ledger.inventory.load("north") == 0
}

test "nothing enters or leaves a sealed cage" {
  var ledger = with_cage_at([:sealed])
  if each(false, true) { ledger.play([:cage_advanced(1, :loaded)]) }
  expect ledger.play([:packed("B", 1)]) fails Impossible {}
  expect ledger.play([:pulled("A")]) fails Impossible {}
  move: Move = each(:returned, :left(:sold), :left(:written_off), :relabeled(book))
  expect ledger.play([:moved("A", move)]) fails Impossible {}
  expect ledger.inventory.load("north") == 1
}

test "a tag is never used again, even after a sale" {
  var ledger = with_cage_at([:sealed, :delivered])
  ledger.play([:moved("A", :left(:sold))])
  expect ledger.play([:received("A", book)]) fails Impossible {}
}

test "an item can be fetched from the side shelf once it's valued" {
  var ledger = with_cage_at([])
  ledger.play([:moved("B", :set_aside)])
  expect ledger.play([:moved("B", :fetched)]) fails Impossible {}
  ledger.play([:moved("B", :valued(4.00)), :moved("B", :fetched), :packed("B", 1)])
  expect ledger.cages.all[1].contents.keys() == ["A", "B"]
}

test "the appraiser's value can be dropped on the side shelf, but a person's can't" {
  var ledger = with_cage_at([])
  ledger.play([:moved("B", :set_aside), :moved("B", :valued(4.00)), :moved("B", :set_aside)])
  expect ledger.item("B") == Item { goods: book, place: :side_shelf }
  ledger.play([:moved("B", :valued_by_hand(4.00))])
  expect ledger.play([:moved("B", :set_aside)]) fails Impossible {}
}

test "a diverted cage's goods are the new shop's, and the old one may be sent them later" {
  var ledger = with_cage_at([:sealed])
  if each(false, true) { ledger.play([:cage_advanced(1, :loaded)]) }
  before = ledger.cages.all[1]
  ledger.play([:cage_diverted(1, "south")])
  expect ledger.cages.all[1] == Cage { ..before, shop: "south" }
  expect ledger.item("A") == Item { goods: book, place: :sent("south", 1) }
  for (shop, count) in [("north", 0), ("south", 1)] {
    expect ledger.inventory.load(shop) == count and ledger.inventory.stock(shop, "books") == count
  }

  ledger.play([:cage_advanced(1, :delivered), :moved("A", :returned)])
  ledger.play([:cage_opened("north"), :packed("A", 2)])
  expect ledger.item("A") == Item { goods: book, place: :sent("north", 2), tried: ["south"] }
}

test "only a sealed or loaded cage can be diverted, and only to another shop" {
  (count, number, shop) = each((0, 1, "south"), (3, 1, "south"), (1, 1, "north"), (1, 2, "south"))
  var ledger = with_cage_at([Stage.sealed, Stage.loaded, Stage.delivered][..count])
  expect ledger.play([:cage_diverted(number, shop)]) fails Impossible {}
}

test "a cage can't be diverted to a shop that has tried one of its items" {
  var ledger = with_cage_at([:sealed, :delivered])
  ledger.play([:moved("A", :returned), :cage_opened("south"), :packed("B", 2), :packed("A", 2)])
  ledger.play([:cage_advanced(2, :sealed)])
  expect ledger.play([:cage_diverted(2, "north")]) fails Impossible {}
  ledger.play([:cage_diverted(2, "west")])
}

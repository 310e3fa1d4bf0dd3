const book = Goods { category: "books", size: 1 }

fn Ledger.play(edit self, events: [Event]) {
  for event in events { @apply(event, Moment.epoch()) }
}

// A is in cage 1, for north, and B is on the holding shelf.
fn with_cage_at(stages: [Stage]) -> Ledger {
  var ledger = Ledger.new()
  ledger.play([:received("A", book), :received("B", book)])
  ledger.play([:cage_opened("north"), :packed("A", 1)])
  for stage in stages { ledger.play([:cage_advanced(1, stage)]) }
  ledger
}

test "a returned item can go to another shop, but not back to the same one" {
  var ledger = with_cage_at([:sealed, :delivered])
  ledger.play([:moved("A", :returned), :cage_opened("north"), :cage_opened("south")])
  expect ledger.play([:packed("A", 2)]) fails Impossible {}
  ledger.play([:packed("A", 3)])
  expect ledger.item("A") == Item { goods: book, place: :sent("south", 3), tried: ["north"] }
}

test "a pulled item is off the list, and hasn't used up a chance" {
  var ledger = with_cage_at([])
  ledger.play([:pulled("A")])
  expect ledger.item("A") == Item { goods: book }
  expect ledger.cages.all[1].contents.is_empty() and ledger.inventory.load("north") == 0
}

test "nothing enters or leaves a sealed cage" {
  var ledger = with_cage_at([:sealed])
  if each(false, true) { ledger.play([:cage_advanced(1, :loaded)]) }
  expect ledger.play([:packed("B", 1)]) fails Impossible {}
  expect ledger.play([:pulled("A")]) fails Impossible {}
  move: Move = each(:returned, :left(:sold), :left(:written_off), :relabeled(book))
  expect ledger.play([:moved("A", move)]) fails Impossible {}
  expect ledger.inventory.load("north") == 1
}

test "a tag is never used again, even after a sale" {
  var ledger = with_cage_at([:sealed, :delivered])
  ledger.play([:moved("A", :left(:sold))])
  expect ledger.play([:received("A", book)]) fails Impossible {}
}

test "an item can be fetched from the side shelf once it's valued" {
  var ledger = with_cage_at([])
  ledger.play([:moved("B", :set_aside)])
  expect ledger.play([:moved("B", :fetched)]) fails Impossible {}
  ledger.play([:moved("B", :valued(4.00)), :moved("B", :fetched), :packed("B", 1)])
  expect ledger.cages.all[1].contents.keys() == ["A", "B"]
}

test "the appraiser's value can be dropped on the side shelf, but a person's can't" {
  var ledger = with_cage_at([])
  ledger.play([:moved("B", :set_aside), :moved("B", :valued(4.00)), :moved("B", :set_aside)])
  expect ledger.item("B") == Item { goods: book, place: :side_shelf }
  ledger.play([:moved("B", :valued_by_hand(4.00))])
  expect ledger.play([:moved("B", :set_aside)]) fails Impossible {}
}

const coat = Goods { category: "coats", size: 3 }
const noon = Moment.epoch() + 12h

fn one_coat() -> Cages {
  var cages = Cages.new()
  cages.start("north")
  cages.add(1, "A", coat, noon)
  cages
}

test "a shop has no open cage once that is sealed" {
  var cages = one_coat()
  expect cages.open_for("north") == 1 and cages.open_for("south") is none
  cages.advance(1, :sealed, noon)
  expect cages.open_for("north") is none
  cages.start("north")
  expect cages.open_for("north") == 2
}

test "a cage has to be sealed before it leaves, and can't be sealed empty" {
  var cages = one_coat()
  expect Stage.all.filter(stage => cages.all[1].can_advance(stage)) == [:sealed]
  cages.remove(1, "A")
  expect not cages.all[1].can_advance(:sealed)
}

test "a cage's wait runs from its first item" {
  var cages = one_coat()
  cages.add(1, "B", coat, noon + 59m)
  expect not cages.all[1].is_overdue(noon + 59m, 1h)
  expect cages.all[1].is_overdue(noon + 1h, 1h)
}

test "emptying a cage starts its wait again" {
  var cages = one_coat()
  cages.remove(1, "A")
  expect not cages.all[1].is_overdue(noon + 2h, 1h)
  cages.add(1, "B", coat, noon + 2h)
  expect not cages.all[1].is_overdue(noon + 2h, 1h)
}

test "setting the clock far back doesn't strand a cage" {
  cage = one_coat().all[1]
  expect not cage.is_overdue(noon - 1m, 1h)
  expect cage.is_overdue(noon - 10h, 1h)
}

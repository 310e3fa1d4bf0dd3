import ./samples { three_shops }

const coat = Goods { category: "coats", size: 3 }
const book = Goods { category: "books", size: 1 }

test "a shop's totals follow its items as they come and go" {
  var inventory = Inventory.new(three_shops())
  inventory.put("A", Item { goods: coat, place: :sent("north", 1) })
  inventory.put("B", Item { goods: book, place: :sent("north", 1) })
  inventory.put("C", Item { goods: book })
  expect inventory.load("north") == 4 and inventory.load("south") == 0
  expect inventory.stock("north", "books") == 1 and inventory.stock("north", "coats") == 1

  inventory.put("A", Item { goods: coat, place: :sent("south", 2) })
  inventory.put("B", Item { goods: book, place: :gone(:sold) })
  expect inventory.load("north") == 0 and inventory.load("south") == 3
  expect inventory.stock("north", "coats") == 0 and inventory.stock("south", "coats") == 1
}

import ./inventory { Goods }
import ./samples { monday, three_shops }

const book = Item { goods: Goods { category: "books", size: 1 } }
const coat = Item { goods: Goods { category: "coats", size: 3 } }

// `sent` is what the shops have or are due, and `sold` lists the shops that each sold a book.
fn choice(item: Item, sent: [(Name, Item)] = [], sold: [Name] = []) -> Name? {
  var inventory = Inventory.new(three_shops()), sales = Sales.new()
  for index, (shop, other) in sent {
    inventory.put("T{index}", Item { ..other, place: :sent(shop, 1) })
  }

  for shop in sold { sales.add(shop, "books", monday) }
  best_shop(item, three_shops(), inventory, sales, monday)
}

test "a tie goes to the first shop" { expect choice(book) == "north" }

test "sales attract more of the same category" {
  expect choice(book, sold: ["south"]) == "south"
  expect choice(coat, sold: ["south"]) == "north"
}

test "like goods on their way count for more than unlike ones" {
  expect choice(book, sent: [("south", coat)], sold: ["south"]) == "south"
  expect choice(book, sent: [("south", book)], sold: ["south"]) == "north"
}

test "the emptier shop wins, by its share of free space" {
  expect choice(book, sent: [("north", coat), ("north", coat), ("south", coat), ("west", coat)])
    == "south"
}

test "good sales don't make up for having no room, or for having tried the item" {
  sold = List.filled(50, Name("west"))
  expect choice(book, sent: [("west", coat)], sold: sold) == "west"
  expect choice(book, sent: [("west", coat), ("west", book)], sold: sold) == "north"
  expect choice(Item { ..book, tried: ["west"] }, sold: sold) == "north"
  expect choice(Item { ..coat, tried: ["north", "south"] }, sent: [("west", coat)]) is none
}

test "an item's chances end at the limit, or when every shop has tried it" {
  generous = Config { ..three_shops(), chances: 9 }
  expect not is_out_of_chances(Item { ..book, tried: ["north"] }, three_shops())
  expect is_out_of_chances(Item { ..book, tried: ["north", "west"] }, three_shops())
  expect not is_out_of_chances(Item { ..book, tried: ["north", "west", "closed"] }, generous)
  expect is_out_of_chances(Item { ..book, tried: ["north", "west", "south"] }, generous)
}

test "a shop that's too small is no chance, but one that's closed or just big enough is" {
  (space, is_a_chance) = each((0, true), (1, false), (2, false), (3, true))
  var config = Config { ..three_shops(), chances: 3 }
  config.shops["west"].space = u32(space)
  returned = Item { ..coat, tried: ["north", "south"] }
  expect is_out_of_chances(returned, config) == not is_a_chance

  // Being too small doesn't use up one of the config's chances.
  expect not is_out_of_chances(Item { ..coat, tried: ["north"] }, Config { ..config, chances: 2 })
}

import ./samples { monday, three_shops }

fn new_depot() -> Depot { Depot.new(Records.new(three_shops())) }

fn only_west() -> Depot {
  shops = three_shops().shops.filter((name, _) => name == "west")
  Depot.new(Records.new(Config { ..three_shops(), shops }))
}

// A scan never leaves an item on the side shelf once it has a value.
fn Depot.after_scan(edit self, tag: Tag, label: Label?) -> Place {
  @scan(tag, label, monday)
  expect @item(tag).place is not :side_shelf or @item(tag).value is none
  @item(tag).place
}

fn Depot.donate(edit self, tag: Tag, category: Name, may_be_valuable: Bool = false) -> Place {
  @after_scan(tag, Label { category, may_be_valuable })
}

fn Depot.rescan(edit self, tag: Tag) -> Place { @after_scan(tag, none) }

fn Depot.stage(self, number: Int) -> Stage? { @ledger().cage(number)?.stage }

fn Depot.deliver(edit self, number: Int) {
  if @stage(number) == :open { @advance(number, :sealed, monday) }
  @advance(number, :delivered, monday)
}

// Replays all that has been recorded, as a start does. The entries are kept for the next restart.
fn Depot.restarted(self, take config: Config) -> Depot {
  var stopped = copy @records, records = Records.new(config)
  for entry in stopped.take_new_entries() { records.add(entry.event, entry.at) }
  Depot.new(records)
}

test "an unsold item tries another shop, and is recycled after its last chance" {
  var depot = new_depot()
  expect depot.donate("A", "books") == :sent("north", 1)
  depot.deliver(1)
  depot.take_back("A", monday)
  expect depot.item("A").place == :sent("south", 2)
  expect depot.take_back("A", monday) fails :wrong_place("A")
  depot.deliver(2)
  depot.take_back("A", monday)
  expect depot.item("A").place == :gone(:recycled)
}

test "a sale draws the next like item to that shop" {
  var depot = new_depot()
  expect depot.donate("A", "books") == :sent("north", 1)
  expect depot.donate("B", "books") == :sent("south", 2)
  depot.deliver(2)
  depot.pull("A", monday)
  depot.sell("B", monday)
  expect depot.sell("B", monday) fails :wrong_place("B")
  expect depot.rescan("A") == :sent("south", 3)
}

test "goods take a shop's space in the cage, in the van and on the shelf" {
  var depot = only_west()
  expect depot.donate("A", "coats") == :sent("west", 1)
  expect depot.donate("B", "coats") == :holding_shelf
  for stage in [Stage.sealed, Stage.loaded, Stage.delivered] {
    depot.advance(1, stage, monday)
    expect depot.rescan("B") == :holding_shelf
  }

  if each(true, false) { depot.sell("A", monday) } else { depot.write_off("A", monday) }
  expect depot.rescan("B") == :sent("west", 2)
}

test "a cage is sealed as soon as it's full" {
  var depot = only_west()
  expect depot.donate("A", "coats") == :sent("west", 1) and depot.stage(1) == :open
  expect depot.donate("B", "books") == :sent("west", 1) and depot.stage(1) == :sealed
}

test "a cage is sealed when the next item doesn't fit" {
  var depot = new_depot()
  for index in 0..3 { _ = depot.donate("T{index}", "coats") }
  expect depot.donate("D", "coats") == :sent("north", 4)
  expect depot.stage(1) == :sealed and depot.stage(2) == :open
}

test "an overdue cage is sealed, unless it's empty" {
  var depot = new_depot()
  for index in 0..2 { _ = depot.donate("T{index}", "books") }
  depot.pull("T1", monday)
  depot.seal_overdue(monday + 299s)
  expect depot.stage(1) == :open
  depot.seal_overdue(monday + 5m)
  expect depot.stage(1) == :sealed and depot.stage(2) == :open
}

test "a possible valuable waits for its value, and then for a scan" {
  var depot = new_depot()
  expect depot.donate("A", "rings") == :side_shelf
  expect depot.donate("B", "books", may_be_valuable: true) == :side_shelf
  expect depot.rescan("A") == :side_shelf and depot.donate("A", "books") == :side_shelf

  depot.value("A", 50.00, :person, monday)
  depot.value("B", 49.99, :person, monday)
  expect depot.stage(1) is none
  expect depot.rescan("A") == :gone(:auctioned) and depot.rescan("B") == :sent("north", 1)
}

test "a cheap ring isn't appraised twice, but a book that's relabeled as a ring is appraised" {
  var depot = new_depot()
  _ = depot.donate("A", "books")
  depot.pull("A", monday)
  expect depot.donate("A", "rings") == :side_shelf
  depot.value("A", 2.00, :person, monday)
  expect depot.donate("A", "rings") == :sent("north", 1)
  depot.pull("A", monday)
  expect depot.donate("A", "rings") == :sent("north", 1)
}

test "a corrected category keeps a value only if the latest was a person's" {
  var depot = new_depot()
  _ = depot.donate("A", "books", may_be_valuable: true)
  latest = each(Valuer.all)
  depot.value("A", 8.50, each(Valuer.all), monday)
  depot.value("A", 8.50, latest, monday)
  category: Name = each("books", "coats", "rings")
  is_kept = category == "books" or latest is :person
  expect depot.donate("A", category, each(false, true))
    == if is_kept { Place.sent("north", 1) } else { Place.side_shelf }
}

test "a held item's corrected category drops its value if the latest was the appraiser's" {
  var depot = new_depot()
  _ = depot.donate("A", "books", may_be_valuable: true)
  latest = each(Valuer.all)
  depot.value("A", 8.50, each(Valuer.all), monday)
  depot.value("A", 8.50, latest, monday)
  _ = depot.rescan("A")
  depot.pull("A", monday)
  category: Name = each("books", "coats")
  is_kept = category == "books" or latest is :person
  expect depot.donate("A", category)
    == if is_kept { Place.sent("north", 1) } else { Place.side_shelf }
}

test "an item that was pulled or held is set aside if it's then scanned as valuable" {
  var depot = only_west()
  expect depot.donate("A", "coats") == :sent("west", 1)
  expect depot.donate("B", "coats") == :holding_shelf
  depot.pull("A", monday)
  tag: Tag = each("A", "B")
  expect depot.donate(tag, each("coats", "books"), may_be_valuable: true) == :side_shelf
  expect depot.rescan(tag) == :side_shelf
}

test "a corrected item takes the space of its new category" {
  var depot = only_west()
  _ = depot.donate("A", "books")
  depot.pull("A", monday)
  expect depot.donate("A", "coats") == :sent("west", 1)
  expect depot.ledger().inventory.load("west") == 3
  expect depot.donate("B", "coats") == :holding_shelf
  expect depot.donate("B", "books") == :sent("west", 1)
}

test "a refusal records nothing" {
  var depot = new_depot()
  _ = depot.donate("A", "books")
  _ = depot.take_new_entries()
  expect depot.donate("A", each("books", "rings"), each(true, false)) fails :wrong_place("A")
  expect depot.donate("B", "hats") fails :unknown_category("hats")
  expect depot.rescan("B") fails :unknown_item("B")
  expect depot.sell("A", monday) fails :wrong_place("A")
  expect depot.advance(1, :delivered, monday) fails :wrong_stage(1)
  expect depot.advance(2, :sealed, monday) fails :unknown_cage(2)
  expect depot.take_new_entries().is_empty()
}

test "an item that has become too big for any cage travels alone" {
  var depot = new_depot()
  _ = depot.donate("A", "coats")
  depot.pull("A", monday)
  categories = depot.config.categories.filter((name, _) => name == "books")
  depot = depot.restarted(Config { ..depot.config, categories, cage_size: 2 })
  expect depot.rescan("A") == :sent("north", 1) and depot.stage(1) == :sealed
}

// A is on the holding shelf, or on sale at north.
fn Depot.pull_or_deliver(edit self) {
  if each(true, false) { @pull("A", monday) } else { @deliver(1) }
}

fn Depot.scan_or_take_back(edit self, category: Name) -> Place {
  if @item("A").place is :sent(_, _) {
    @take_back("A", monday)
    return @item("A").place
  }

  if each(true, false) { @rescan("A") } else { @donate("A", category) }
}

test "once a category calls for appraisal, its older items are valued before they move on" {
  var depot = new_depot(), config = Config { ..three_shops(), chances: each(1, 2) }
  _ = depot.donate("A", "books")
  depot.pull_or_deliver()
  config.categories["books"].appraise = true
  depot = depot.restarted(config)
  expect depot.scan_or_take_back("books") == :side_shelf
}

test "an item that an earlier version left with another category's price is valued afresh" {
  config = Config { ..three_shops(), chances: each(1, 2), auction_from: each(8.50, 50.00) }
  var records = Records.new(config)
  events: List<Event> = [
    :received("A", Goods { category: "books", size: 1 }),
    :moved("A", :set_aside),
    :moved("A", :valued(8.50)),
    :moved("A", :fetched),
    :moved("A", :relabeled(Goods { category: "coats", size: 3 })),
    :cage_opened("north"),
    :packed("A", 1),
  ]

  for event in events { records.add(event, monday) }
  var depot = Depot.new(records)
  depot.pull_or_deliver()
  expect depot.scan_or_take_back(each("coats", "books")) == :side_shelf
}

test "once auction_from is cut to an item's value, it goes to no other shop" {
  var depot = new_depot()
  _ = depot.donate("A", "rings")
  depot.value("A", 40.00, :person, monday)
  expect depot.rescan("A") == :sent("north", 1)
  depot.pull_or_deliver()
  depot = depot.restarted(Config { ..three_shops(), auction_from: 40.00, chances: each(1, 2) })
  expect depot.scan_or_take_back("rings") == :gone(:auctioned)
}

test "a cut to auction_from covers an item in a diverted cage only once it's returned" {
  var depot = new_depot()
  _ = depot.donate("A", "rings")
  depot.value("A", 40.00, :person, monday)
  _ = depot.rescan("A")
  depot.advance(1, :sealed, monday)
  depot = depot.restarted(Config { ..three_shops(), auction_from: 40.00 })
  depot.divert(1, "south", monday)
  depot.deliver(1)
  expect depot.scan_or_take_back("rings") == :gone(:auctioned)
}

fn with_size(category: Name, size: Int) -> Config {
  var config = three_shops()
  config.categories[category].size = u32(size)
  config
}

test "an item frees all the space that it counted for, and is sent on at today's size" {
  var depot = new_depot()
  _ = depot.donate("A", "coats")
  depot.pull_or_deliver()
  size = each(1, 4)
  depot = depot.restarted(with_size("coats", size))
  _ = depot.scan_or_take_back("coats")
  expect depot.config.shops.keys().sum(shop => depot.ledger().inventory.load(shop)) == size
}

test "a new size doesn't drop the appraiser's value" {
  var depot = new_depot()
  _ = depot.donate("A", "rings")
  depot.value("A", 8.50, :appraiser, monday)
  depot = depot.restarted(with_size("rings", 2))
  expect depot.scan_or_take_back("rings") == :sent("north", 1)
  expect depot.ledger().inventory.load("north") == 2
}

test "a scan doesn't resize an item that's in a cage or a shop" {
  var depot = new_depot()
  _ = depot.donate("A", "coats")
  if each(false, true) { depot.deliver(1) }
  depot = depot.restarted(with_size("coats", 4))
  expect depot.rescan("A") fails :wrong_place("A")
  expect depot.item("A").goods.size == 3 and depot.ledger().inventory.load("north") == 4
}

test "a raised size takes a shop's space only while it stands, and cages fill by packed sizes" {
  var depot = only_west(), config: Config = only_west().config
  _ = depot.donate("A", "books")
  config.shops["west"].space = 10
  config.categories["books"].size = 3
  depot = depot.restarted(config)
  expect depot.donate("B", "books") == :sent("west", 1) and depot.stage(1) == :sealed
  expect depot.ledger().inventory.load("west") == 6

  if each(true, false) {
    config.categories["books"].size = 1
  } else {
    config.categories.swap_remove("books")
  }

  expect depot.restarted(config).ledger().inventory.load("west") == 4
}

test "appraisal and auction come before recycling an item that's too big for the other shops" {
  var depot = new_depot(), config = three_shops()
  is_valued = each(false, true)
  _ = depot.donate("A", "coats", may_be_valuable: is_valued)
  if is_valued {
    depot.value("A", 40.00, :person, monday)
    _ = depot.rescan("A")
  }

  depot.deliver(1)
  for _, edit shop in config.shops { shop.space = 2 }
  config.categories["coats"].appraise = true
  depot = depot.restarted(Config { ..config, auction_from: 40.00 })
  expect depot.scan_or_take_back("coats")
    == if is_valued { Place.gone(:auctioned) } else { Place.side_shelf }
}

test "a diverted cage needs room for each item at the larger of its packed size and today's" {
  var depot = new_depot(), config = with_size("coats", 1)
  _ = depot.donate("A", "coats")
  for tag in ["B", "C", "D"] { _ = depot.donate(Tag(tag), "books") }
  expect depot.ledger().cages.all[1].contents.keys() == ["A", "D"]
  config.categories["books"].size = 3
  load = depot.restarted(config).ledger().inventory.load("west")

  // The cage comes to 4 at its packed sizes, and at today's too.
  config.shops["west"].space = u32(load + 5)
  depot = depot.restarted(config)
  expect depot.divert(1, "west", monday) fails :no_room("west", 1)
  config.shops["west"].space = u32(load + 6)
  depot = depot.restarted(config)
  depot.divert(1, "west", monday)
  expect depot.ledger().inventory.load("west") == config.shops["west"].space
}

// A slow, plain depot, written from README.md and NOTES.md. It keeps no totals, and calls none of
// the program's code.
import /src/samples { Category, ConfigFile }

pub table Kind | appraised_at: Int {
  books        | 8
  coats        | 49
  rings        | 75
}

pub type Shop = north | south | west

pub data Charity {
  spaces: Map<Shop, Int> = Map.of_pairs([(Shop.north, 10), (Shop.south, 10), (Shop.west, 4)]),
  sizes: Map<Kind, Int> = Map.of_pairs([(Kind.books, 1), (Kind.coats, 3), (Kind.rings, 1)]),
  appraised: List<Kind> = [:rings],
  cage_size: Int = 4,
  cage_wait_minutes: Int = 5,
  chances: Int = 2,
  recent_days: Int = 28,
  auction_from: Int = 50,
  shelf_days: Int? = 7,
  own_shelf_days: Map<Kind, Int> = Map.of_pairs([(Kind.books, 0)]),
}

pub fn Charity.config_file(self) -> ConfigFile {
  ConfigFile {
    shops: @spaces.map((shop, space) => (copy shop.name, space)),
    categories: @sizes.map((kind, size) => Category {
      name: kind.name,
      size,
      appraise: @appraised.has(kind),
      shelf_days: @own_shelf_days.get(kind),
    }),
    cage_size: @cage_size,
    cage_wait_minutes: @cage_wait_minutes,
    chances: @chances,
    recent_days: @recent_days,
    auction_from: @auction_from,
    shelf_days: @shelf_days,
  }
}

pub type State = held | unvalued | valued(Int) | in_cage(Int) | missing(Shop) | ended(Text)

pub data Thing {
  tag: Text,
  kind: Kind,
  size: Int,
  state: State,
  tried: List<Shop> = [],
  worth: Int? = none,
  is_worth_typed: Bool = false,
  // When its days in its latest shop started.
  first_day: Int = 0,
}

pub data Cage { shop: Shop, stage: Text = "open", lines: Map<Text, Kind> = Map(), started: Moment }
data Sale { shop: Shop, kind: Kind, day: Int }
pub data Recall { shop: Shop, things: List<Int> }

pub data Model {
  now: Moment,
  charity: Charity = Charity {},
  things: List<Thing> = [],
  cages: List<Cage> = [],
  sales: List<Sale> = [],
  recalls: List<Recall> = [],
  // What the worker should print in this round: an answer, and then the lists of these cages.
  answer: Text = "",
  to_print: List<Int> = [],
  called_for: List<Text> = [],
}

pub fn Model.donate(edit self, tag: Str, kind: Kind, may_be_valuable: Bool) {
  state: State = if may_be_valuable or @charity.appraised.has(kind) { :unvalued } else { :held }
  @things.push(Thing { tag, kind, size: @charity.sizes[kind], state })
  @scan(@things.size - 1)
}

// A scan with a category, of a tag that's already known.
pub fn Model.relabel(edit self, index: Int, kind: Kind, may_be_valuable: Bool) {
  edit thing = @things[index]
  if thing.state is :held | :unvalued | :valued(_) {
    is_newly_suspect = @charity.appraised.has(kind) and thing.kind != kind
    if thing.state is :held and (may_be_valuable or is_newly_suspect) { thing.state = :unvalued }
    is_appraised = thing.worth is not none and not thing.is_worth_typed
    if is_appraised and thing.kind != kind { thing.state = :unvalued }

    thing.kind = kind
  }

  @scan(index)
}

pub fn Model.scan(edit self, index: Int) {
  if @things[index].state is :held | :unvalued | :valued(_) { @resize(index) }
  match @things[index].state {
    :valued(_) | :held => @route(index)
    :unvalued => {}
    :in_cage(_) | :missing(_) | :ended(_) => return @refuse(index)
  }

  @direct(index)
}

pub fn Model.value(edit self, index: Int, pounds: Int) {
  if @things[index].state is not (:unvalued | :valued(_)) { return @refuse(index) }
  @things[index].state = :valued(pounds)
  @things[index].worth = pounds
  @things[index].is_worth_typed = true
  @locate(index)
}

// Returns what the worker should print as the appraiser works through the side shelf.
pub fn Model.appraise_all(edit self) -> Text {
  var printed = ""
  for index in 0..@things.size {
    if @things[index].state is not :unvalued { continue }
    edit thing = @things[index]
    thing.state = :valued(thing.kind.appraised_at)
    thing.worth = thing.kind.appraised_at
    thing.is_worth_typed = false
    printed += "* {@describe(@things[index])}"
    printed += @take_printed()
  }

  printed
}

pub fn Model.pull(edit self, index: Int) {
  thing = @things[index]
  :in_cage(cage) = thing.state else return @refuse(index)
  if @cages[cage].stage != "open" { return @refuse(index) }
  @cages[cage].lines.swap_remove(thing.tag)
  @things[index].state = :held
  @direct(index)
}

pub fn Model.sell(edit self, index: Int) {
  shop = @answerable_shop(index) else return @refuse(index)
  @sales.push(Sale { shop, kind: @things[index].kind, day: @today() })
  @things[index].state = :ended("was sold")
  @leave_recalls(index)
  @locate(index)
}

pub fn Model.take_back(edit self, index: Int) {
  shop = @answerable_shop(index) else return @refuse(index)
  @things[index].tried.push(shop)
  @leave_recalls(index)
  @resize(index)
  @route(index)
  @direct(index)
}

pub fn Model.write_off(edit self, index: Int) {
  is_shelved = @things[index].state is :held | :unvalued | :valued(_)
  if not is_shelved and @answerable_shop(index) is none { return @refuse(index) }
  @things[index].state = :ended("was written off")
  @leave_recalls(index)
  @locate(index)
}

pub fn Model.recall(edit self, shop: Shop) {
  things = @due_at(shop)
  if not @charity.spaces.has(shop) {
    @refuse_shop(shop)
  } else if things.is_empty() {
    @answer = "! not done: nothing is due back from {shop.name}\n"
  } else {
    @recalls.push(Recall { shop, things })
    @answer = @recall_listing(@recalls.size - 1)
  }
}

pub fn Model.keep(edit self, index: Int) {
  if not @recalls.any(recall => recall.things.has(index)) { return @refuse(index) }
  @leave_recalls(index)
  @things[index].first_day = @today()
  @locate(index)
}

pub fn Model.close(edit self, index: Int) {
  if index >= @recalls.size {
    @answer = "! not done: there is no recall {index + 1}\n"
    return
  }

  recall = @recalls[index]
  if recall.things.is_empty() {
    @answer = "! not done: {@recall_summary(index)}"
    return
  }

  count = items(recall.things.size)
  @answer = "recall {index + 1} ({recall.shop.name}) is closed, with {count} missing\n"
    + @recall_rows(index)
  for thing in recall.things { @things[thing].state = :missing(recall.shop) }
  @recalls[index].things = []
}

fn Model.leave_recalls(edit self, index: Int) {
  for edit recall in @recalls { recall.things.retain(other => other != index) }
}

pub fn Model.advance(edit self, index: Int, from: [Text], to: Str) {
  if not from.has(@cages[index].stage) or @cages[index].lines.is_empty() {
    @answer = "! not done: {@summary(index)}\n"
    return
  }

  if to == "sealed" { @seal(index) } else { @cages[index].stage = to }
  today = @today()
  for edit thing in @things {
    if to == "delivered" and thing.state == :in_cage(index) { thing.first_day = today }
  }

  @answer = "{@summary(index)}\n"
}

pub fn Model.divert(edit self, index: Int, shop: Shop) {
  if not @charity.spaces.has(shop) { return @refuse_shop(shop) }
  cage = @cages[index]
  things = @things.filter(thing => thing.state == :in_cage(index)).sorted_by(thing => thing.tag[..])
  if cage.stage == "open" or cage.stage == "delivered" or cage.shop == shop {
    @answer = "! not done: {@summary(index)}\n"
  } else if things.sum(thing => @size_in_shop(thing)) > @free(shop) {
    @answer = "! not done: {shop.name} has no room for cage {index + 1}\n"
  } else if things.first_where(thing => thing.tried.has(shop)) is some(thing) {
    @answer = "! not done: {shop.name} has already tried {thing.tag}\n"
  } else {
    @cages[index].shop = shop
    @answer = @listing(index)
  }
}

pub fn Model.wait(edit self, time: Duration) {
  @now = @now + time
  for index in 0..@cages.size {
    cage = @cages[index]
    is_due = @now >= cage.started + @charity.cage_wait_minutes * 1m
    if cage.stage == "open" and not cage.lines.is_empty() and is_due { @seal(index) }
  }
}

// Returns what the worker should print as it starts.
pub fn Model.start(edit self) -> Text {
  for index, cage in @cages {
    if cage.stage == "sealed" { @to_print.push(index) }
  }

  @called_for = []
  reminders = @take_printed()
  @wait(0s)
  reminders + @take_printed()
}

// Ends the round, and returns all that the worker should have printed in it.
pub fn Model.take_printed(edit self) -> Text {
  var printed = replace(edit @answer, "")
  for cage in replace(edit @to_print, []) { printed += "* {@listing(cage)}" }

  wanted = @worth_fetching()
  for thing in wanted.filter(thing => not @called_for.has(thing.tag)) {
    shelf = if thing.state is :held { "holding" } else { "side" }
    printed += "* fetch {thing.tag} from the {shelf} shelf, and scan it\n"
  }

  @called_for = wanted.map(thing => thing.tag)
  printed
}

// What `where` should say.
pub fn Model.describe(self, thing: Thing) -> Text {
  place: Text = match thing.state {
    :held => "is on the holding shelf"
    :unvalued => "is on the side shelf, waiting to be valued"
    :valued(pounds) => "is on the side shelf, valued at {pounds}.00"
    :in_cage(index) if @cages[index].stage == "delivered" =>
      "is on sale at {@cages[index].shop.name}"
    :in_cage(index) =>
      "is in cage {index + 1} ({@cages[index].shop.name}), which is {@cages[index].stage}"
    :missing(shop) => "is missing from {shop.name}"
    :ended(how) => how
  }

  var on = ""
  for index, recall in @recalls {
    if recall.things.any(other => @things[other].tag == thing.tag) {
      on += ", on recall {index + 1}"
    }
  }

  tried = thing.tried.map(shop => shop.name).join(", ")
  "{thing.tag} {place}{on}" + if tried.is_empty() { "\n" } else { "; unsold at {tried}\n" }
}

// What `list` should say.
pub fn Model.listing(self, cage: Int) -> Text {
  rows = @cages[cage].lines.map((tag, kind) => "    {tag}  {kind.name}\n")
  "{@summary(cage)}\n" + rows.sorted().join("")
}

// What `check` should say.
pub fn Model.recall_listing(self, index: Int) -> Text {
  @recall_summary(index) + @recall_rows(index)
}

fn Model.recall_summary(self, index: Int) -> Text {
  recall = @recalls[index]
  "recall {index + 1} ({recall.shop.name}) has {items(recall.things.size)} to come back\n"
}

// The kinds are declared in alphabetical order.
fn Model.recall_rows(self, index: Int) -> Text {
  var text = ""
  for kind in Kind.all {
    things = @recalls[index].things.filter(thing => @things[thing].kind == kind)
    text += things.map(thing => "    {@things[thing].tag}  {kind.name}\n").sorted().join("")
  }

  text
}

// What `status` should say.
pub fn Model.status(self) -> Text {
  var text = ""
  for shop, space in @charity.spaces {
    text += "{shop.name}: {@load(shop)} of {space} space taken"
    due = @due_at(shop).size
    text += if due == 0 { "\n" } else { ", {items(due)} due back\n" }
  }

  for index, cage in @cages {
    if cage.stage != "delivered" { text += "{@summary(index)}\n" }
  }

  for index, recall in @recalls {
    if not recall.things.is_empty() { text += @recall_summary(index) }
  }

  text
    + "side shelf: {items(@things.count(thing => thing.state is :unvalued | :valued(_)))}\n"
    + "holding shelf: {items(@things.count(thing => thing.state is :held))}\n"
}

fn Model.summary(self, index: Int) -> Text {
  cage = @cages[index]
  "cage {index + 1} ({cage.shop.name}) is {cage.stage}, with {items(cage.lines.size)}"
}

fn items(count: Int) -> Text {
  if count == 1 { "1 item" } else { "{count} items" }
}

fn Model.locate(edit self, index: Int) { @answer = @describe(@things[index]) }
fn Model.refuse(edit self, index: Int) { @answer = "! not done: {@describe(@things[index])}" }

fn Model.refuse_shop(edit self, shop: Shop) {
  shops = @charity.spaces.map((known, _) => known.name).join(", ")
  @answer = "! not done: {shop.name} isn't a shop; try {shops}\n"
}

fn Model.direct(edit self, index: Int) {
  place: Text = match @things[index].state {
    :held => "holding shelf"
    :unvalued | :valued(_) => "side shelf"
    :in_cage(cage) => "cage {cage + 1} ({@cages[cage].shop.name})"
    :missing(_) => panic("nothing is directed to be missing")
    :ended(how) => how.trim_prefix("went to ")
  }

  @answer = "{@things[index].tag} -> {place}\n"
}

fn Model.size_today(self, thing: Thing) -> Int { @charity.sizes.get(thing.kind) else thing.size }
fn Model.size_in_shop(self, thing: Thing) -> Int { max(thing.size, @size_today(thing)) }
fn Model.resize(edit self, index: Int) { @things[index].size = @size_today(@things[index]) }

fn Model.route(edit self, index: Int) {
  thing = @things[index]
  @things[index].state = @instead_of_shop(thing) else :held
  if @instead_of_shop(thing) is not none { return }

  shop = @choose(thing) else return
  if @open_cage(shop) is some(open)
      and @filled(open) > 0
      and @filled(open) + thing.size > @charity.cage_size {
    @seal(open)
  }

  if @open_cage(shop) is none { @cages.push(Cage { shop, started: @now }) }
  cage = @open_cage(shop) else panic("one is open now")
  if @cages[cage].lines.is_empty() { @cages[cage].started = @now }
  @cages[cage].lines[thing.tag] = thing.kind
  @things[index].state = :in_cage(cage)
  if @filled(cage) >= @charity.cage_size { @seal(cage) }
}

// Where an item has to go in place of a shop.
fn Model.instead_of_shop(self, thing: Thing) -> State? {
  if thing.worth is some(pounds) and pounds >= @charity.auction_from {
    return :ended("went to auction")
  }

  if thing.worth is none and @charity.appraised.has(thing.kind) { return :unvalued }
  if thing.tried.is_empty() { return none }
  left = @charity.spaces.count((shop, space) => {
    not thing.tried.has(shop) and (space == 0 or space >= @size_today(thing))
  })

  if thing.tried.size >= @charity.chances or left == 0 { return :ended("went to recycling") }
  none
}

fn Model.seal(edit self, cage: Int) {
  @cages[cage].stage = "sealed"
  @to_print.push(cage)
}

// Each held item is promised the space of the first shop that could take it.
fn Model.worth_fetching(self) -> List<Thing> {
  var free = Map.of(@charity.spaces.keys(), shop => (shop, @free(shop))), wanted = List<Thing>()
  for thing in @things {
    if thing.state is :valued(_) or (thing.state is :held and @instead_of_shop(thing) is not none) {
      wanted.push(thing)
    } else if thing.state is :held {
      size = @size_today(thing)
      shop = free.keys().first_where(shop => free[shop] >= size and not thing.tried.has(shop))
        else continue
      free[shop] -= size
      wanted.push(thing)
    }
  }

  wanted
}

// Compares the shops' scores as exact fractions.
fn Model.choose(self, thing: Thing) -> Shop? {
  var best: Shop? = none, best_top = 0, best_bottom = 1
  for shop, space in @charity.spaces {
    free = @free(shop)
    if thing.tried.has(shop) or free < thing.size { continue }

    sold = @sales.count(
      sale => sale.shop == shop
        and sale.kind == thing.kind
        and sale.day > @today() - @charity.recent_days
    )
    top = (sold + 1) * free
    bottom = (@things.count(other => @is_at(shop, other) and other.kind == thing.kind) + 1) * space
    if top * best_bottom > best_top * bottom { (best, best_top, best_bottom) = (shop, top, bottom) }
  }

  best
}

fn Model.is_at(self, shop: Shop, thing: Thing) -> Bool {
  thing.state is :in_cage(cage) and @cages[cage].shop == shop
}

pub fn Model.load(self, shop: Shop) -> Int {
  @things.sum(thing => if @is_at(shop, thing) { @size_in_shop(thing) } else { 0 })
}

fn Model.free(self, shop: Shop) -> Int { @charity.spaces[shop] - @load(shop) }

fn Model.today(self) -> Int { @now.seconds() / 86_400 }

fn Model.open_cage(self, shop: Shop) -> Int? {
  @cages.find_where(cage => cage.shop == shop and cage.stage == "open")
}

fn Model.filled(self, cage: Int) -> Int {
  @things.filter(thing => thing.state == :in_cage(cage)).sum(thing => thing.size)
}

fn Model.on_sale_at(self, index: Int) -> Shop? {
  :in_cage(cage) = @things[index].state else return none
  if @cages[cage].stage == "delivered" { @cages[cage].shop } else { none }
}

// The shop that has it on sale, or that it's missing from.
fn Model.answerable_shop(self, index: Int) -> Shop? {
  if @things[index].state is :missing(shop) { shop } else { @on_sale_at(index) }
}

fn Model.due_at(self, shop: Shop) -> List<Int> {
  List.filled_by(@things.size, index => index).filter(index => {
    thing = @things[index]
    days = (@charity.own_shelf_days.get(thing.kind) else @charity.shelf_days) else return false
    @on_sale_at(index) == shop
      and not @recalls.any(recall => recall.things.has(index))
      and @today() >= thing.first_day + days
  })
}

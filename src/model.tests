// A slow, plain depot, written from README.md for the charity in samples.tests. It keeps no totals,
// and calls none of the program's code.

pub table Kind | size: Int {
  books        | 1
  coats        | 3
  rings        | 1
}

pub table Shop | space: Int {
  north        | 10
  south        | 10
  west         | 4
}

const cage_size = 4

pub type State = held | unvalued | valued(Int) | in_cage(Int) | ended(Text)

pub data Thing { tag: Text, kind: Kind, state: State, tried: List<Shop> = [] }
pub data Cage { shop: Shop, stage: Text = "open", tags: List<Text> = [], started: Moment }
data Sale { shop: Shop, kind: Kind, day: Int }

pub data Model {
  now: Moment,
  things: List<Thing> = [],
  cages: List<Cage> = [],
  sales: List<Sale> = [],
}

pub fn Model.donate(edit self, tag: Str, kind: Kind, may_be_valuable: Bool) {
  state: State = if may_be_valuable or kind is :rings { :unvalued } else { :held }
  @things.push(Thing { tag, kind, state })
  @scan(@things.size - 1)
}

pub fn Model.scan(edit self, index: Int) {
  match @things[index].state {
    :valued(pounds) if pounds >= 50 => @things[index].state = :ended("went to auction")
    :valued(_) | :held => @route(index)
    else => {}
  }
}

pub fn Model.value(edit self, index: Int, pounds: Int) {
  if @things[index].state is :unvalued | :valued(_) { @things[index].state = :valued(pounds) }
}

pub fn Model.pull(edit self, index: Int) {
  thing = @things[index]
  if thing.state is :in_cage(cage) and @cages[cage].stage == "open" {
    @cages[cage].tags.retain(tag => tag != thing.tag)
    @things[index].state = :held
  }
}

pub fn Model.sell(edit self, index: Int) {
  shop = @on_sale_at(index) else return
  @sales.push(Sale { shop, kind: @things[index].kind, day: @today() })
  @things[index].state = :ended("was sold")
}

pub fn Model.take_back(edit self, index: Int) {
  shop = @on_sale_at(index) else return
  @things[index].tried.push(shop)
  @route(index)
}

pub fn Model.write_off(edit self, index: Int) {
  if @things[index].state is :held | :unvalued | :valued(_) or @on_sale_at(index) is not none {
    @things[index].state = :ended("was written off")
  }
}

pub fn Model.advance(edit self, index: Int, from: [Text], to: Str) {
  edit cage = @cages[index]
  if from.has(cage.stage) and not cage.tags.is_empty() { cage.stage = to }
}

pub fn Model.wait(edit self, time: Duration) {
  @now = @now + time
  for index in 0..@cages.size {
    if @now >= @cages[index].started + 5m { @advance(index, ["open"], "sealed") }
  }
}

// What `where` should say.
pub fn Model.describe(self, thing: Thing) -> Text {
  place: Text = match thing.state {
    :held => "is on the holding shelf"
    :unvalued => "is on the side shelf, waiting to be valued"
    :valued(pounds) => "is on the side shelf, valued at {pounds}.00"
    :in_cage(index) if @cages[index].stage == "delivered" =>
      "is on sale at {@cages[index].shop.name}"
    :in_cage(index) =>
      "is in cage {index + 1} ({@cages[index].shop.name}), which is {@cages[index].stage}"
    :ended(how) => how
  }

  tried = thing.tried.map(shop => shop.name).join(", ")
  "{thing.tag} {place}" + if tried.is_empty() { "" } else { "; unsold at {tried}" }
}

fn Model.route(edit self, index: Int) {
  thing = @things[index]
  @things[index].state = if thing.tried.size == 2 { :ended("went to recycling") } else { :held }
  if thing.tried.size == 2 { return }

  shop = @choose(thing) else return
  if @open_cage(shop) is some(open) and @filled(open) + thing.kind.size > cage_size {
    @cages[open].stage = "sealed"
  }

  if @open_cage(shop) is none { @cages.push(Cage { shop, started: @now }) }
  cage = @open_cage(shop) else panic("one is open now")
  if @cages[cage].tags.is_empty() { @cages[cage].started = @now }
  @cages[cage].tags.push(thing.tag)
  @things[index].state = :in_cage(cage)
  if @filled(cage) == cage_size { @cages[cage].stage = "sealed" }
}

// Compares the shops' scores as exact fractions.
fn Model.choose(self, thing: Thing) -> Shop? {
  var best: Shop? = none, best_top = 0, best_bottom = 1
  for shop in Shop.all {
    there = @things.filter(other => other.state is :in_cage(cage) and @cages[cage].shop == shop)
    free = shop.space - there.sum(other => other.kind.size)
    if thing.tried.has(shop) or free < thing.kind.size { continue }

    sold = @sales.count(
      sale => sale.shop == shop and sale.kind == thing.kind and sale.day > @today() - 28
    )
    top = (sold + 1) * free
    bottom = (there.count(other => other.kind == thing.kind) + 1) * shop.space
    if top * best_bottom > best_top * bottom { (best, best_top, best_bottom) = (shop, top, bottom) }
  }

  best
}

fn Model.today(self) -> Int { @now.seconds() / 86_400 }

fn Model.open_cage(self, shop: Shop) -> Int? {
  @cages.find_where(cage => cage.shop == shop and cage.stage == "open")
}

fn Model.filled(self, cage: Int) -> Int {
  @things.filter(thing => thing.state == :in_cage(cage)).sum(thing => thing.kind.size)
}

fn Model.on_sale_at(self, index: Int) -> Shop? {
  :in_cage(cage) = @things[index].state else return none
  if @cages[cage].stage == "delivered" { @cages[cage].shop } else { none }
}

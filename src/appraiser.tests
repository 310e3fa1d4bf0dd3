import exec { FakeExec, FakeStreams, Script, Scripts }
import tasks
import ./inventory { Goods, Item, Valuation, Valuer }
import ./samples { three_shops }

with Exec, Scripts = FakeExec.new(), Net = FakeStreams.new()

// The appraiser takes five seconds, and can't price a coat.
table Kind | price: Price? {
  books    | 2.00
  rings    | 80.00
  coats    | none
}

type Thing = p | q
type Pause = Int where 0 <= it <= 6  // in seconds
type Step = set_aside(Thing, Kind) | value_by_hand(Thing) | work(Pause)

type SideShelf { inventory: Inventory, reported: Set<Tag> = Set() }

fn tag_of(thing: Thing) -> Tag { thing.name.upper_ascii() }

fn SideShelf.price_of(self, tag: Tag) -> Price? {
  Kind.from_name(@inventory.items[tag].goods.category)?.price
}

fn SideShelf.set_aside(edit self, tag: Tag, kind: Kind) {
  @inventory.put(tag, Item { goods: Goods { category: kind.name, size: 1 }, place: :side_shelf })
}

fn SideShelf.value(edit self, tag: Tag, price: Price, by: Valuer) {
  item = @inventory.items.get(tag) else return
  @inventory.put(tag, Item {
    ..item,
    value: Valuation { price, by, category: item.goods.category },
  })
}

// Runs the worker's rounds, and checks each piece of news against the item as it now is.
fn Appraiser.work(edit self, seconds: Int, edit shelf: SideShelf) {
  for second in 0..=seconds {
    if second > 0 { _ = tasks.race(() => @wait(), () => tasks.sleep(1s)) }
    match @collect(shelf.inventory) {
      some(:valued(tag, price)) => {
        expect shelf.inventory.unvalued.has(tag) and shelf.price_of(tag) == price
        shelf.value(tag, price, :appraiser)
      }
      some(:failed(tag, _)) => {
        expect shelf.inventory.unvalued.has(tag) and shelf.price_of(tag) is none
        shelf.reported.add(tag)
      }
      none => {}
    }

    @keep_busy(shelf.inventory)
  }
}

test "however the side shelf changes, each item soon gets the news for its present category" (
  steps: List<Step>,
) {
  for kind in Kind.all {
    said = if kind.price is some(price) { "{price}" } else { "" }
    Exec.register("appraise", Script { steps: [:sleep(5s), :stdout(said)] }, [kind.name])
  }

  var appraiser = Appraiser.new("appraise", 1m)
  var shelf = SideShelf { inventory: Inventory.new(three_shops()) }
  for step in steps {
    match step {
      :set_aside(thing, kind) => shelf.set_aside(tag_of(thing), kind)
      :value_by_hand(thing) => shelf.value(tag_of(thing), 9.00, :person)
      :work(seconds) => appraiser.work(seconds, edit shelf)
    }
  }

  appraiser.work(20, edit shelf)
  for tag in shelf.inventory.unvalued {
    expect shelf.price_of(tag) is none and shelf.reported.has(tag)
  }
}

// How the depot's state is put into words.
import printf
import ./cages { Cage, Stage }
import ./depot { Depot, Refusal }
import ./inventory { Fate, Item }
import ./ledger { Ledger }
import ./names { Tag }
import ./recalls

table stage_text(stage: Stage) -> Str {
  :open      => "open"
  :sealed    => "sealed"
  :loaded    => "on a van"
  :delivered => "delivered"
}

table fate_text(fate: Fate) -> Str {
  :sold        => "sold"
  :auctioned   => "auction"
  :recycled    => "recycling"
  :written_off => "written off"
}

// The short answer that a volunteer reads with the item in their hand.
pub fn destination(tag: Tag, ledger: Ledger) -> Text {
  "{tag} -> " + match ledger.inventory.items[tag].place {
    :holding_shelf => "holding shelf"
    :side_shelf => "side shelf"
    :sent(shop, number) => "cage {number} ({shop})"
    :missing(shop) => "missing from {shop}"
    :gone(fate) => fate_text(fate)
  }
}

pub fn call_for(tag: Tag, ledger: Ledger) -> Text {
  shelf = if ledger.inventory.items[tag].place is :side_shelf { "side" } else { "holding" }
  "fetch {tag} from the {shelf} shelf, and scan it"
}

pub fn whereabouts(tag: Tag, item: Item, ledger: Ledger) -> Text {
  history = if item.tried.is_empty() { "" } else { "; unsold at {item.tried.join(", ")}" }
  "{tag} {place_text(item, ledger)}{history}"
}

fn place_text(item: Item, ledger: Ledger) -> Text {
  match item.place {
    :holding_shelf => "is on the holding shelf"
    :side_shelf if item.value is some(value) => "is on the side shelf, valued at {value.price}"
    :side_shelf => "is on the side shelf, waiting to be valued"
    :sent(shop, number) => match ledger.cages.all[number].stage {
      :delivered if item.stay is :on_recall(recall) => "is on sale at {shop}, on recall {recall}"
      :delivered => "is on sale at {shop}"
      stage => "is in cage {number} ({shop}), which is {stage_text(stage)}"
    }
    :missing(shop) => "is missing from {shop}"
    :gone(fate) if fate is :auctioned | :recycled => "went to {fate_text(fate)}"
    :gone(fate) => "was {fate_text(fate)}"
  }
}

pub fn cage_summary(number: Int, cage: Cage) -> Text {
  "cage {number} ({cage.shop}) is {stage_text(cage.stage)}, with {items(cage.contents.size)}"
}

pub fn cage_list(number: Int, cage: Cage) -> Text {
  rows = cage.contents.keys().sorted().map(tag => "\n    {tag}  {cage.contents[tag].category}")
  cage_summary(number, cage) + rows.join("")
}

fn recall_summary(number: Int, count: Int, ledger: Ledger) -> Text {
  "recall {number} ({ledger.recalls[number]}) has {items(count)} to come back"
}

pub fn recall_list(number: Int, tags: [Tag], ledger: Ledger) -> Text {
  recall_summary(number, tags.size, ledger) + rows_by_category(tags, ledger)
}

pub fn closed_recall(number: Int, missing: [Tag], ledger: Ledger) -> Text {
  "recall {number} ({ledger.recalls[number]}) is closed, with {items(missing.size)} missing"
    + rows_by_category(missing, ledger)
}

fn rows_by_category(tags: [Tag], ledger: Ledger) -> Text {
  var rows = tags.map(tag => (ledger.inventory.items[tag].goods.category[..], tag[..]))
  rows.sort()
  rows.map(((category, tag)) => "\n    {tag}  {category}").join("")
}

// The first line of each recall that still has items, in order.
fn unfinished_recalls(ledger: Ledger) -> List<Text> {
  var counts = Map<Int, Int>()
  for tag in ledger.inventory.recalled {
    if ledger.inventory.items[tag].stay is :on_recall(number) { counts.increment(number) }
  }

  counts.keys().sorted().map(number => recall_summary(number, counts[number], ledger))
}

pub fn report_title(name: Str) -> Text { "sales report {printf.replace_control_chars(name)}" }

pub fn refusal(reason: Refusal, depot: Depot) -> Text {
  match reason {
    :unknown_item(tag) => "{tag} has never been scanned with a category"
    :unknown_category(name) =>
      "{name} isn't a category; try {depot.config.categories.keys().join(", ")}"
    :unknown_cage(number) => "there is no cage {number}"
    :unknown_shop(name) => "{name} isn't a shop; try {depot.config.shops.keys().join(", ")}"
    :unknown_recall(number) => "there is no recall {number}"
    :nothing_due(shop) => "nothing is due back from {shop}"
    :empty_recall(number) => recall_summary(number, 0, depot.ledger())
    :wrong_place(tag) => whereabouts(tag, depot.ledger().inventory.items[tag], depot.ledger())
    :wrong_stage(number) => cage_summary(number, depot.ledger().cages.all[number])
    :no_room(shop, number) => "{shop} has no room for cage {number}"
    :already_tried(shop, tag) => "{shop} has already tried {tag}"
  }
}

pub fn status(depot: Depot, now: Moment) -> Text {
  inventory = depot.ledger().inventory
  due = recalls.count_due(depot.config, depot.ledger(), now)
  var lines = depot.config.shops.map((name, shop) => {
    ending = if due.get(name) is some(count) { ", {items(count)} due back" } else { "" }
    "{name}: {inventory.load(name)} of {shop.space} space taken{ending}"
  })

  for number, cage in depot.ledger().cages.all {
    if cage.stage is not :delivered { lines.push(cage_summary(number, cage)) }
  }

  lines += unfinished_recalls(depot.ledger())
  lines.push("side shelf: {items(inventory.items.count((_, item) => item.place is :side_shelf))}")
  lines.push(
    "holding shelf: {items(inventory.items.count((_, item) => item.place is :holding_shelf))}"
  )
  lines.join("\n")
}

fn items(count: Int) -> Text { count.with_noun("item", "items") }

// How the tests write a config, and the small charity that most of them use.
import json
import ./config { Config }

// A field that's none is left out of the file. Nothing is checked, so a test can write a mistake.
pub data ConfigFile {
  // Each shop's name and space, in order.
  shops: List<(Text, Int)>,
  categories: List<Category>,
  cage_size: Int? = none,
  cage_wait_minutes: Int? = none,
  chances: Int? = none,
  recent_days: Int? = none,
  auction_from: Int? = none,
  shelf_days: Int? = none,
}

pub data Category { name: Text, size: Int? = none, appraise: Bool? = none, shelf_days: Int? = none }

pub fn ConfigFile.text(self) -> Text {
  shops = @shops.map(((name, space)) => field(name, object([field("space", space)])))
  categories = @categories.map(category => field(category.name, category.text()))
  object([
    field("shops", object(shops)),
    field("categories", object(categories)),
    field("cage_size", @cage_size),
    field("cage_wait_minutes", @cage_wait_minutes),
    field("chances", @chances),
    field("recent_days", @recent_days),
    field("auction_from", @auction_from),
    field("shelf_days", @shelf_days),
  ])
}

fn Category.text(self) -> Text {
  object([field("size", @size), field("appraise", @appraise), field("shelf_days", @shelf_days)])
}

fn field<T: Shown>(name: Str, value: T?) -> Text? { "\"{name}\": {try value}" }
fn object(fields: [Text?]) -> Text { "\{ {fields.filter_map(given => given).join(", ")} }" }

pub const books = Category { name: "books" }
pub const rings = Category { name: "rings", appraise: true }
pub fn coats(size: Int) -> Category { Category { name: "coats", size } }

pub const usual_config = ConfigFile {
  shops: [("north", 10), ("south", 10), ("west", 4)],
  categories: [books, coats(3), rings],
  cage_size: 4,
  cage_wait_minutes: 5,
  chances: 2,
}

pub fn three_shops() -> Config {
  json.try_decode<Config>(usual_config.text()) else panic("it's valid")
}

pub const monday = Moment.epoch() + 20_822 * 24h + 9h

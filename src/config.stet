// What the charity says about its shops and its goods. README.md describes each field.
import json { Json }
import ./names { Name, Price, Space }

pub type Positive = u32 where it >= 1, "must be at least 1"

pub data Shop { space: Space }
pub data Category { size: Positive = 1, appraise: Bool = false }

pub data Config {
  shops: Map<Name, Shop>,
  categories: Map<Name, Category>,
  cage_size: Positive = 60,
  cage_wait_minutes: Positive = 240,
  chances: Positive = 3,
  recent_days: Positive = 28,
  auction_from: Price = 50.00,
}
  where not shops.is_empty(), "there has to be a shop",
    not categories.is_empty(), "there has to be a category",
    categories.all((_, category) => category.size <= cage_size),
    "a category's size is over cage_size"

pub Config is Json

pub fn Config.cage_wait(self) -> Duration { 1m * Int(@cage_wait_minutes) }

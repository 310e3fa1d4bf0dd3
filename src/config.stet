// What the charity says about its shops and its goods. README.md describes each field.
import json { Json }
import ./names { Name, Price, Space }

pub type Positive = u32 where it >= 1, "must be at least 1"

pub type Days = Int where it >= 0, "can't be negative"

pub data Shop { space: Space }
pub data Category { size: Positive = 1, appraise: Bool = false, shelf_days: Days? = none }

pub data Config {
  shops: Map<Name, Shop>,
  categories: Map<Name, Category>,
  cage_size: Positive = 60,
  cage_wait_minutes: Positive = 240,
  chances: Positive = 3,
  recent_days: Positive = 28,
  auction_from: Price = 50.00,
  shelf_days: Days? = none,
}
  where not shops.is_empty(), "there has to be a shop",
    not categories.is_empty(), "there has to be a category",
    categories.all((_, category) => category.size <= cage_size),
    "a category's size is over cage_size"

pub Config is Json

pub fn Config.cage_wait(self) -> Duration { 1m * Int(@cage_wait_minutes) }

// How long a shop has to sell goods of this category, or none if there's no limit.
pub fn Config.shelf_days_for(self, category: Name) -> Days? {
  @categories.get(category)?.shelf_days else @shelf_days
}

// An item has three sizes, which differ only after the config has been edited.
// - Its packed size is `goods.size`. Cages fill by that.
// - `size_today` is what it would be packed at now, if it were scanned from a shelf or returned.
// - `size_in_shop` is what it counts for against a shop, while it's in a cage, a van or the shop.
//
// A function's spec has the same name after `spec_`. Keep the two apart, so that one slip can't
// change both.
import ./config { Config }
import ./inventory { Goods, Item }
import ./names { Space }

// Goods whose category has left the config keep the size that they had.
pub fn size_today(goods: Goods, config: Config) -> Space {
  claim result == spec_size_today(goods, config)

  config.categories.get(goods.category)?.size else goods.size
}

pub fn size_in_shop(goods: Goods, config: Config) -> Int {
  claim result == spec_size_in_shop(goods, config)

  max(goods.size, size_today(goods, config))
}

pub spec fn spec_size_today(goods: Goods, config: Config) -> Space {
  if config.categories.get(goods.category) is some(category) { category.size } else { goods.size }
}

pub spec fn spec_size_in_shop(goods: Goods, config: Config) -> Int {
  max(goods.size, spec_size_today(goods, config))
}

// The same item, as it would be packed now.
pub spec fn spec_at_size_today(item: Item, config: Config) -> Item {
  Item { ..item, goods: Goods { ..item.goods, size: spec_size_today(item.goods, config) } }
}

// Decides whether an item has to be valued before it moves on.
import ./config { Config }
import ./depot { Label }
import ./inventory { Item }
import ./names { Name }

// Whether the item has to wait on the side shelf for a new value, and lose any that it has. Pass it
// as it was before the label. Ask even with no label, since the config may have been edited.
// It's inline because each round asks it of every held item.
pub inline fn must_set_aside(item: Item, label: Label?, config: Config) -> Bool {
  is_corrected = label is some(said) and said.category != item.goods.category

  // The appraiser's price is only for the category that it was asked about. An older journal can
  // have an item that kept its price when its category was corrected.
  if item.value is some(value) and value.by is :appraiser {
    if is_corrected or value.category != item.goods.category { return true }
  }

  // On the side shelf any other value stands, and an item with none is already waiting.
  if item.place is not :holding_shelf { return false }

  match label {
    some(said) if said.may_be_valuable => true
    some(said) if is_corrected => is_always_appraised(said.category, config)
    // Repeating a ring's category mustn't send it to the appraiser a second time.
    else => item.value is none and is_always_appraised(item.goods.category, config)
  }
}

fn is_always_appraised(category: Name, config: Config) -> Bool {
  config.categories.get(category)?.appraise == true
}

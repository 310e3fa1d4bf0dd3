// The words and amounts that the rest of the program shares. Each name has just one spelling, so
// that no shop or item can pass for another.

// The code on an item's label, such as A-1042.
pub type Tag = Text where is_word(it) and it == it.upper_ascii()

// The name of a shop or a category, such as high-street.
pub type Name = Text
  where is_word(it) and it == it.lower_ascii(),
    "must be lower-case letters, digits and hyphens, with no hyphen first"

// An amount of room on a shelf or in a cage, in a unit that the charity chooses.
pub type Space = u32

pub type Money = Decimal(2)
pub type Price = Money where it >= 0

// A word can't begin with a hyphen, or the appraiser's program would take it for an option.
fn is_word(text: Str) -> Bool {
  not text.is_empty()
    and not text.starts_with("-")
    and text.bytes.all(byte => byte.is_letter() or byte.is_digit() or byte == '-')
}

// Case is ignored, since Caps Lock changes what a scanner types.
pub fn read_tag(text: Str) -> Tag? { Tag.of(text.upper_ascii()) }

pub fn read_price(text: Str) -> Price? { Price.of(try Money.read(text)) }

expect read_tag("a-10") == "A-10"
test "a tag is one plain word" { expect read_tag(each("", "-a", "a b", "a/b", "é")) is none }

expect read_price("12.5") == 12.50

test "a price is exact and isn't negative" {
  expect read_price(each("", "-1", "1.234", "lots", "99999999999999999999")) is none
}

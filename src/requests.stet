// The lines that people scan or type.
import ./cages { Stage }
import ./depot { Label }
import ./names { Name, Price, Tag, read_price, read_tag }

pub type Request =
  | scan(Tag, Label?)
  | take_back(Tag)
  | pull(Tag)
  | value(Tag, Price)
  | sell(Tag)
  | write_off(Tag)
  | locate(Tag)
  | advance(cage: Int, Stage)
  | divert(cage: Int, shop: Name)
  | list(cage: Int)
  | recall(shop: Name)
  | check(recall: Int)
  | keep(Tag)
  | close(recall: Int)
  | status
  | help

pub const help = """
  scan TAG CATEGORY           find a place for a donation
  scan TAG CATEGORY valuable  set it aside for the appraiser
  scan TAG                    find a place for an item from the side or holding shelf
  return TAG                  find a place for an item that a shop didn't sell
  pull TAG                    take an item out of an open cage
  value TAG PRICE             say what an item on the side shelf is worth
  sold TAG                    say that a shop has sold an item
  writeoff TAG                say that an item is lost or broken
  where TAG                   show where an item is
  seal CAGE                   seal a cage now
  loaded CAGE                 say that a sealed cage is on a van
  delivered CAGE              say that a cage has reached its shop
  divert CAGE SHOP            send a sealed or loaded cage to another shop
  list CAGE                   print a cage's list
  recall SHOP                 call back all that's due from a shop
  check RECALL                print what's still on a recall
  keep TAG                    let a shop keep a recalled item
  close RECALL                say that all that's still on a recall is missing
  status                      show the shops, the cages, the recalls and the shelves
  """

// Returns none if the line isn't one of those in `help`.
pub fn parse(line: Str) -> Request? {
  lower = line.lower_ascii()
  match lower.words().list() {
    ["scan", tag] => :scan(try read_tag(tag), none)
    ["scan", tag, category] => :scan(try read_tag(tag), Label { category: try Name.of(category) })
    ["scan", tag, category, "valuable"] => {
      :scan(try read_tag(tag), Label { category: try Name.of(category), may_be_valuable: true })
    }
    ["return", tag] => :take_back(try read_tag(tag))
    ["pull", tag] => :pull(try read_tag(tag))
    ["value", tag, price] => :value(try read_tag(tag), try read_price(price))
    ["sold", tag] => :sell(try read_tag(tag))
    ["writeoff", tag] => :write_off(try read_tag(tag))
    ["where", tag] => :locate(try read_tag(tag))
    ["seal", cage] => :advance(try cage.to_int(), :sealed)
    ["loaded", cage] => :advance(try cage.to_int(), :loaded)
    ["delivered", cage] => :advance(try cage.to_int(), :delivered)
    ["divert", cage, shop] => :divert(try cage.to_int(), try Name.of(shop))
    ["list", cage] => :list(try cage.to_int())
    ["recall", shop] => :recall(try Name.of(shop))
    ["check", recall] => :check(try recall.to_int())
    ["keep", tag] => :keep(try read_tag(tag))
    ["close", recall] => :close(try recall.to_int())
    ["status"] => :status
    ["help"] => :help
    else => none
  }
}

expect parse("  SCAN a1\tBooks ") == :scan("A1", Label { category: "books" })
expect parse("value a1 7.5") == :value("A1", 7.50)
expect parse("delivered 12") == :advance(12, :delivered)

test "a line with a missing, extra or malformed word isn't a request" {
  line = each("scan", "scan -A books", "scan A books red", "value A -1", "seal x", "sold A B", "A1")
  expect parse(line) is none
}

test "every form in the help is understood" {
  for line in help.lines() {
    (form, _) = line.cut_text("  ")
    expect parse(form.replace("CAGE", "1").replace("PRICE", "1").replace("RECALL", "1")) is not none
  }
}

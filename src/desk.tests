import ./records { Records }
import ./samples { monday, three_shops }

fn new_desk() -> Desk { Desk.new(Depot.new(Records.new(three_shops()))) }

// Types the lines that begin with "> ", and expects the rest to be printed.
fn expect_dialogue(dialogue: Str) {
  var desk = new_desk(), actual = ""
  for line in dialogue.lines() {
    typed = line.strip_prefix("> ") else continue
    desk.answer(typed, monday)
    actual += "{line}\n{desk.take_batch().text}"
  }

  expect actual == "{dialogue}\n"
}

test "a cage's journey, from its first scan to a sale and a return" {
  expect_dialogue("""
    > scan c coats
    C -> cage 1 (north)
    > scan d coats
    D -> cage 2 (south)
    > scan e coats
    E -> cage 3 (west)
    > scan b books
    B -> cage 1 (north)
    * cage 1 (north) is sealed, with 2 items
        B  books
        C  coats
    > loaded 1
    cage 1 (north) is on a van, with 2 items
    > where b
    B is in cage 1 (north), which is on a van
    > delivered 1
    cage 1 (north) is delivered, with 2 items
    > sold c
    C was sold
    > return b
    B -> cage 2 (south)
    * cage 2 (south) is sealed, with 2 items
        B  books
        D  coats
    > delivered 2
    cage 2 (south) is delivered, with 2 items
    > where b
    B is on sale at south; unsold at north
    > return b
    B -> recycling
    > list 1
    cage 1 (north) is delivered, with 2 items
        B  books
        C  coats
    > status
    north: 0 of 10 space taken
    south: 3 of 10 space taken
    west: 3 of 4 space taken
    cage 3 (west) is open, with 1 item
    side shelf: 0 items
    holding shelf: 0 items
    """)
}

test "a refusal says how things stand" {
  expect_dialogue("""
    > scan a books
    A -> cage 1 (north)
    > scan a books
    ! not done: A is in cage 1 (north), which is open
    > scan b hats
    ! not done: hats isn't a category; try books, coats, rings
    > where b
    ! not done: B has never been scanned with a category
    > list 0
    ! not done: there is no cage 0
    > pull a
    A -> holding shelf
    * fetch A from the holding shelf, and scan it
    > seal 1
    ! not done: cage 1 (north) is open, with 0 items
    > writeoff a
    A was written off
    > hello
    ! not understood: type help to see what you can say
    """)
}

test "a valuable goes to auction" {
  expect_dialogue("""
    > scan r rings
    R -> side shelf
    > where r
    R is on the side shelf, waiting to be valued
    > value r 120
    R is on the side shelf, valued at 120.00
    * fetch R from the side shelf, and scan it
    > scan r
    R -> auction
    > scan r
    ! not done: R went to auction
    """)
}

test "every line that isn't blank gets an answer" (line: List<u8>) {
  var desk = new_desk()
  desk.answer(line, monday)
  expect desk.take_batch().text.is_empty() == line.trim().is_empty()
}

test "freed space calls for the earliest items that fit, once in each run" {
  var desk = new_desk()
  for index in 1..=9 { desk.answer("scan c{index} coats", monday) }
  for number in [1, 2, 4, 5] { desk.answer("delivered {number}", monday) }
  expect desk.take_batch().text.count("holding shelf") == 2

  call = "* fetch C8 from the holding shelf, and scan it\n"
  desk.answer("sold c1", monday)
  expect desk.take_batch().text == "C1 was sold\n{call}"
  desk.answer("scan r rings", monday)
  expect desk.take_batch().text == "R -> side shelf\n"

  desk = Desk.new(desk.depot)
  expect desk.take_batch().text == call
}

test "an item that goes back on a shelf is called for again, though space frees in the same round" {
  var desk = new_desk()
  for index in 1..=8 { desk.answer("scan c{index} coats", monday) }
  for line in ["delivered 1", "delivered 2", "sold c1"] { desk.answer(line, monday) }
  call = "* fetch C8 from the holding shelf, and scan it\n"
  expect desk.take_batch().text.ends_with(call)

  for line in ["scan c9 coats", "scan c8", "sold c2"] { desk.answer(line, monday) }
  expect desk.take_batch().text.ends_with("C8 -> holding shelf\nC2 was sold\n{call}")
}

type Thing = a | b | c
type Saying = as_coat | as_valuable | rescan | pull | value | deliver | sold | take_back
type Step = say(Saying, Thing) | end_round

fn lines_for(saying: Saying, tag: Tag, desk: Desk) -> Text {
  match saying {
    :as_coat => "scan {tag} coats"
    :as_valuable => "scan {tag} coats valuable"
    :rescan => "scan {tag}"
    :pull => "pull {tag}"
    :value => "value {tag} 5"
    :deliver => match desk.depot.ledger().item(tag)?.place {
      some(:sent(_, cage)) => "seal {cage}\ndelivered {cage}"
      else => ""
    }
    :sold => "sold {tag}"
    :take_back => "return {tag}"
  }
}

// `asked` has the items that a volunteer has been told to fetch, and hasn't since scanned.
fn Desk.expect_calls(edit self, edit asked: Set<Text>) {
  for line in @take_batch().text.lines() {
    match line.words().list() {
      [tag, "->", ..] => _ = asked.swap_remove(tag)
      ["*", "fetch", tag, ..] => {
        expect not asked.has(tag)
        asked.add(tag)
      }
      else => {}
    }
  }

  wanted = routing.worth_fetching(@depot.config, @depot.ledger().inventory)
  expect wanted.all(tag => asked.has(tag))
  asked.retain(tag => wanted.any(other => other == tag))
}

test "however lines fall into rounds, an item that's worth fetching has just one call standing" (
  steps: List<Step>,
) {
  var config = three_shops()
  for _, edit shop in config.shops { shop.space = 3 }
  config.shops.swap_remove("west")
  var desk = Desk.new(Depot.new(Records.new(config))), asked = Set<Text>()
  for step in steps + [:end_round] {
    match step {
      :say(saying, thing) => {
        for line in lines_for(saying, thing.name.upper_ascii(), desk).lines() {
          desk.answer(line, monday)
        }
      }
      :end_round => desk.expect_calls(edit asked)
    }
  }
}

import random
import ./model { Kind, Model }
import ./records { Records }
import ./samples { monday, three_shops }

fn new_desk() -> Desk { Desk.new(Depot.new(three_shops(), Records.new())) }

// Types the lines that begin with "> ", and expects the rest to be printed.
fn expect_dialogue(dialogue: Str) {
  var desk = new_desk(), actual = ""
  for line in dialogue.lines() {
    typed = line.strip_prefix("> ") else continue
    desk.answer(typed, monday)
    actual += "{line}\n{desk.take_batch().text}"
  }

  expect actual == "{dialogue}\n"
}

test "a cage's journey, from its first scan to a sale and a return" {
  expect_dialogue("""
    > scan c coats
    C -> cage 1 (north)
    > scan d coats
    D -> cage 2 (south)
    > scan e coats
    E -> cage 3 (west)
    > scan b books
    B -> cage 1 (north)
    * cage 1 (north) is sealed, with 2 items
        B  books
        C  coats
    > loaded 1
    cage 1 (north) is on a van, with 2 items
    > where b
    B is in cage 1 (north), which is on a van
    > delivered 1
    cage 1 (north) is delivered, with 2 items
    > sold c
    C was sold
    > return b
    B -> cage 2 (south)
    * cage 2 (south) is sealed, with 2 items
        B  books
        D  coats
    > delivered 2
    cage 2 (south) is delivered, with 2 items
    > where b
    B is on sale at south; unsold at north
    > return b
    B -> recycling
    > list 1
    cage 1 (north) is delivered, with 2 items
        B  books
        C  coats
    > status
    north: 0 of 10 space taken
    south: 3 of 10 space taken
    west: 3 of 4 space taken
    cage 3 (west) is open, with 1 item
    side shelf: 0 items
    holding shelf: 0 items
    """)
}

test "a refusal says how things stand" {
  expect_dialogue("""
    > scan a books
    A -> cage 1 (north)
    > scan a books
    ! not done: A is in cage 1 (north), which is open
    > scan b hats
    ! not done: hats isn't a category; try books, coats, rings
    > where b
    ! not done: B has never been scanned with a category
    > list 0
    ! not done: there is no cage 0
    > pull a
    A -> holding shelf
    * fetch A from the holding shelf, and scan it
    > seal 1
    ! not done: cage 1 (north) is open, with 0 items
    > writeoff a
    A was written off
    > hello
    ! not understood: type help to see what you can say
    """)
}

test "a valuable goes to auction" {
  expect_dialogue("""
    > scan r rings
    R -> side shelf
    > where r
    R is on the side shelf, waiting to be valued
    > value r 120
    R is on the side shelf, valued at 120.00
    * fetch R from the side shelf, and scan it
    > scan r
    R -> auction
    > scan r
    ! not done: R went to auction
    """)
}

test "every line that isn't blank gets an answer" (line: List<u8>) {
  var desk = new_desk()
  desk.answer(line, monday)
  expect desk.take_batch().text.is_empty() == line.trim().is_empty()
}

test "freed space calls for the earliest items that fit, once in each run" {
  var desk = new_desk()
  for index in 1..=9 { desk.answer("scan c{index} coats", monday) }
  for number in [1, 2, 4, 5] { desk.answer("delivered {number}", monday) }
  expect desk.take_batch().text.count("holding shelf") == 2

  call = "* fetch C8 from the holding shelf, and scan it\n"
  desk.answer("sold c1", monday)
  expect desk.take_batch().text == "C1 was sold\n{call}"
  desk.answer("scan r rings", monday)
  expect desk.take_batch().text == "R -> side shelf\n"

  desk = Desk.new(desk.depot)
  expect desk.take_batch().text == call
}

fn Desk.ask(edit self, line: Str, now: Moment) -> Text {
  _ = @take_batch()
  @answer(line, now)
  @take_batch().text
}

// Takes a random step in the model, and returns the line that asks the desk for the same. It favors
// recent items and cages, so that many get to the end of their lives.
fn random_step(edit plain: Model, edit rng: random.Rng) -> Text {
  if plain.cages.is_empty() or rng.below(8) == 0 {
    (tag, kind, is_flagged) = ("T{plain.things.size}", Kind.all[rng.below(3)], rng.below(9) == 0)
    plain.donate(tag, kind, is_flagged)
    return "scan {tag} {kind.name} {if is_flagged { "valuable" } else { "" }}"
  }

  thing = plain.things.size - 1 - rng.below(1 + rng.below(plain.things.size))
  cage = plain.cages.size - 1 - rng.below(min(plain.cages.size, 5))
  match rng.below(16) {
    0 | 1 => {
      plain.scan(thing)
      "scan T{thing}"
    }
    2 | 3 => {
      pounds = 47 + rng.below(5)
      plain.value(thing, pounds)
      "value T{thing} {pounds}"
    }
    4 => {
      plain.pull(thing)
      "pull T{thing}"
    }
    5 | 6 => {
      plain.sell(thing)
      "sold T{thing}"
    }
    7 | 8 | 9 => {
      plain.take_back(thing)
      "return T{thing}"
    }
    10 => {
      plain.write_off(thing)
      "writeoff T{thing}"
    }
    11 => {
      plain.advance(cage, ["open"], "sealed")
      "seal {cage + 1}"
    }
    12 => {
      plain.advance(cage, ["sealed"], "on a van")
      "loaded {cage + 1}"
    }
    13 | 14 => {
      plain.advance(cage, ["sealed", "on a van"], "delivered")
      "delivered {cage + 1}"
    }
    else => {
      plain.wait([1m, 4m, 7 * 24h][rng.below(3)])
      ""
    }
  }
}

test "weeks at the desk agree with a plain model" (seed: u32) {
  var desk = new_desk(), plain = Model { now: monday }, rng = random.new(seed)
  for step in 1..=400 {
    line = random_step(edit plain, edit rng)
    desk.seal_overdue(plain.now)
    desk.answer(line, plain.now)
    if step % 50 != 0 { continue }

    for thing in plain.things {
      expect desk.ask("where {thing.tag}", plain.now) == "{plain.describe(thing)}\n"
    }

    for index, cage in plain.cages {
      rows = plain.things
        .filter(thing => cage.tags.has(thing.tag))
        .map(thing => "    {thing.tag}  {thing.kind.name}")
      expect desk.ask("list {index + 1}", plain.now).lines()[1..].join("\n")
        == rows.sorted().join("\n")
    }
  }
}

// Random weeks at the desk, in which all that it prints is compared with a plain model.
import random
import ./depot { Depot }
import ./desk { Desk }
import ./model { Kind, Model, State }
import ./records { Records }
import ./samples { monday, three_shops }

// Does what the worker does in a round, and returns what it would print.
fn round(edit desk: Desk, line: Str, now: Moment) -> Text {
  desk.seal_overdue(now)
  desk.answer(line, now)
  desk.take_batch().text
}

// Half the time, picks one of the items in these states, if there is one. Otherwise it favors
// recent items, so that many get to the end of their lives.
fn pick(plain: Model, edit rng: random.Rng, suits: fn(State) -> Bool) -> Int {
  all = List.filled_by(plain.things.size, index => index)
  suited = all.filter(index => suits(plain.things[index].state))
  if rng.below(2) == 0 and rng.choice(suited) is some(index) { return index }
  plain.things.size - 1 - rng.below(1 + rng.below(plain.things.size))
}

// Takes a random step in the model, and returns the line that asks the desk for the same.
fn random_step(edit plain: Model, edit rng: random.Rng) -> Text {
  (kind, is_flagged) = (Kind.all[rng.below(3)], rng.below(6) == 0)
  label = "{kind.name} {if is_flagged { "valuable" } else { "" }}"
  if plain.cages.is_empty() or rng.below(8) == 0 {
    tag = "T{plain.things.size}"
    plain.donate(tag, kind, is_flagged)
    return "scan {tag} {label}"
  }

  shelved = pick(plain, edit rng, state => state is :held | :unvalued | :valued(_))
  sent = pick(plain, edit rng, state => state is :in_cage(_))
  cage = plain.cages.size - 1 - rng.below(min(plain.cages.size, 5))
  match rng.below(17) {
    0 | 1 => {
      plain.scan(shelved)
      "scan T{shelved}"
    }
    2 | 3 => {
      pounds = 47 + rng.below(5)
      plain.value(shelved, pounds)
      "value T{shelved} {pounds}"
    }
    4 => {
      plain.pull(sent)
      "pull T{sent}"
    }
    5 | 6 => {
      plain.sell(sent)
      "sold T{sent}"
    }
    7 | 8 | 9 => {
      plain.take_back(sent)
      "return T{sent}"
    }
    10 => {
      thing = pick(plain, edit rng, state => state is not :ended(_))
      plain.write_off(thing)
      "writeoff T{thing}"
    }
    11 => {
      plain.advance(cage, ["open"], "sealed")
      "seal {cage + 1}"
    }
    12 => {
      plain.advance(cage, ["sealed"], "on a van")
      "loaded {cage + 1}"
    }
    13 | 14 => {
      plain.advance(cage, ["sealed", "on a van"], "delivered")
      "delivered {cage + 1}"
    }
    15 => {
      plain.relabel(shelved, kind, is_flagged)
      "scan T{shelved} {label}"
    }
    else => {
      plain.wait([1m, 4m, 7 * 24h][rng.below(3)])
      ""
    }
  }
}

fn expect_same_records(edit desk: Desk, plain: Model) {
  expect round(edit desk, "status", plain.now) == plain.status()
  for thing in plain.things {
    expect round(edit desk, "where {thing.tag}", plain.now) == plain.describe(thing)
  }

  for cage in 0..plain.cages.size {
    expect round(edit desk, "list {cage + 1}", plain.now) == plain.listing(cage)
  }
}

test "weeks at the desk agree with a plain model" (seed: u32) {
  var desk = Desk.new(Depot.new(three_shops(), Records.new()))
  var plain = Model { now: monday }, rng = random.new(seed)
  for step in 1..=400 {
    line = random_step(edit plain, edit rng)
    expect (line, round(edit desk, line, plain.now)) == (line, plain.take_printed())
    if step % 50 == 0 { expect_same_records(edit desk, plain) }
  }
}

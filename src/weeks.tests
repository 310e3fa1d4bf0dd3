// Random weeks at the desk, in which all that it prints is compared with a plain model.
import random
import ./depot { Depot }
import ./desk { Desk }
import ./model { Kind, Model }
import ./records { Records }
import ./samples { monday, three_shops }

// Does what the worker does in a round, and returns what it would print.
fn round(edit desk: Desk, line: Str, now: Moment) -> Text {
  desk.seal_overdue(now)
  desk.answer(line, now)
  desk.take_batch().text
}

// Takes a random step in the model, and returns the line that asks the desk for the same. It favors
// recent items and cages, so that many get to the end of their lives.
fn random_step(edit plain: Model, edit rng: random.Rng) -> Text {
  if plain.cages.is_empty() or rng.below(8) == 0 {
    (tag, kind, is_flagged) = ("T{plain.things.size}", Kind.all[rng.below(3)], rng.below(9) == 0)
    plain.donate(tag, kind, is_flagged)
    return "scan {tag} {kind.name} {if is_flagged { "valuable" } else { "" }}"
  }

  thing = plain.things.size - 1 - rng.below(1 + rng.below(plain.things.size))
  cage = plain.cages.size - 1 - rng.below(min(plain.cages.size, 5))
  match rng.below(16) {
    0 | 1 => {
      plain.scan(thing)
      "scan T{thing}"
    }
    2 | 3 => {
      pounds = 47 + rng.below(5)
      plain.value(thing, pounds)
      "value T{thing} {pounds}"
    }
    4 => {
      plain.pull(thing)
      "pull T{thing}"
    }
    5 | 6 => {
      plain.sell(thing)
      "sold T{thing}"
    }
    7 | 8 | 9 => {
      plain.take_back(thing)
      "return T{thing}"
    }
    10 => {
      plain.write_off(thing)
      "writeoff T{thing}"
    }
    11 => {
      plain.advance(cage, ["open"], "sealed")
      "seal {cage + 1}"
    }
    12 => {
      plain.advance(cage, ["sealed"], "on a van")
      "loaded {cage + 1}"
    }
    13 | 14 => {
      plain.advance(cage, ["sealed", "on a van"], "delivered")
      "delivered {cage + 1}"
    }
    else => {
      plain.wait([1m, 4m, 7 * 24h][rng.below(3)])
      ""
    }
  }
}

fn expect_same_records(edit desk: Desk, plain: Model) {
  expect round(edit desk, "status", plain.now) == plain.status()
  for thing in plain.things {
    expect round(edit desk, "where {thing.tag}", plain.now) == plain.describe(thing)
  }

  for cage in 0..plain.cages.size {
    expect round(edit desk, "list {cage + 1}", plain.now) == plain.listing(cage)
  }
}

test "weeks at the desk agree with a plain model" (seed: u32) {
  var desk = Desk.new(Depot.new(three_shops(), Records.new()))
  var plain = Model { now: monday }, rng = random.new(seed)
  for step in 1..=400 {
    line = random_step(edit plain, edit rng)
    expect (line, round(edit desk, line, plain.now)) == (line, plain.take_printed())
    if step % 50 == 0 { expect_same_records(edit desk, plain) }
  }
}

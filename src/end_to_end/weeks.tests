// Random weeks with the real main on a simulated machine, in which all that it prints is compared
// with a plain model.
import exec { Script }
import random
import sim
import server/scenarios { HostProcess, move_clock, power_loss, run_command, start_command, wait }
import /src/samples { monday }
import ./harness { at_depot, set_config, usual }
import ./model { Charity, Kind, Model, Shop, State }

// Does something at just this time, and returns what the worker printed in reply.
fn reply(sorter: HostProcess, line: Str, now: Moment) -> Text {
  from = sorter.stdout().size
  move_clock(now - Clock.now())
  sorter.type_text("{line}\n")
  wait(1ms)
  sorter.stdout()[from..]
}

fn start_sorter(edit plain: Model) -> HostProcess {
  set_config(plain.charity.config_file())
  move_clock(plain.now - Clock.now())
  sorter = start_command(usual)
  wait(50ms)
  expect sorter.stdout() == plain.start()
  sorter
}

// A run with the appraiser and no volunteers. The other runs have no appraiser.
fn run_appraiser(edit plain: Model) {
  move_clock(plain.now - Clock.now())
  reminders = plain.start()
  expect run_command("{usual} --appraiser appraise").stdout == reminders + plain.appraise_all()
}

fn stop_sorter(sorter: HostProcess, edit rng: random.Rng) {
  match rng.below(4) {
    0 => sorter.close_input()
    1 => sorter.signal(:term)
    2 => sorter.signal(:kill)
    else => power_loss()
  }

  expect sorter.wait_for_exit(1s) is not none
}

// Half the time, picks one of the items in these states, if there is one. Otherwise it favors
// recent items, so that many get to the end of their lives.
fn pick(plain: Model, edit rng: random.Rng, suits: fn(State) -> Bool) -> Int {
  all = List.filled_by(plain.things.size, index => index)
  suited = all.filter(index => suits(plain.things[index].state))
  if rng.below(2) == 0 and rng.choice(suited) is some(index) { return index }
  plain.things.size - 1 - rng.below(1 + rng.below(plain.things.size))
}

// Takes a random step in the model, and returns the line that asks the desk for the same.
fn random_step(edit plain: Model, edit rng: random.Rng) -> Text {
  kinds = plain.charity.sizes.keys()
  (kind, is_flagged) = (kinds[rng.below(kinds.size)], rng.below(6) == 0)
  label = "{kind.name} {if is_flagged { "valuable" } else { "" }}"
  if plain.cages.is_empty() or rng.below(8) == 0 {
    tag = "T{plain.things.size}"
    plain.donate(tag, kind, is_flagged)
    return "scan {tag} {label}"
  }

  shelved = pick(plain, edit rng, state => state is :held | :unvalued | :valued(_))
  sent = pick(plain, edit rng, state => state is :in_cage(_) | :missing(_))
  cage = plain.cages.size - 1 - rng.below(min(plain.cages.size, 5))
  match rng.below(23) {
    0 | 1 => {
      plain.scan(shelved)
      "scan T{shelved}"
    }
    2 | 3 => {
      pounds = 47 + rng.below(5)
      plain.value(shelved, pounds)
      "value T{shelved} {pounds}"
    }
    4 => {
      plain.pull(sent)
      "pull T{sent}"
    }
    5 | 6 => {
      plain.sell(sent)
      "sold T{sent}"
    }
    7 | 8 | 9 => {
      plain.take_back(sent)
      "return T{sent}"
    }
    10 => {
      thing = pick(plain, edit rng, state => state is not :ended(_))
      plain.write_off(thing)
      "writeoff T{thing}"
    }
    11 => {
      plain.advance(cage, ["open"], "sealed")
      "seal {cage + 1}"
    }
    12 => {
      plain.advance(cage, ["sealed"], "on a van")
      "loaded {cage + 1}"
    }
    13 | 14 => {
      plain.advance(cage, ["sealed", "on a van"], "delivered")
      "delivered {cage + 1}"
    }
    15 => {
      plain.relabel(shelved, kind, is_flagged)
      "scan T{shelved} {label}"
    }
    16 | 17 => {
      shop = Shop.all[rng.below(3)]
      plain.recall(shop)
      "recall {shop.name}"
    }
    18 => {
      thing = rng.choice(plain.recalls.flat_map(recall => recall.things) + [sent]) else sent
      plain.keep(thing)
      "keep T{thing}"
    }
    19 => {
      recall = plain.recalls.size - rng.below(min(plain.recalls.size + 1, 3))
      plain.close(recall)
      "close {recall + 1}"
    }
    20 | 21 => {
      all = List.filled_by(plain.cages.size, index => index)
      on_their_way = all.filter(index => plain.cages[index].stage is "sealed" | "on a van")
      (diverted, shop) = (rng.choice(on_their_way + [cage]) else cage, Shop.all[rng.below(3)])
      plain.divert(diverted, shop)
      "divert {diverted + 1} {shop.name}"
    }
    else => {
      plain.wait([1m, 4m, 15h, 7 * 24h][rng.below(4)])
      ""
    }
  }
}

// The shops come in any order, and one that has no goods may be left out. So may any category.
fn random_charity(plain: Model, edit rng: random.Rng) -> Charity {
  var shops: List<Shop> = Shop.all
  rng.shuffle(edit shops)
  if plain.load(shops[2]) == 0 { shops.truncate(2) }

  var kinds: List<Kind> = Kind.all
  if rng.below(3) == 0 { _ = kinds.remove(rng.below(3)) }

  cage_size = 2 + rng.below(5)
  Charity {
    spaces: Map.of(shops, shop => (shop, [0, 2, 4, 10, 10, 25][rng.below(6)])),
    sizes: Map.of(kinds, kind => (kind, 1 + rng.below(min(cage_size, 4)))),
    appraised: kinds.filter(_ => rng.below(3) == 0),
    cage_size,
    cage_wait_minutes: [1, 5, 600][rng.below(3)],
    chances: 1 + rng.below(4),
    recent_days: [1, 7, 8, 60][rng.below(4)],
    auction_from: 48 + rng.below(5),
    shelf_days: [none, some(0), some(1), some(7), some(8)][rng.below(5)],
    own_shelf_days: Map.of(
      kinds.filter(_ => rng.below(3) == 0),
      kind => (kind, [0, 1, 7, 14][rng.below(4)]),
    ),
  }
}

fn expect_same_records(sorter: HostProcess, plain: Model) {
  var questions = "status", answers = plain.status()
  for thing in plain.things {
    questions += "\nwhere {thing.tag}"
    answers += plain.describe(thing)
  }

  for cage in 0..plain.cages.size {
    questions += "\nlist {cage + 1}"
    answers += plain.listing(cage)
  }

  for recall in 0..plain.recalls.size {
    questions += "\ncheck {recall + 1}"
    answers += plain.recall_listing(recall)
  }

  expect reply(sorter, questions, plain.now).lines() == answers.lines()
}

test "weeks at the depot agree with a plain model" (seed: u32) with scenarios {
  sim.set_max_delay(0ms)  // Cages fall due at exact times.
  at_depot(() => {
    for kind in Kind.all {
      Exec.register("appraise", Script { steps: [:stdout("{kind.appraised_at}")] }, [kind.name])
    }

    // `move_clock` can land a millisecond early, which at midnight would be the day before.
    var plain = Model { now: monday + 1s }, rng = random.new(seed)
    for _ in 0..8 {
      sorter = start_sorter(edit plain)
      for _ in 0..50 {
        line = random_step(edit plain, edit rng)
        expect (line, reply(sorter, line, plain.now)) == (line, plain.take_printed())
      }

      expect_same_records(sorter, plain)
      stop_sorter(sorter, edit rng)
      if rng.below(3) > 0 { run_appraiser(edit plain) }
      if rng.below(3) > 0 { plain.charity = random_charity(plain, edit rng) }
      plain.now = plain.now + [0m, 1m, 4m, 7 * 24h][rng.below(4)]
    }
  })
}

// These tests run the real main on a simulated machine.
import server/scenarios { move_clock, run_command, write_file }
import ./main

const usual = "--config depot.json --data data"

fn at_depot(scene: fn()) { scenarios.run(main.main, autostart: false, scene) }

fn set_config(shops: Str, categories: Str, shelf_days: Int?) {
  days = if shelf_days is some(count) { ", \"shelf_days\": {count}" } else { "" }
  write_file("depot.json", "\{ \"shops\": \{ {shops} }, \"categories\": \{ {categories} }{days} }")
}

const north = `"north": { "space": 20 }`
const books = `"books": {}`

// One run of the worker, which returns what it printed.
fn say(lines: Str) -> Text {
  run = run_command(usual, input: lines)
  expect run.exit_code == 0
  run.stdout
}

// Sets the clock to a day of January 2027, in UTC.
fn set_clock(day: Int, hour: Int, minute: Int = 0) {
  date = time.Date.of(2027, 1, day) else panic("it's in January")
  move_clock(date.start_of_day() + hour * 1h + minute * 1m - Clock.now())
}

test "delivered on the 1st with 14 days, an item is due from the 15th" with scenarios {
  (hour, minute) = each((0, 0), (23, 59))
  at_depot(() => {
    set_config(north, books, none)
    set_clock(1, hour, minute)
    _ = say("scan a books\nseal 1\ndelivered 1")
    set_config(north, books, 14)
    set_clock(14, 23, 59)
    expect say("status").starts_with("north: 1 of 20 space taken\n")
    set_clock(15, 0)
    expect say("status").starts_with("north: 1 of 20 space taken, 1 item due back\n")
  })
}

test "days in a cage or a van don't count" with scenarios {
  at_depot(() => {
    set_config(north, books, 1)
    set_clock(1, 9)
    _ = say("scan a books\nseal 1\nloaded 1")
    set_clock(20, 9)
    expect not say("status\ndelivered 1\nstatus").contains("due back")
  })
}

test "nothing is due with no shelf_days, a huge one, or a delivery that's dated in the future"
    with scenarios {
  (days, today) = each((none, 31), (some(Int.max_value()), 31), (some(0), 9))
  at_depot(() => {
    set_config(north, books, days)
    set_clock(10, 9)
    _ = say("scan a books\nseal 1\ndelivered 1")
    set_clock(today, 9)
    expect say("status").starts_with("north: 1 of 20 space taken\n")
  })
}

test "a negative shelf_days is named as the mistake" with scenarios {
  at_depot(() => {
    set_config(north, books, -1)
    refused = run_command(usual, input: "status\n")
    expect refused.exit_code == 2 and refused.stdout == "" and refused.stderr.contains("shelf_days")
  })
}

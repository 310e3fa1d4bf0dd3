// How many items of each category each shop has sold, day by day.
import time
import ./names { Name }

// Old days are kept, so that neither a wrong clock nor a shorter `recent_days` loses any.
pub type Sales { by_day: Map<(Name, Name), Map<time.Date, Int>> = Map() }

pub fn Sales.new() -> Sales { Sales {} }

pub fn Sales.add(edit self, shop: Name, category: Name, now: Moment) {
  @by_day.get_or_insert((shop, category), Map()).increment(time.date(now))
}

spec fn count_recent(counts: [MapEntry<time.Date, Int>], today: time.Date, days: Int) -> Int {
  counts.sum(sold => if 0 <= time.days_between(sold.key, today) < days { sold.value } else { 0 })
}

// Today is the last of the `days`.
pub fn Sales.recent(self, shop: Name, category: Name, now: Moment, days: Int) -> Int {
  claim result
    == if @by_day.get((shop, category)) is some(sold) {
      count_recent(sold.entry_list(), time.date(now), days)
    } else {
      0
    }

  counts = @by_day.get((shop, category)) else return 0
  today = time.date(now)
  var total = 0
  for day, count in counts {
    invariant total + count_recent(_rest.entry_list(), today, days)
      == count_recent(counts.entry_list(), today, days)

    if 0 <= time.days_between(day, today) < days { total += count }
  }

  total
}

test "a sale counts for its own shop and category, until it's no longer recent" {
  start = Moment.epoch() + 100 * 24h
  var sales = Sales.new()
  for when in [start, start + 1h, start + 24h] { sales.add("north", "books", when) }
  expect sales.recent("north", "books", start + 47h, 2) == 3
  expect sales.recent("north", "books", start + 48h, 2) == 1
  expect sales.recent("north", "coats", start, 2) == 0
  expect sales.recent("south", "books", start, 2) == 0
}

test "a sale that's dated in the future isn't recent" {
  var sales = Sales.new()
  sales.add("north", "books", Moment.epoch() + 1000 * 24h)
  expect sales.recent("north", "books", Moment.epoch(), 28) == 0
}

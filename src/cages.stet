// The cages, from when they're opened until they're delivered. A number stands for one journey, and
// is never used again.
import time
import ./inventory { Goods }
import ./names { Name, Tag }

pub type Stage = open | sealed | loaded | delivered

pub data Cage {
  shop: Name,
  stage: Stage = :open,
  contents: Map<Tag, Goods> = Map(),
  filled: Int = 0,
  // When it was last given a first item.
  started: Moment = Moment.epoch(),
  delivered_on: time.Date? = none,
}

// A cage may be delivered without anyone having said that it was loaded.
table can_follow(from: Stage, to: Stage) -> Bool {
  :open              | :sealed    => true
  :sealed            | :loaded    => true
  :sealed or :loaded | :delivered => true
  _                  | _          => false
}

pub fn Cage.can_advance(self, to: Stage) -> Bool {
  can_follow(@stage, to) and not @contents.is_empty()
}

pub fn Cage.can_divert_to(self, shop: Name) -> Bool {
  @stage is :sealed | :loaded and @shop != shop
}

// A cage that was started while the clock was far ahead is overdue too, or it could wait for years.
pub fn Cage.is_overdue(self, now: Moment, max_wait: Duration) -> Bool {
  not @contents.is_empty() and (now - @started >= max_wait or @started - now >= max_wait)
}

pub type Cages { pub readonly all: Map<Int, Cage> = Map(), pub readonly open: Set<Int> = Set() }
  claim every number: Int { @all.has(number) == (1 <= number <= @all.size) }
  claim every number: Int { @open.has(number) == (@all.get(number)?.stage == :open) }
  claim every _, cage in @all {
    cage.filled == cage.contents.values().sum(goods => Int(goods.size))
  }

  claim every _, cage in @all {
    (cage.delivered_on is not none) == (cage.stage is :delivered)
  }

  // Once a cage is sealed it's never reopened, and its list never changes. Its shop changes only
  // while it's sealed or on a van.
  claim every method {
    every number, was in old @all {
      @all.get(number) is some(cage)
        and (cage.shop == was.shop or (was.stage is :sealed | :loaded and cage.stage == was.stage))
        and (was.stage is :open
          or (cage.stage is not :open and identical(cage.contents, was.contents)))
    }
  }

pub fn Cages.new() -> Cages { Cages {} }

pub fn Cages.open_for(self, shop: Name) -> Int? {
  claim if result is some(number) { @open.has(number) and @all[number].shop == shop }

  @open.keys().first_where(number => @all[number].shop == shop)
}

// The new cage's number is `all.size`.
pub fn Cages.start(edit self, shop: Name) {
  number = @all.size + 1
  @all[number] = Cage { shop }
  @open.add(number)
}

// Apart from this one line of one list, the same goods are at the same stage of the same journeys.
pub spec fn differ_only_in(
  before: Map<Int, Cage>,
  now: Map<Int, Cage>,
  changed: Int,
  tag: Tag,
) -> Bool {
  now.size == before.size and every number, was in before {
    now.get(number) is some(cage)
      and cage.shop == was.shop
      and cage.stage == was.stage
      and cage.delivered_on == was.delivered_on
      and every other: Tag {
        (number == changed and other == tag) or cage.contents.get(other) == was.contents.get(other)
      }
  }
}

pub fn Cages.add(edit self, number: Int, tag: Tag, goods: Goods, now: Moment) {
  require @open.has(number), not @all[number].contents.has(tag)
  claim @all[number].contents.get(tag) == goods
  claim differ_only_in(old @all, @all, number, tag)

  edit cage = @all[number]
  if cage.contents.is_empty() { cage.started = now }
  cage.contents[tag] = goods
  cage.filled += goods.size
}

pub fn Cages.remove(edit self, number: Int, tag: Tag) {
  require @open.has(number), @all[number].contents.has(tag)
  claim not @all[number].contents.has(tag)
  claim differ_only_in(old @all, @all, number, tag)

  edit cage = @all[number]
  cage.filled -= cage.contents[tag].size
  cage.contents.swap_remove(tag)
}

pub fn Cages.advance(edit self, number: Int, to: Stage, now: Moment) {
  require @all.has(number), @all[number].can_advance(to)

  @all[number].stage = to
  if to is :delivered { @all[number].delivered_on = time.date(now) }
  @open.swap_remove(number)
}

pub fn Cages.divert(edit self, number: Int, shop: Name) {
  require @all.has(number), @all[number].can_divert_to(shop)
  claim identical(@all[number], Cage { ..(old @all)[number], shop })
  claim every other: Int {
    other == number or identical(@all.get(other), (old @all).get(other))
  }

  @all[number].shop = shop
}

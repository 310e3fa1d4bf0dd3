// The conversation with the volunteers. It uses no ports: it gathers what to save and what to
// print, for the worker to take. A line that begins with ! is a refusal, and one with * is news.
import ./appraiser { Outcome }
import ./depot { Depot }
import ./names { Tag }
import ./records { Entry }
import ./report { Report }
import ./requests { Request }
import ./routing
import ./wording

// `text` mustn't be printed until `entries` have been saved.
pub data Batch { entries: List<Entry> = [], text: Text = "" }

pub type Desk {
  pub readonly depot: Depot,
  batch: Batch = Batch {},
  // The items that volunteers have been asked to fetch, and haven't since scanned.
  called_for: Set<Tag> = Set(),
}

// It begins with the cages that are waiting for a van, since the last run may have been cut off
// between sealing one and printing its list.
pub fn Desk.new(take depot: Depot) -> Desk {
  var desk = Desk { depot }
  sealed = desk.depot.ledger().cages.all.filter((_, cage) => cage.stage is :sealed)
  for number, _ in sealed { desk.announce_cage(number) }
  desk.call_for_items()
  desk
}

pub fn Desk.take_batch(edit self) -> Batch {
  if not @batch.entries.is_empty() { @call_for_items() }
  replace(edit @batch, Batch {})
}

pub fn Desk.answer(edit self, line: [u8], now: Moment) {
  if line.trim().is_empty() { return }
  request = requests.parse(line.utf8_lossy()) else {
    @say("! not understood: type help to see what you can say")
    return
  }

  {
    @say(carry_out(request, edit @depot, now))
    if request is :scan(tag, _) { @called_for.swap_remove(tag) }
  } catch reason {
    @say("! not done: {wording.refusal(reason, @depot)}")
  }

  @gather_entries()
}

pub fn Desk.seal_overdue(edit self, now: Moment) {
  @depot.seal_overdue(now)
  @gather_entries()
}

pub fn Desk.hear_appraiser(edit self, outcome: Outcome, now: Moment) {
  match outcome {
    :valued(tag, price) => {
      {
        @depot.value(tag, price, :appraiser, now)
        @say("* {locate(tag, @depot)}")
      } catch _ {
        panic("the appraiser only reports on unvalued items")
      }

      @gather_entries()
    }
    :failed(tag, reason) => @say("* {tag} isn't valued yet: the appraiser {reason}")
  }
}

pub fn Desk.read_report(edit self, edit report: Report, max_lines: Int, now: Moment) {
  report.apply(max_lines, edit @depot, now)
  if report.is_done() { @say("* {report.summary()}") }
  @gather_entries()
}

pub fn Desk.announce_too_large(edit self, name: Str, max_bytes: Int) {
  @say("* {wording.report_title(name)}: not read, since it's over {max_bytes} bytes")
}

fn Desk.say(edit self, text: Str) { @batch.text.add("{text}\n") }

// However a cage came to be sealed, this is where its list is printed.
fn Desk.gather_entries(edit self) {
  for entry in @depot.take_new_entries() {
    if entry.event is :cage_advanced(number, :sealed) { @announce_cage(number) }
    @batch.entries.push(entry)
  }
}

fn Desk.announce_cage(edit self, number: Int) {
  @say("* {wording.cage_list(number, @depot.ledger().cages.all[number])}")
}

fn Desk.call_for_items(edit self) {
  tags = routing.worth_fetching(@depot.config, @depot.ledger().inventory)
  for tag in tags {
    if not @called_for.has(tag) { @say("* {wording.call_for(tag, @depot.ledger())}") }
  }

  @called_for = Set.of(tags)
}

// Returns the answer, or fails with the depot's refusal.
fn carry_out(request: Request, edit depot: Depot, now: Moment) -> Text {
  match request {
    :scan(tag, label) => {
      depot.scan(tag, label, now)
      wording.destination(tag, depot.ledger())
    }
    :take_back(tag) => {
      depot.take_back(tag, now)
      wording.destination(tag, depot.ledger())
    }
    :pull(tag) => {
      depot.pull(tag, now)
      wording.destination(tag, depot.ledger())
    }
    :value(tag, price) => {
      depot.value(tag, price, :person, now)
      locate(tag, depot)
    }
    :sell(tag) => {
      depot.sell(tag, now)
      locate(tag, depot)
    }
    :write_off(tag) => {
      depot.write_off(tag, now)
      locate(tag, depot)
    }
    :locate(tag) => locate(tag, depot)
    :advance(number, stage) => {
      depot.advance(number, stage, now)
      wording.cage_summary(number, depot.cage(number))
    }
    :divert(number, shop) => {
      depot.divert(number, shop, now)
      wording.cage_list(number, depot.cage(number))
    }
    :list(number) => wording.cage_list(number, depot.cage(number))
    :recall(shop) => {
      number = depot.recall(shop, now)
      wording.recall_list(number, depot.still_on_recall(number), depot.ledger())
    }
    :check(number) => wording.recall_list(number, depot.still_on_recall(number), depot.ledger())
    :keep(tag) => {
      depot.keep(tag, now)
      locate(tag, depot)
    }
    :close(number) => {
      missing = depot.close(number, now)
      wording.closed_recall(number, missing, depot.ledger())
    }
    :status => wording.status(depot, now)
    :help => requests.help
  }
}

fn locate(tag: Tag, depot: Depot) -> Text {
  wording.whereabouts(tag, depot.item(tag), depot.ledger())
}

// A shop's sales report: a tag on each line, and perhaps a comment after a #. An item is only sold
// once, so reading a report again does no harm.
import ./depot { Depot }
import ./names { read_tag }
import ./wording

pub type Report {
  pub readonly name: Text,
  unread: Deque<Text>,
  sold: Int = 0,
  repeats: Int = 0,
  // Each has its reason as a comment, so together they make a report that can be tried again.
  pub readonly refused: List<Text> = [],
}

pub fn Report.new(name: Str, contents: [u8]) -> Report {
  text = contents.utf8_lossy()
  lines = text.trim_prefix("\u{feff}").lines().map(line => copy line.cut('#').0.trim())
  Report { name, unread: Deque.of(lines.filter(line => not line.is_empty())) }
}

pub fn Report.is_done(self) -> Bool { @unread.is_empty() }

pub fn Report.apply(edit self, max_lines: Int, edit depot: Depot, now: Moment) {
  for _ in 0..max_lines {
    line = @unread.pop_front() else return
    @apply_line(line, edit depot, now)
  }
}

fn Report.apply_line(edit self, line: Str, edit depot: Depot, now: Moment) {
  tag = read_tag(line) else return @refuse(line, "this isn't a tag")
  if depot.ledger().item(tag)?.place == :gone(:sold) {
    @repeats += 1
    return
  }

  depot.sell(tag, now) catch reason { return @refuse(line, wording.refusal(reason, depot)) }
  @sold += 1
}

fn Report.refuse(edit self, line: Str, reason: Str) { @refused.push("{line}  # {reason}\n") }

pub fn Report.summary(self) -> Text {
  title = wording.report_title(@name)
  "{title}: {@sold} sold, {@repeats} already known, {@refused.size} refused"
}

// A shop's sales report: a tag on each line, and perhaps a comment after a #. An item is only sold
// once, so reading a report again does no harm.
import ./depot { Depot }
import ./names { Tag, read_tag }
import ./wording

pub type Report {
  pub readonly name: Text,
  unread: Deque<Text>,
  // The last line is a tag with nothing at all after it, so an upload may have stalled inside it.
  ends_in_tag: Bool,
  sold: Int = 0,
  repeats: Int = 0,
  // Each has its reason as a comment, so together they make a report that can be tried again.
  pub readonly refused: List<Text> = [],
}

pub fn Report.new(name: Str, contents: [u8]) -> Report {
  decoded = contents.utf8_lossy()
  text = decoded.trim_prefix("\u{feff}")
  lines = text.lines().map(line => copy line.cut('#').0.trim())
  last_line = text.cut_last('\n').1 else text
  Report {
    name,
    unread: Deque.of(lines.filter(line => not line.is_empty())),
    ends_in_tag: read_tag(last_line.trim_start()) is not none,
  }
}

pub fn Report.is_done(self) -> Bool { @unread.is_empty() }

pub fn Report.apply(edit self, max_lines: Int, edit depot: Depot, now: Moment) {
  for _ in 0..max_lines {
    line = @unread.pop_front() else return
    is_last = @unread.is_empty()
    @apply_line(line, is_last, edit depot, now)
  }
}

fn Report.apply_line(edit self, line: Str, is_last: Bool, edit depot: Depot, now: Moment) {
  tag = read_tag(line) else return @refuse(line, "this isn't a tag")
  if is_last and @ends_in_tag and begins_longer_tag(tag, depot) {
    // It's all comment, so that trying the refused lines again doesn't sell the item.
    return @refused.push("# {tag} may have been cut short\n")
  }

  if depot.ledger().item(tag)?.place == :gone(:sold) {
    @repeats += 1
    return
  }

  depot.sell(tag, now) catch reason { return @refuse(line, wording.refusal(reason, depot)) }
  @sold += 1
}

fn begins_longer_tag(tag: Tag, depot: Depot) -> Bool {
  depot.ledger().inventory.items.any((other, _) => other.size > tag.size and other.starts_with(tag))
}

fn Report.refuse(edit self, line: Str, reason: Str) { @refused.push("{line}  # {reason}\n") }

pub fn Report.summary(self) -> Text {
  title = wording.report_title(@name)
  "{title}: {@sold} sold, {@repeats} already known, {@refused.size} refused"
}

import ./depot { Label }
import ./names { Tag }
import ./records { Records }
import ./samples { monday, three_shops }

// Several of these begin as others do.
table Thing | tag: Tag {
  a         | "A"
  a1        | "A1"
  a12       | "A12"
  a1_x      | "A1-X"
  a2        | "A2"
  b         | "B"
}

table Ending | text: Str {
  lf         | "\n"
  cr_lf      | "\r\n"
  space      | " \n"
  blank      | "\n\n"
  comment    | "# not A1\n"
}

type Standing = on_sale | sold | shelved | never_scanned
data Line { thing: Thing, is_indented: Bool, is_lower_case: Bool, ending: Ending }
type Lines = List<Line> where it.size <= 4

fn depot_with(standings: [(Thing, Standing)]) -> Depot {
  var depot = Depot.new(Records.new(three_shops()))
  for (thing, standing) in standings {
    if standing is :never_scanned { continue }
    depot.scan(
      thing.tag,
      Label { category: "books", may_be_valuable: standing is :shelved },
      monday,
    )
    if depot.item(thing.tag).place is :sent(_, cage) {
      depot.advance(cage, :sealed, monday)
      depot.advance(cage, :delivered, monday)
    }

    if standing is :sold { depot.sell(thing.tag, monday) }
  }

  depot
}

fn read_whole(contents: [u8], edit depot: Depot) -> Report {
  var report = Report.new("till", contents)
  while not report.is_done() { report.apply(2, edit depot, monday) }
  report
}

fn sold_things(depot: Depot) -> List<Thing> {
  Thing.all.filter(thing => depot.ledger().item(thing.tag)?.place == :gone(:sold))
}

test "wherever a report is cut off, it sells its whole lines and nothing that it doesn't name" (
  lines: Lines,
  has_byte_order_mark: Bool,
) {
  var text: Text = if has_byte_order_mark { "\u{feff}" } else { "" }
  var tag_ends = List<(Thing, Int)>()
  for line in lines {
    if line.is_indented { text += " " }
    text += if line.is_lower_case { line.thing.name.replace("_", "-") } else { line.thing.tag }
    tag_ends.push((line.thing, text.size))
    text += line.ending.text
  }

  stocked = depot_with(Thing.all.map(thing => (thing, Standing.on_sale)))
  for size in 0..=text.size {
    var depot = copy stocked
    report = read_whole(text.bytes[..size], edit depot)
    _ = read_whole(report.refused.join(""), edit depot)
    sold = sold_things(depot)
    expect sold.all(thing => lines.any(line => line.thing == thing))
    expect tag_ends.all(((thing, end)) => end >= size or sold.has(thing))
  }
}

test "a bare last tag is refused if a longer one has been scanned, wherever either item is" {
  (short, long) = (each(Standing.all), each(Standing.all))
  var depot = depot_with([(Thing.a1, short), (Thing.a12, long), (Thing.a2, Standing.on_sale)])
  var with_line_end = copy depot
  sold_before = sold_things(depot)
  text = each("A1", " a1", "\u{feff}A1", "# Monday\r\nA1")
  report = read_whole(text, edit depot)
  if long is :never_scanned {
    whole = read_whole("{text}\n", edit with_line_end)
    expect report.summary() == whole.summary() and report.refused == whole.refused
  } else {
    expect report.summary() == "sales report till: 0 sold, 0 already known, 1 refused"
    expect report.refused == ["# A1 may have been cut short\n"]
    expect sold_things(depot) == sold_before
  }
}

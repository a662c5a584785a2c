// Puts the planner's answers into words.
import unicode
import ./layout { Layout, Line }
import ./part { Part }

pub fn describe_layout(part: Part, layout: Layout) -> Text {
  var text = "", rows = List<List<Text>>(), pages = 0, turns = 0
  for index, line in layout.lines {
    rows.push(["  {name_measures(part, line.place.barline, line.run.end)}", spacing(part, line)])
    next = layout.lines.get(index + 1)
    if next is some(below) and below.place.row > 0 { continue }

    pages += 1
    lines = "{rows.size} of {part.lines_per_page().with_noun("line", "lines")}"
    text.add("Page {pages} ({line.place.side.name}), {lines}\n")
    text.add(unicode.format_table(rows, []))
    rows.clear()
    if line.place.side == :right and next is not none {
      turns += 1
      last = part.measures[line.run.end - 1]
      text.add("  TURN after measure {last.label.last}, in a rest of {seconds(last.rest_after)}\n")
    }

    text.add("\n")
  }

  counts = "{pages.with_noun("page", "pages")}, {turns.with_noun("turn", "turns")}"
  "{text}{counts}, unevenness {decimal(layout.unevenness, places: 6)}\n"
}

// Names the measures between two barlines.
fn name_measures(part: Part, start: Size, end: Size) -> Text {
  first = part.measures[start].label.first
  last = part.measures[end - 1].label.last
  if end == start + 1 and first == last { "measure {first}" } else { "measures {first}-{last}" }
}

fn spacing(part: Part, line: Line) -> Text {
  natural = line.run.width
  printed = part.printed_width(line.run)
  if printed == natural { return "natural width" }

  tenths = ((printed - natural).abs() * 1000 + natural / 2) / natural
  "{if printed > natural { "stretched" } else { "squeezed" }} {tenths / 10}.{tenths % 10}%"
}

fn seconds(milliseconds: i128) -> Text { "{decimal(milliseconds, places: 3)} s" }

// Writes units / 10^places exactly, with no trailing zeros.
fn decimal(units: i128, places: Int) -> Text {
  scale = i128(10.pow(places))
  "{units / scale}.{Int(units % scale).zero_pad(places)}".without_trailing_zeros()
}

expect decimal(2500, 3) == "2.5" and decimal(10_000, 3) == "10" and decimal(7, 3) == "0.007"
expect decimal(0, 6) == "0"

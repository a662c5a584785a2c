// Puts the planner's answers into words.
part proofs/report

import ./layout { Layout, Line }
import ./obstacle { NoLine, NoTurn, Obstacle }
import ./obstacle_rules { is_dead_end, is_in_the_way }
import ./part { Label, Part }
import ./rules { has_layout, has_rested_before, is_legal, turns_after }

pub fn describe_layout(part: Part, layout: Layout) -> Text {
  proved require is_legal(part, layout.lines)
  claim never panics

  // Every turn has its line in the plan, and no such line is written for any other barline.
  claim every i in 0..layout.lines.size {
    if turns_after(layout.lines, i) {
      result.contains(describe_turn(part, layout.lines[i].run.end))
    }
  }

  claim before describe_turn(described, barline) {
    described == part and any i in 0..layout.lines.size {
      turns_after(layout.lines, i) and layout.lines[i].run.end == barline
    }
  }

  var text = "", page_start = 0, pages = 0, turns = 0
  for index, line in layout.lines {
    invariant every i in 0..index {
      if turns_after(layout.lines, i) {
        text.contains(describe_turn(part, layout.lines[i].run.end))
      }
    }

    next = layout.lines.get(index + 1)
    if next is some(below) and below.place.row > 0 { continue }

    pages += 1
    used = line.place.row + part.rows_at(line.place.barline)
    lines = "{used} of {part.lines_per_page().with_noun("line", "lines")}"
    text.add("Page {pages} ({line.place.side.name}), {lines}\n")
    text.add(describe_lines(part, layout.lines[page_start..=index]))
    page_start = index + 1
    if line.place.side == :right and next is not none {
      turns += 1
      text.add(describe_turn(part, line.run.end))
    }

    text.add("\n")
  }

  counts = "{pages.with_noun("page", "pages")}, {turns.with_noun("turn", "turns")}"
  "{text}{counts}, unevenness {decimal(layout.unevenness, places: 6)}\n"
}

// Lists one page's lines in two columns, which the titles are no part of.
fn describe_lines(part: Part, lines: [Line]) -> Text {
  names = lines.map(line => name_measures(part, line.place.barline, line.run.end))
  var text = "", width = 0
  for name in names { width = max(width, name.size) }
  for index, line in lines {
    if part.measures[line.place.barline].title is some(title) { text.add("  MOVEMENT {title}\n") }
    text.add("  {names[index].pad_end(width)}  {spacing(part, line)}\n")
  }

  text
}

// A player can't see the rest that's on the next page, so a turn that needs it is pointed out.
fn describe_turn(part: Part, barline: Size) -> Text {
  claim result.ends_with(" before the turn)\n") == not has_rested_before(part, barline)

  before = part.measures[barline - 1].rest.before
  remark = if before < part.turn_time { " (only {seconds(before)} before the turn)" } else { "" }
  "  TURN {name_barline(part, barline)}, in a rest of {seconds(part.rest_at(barline))}{remark}\n"
}

// The first line names the passage, any next ones name its movements, and the others say why it's
// in the way.
pub fn describe_obstacle(part: Part, found: Obstacle) -> Text {
  proved require is_in_the_way(part, found)
  claim never panics

  lines = match found {
    :too_wide(index) => explain_too_wide(part, index)
    :no_line(passage) => explain_no_line(part, passage)
    :no_turn(passage) => explain_no_turn(part, passage)
  }

  "no layout exists: {lines.join("\n  ")}"
}

fn explain_too_wide(part: Part, index: Size) -> List<Text> {
  introduce(part, "there's no room on a line for", index, index + 1)
    + ["Its width is {millimeters(part.measures[index].width)}. {line_limits(part)}"]
}

fn explain_no_line(part: Part, passage: NoLine) -> List<Text> {
  NoLine { start, end, short_width, long_width } = passage
  introduce(part, "the lines can't get through", start, end) + [
    line_limits(part),
    "Too little: {name_measures(part, start, end - 1)}, at {millimeters(short_width)}.",
    "Too much: {name_measures(part, start, end)}, at {millimeters(long_width)}.",
  ]
}

fn explain_no_turn(part: Part, passage: NoTurn) -> List<Text> {
  proved require is_in_the_way(part, :no_turn(passage))
  claim result.has("Without \"new-page\", there would be a layout.")
    == has_layout(part.without_new_pages())
  claim result.any(line => line.starts_with("There's time to turn "))
    == any barline in passage.last_turn + 1..part.measures.size { is_dead_end(part, barline) }

  proof causes_stand_out()
  var lines = describe_passage(part, passage)
  if passage.dead_end is some(barline) { lines.push(describe_dead_end(part, barline)) }
  if passage.fits_without_new_pages { lines.push("Without \"new-page\", there would be a layout.") }
  if part.count_rest == :before { lines.push("Only the rest before a turn is counted.") }
  lines
}

fn describe_passage(part: Part, passage: NoTurn) -> List<Text> {
  proved require is_in_the_way(part, :no_turn(passage))
  claim every line in result { is_about_passage(line) }
  claim never panics

  NoTurn { last_turn, reach, longest_rest, stranded, .. } = passage
  var lines = introduce(part, "there's nowhere to turn in", last_turn, reach + 1)
  lines.push(describe_reach(part, last_turn, reach))
  lines.push(describe_longest_rest(part, longest_rest))
  if stranded is some(barline) { lines.push(describe_stranded_rest(part, barline)) }
  lines
}

fn describe_reach(part: Part, last_turn: Size, reach: Size) -> Text {
  claim result.starts_with("No turn ") or result.starts_with("The ")

  is_marked = part.measures[reach].needs_new_page
  limit = if is_marked { "\"new-page\" ends the page" } else { "the pages are full" }
  overflow = "{limit} {locate_barline(part, reach)}"
  if last_turn == 0 {
    return "No turn can be reached from the start, and {overflow}."
  }

  "The latest turn that can be reached is {locate_barline(part, last_turn)}, and {overflow}."
}

fn describe_longest_rest(part: Part, barline: Size) -> Text {
  claim result.starts_with("A turn ")

  longest = part.rest_at(barline)
  available = if longest == 0 {
    ", and there's no rest where a right-hand page can end"
  } else {
    ". Where a right-hand page can end, the longest rest is {seconds(longest)}, "
      + locate_barline(part, barline)
  }

  "A turn needs {seconds(part.turn_time)}{available}."
}

fn describe_stranded_rest(part: Part, barline: Size) -> Text {
  claim result.starts_with("The ")

  "The rest {locate_barline(part, barline)} is long enough, but no right-hand page can end there."
}

fn describe_dead_end(part: Part, barline: Size) -> Text {
  claim result.starts_with("There's time to turn ")

  turn = locate_barline(part, barline)
  "There's time to turn {turn}, but the music after it can't be broken into lines."
}

// Says what the trouble is and where, and then names each movement that has a measure there.
fn introduce(part: Part, trouble: Str, start: Size, end: Size) -> List<Text> {
  claim every line in result { line.starts_with(trouble) or line.starts_with("Movement: ") }

  var lines: List<Text> = ["{trouble} {locate(part, start, end)}"]

  // The passage's first movement may have begun before it.
  opening =
    part.measures[..=start].find_last_where(measure => measure.title is not none) else return lines
  for measure in part.measures[opening..end] {
    if measure.title is some(title) { lines.push("Movement: {title}") }
  }

  lines
}

fn line_limits(part: Part) -> Text {
  "A line takes {millimeters(part.narrowest_line())} to {millimeters(part.widest_line())} of music."
}

// Names a passage, and where it is in the file.
fn locate(part: Part, start: Size, end: Size) -> Text {
  first = part.measures[start].label.file_line
  last = part.measures[end - 1].label.file_line
  in_file = if first == last { "line {first}" } else { "lines {first}-{last}" }
  "{name_measures(part, start, end)} ({in_file} of the file)"
}

fn name_barline(part: Part, barline: Size) -> Text {
  "after measure {part.measures[barline - 1].label.last}"
}

// Names a barline, and where it is in the file if another measure has the same number.
fn locate_barline(part: Part, barline: Size) -> Text {
  Label { last, file_line, .. } = part.measures[barline - 1].label
  is_shared = part.measures.count(other => other.label.first <= last <= other.label.last) > 1
  name = name_barline(part, barline)
  if is_shared { "{name} (line {file_line} of the file)" } else { name }
}

// Names the measures between two barlines, with a new range wherever the numbers jump.
fn name_measures(part: Part, start: Size, end: Size) -> Text {
  var ranges = List<Text>(), first = part.measures[start].label.first
  is_single = end == start + 1 and first == part.measures[start].label.last
  for index in start + 1..end {
    last = part.measures[index - 1].label.last
    next = part.measures[index].label.first
    if next != last + 1 {
      ranges.push(name_range(first, last))
      first = next
    }
  }

  ranges.push(name_range(first, part.measures[end - 1].label.last))
  "{if is_single { "measure" } else { "measures" }} {ranges.join(", ")}"
}

fn name_range(first: Int, last: Int) -> Text {
  if first == last { "{first}" } else { "{first}-{last}" }
}

fn spacing(part: Part, line: Line) -> Text {
  natural = line.run.width
  printed = part.printed_width(line.run)
  if printed == natural { return "natural width" }

  tenths = ((printed - natural).abs() * 1000 + natural / 2) / natural
  "{if printed > natural { "stretched" } else { "squeezed" }} {tenths / 10}.{tenths % 10}%"
}

fn seconds(milliseconds: i128) -> Text { "{decimal(milliseconds, places: 3)} s" }

fn millimeters(length: Int) -> Text { "{decimal(length, places: 3)} mm" }

// Writes units / 10^places exactly, with no trailing zeros.
fn decimal(units: i128, places: Int) -> Text {
  scale = i128(10.pow(places))
  "{units / scale}.{Int(units % scale).zero_pad(places)}".without_trailing_zeros()
}

expect decimal(2500, 3) == "2.5" and decimal(10_000, 3) == "10" and decimal(7, 3) == "0.007"
expect decimal(0, 6) == "0"

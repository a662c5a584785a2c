// A model of the words that are printed for a plan or a refusal. It shares nothing with
// report.stet.
import /src/obstacle { NoLine, NoTurn }
import /src/part { Measure, Part }
import ./layouts { After, counted_rest, dead_end_turns, fits_unmarked, is_last_of_movement, judge }

// Writes units / 10^places, with no trailing zeros.
fn shown(units: i128, places: Int) -> Text {
  digits = "{units}".pad_start(places + 1, '0')
  fraction = digits[digits.size - places..].trim_end_chars("0")
  "{digits[..digits.size - places]}{if fraction.is_empty() { "" } else { "." }}{fraction}"
}

fn counted(count: Int, noun: Str) -> Text { "{count} {noun}{if count == 1 { "" } else { "s" }}" }

pub fn numbers_between(first: Int, last: Int) -> List<Int> {
  List.filled_by(max(last - first + 1, 0), index => first + index)
}

pub fn numbers_of(measures: [Measure]) -> List<Int> {
  measures.flat_map(measure => numbers_between(measure.label.first, measure.label.last))
}

// A number is left out if it's in sequence with both of its neighbors.
fn expected_names(part: Part, start: Int, end: Int) -> Text {
  numbers = numbers_of(part.measures[start..end])
  var text = "{if numbers.size == 1 { "measure" } else { "measures" }} {numbers[0]}"
  for index in 1..numbers.size {
    if numbers[index - 1] != numbers[index] - 1 {
      text.add(", {numbers[index]}")
    } else if numbers.get(index + 1) != numbers[index] + 1 {
      text.add("-{numbers[index]}")
    }
  }

  text
}

fn expected_spacing(part: Part, start: Int, end: Int) -> Text {
  width = part.measures[start..end].sum(measure => measure.width)
  gap = part.page_width - width
  if gap == 0 or (gap > 0 and is_last_of_movement(part, end - 1)) { return "natural width" }

  tenths = (gap.abs() * 10_000 / width + 5) / 10
  "{if gap > 0 { "stretched" } else { "squeezed" }} {tenths / 10}.{tenths % 10}%"
}

fn expected_turn(part: Part, barline: Int) -> Text {
  last = part.measures[barline - 1]
  rest = shown(counted_rest(part, barline), 3)
  turn = "TURN after measure {last.label.last}, in a rest of {rest} s"
  if part.count_rest == :before or last.rest.before >= part.turn_time { return turn }
  "{turn} (only {shown(last.rest.before, 3)} s before the turn)"
}

// The lines of the plan for one of the model's layouts, with single spaces between their words.
pub fn expected_plan(part: Part, candidate: [After]) -> List<Text> {
  var plan = List<Text>(), page = List<Text>(), start = 0, used = 0, pages = 0, turns = 0
  for index, after in candidate {
    if part.measures[index].title is some(title) {
      page.push("MOVEMENT {title}")
      used += part.title_lines
    }

    if after == :same_line { continue }
    end = index + 1
    page.push("{expected_names(part, start, end)} {expected_spacing(part, start, end)}")
    start = end
    used += 1
    if after == :new_line { continue }

    pages += 1
    is_right = (pages % 2 == 1) == (part.first_side == :right)
    room = counted(part.page_height / part.line_height, "line")
    plan.push("Page {pages} ({if is_right { "right" } else { "left" }}), {used} of {room}")
    plan.extend(page)
    page.clear()
    used = 0
    if is_right and end < candidate.size {
      turns += 1
      plan.push(expected_turn(part, end))
    }

    plan.push("")
  }

  score = judge(part, candidate) else panic("the model's layout is legal")
  plan + ["{counted(pages, "page")}, {counted(turns, "turn")}, unevenness {shown(score, 6)}"]
}

// Each movement is named at the first of its measures that's in the passage.
fn expected_movements(part: Part, start: Int, end: Int) -> Text {
  var text = "", unnamed: Text? = none
  for index, measure in part.measures {
    if measure.title is not none { unnamed = measure.title }
    if start <= index < end and unnamed.take() is some(title) { text.add("\n  Movement: {title}") }
  }

  text
}

// This ends a refusal's first line, and has the lines that come straight after it.
fn expected_passage(part: Part, start: Int, end: Int) -> Text {
  first = part.measures[start].label.file_line
  last = part.measures[end - 1].label.file_line
  in_file = if end - start == 1 { "line {first}" } else { "lines {first}-{last}" }
  "{expected_names(part, start, end)} ({in_file} of the file){expected_movements(part, start, end)}"
}

fn expected_barline(part: Part, barline: Int) -> Text {
  label = part.measures[barline - 1].label
  is_unique = numbers_of(part.measures).count(number => number == label.last) == 1
  in_file = if is_unique { "" } else { " (line {label.file_line} of the file)" }
  "after measure {label.last}{in_file}"
}

fn expected_width(part: Part, start: Int, end: Int) -> Text {
  "{shown(part.measures[start..end].sum(measure => measure.width), 3)} mm"
}

fn expected_no_turn(part: Part, passage: NoTurn) -> List<Text> {
  latest = match passage.last_turn {
    0 => "No turn can be reached from the start"
    else => "The latest turn that can be reached is {expected_barline(part, passage.last_turn)}"
  }

  rest = counted_rest(part, passage.longest_rest)
  best = if rest == 0 {
    ", and there's no rest where a right-hand page can end"
  } else {
    ". Where a right-hand page can end, the longest rest is {shown(rest, 3)} s, "
      + expected_barline(part, passage.longest_rest)
  }

  is_marked = part.measures[passage.reach].needs_new_page
  stop = if is_marked { `"new-page" ends the page` } else { "the pages are full" }
  var lines: List<Text> = [
    "there's nowhere to turn in {expected_passage(part, passage.last_turn, passage.reach + 1)}",
    "{latest}, and {stop} {expected_barline(part, passage.reach)}.",
    "A turn needs {shown(part.turn_time, 3)} s{best}.",
  ]

  if passage.stranded is some(barline) {
    stranded = expected_barline(part, barline)
    lines.push("The rest {stranded} is long enough, but no right-hand page can end there.")
  }

  if dead_end_turns(part, passage.last_turn).last() is some(barline) {
    turn = expected_barline(part, barline)
    lines.push("There's time to turn {turn}, but the music after it can't be broken into lines.")
  }

  if fits_unmarked(part) { lines.push(`Without "new-page", there would be a layout.`) }
  lines
}

// obstacle.tests checks the passage, and this checks the words and figures that describe it.
pub fn expected_refusal(part: Part) -> List<Text> {
  limits = "A line takes {shown(part.narrowest_line(), 3)} mm to "
    + "{shown(part.widest_line(), 3)} mm of music."
  match obstacle.find(part) else panic("the model found no layout") {
    :too_wide(index) => [
      "there's no room on a line for {expected_passage(part, index, index + 1)}",
      "Its width is {expected_width(part, index, index + 1)}. {limits}",
    ]
    :no_line(NoLine { start, end, .. }) => [
      "the lines can't get through {expected_passage(part, start, end)}",
      limits,
      "Too little: {expected_names(part, start, end - 1)}, "
        + "at {expected_width(part, start, end - 1)}.",
      "Too much: {expected_names(part, start, end)}, at {expected_width(part, start, end)}.",
    ]
    :no_turn(passage) if part.count_rest == :both => expected_no_turn(part, passage)
    :no_turn(passage) =>
      expected_no_turn(part, passage) + ["Only the rest before a turn is counted."]
  }
}

// What a legal layout is and how uneven it is, for the claims. None of this runs, and it shares no
// arithmetic with the code that it judges.
import ./layout { Line, Place }
import ./part { Measure, Part, Run }

pub spec fn natural_width(part: Part, start: Int, end: Int) -> Int {
  if 0 <= start <= end <= part.measures.size {
    part.measures[start..end].sum(measure => measure.width)
  } else {
    0
  }
}

// The limits are in thousandths of a percent.
pub spec fn can_squeeze(part: Part, width: Int) -> Bool {
  width * (100_000 - part.squeeze) <= part.page_width * 100_000
}

pub spec fn can_stretch(part: Part, width: Int) -> Bool {
  width * (100_000 + part.stretch) >= part.page_width * 100_000
}

pub spec fn begins_movement(part: Part, barline: Int) -> Bool {
  part.measures.get(barline) is some(measure) and measure.title is not none
}

pub spec fn must_begin_page(part: Part, barline: Int) -> Bool {
  part.measures.get(barline) is some(measure) and measure.needs_new_page
}

// A part without movements ends as a movement does.
pub spec fn ends_movement(part: Part, barline: Int) -> Bool {
  barline == part.measures.size or begins_movement(part, barline)
}

pub spec fn is_in_one_movement(part: Part, start: Int, end: Int) -> Bool {
  every barline in start + 1..end { not begins_movement(part, barline) }
}

// The run holds whole measures of one movement, and fills a line within the limits. A movement's
// last line may be short.
pub spec fn is_line(part: Part, start: Int, run: Run) -> Bool {
  start < run.end <= part.measures.size
    and is_in_one_movement(part, start, run.end)
    and run.width == natural_width(part, start, run.end)
    and can_squeeze(part, run.width)
    and (can_stretch(part, run.width) or ends_movement(part, run.end))
}

pub spec fn counted_rest(part: Part, measure: Measure) -> Int {
  if part.count_rest == :before { measure.rest.before } else { measure.rest.whole }
}

pub spec fn has_time_to_turn(part: Part, barline: Int) -> Bool {
  part.measures.get(barline - 1) is some(measure) and counted_rest(part, measure) >= part.turn_time
}

// The player has already been silent for as long as they need, on reaching the barline.
pub spec fn has_rested_before(part: Part, barline: Int) -> Bool {
  part.measures.get(barline - 1) is some(measure) and measure.rest.before >= part.turn_time
}

// The line at `index` ends a right-hand page, and another page follows.
pub spec fn turns_after(lines: [Line], index: Int) -> Bool {
  0 <= index < lines.size - 1
    and lines[index].place.side == :right
    and lines[index + 1].place.row == 0
}

// A line of music takes one line of the page. A movement's first brings its title with it, so the
// two are never on different pages.
pub spec fn rows_taken(part: Part, barline: Int) -> Int {
  if begins_movement(part, barline) { part.title_lines + 1 } else { 1 }
}

// How many of the page's lines are used, once there's a line at this place.
pub spec fn rows_used(part: Part, place: Place) -> Int {
  place.row + rows_taken(part, place.barline)
}

// The next line goes on from where this one ends, either just below it or at the top of the next
// page. A movement that's marked "new-page" never goes below.
pub spec fn may_follow(part: Part, place: Place, run: Run, next: Place) -> Bool {
  is_below = next.side == place.side
    and next.row == rows_used(part, place)
    and rows_used(part, next) * part.line_height <= part.page_height
    and not must_begin_page(part, next.barline)
  is_on_next_page = next.side != place.side
    and next.row == 0
    and (place.side == :left or has_time_to_turn(part, run.end))
  next.barline == run.end and (is_below or is_on_next_page)
}

pub spec fn are_in_order(part: Part, lines: [Line]) -> Bool {
  (every line in lines { is_line(part, line.place.barline, line.run) })
    and every i in 1..lines.size {
      may_follow(part, lines[i - 1].place, lines[i - 1].run, lines[i].place)
    }
}

pub spec fn is_legal(part: Part, lines: [Line]) -> Bool {
  lines.size > 0
    and lines[0].place.barline == 0
    and lines[0].place.side == part.first_side
    and lines[0].place.row == 0
    and are_in_order(part, lines)
    and lines[lines.size - 1].run.end == part.measures.size
}

pub spec fn has_layout(part: Part) -> Bool {
  any lines: List<Line> { is_legal(part, lines) }
}

// These lines are a legal beginning, and the next may go at `place`.
pub spec fn leads_to(part: Part, lines: [Line], place: Place) -> Bool {
  last =
    lines.last() else return place.barline == 0 and place.side == part.first_side and place.row == 0
  lines[0].place.barline == 0
    and lines[0].place.side == part.first_side
    and lines[0].place.row == 0
    and are_in_order(part, lines)
    and may_follow(part, last.place, last.run, place)
}

// The square of the width that a line gains or loses. A movement's short last line isn't stretched.
pub spec fn line_unevenness(part: Part, run: Run) -> Int {
  gap = part.page_width - run.width
  if ends_movement(part, run.end) and gap > 0 { 0 } else { gap * gap }
}

// The square of the height of the lines that a page lacks, if `next` begins another page.
pub spec fn page_unevenness(part: Part, place: Place, next: Place) -> Int {
  gap = (part.page_height / part.line_height - rows_used(part, place)) * part.line_height
  if next.row == 0 { gap * gap } else { 0 }
}

pub spec fn unevenness(part: Part, lines: [Line]) -> Int {
  last = lines.last() else return 0
  earlier = lines[..lines.size - 1]
  before = earlier.last() else return line_unevenness(part, last.run)
  unevenness(part, earlier)
    + page_unevenness(part, before.place, last.place)
    + line_unevenness(part, last.run)
}

// Where the two layouts first differ, `chosen` has the longer line, or else stays on its page.
pub spec fn wins_tie(chosen: [Line], other: [Line]) -> Bool {
  every i in 0..min(chosen.size, other.size) {
    if chosen[..i] == other[..i] {
      if chosen[i].place == other[i].place {
        chosen[i].run.end >= other[i].run.end
      } else {
        chosen[i].place.row > 0 and other[i].place.row == 0
      }
    }
  }
}

// The lemmas below are about what would hurt a player, in words that don't depend on those above.

// No measure is lost or printed twice.
pub proof fn prints_each_measure_once(part: Part, lines: [Line], measure: Int) {
  require is_legal(part, lines), 0 <= measure < part.measures.size
  claim lines.count(line => line.place.barline <= measure < line.run.end) == 1

  prove every i in 0..lines.size {
    lines[..i + 1].count(line => line.place.barline <= measure < line.run.end)
      == if measure < lines[i].run.end { 1 } else { 0 }
  }
}

// Count the pages as they come, beginning with 1 on the right or with 2 on the left. The player is
// never hurried off an odd one.
pub proof fn never_hurries_a_turn(part: Part, lines: [Line], next: Int) {
  require is_legal(part, lines), 0 < next < lines.size, lines[next].place.row == 0

  spec skipped = if part.first_side == :left { 1 } else { 0 }
  spec rest = part.measures[lines[next].place.barline - 1].rest
  claim if (skipped + lines[..next].count(line => line.place.row == 0)) % 2 == 1 {
    rest.whole >= part.turn_time and (part.count_rest == :both or rest.before >= part.turn_time)
  }

  prove every i in 0..lines.size {
    ((skipped + lines[..i + 1].count(line => line.place.row == 0)) % 2 == 1)
      == (lines[i].place.side == :right)
  }
}

// The lines of the page that are needed by the titles of the measures between two barlines.
pub spec fn room_for_titles(part: Part, start: Int, end: Int) -> Int {
  if not (0 <= start <= end <= part.measures.size) { return 0 }
  part.measures[start..end].sum(measure => if measure.title is none { 0 } else { part.title_lines })
}

// Take any lines that share a page. It's tall enough for them, and for the title of every movement
// that has its first measure among them.
pub proof fn has_room_for_every_title(part: Part, lines: [Line], first: Int, last: Int) {
  require is_legal(part, lines), 0 <= first <= last < lines.size
  require every i in first + 1..=last { lines[i].place.row > 0 }

  spec start = lines[first].place.barline
  spec titles = room_for_titles(part, start, lines[last].run.end)
  claim start < lines[last].run.end <= part.measures.size
  claim (last - first + 1 + titles) * part.line_height <= part.page_height

  prove every line in lines {
    room_for_titles(part, line.place.barline, line.run.end) + 1
      == rows_taken(part, line.place.barline)
  }

  prove every i in first..=last {
    start < lines[i].run.end
      and i - first + 1 + room_for_titles(part, start, lines[i].run.end)
        <= rows_used(part, lines[i].place)
  }
}

// The measure begins a line at the very top of a page, and any line before is on another page.
pub spec fn opens_page(lines: [Line], measure: Int) -> Bool {
  any i in 0..lines.size {
    lines[i].place.barline == measure
      and lines[i].place.row == 0
      and (i == 0 or lines[i - 1].place.side != lines[i].place.side)
  }
}

// Whoever copies the pages of a movement that's marked "new-page" gets none of the earlier music.
pub proof fn nothing_precedes_new_page(part: Part, lines: [Line], measure: Int) {
  require is_legal(part, lines), 0 <= measure < part.measures.size
  require part.measures[measure].needs_new_page
  claim opens_page(lines, measure)

  prove every i in 0..lines.size {
    if measure < lines[i].run.end { opens_page(lines, measure) }
  }
}

// Finds the passage that's in the way, in a part that has no layout.
part proofs/obstacle

import ./layout { Line, Place }
import ./obstacle_rules {
  all_fit_before, is_dead_end, is_in_the_way, is_latest_dead_end, is_longest_rest, is_stranded_rest,
  lines_can_finish, lines_can_reach, pages_can_reach, right_page_can_end, right_page_can_reach,
  says_why_pages_stop, stops_the_lines, stops_the_pages,
}
import ./part { Part, Run, Side, opposite }
import ./rules {
  can_squeeze, has_layout, has_time_to_turn, is_legal, is_line, leads_to, may_follow,
  must_begin_page, natural_width, rows_taken, rows_used,
}

pub type Obstacle =
  | too_wide(index: Size)  // This measure can't be squeezed onto a line.
  | no_line(NoLine)
  | no_turn(NoTurn)

// Lines can get as far as barline `start`, and no further. The measures from there to `end` are too
// much for a line, and without the last of them they're too little.
pub data NoLine { start: Size, end: Size, short_width: Int, long_width: Int }

// The part can be broken into lines, but not into pages. Each Size is a barline.
pub data NoTurn {
  last_turn: Size,     // the latest turn that can be reached, or 0 if there's none
  reach: Size,         // the furthest that the pages get without another
  longest_rest: Size,  // the best place between those where a right-hand page can end
  stranded: Size?,     // a rest between those that's long enough, but where no such page can end
  dead_end: Size?,     // the latest turn past `last_turn` that leaves music that makes no lines
  fits_without_new_pages: Bool,
}

// Every caller has to prove that the part has no layout.
pub fn explain(part: Part) -> Obstacle {
  proved require not has_layout(part)
  claim is_in_the_way(part, result)
  claim never panics

  find(part) else panic("a part with no layout has an obstacle")
}

// Returns none if the part has a layout.
pub fn find(part: Part) -> Obstacle? {
  claim (result is none) == has_layout(part)
  claim if result is some(obstacle) { is_in_the_way(part, obstacle) }
  claim never panics
  claim terminates

  proof layout_needs_lines(part)
  widest = part.widest_line()
  if part.measures.find_where(measure => measure.width > widest) is some(index) {
    return :too_wide(index)
  }

  can_finish = where_lines_can_finish(part)
  if not can_finish[0] { return :no_line(find_no_line(part)) }
  match survey_pages(part) {
    :get_to_end => none
    :stuck(right_page_reaches) => :no_turn(find_no_turn(part, right_page_reaches, can_finish))
  }
}

// Says for each barline whether the music after it can be broken into lines, ignoring pages.
fn where_lines_can_finish(part: Part) -> List<Bool> {
  claim says_where_lines_can_finish(part, result)
  claim never panics

  var can_finish = List.filled(part.measures.size + 1, true)
  for barline in reverse 0..part.measures.size {
    invariant every later in barline..=part.measures.size {
      can_finish[later] == lines_can_finish(part, later)
    }

    can_finish[barline] = part.runs_from(barline).any(run => can_finish[run.end])
  }

  can_finish
}

fn find_no_line(part: Part) -> NoLine {
  proved require all_fit_before(part, part.measures.size) and not lines_can_finish(part, 0)
  claim stops_the_lines(part, result)
  claim never panics

  var is_reached = List.filled(part.measures.size + 1, false), start = 0
  is_reached[0] = true
  for barline in 0..part.measures.size {
    invariant is_reached.size == part.measures.size + 1 and is_reached[0]
    invariant every later in 1..=part.measures.size {
      is_reached[later] == is_reached_from(part, barline, later)
    }

    invariant 0 <= start < part.measures.size and start <= barline and lines_can_reach(part, start)
    invariant every later in start + 1..barline { not lines_can_reach(part, later) }

    if not is_reached[barline] { continue }
    start = barline
    runs = part.runs_from(barline)
    spec before = is_reached
    for index, run in runs {
      invariant every at in 0..before.size {
        is_reached[at] == (before[at] or any done in runs[..index] { done.end == at })
      }

      is_reached[run.end] = true
    }
  }

  prove not lines_can_reach(part, part.measures.size) by {
    // Lines that reached the end would have finished.
    if lines_can_reach(part, part.measures.size) { stays_stuck(part, part.measures.size) }
  }

  prove every run: Run { not is_line(part, start, run) } by {
    prove if is_line(part, start, run) { lines_can_reach(part, run.end) }
  }

  // A movement's last line may be short, so what's left of this one must be too much for a line.
  var end = start, short_width = 0
  while short_width + part.measures[end].width <= part.widest_line() {
    invariant start <= end < part.measures.size and short_width == natural_width(part, start, end)
    invariant 0 <= short_width and can_squeeze(part, short_width)

    short_width += part.measures[end].width
    end += 1
    prove not is_line(part, start, Run { end, width: short_width })
  }

  prove not is_line(part, start, Run { end, width: short_width })
  NoLine { start, end: end + 1, short_width, long_width: short_width + part.measures[end].width }
}

// The highest row on each side of a spread that a line can begin in, at one barline. Pages may be
// short, so whatever can follow from a lower row can follow from that one.
data HighestRows { left: Size? = none, right: Size? = none }

fn HighestRows.on(self, side: Side) -> Size? {
  if side == :left { @left } else { @right }
}

fn HighestRows.include(edit self, side: Side, row: Size) {
  edit highest = if side == :left { @left } else { @right }
  highest = min(highest else row, row)
}

// What's been found by laying pages out from the start, with an item for each barline but the last.
data Survey { rows: List<HighestRows>, right_page_reaches: List<Bool> }

// Notes where the next line can begin, after one that goes at this place.
fn Survey.add_line(edit self, part: Part, place: Place, run: Run) {
  proved require is_sound(part, self) and pages_can_reach(part, place)
  proved require is_line(part, place.barline, run)
  proved require run.end < part.measures.size
  claim is_sound(part, self) and extends(self, old self, place.barline)
  claim has_line(part, self, place, run.end)
  claim never panics

  proof reaches_on(part, place, run)
  Place { side, row, .. } = place
  if side == :right { @right_page_reaches[run.end] = true }
  below = row + part.rows_at(place.barline)
  empty_rows = part.lines_per_page() - below
  if part.can_share_page(run.end, empty_rows) { @rows[run.end].include(side, below) }
  if part.has_time_to_leave(side, run.end) { @rows[run.end].include(opposite(side), 0) }
}

// Either some pages get to the end of the part, or they're all stuck before it. If they're stuck,
// the list says for each barline but the last whether a right-hand page reaches it.
type Pages = get_to_end | stuck(right_page_reaches: List<Bool>)

// Lays pages out from the start in every possible way.
fn survey_pages(part: Part) -> Pages {
  claim (result is :get_to_end) == has_layout(part)
  claim if result is :stuck(reaches) { says_where_right_pages_can_reach(part, reaches) }
  claim never panics

  size = part.measures.size
  var survey = Survey {
    rows: List.filled(size, HighestRows {}),
    right_page_reaches: List.filled(size, false),
  }

  survey.rows[0].include(part.first_side, 0)
  proof reaches_start(part)
  for barline in 0..size {
    // The survey has only what can be reached, and has every line that begins before this barline.
    invariant is_sound(part, survey) and is_complete_before(part, survey, barline)

    runs = part.runs_from(barline)
    spec at_barline = survey
    for sides_done, side in Side.all {
      invariant is_sound(part, survey) and extends(survey, at_barline, barline)
      invariant every done in Side.all[..sides_done] { has_lines_from(part, survey, barline, done) }

      row = survey.rows[barline].on(side) else continue
      place = Place { barline, side, row }
      spec at_side = survey
      for index, run in runs {
        invariant is_sound(part, survey) and extends(survey, at_side, barline)
        invariant every done in runs[..index] { has_line(part, survey, place, done.end) }

        if run.end == size {
          proof reaches_end(part, place, run)
          return :get_to_end
        }

        survey.add_line(part, place, run)
      }
    }
  }

  proof survey_is_exact(part, survey)
  :stuck(survey.right_page_reaches)
}

fn find_no_turn(part: Part, right_page_reaches: [Bool], can_finish: [Bool]) -> NoTurn {
  proved require says_where_lines_can_finish(part, can_finish)
  proved require says_where_right_pages_can_reach(part, right_page_reaches)
  proved require lines_can_finish(part, 0) and not has_layout(part)
  claim says_why_pages_stop(part, result)
  claim never panics

  // The passage goes by the barlines that lines can finish from, since a turn at any other would
  // only hide the music that needs a rest.
  can_end = List.filled_by(part.measures.size, at => right_page_reaches[at] and can_finish[at])
  (last_turn, reach) = find_passage(part, can_end)
  NoTurn {
    last_turn,
    reach,
    longest_rest: find_longest_rest(part, can_end, last_turn, reach),
    stranded: find_stranded_rest(part, last_turn, reach),
    dead_end: find_dead_end(part, right_page_reaches, can_finish, last_turn),
    fits_without_new_pages: fits_without_new_pages(part),
  }
}

// Returns the latest turn that can be reached, or 0, and the last barline where a right-hand page
// can end.
fn find_passage(part: Part, can_end: [Bool]) -> (Size, Size) {
  proved require says_where_right_pages_can_end(part, can_end)
  proved require lines_can_finish(part, 0) and not has_layout(part)
  claim stops_the_pages(part, result.0, result.1)
  claim never panics

  var last_turn = 0, reach = 0
  for barline in 1..part.measures.size {
    invariant 0 <= last_turn <= reach < barline and (reach == 0 or right_page_can_end(part, reach))

    if not can_end[barline] { continue }
    reach = barline
    if part.has_time_to_leave(:right, barline) { last_turn = barline }
  }

  proof right_page_follows(part, last_turn)
  (last_turn, reach)
}

fn find_longest_rest(part: Part, can_end: [Bool], last_turn: Size, reach: Size) -> Size {
  proved require says_where_right_pages_can_end(part, can_end)
  proved require stops_the_pages(part, last_turn, reach)
  claim is_longest_rest(part, last_turn, reach, result)
  claim never panics

  var longest = reach
  for barline in reverse last_turn + 1..reach {
    // This goes backward, so a tie stays with the later rest.
    invariant is_longest_rest(part, barline - 1, reach, longest)

    if can_end[barline] and part.rest_at(barline) > part.rest_at(longest) { longest = barline }
  }

  longest
}

fn find_stranded_rest(part: Part, last_turn: Size, reach: Size) -> Size? {
  proved require stops_the_pages(part, last_turn, reach)
  claim is_stranded_rest(part, last_turn, reach, result)
  claim never panics

  for barline in reverse last_turn + 1..reach {
    if part.has_time_to_leave(:right, barline) { return barline }
  }

  none
}

fn find_dead_end(part: Part, right_page_reaches: [Bool], can_finish: [Bool], start: Size) -> Size? {
  proved require says_where_right_pages_can_reach(part, right_page_reaches)
  proved require says_where_lines_can_finish(part, can_finish)
  claim is_latest_dead_end(part, start, result)
  claim never panics

  for barline in reverse start + 1..part.measures.size {
    can_turn = right_page_reaches[barline] and part.has_time_to_leave(:right, barline)
    if can_turn and not can_finish[barline] { return barline }
  }

  none
}

fn fits_without_new_pages(part: Part) -> Bool {
  claim result == has_layout(part.without_new_pages())
  claim never panics

  survey_pages(part.without_new_pages()) is :get_to_end
}

// What it means for a passage to be in the way, for the claims. None of this runs.
import ./layout { Line, Place }
import ./obstacle { NoLine, NoTurn, Obstacle }
import ./part { Part, Run }
import ./rules {
  can_squeeze, can_stretch, counted_rest, has_layout, has_time_to_turn, is_in_one_movement, is_line,
  leads_to, natural_width,
}

// The music after the barline can be broken into lines, whatever pages they'd be on.
pub spec fn lines_can_finish(part: Part, barline: Int) -> Bool {
  decreases part.measures.size - barline

  if barline >= part.measures.size { return true }
  any run: Run {
    is_line(part, barline, run) and lines_can_finish(part, run.end)
  }
}

// The same, of the music before the barline.
pub spec fn lines_can_reach(part: Part, barline: Int) -> Bool {
  decreases barline

  if barline <= 0 { return true }
  any start in 0..barline {
    lines_can_reach(part, start)
      and any run: Run { is_line(part, start, run) and run.end == barline }
  }
}

pub spec fn all_fit_before(part: Part, end: Int) -> Bool {
  every i, measure in part.measures {
    if i < end { can_squeeze(part, measure.width) }
  }
}

pub spec fn is_first_too_wide(part: Part, index: Int) -> Bool {
  part.measures.get(index) is some(measure)
    and not can_squeeze(part, measure.width)
    and all_fit_before(part, index)
}

// Lines get as far as the passage and no further. It's within one movement, and is too much for a
// line, and too little without its last measure.
pub spec fn stops_the_lines(part: Part, passage: NoLine) -> Bool {
  passage.start + 1 < passage.end <= part.measures.size
    and is_in_one_movement(part, passage.start, passage.end)
    and lines_can_reach(part, passage.start)
    and (every later in passage.start + 1..=part.measures.size { not lines_can_reach(part, later) })
    and passage.short_width == natural_width(part, passage.start, passage.end - 1)
    and passage.long_width == natural_width(part, passage.start, passage.end)
    and not can_stretch(part, passage.short_width)
    and not can_squeeze(part, passage.long_width)
}

// A line can begin at this place, with every rule kept before it.
pub spec fn pages_can_reach(part: Part, place: Place) -> Bool {
  any lines: List<Line> { leads_to(part, lines, place) }
}

// A turn at a barline needs three separate things: a right-hand page that reaches it, music after
// it that makes lines, and time to turn. This is the first: the page's last line ends at the
// barline, with every rule kept before it.
pub spec fn right_page_can_reach(part: Part, barline: Int) -> Bool {
  barline < part.measures.size and any line: Line {
    line.place.side == :right
      and pages_can_reach(part, line.place)
      and is_line(part, line.place.barline, line.run)
      and line.run.end == barline
  }
}

// This is the first two, which is what a refusal means by "where a right-hand page can end". There
// may or may not be time to turn it.
pub spec fn right_page_can_end(part: Part, barline: Int) -> Bool {
  right_page_can_reach(part, barline) and lines_can_finish(part, barline)
}

// A turn could be made at the barline, but the music after it can't be broken into lines.
pub spec fn is_dead_end(part: Part, barline: Int) -> Bool {
  right_page_can_reach(part, barline)
    and has_time_to_turn(part, barline)
    and not lines_can_finish(part, barline)
}

pub spec fn rest_length(part: Part, barline: Int) -> Int {
  measure = part.measures.get(barline - 1) else return 0
  counted_rest(part, measure)
}

// The passage runs from the last turn that can be made to the last place where a right-hand page
// can end, and no such page ends at a long enough rest after that turn.
pub spec fn stops_the_pages(part: Part, last_turn: Int, reach: Int) -> Bool {
  (last_turn == 0 or (right_page_can_end(part, last_turn) and has_time_to_turn(part, last_turn)))
    and last_turn < reach
    and right_page_can_end(part, reach)
    and every later in last_turn + 1..part.measures.size {
      if right_page_can_end(part, later) { later <= reach and not has_time_to_turn(part, later) }
    }
}

// Of the places in the passage where a right-hand page can end, it's the one with the longest
// rest, and the latest if there's a tie.
pub spec fn is_longest_rest(part: Part, last_turn: Int, reach: Int, longest_rest: Int) -> Bool {
  longest = rest_length(part, longest_rest)
  last_turn < longest_rest <= reach
    and right_page_can_end(part, longest_rest)
    and every other in last_turn + 1..=reach {
      if right_page_can_end(part, other) {
        rest_length(part, other) < longest
          or (rest_length(part, other) == longest and other <= longest_rest)
      }
    }
}

// It's the passage's last rest that would be long enough, and is none only if there's none.
pub spec fn is_stranded_rest(part: Part, last_turn: Int, reach: Int, stranded: Size?) -> Bool {
  (if stranded is some(barline) {
    last_turn < barline < reach and has_time_to_turn(part, barline)
  }) and every later in (stranded else last_turn) + 1..=reach { not has_time_to_turn(part, later) }
}

// It's the last such turn after `start`, however far on, and is none only if there's none.
pub spec fn is_latest_dead_end(part: Part, start: Int, found: Size?) -> Bool {
  (if found is some(barline) { start < barline and is_dead_end(part, barline) })
    and every later in (found else start) + 1..part.measures.size { not is_dead_end(part, later) }
}

pub spec fn says_why_pages_stop(part: Part, passage: NoTurn) -> Bool {
  NoTurn { last_turn, reach, longest_rest, stranded, dead_end, fits_without_new_pages } = passage
  stops_the_pages(part, last_turn, reach)
    and is_longest_rest(part, last_turn, reach, longest_rest)
    and is_stranded_rest(part, last_turn, reach, stranded)
    and is_latest_dead_end(part, last_turn, dead_end)
    and fits_without_new_pages == has_layout(part.without_new_pages())
}

// A measure that's too wide comes first, then a passage that makes no lines, and then the pages.
pub spec fn is_in_the_way(part: Part, obstacle: Obstacle) -> Bool {
  match obstacle {
    :too_wide(index) => is_first_too_wide(part, index)
    :no_line(passage) => all_fit_before(part, part.measures.size) and stops_the_lines(part, passage)
    :no_turn(passage) => lines_can_finish(part, 0) and says_why_pages_stop(part, passage)
  }
}

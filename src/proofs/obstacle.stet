// Why the obstacle that's found is the one that's in the way.
part of obstacle

// If lines can't finish from the start, they can't from anywhere that they reach.
proof fn stays_stuck(part: Part, barline: Int) {
  require not lines_can_finish(part, 0), 0 <= barline, lines_can_reach(part, barline)
  decreases barline
  claim not lines_can_finish(part, barline)

  prove every start in 0..barline {
    if lines_can_reach(part, start) { not lines_can_finish(part, start) }
  } by {
    stays_stuck(part, start)
  }
}

// One of the barlines before `done` begins a line that ends at `barline`.
spec fn is_reached_from(part: Part, done: Int, barline: Int) -> Bool {
  any start in 0..done {
    lines_can_reach(part, start)
      and any run: Run { is_line(part, start, run) and run.end == barline }
  }
}

spec fn says_where_lines_can_finish(part: Part, can_finish: [Bool]) -> Bool {
  can_finish.size == part.measures.size + 1
    and every barline, can in can_finish { can == lines_can_finish(part, barline) }
}

spec fn says_where_right_pages_can_reach(part: Part, reaches: [Bool]) -> Bool {
  reaches.size == part.measures.size
    and every barline, can in reaches { can == right_page_can_reach(part, barline) }
}

spec fn says_where_right_pages_can_end(part: Part, can_end: [Bool]) -> Bool {
  can_end.size == part.measures.size
    and every barline, can in can_end { can == right_page_can_end(part, barline) }
}

proof fn reaches_start(part: Part) {
  spec start = Place { barline: 0, side: part.first_side, row: 0 }
  claim pages_can_reach(part, start)

  prove leads_to(part, [], start)
}

// Every line holds a measure, so a list of them is never too long to be a List.
proof fn lines_are_few(part: Part, lines: [Line], place: Place) {
  require leads_to(part, lines, place)
  claim lines.size <= place.barline

  prove every i in 0..lines.size { i <= lines[i].place.barline }
}

// Pages that can reach a place can go on by any line that begins there.
proof fn reaches_on(part: Part, place: Place, run: Run) {
  require pages_can_reach(part, place), is_line(part, place.barline, run)
  claim every next: Place {
    if may_follow(part, place, run, next) { pages_can_reach(part, next) }
  }

  claim if place.side == :right and run.end < part.measures.size {
    right_page_can_reach(part, run.end)
  }

  spec line = Line { place, run }
  prove every lines: List<Line>, next: Place {
    if leads_to(part, lines, place) and may_follow(part, place, run, next) {
      pages_can_reach(part, next)
    }
  } by {
    lines_are_few(part, lines, place)
    prove leads_to(part, lines + [line], next)
  }
}

proof fn reaches_end(part: Part, place: Place, run: Run) {
  require pages_can_reach(part, place), is_line(part, place.barline, run)
  require run.end == part.measures.size
  claim has_layout(part)

  prove every lines: List<Line> {
    if leads_to(part, lines, place) { has_layout(part) }
  } by {
    lines_are_few(part, lines, place)
    prove is_legal(part, lines + [Line { place, run }])
  }
}

// All that the survey has found can really be reached.
spec fn is_sound(part: Part, survey: Survey) -> Bool {
  survey.rows.size == part.measures.size
    and survey.right_page_reaches.size == part.measures.size
    and (every barline, reaches in survey.right_page_reaches {
      if reaches { right_page_can_reach(part, barline) }
    })
    and every barline in 0..survey.rows.size {
      every side: Side {
        if highest_row(survey, barline, side) is some(row) {
          pages_can_reach(part, Place { barline, side, row })
        }
      }
    }
}

spec fn highest_row(survey: Survey, barline: Int, side: Side) -> Size? {
  rows = try survey.rows.get(barline)
  if side == :left { rows.left } else { rows.right }
}

// The survey has this row or a higher one.
spec fn has_row(survey: Survey, barline: Int, side: Side, row: Int) -> Bool {
  highest_row(survey, barline, side) is some(highest) and highest <= row
}

// The survey has all that follows from a line between this place and `end`.
spec fn has_line(part: Part, survey: Survey, place: Place, end: Int) -> Bool {
  end < part.measures.size
    and (if place.side == :right { survey.right_page_reaches.get(end) == true })
    and (if (rows_used(part, place) + rows_taken(part, end)) * part.line_height <= part.page_height
        and not must_begin_page(part, end) {
          has_row(survey, end, place.side, rows_used(part, place))
        })
    and (if place.side == :left { has_row(survey, end, :right, 0) })
    and (if place.side == :right and has_time_to_turn(part, end) { has_row(survey, end, :left, 0) })
}

spec fn has_lines_from(part: Part, survey: Survey, barline: Size, side: Side) -> Bool {
  row = highest_row(survey, barline, side) else return true
  every run: Run {
    if is_line(part, barline, run) {
      has_line(part, survey, Place { barline, side, row }, run.end)
    }
  }
}

spec fn is_complete_before(part: Part, survey: Survey, end: Size) -> Bool {
  has_row(survey, 0, part.first_side, 0) and every barline in 0..end {
    every side: Side { has_lines_from(part, survey, barline, side) }
  }
}

// The survey has lost nothing, and has only gained rows after the barline.
spec fn extends(survey: Survey, before: Survey, barline: Int) -> Bool {
  (every at, reaches in before.right_page_reaches {
    if reaches { survey.right_page_reaches.get(at) == true }
  })
    and every at in 0..before.rows.size {
      every side: Side {
        (if at <= barline {
          highest_row(survey, at, side) == highest_row(before, at, side)
        }) and (if highest_row(before, at, side) is some(row) { has_row(survey, at, side, row) })
      }
    }
}

// By induction along the lines that lead to a place, a finished survey has that place.
proof fn survey_has_place(part: Part, survey: Survey, lines: [Line], place: Place) {
  require is_complete_before(part, survey, part.measures.size)
  require leads_to(part, lines, place)
  decreases lines.size
  claim has_row(survey, place.barline, place.side, place.row)

  if lines.last() is some(last) {
    survey_has_place(part, survey, lines[..lines.size - 1], last.place)
    prove has_lines_from(part, survey, last.place.barline, last.place.side)
  }
}

proof fn survey_has_line(part: Part, survey: Survey, lines: [Line], line: Line) {
  require is_complete_before(part, survey, part.measures.size), leads_to(part, lines, line.place)
  require is_line(part, line.place.barline, line.run)
  claim has_line(part, survey, line.place, line.run.end)

  survey_has_place(part, survey, lines, line.place)
  prove has_lines_from(part, survey, line.place.barline, line.place.side)
}

proof fn survey_is_exact(part: Part, survey: Survey) {
  require is_sound(part, survey), is_complete_before(part, survey, part.measures.size)
  claim not has_layout(part)
  claim says_where_right_pages_can_reach(part, survey.right_page_reaches)

  prove every lines: List<Line> {
    if is_legal(part, lines) { lines.size == 0 }
  } by {
    survey_has_line(part, survey, lines[..lines.size - 1], lines[lines.size - 1])
  }

  prove every lines: List<Line>, line: Line {
    if leads_to(part, lines, line.place) and is_line(part, line.place.barline, line.run) {
      has_line(part, survey, line.place, line.run.end)
    }
  } by {
    // This covers the last line of any right-hand page.
    survey_has_line(part, survey, lines, line)
  }
}

spec fn right_page_can_end_after(part: Part, barline: Int) -> Bool {
  any later in barline + 1..part.measures.size { right_page_can_end(part, later) }
}

// Pages that never get to the end go on from any place to the end of a right-hand page.
proof fn right_page_follows_place(part: Part, place: Place) {
  require not has_layout(part), pages_can_reach(part, place)
  require place.barline < part.measures.size, lines_can_finish(part, place.barline)
  decreases part.measures.size - place.barline
  claim right_page_can_end_after(part, place.barline)

  prove every run: Run {
    if is_line(part, place.barline, run) and lines_can_finish(part, run.end) {
      right_page_can_end_after(part, place.barline)
    }
  } by {
    reaches_on(part, place, run)
    if run.end == part.measures.size {
      reaches_end(part, place, run)
    } else if place.side == :left {
      right_page_follows_place(part, Place { barline: run.end, side: :right, row: 0 })
    }
  }
}

// The same, from the start or from a turn.
proof fn right_page_follows(part: Part, turn: Size) {
  require not has_layout(part), lines_can_finish(part, 0)
  require turn == 0 or (right_page_can_end(part, turn) and has_time_to_turn(part, turn))
  claim right_page_can_end_after(part, turn)

  if turn == 0 {
    reaches_start(part)
    right_page_follows_place(part, Place { barline: 0, side: part.first_side, row: 0 })
  } else {
    spec next = Place { barline: turn, side: :left, row: 0 }
    prove every line: Line {
      if line.place.side == :right
          and pages_can_reach(part, line.place)
          and is_line(part, line.place.barline, line.run)
          and line.run.end == turn {
        pages_can_reach(part, next)
      }
    } by {
      reaches_on(part, line.place, line.run)
    }

    // The music goes on from the top of the page after the turn.
    right_page_follows_place(part, next)
  }
}

// From any line of a legal layout on, lines can finish, and so no measure is too wide.
proof fn lines_finish_from(part: Part, lines: [Line], index: Int) {
  require is_legal(part, lines), 0 <= index < lines.size
  decreases lines.size - index

  spec line = lines[index]
  claim lines_can_finish(part, line.place.barline)
  claim every i in line.place.barline..part.measures.size {
    can_squeeze(part, part.measures[i].width)
  }

  if index + 1 < lines.size { lines_finish_from(part, lines, index + 1) }
  prove is_line(part, line.place.barline, line.run) and lines_can_finish(part, line.run.end)
}

proof fn layout_needs_lines(part: Part) {
  claim if has_layout(part) {
    lines_can_finish(part, 0) and all_fit_before(part, part.measures.size)
  }

  prove every lines: List<Line> {
    if is_legal(part, lines) {
      lines_can_finish(part, 0) and all_fit_before(part, part.measures.size)
    }
  } by {
    lines_finish_from(part, lines, 0)
  }
}

// Finds the most even layout of a part, by dynamic programming from its last barline to its first.
part proofs/layout

import ./part { Part, Run, Side, is_shortest_first, opposite }
import ./rules {
  is_legal, is_line, leads_to, line_unevenness, may_follow, page_unevenness, rows_taken, rows_used,
  unevenness, wins_tie,
}
import ./slots { exact_row, exact_slot, has_slot, row_in, slot_of }

// Where a line begins: at which barline, on which side, and below how many lines of its page. A
// movement's first line begins with its title.
pub data Place { barline: Size, side: Side, row: Size }

pub data Line { place: Place, run: Run }

// A sum of squared lengths, so it's in millionths of a square millimeter.
pub type Unevenness = i128

pub data Layout { lines: List<Line>, unevenness: Unevenness }

// The best way to go on from a place: the line to put there, where the next one begins, and the
// unevenness from here to the end of the part.
data Choice { run: Run, next: Place?, unevenness: Unevenness }

// The choices for each row's slot at one barline. A choice is none if the part can't be finished
// from there.
data Choices { left: List<Choice?> = [], right: List<Choice?> = [] }

// Returns none if no layout keeps the part's limits and has time for its turns.
pub fn most_even(part: Part) -> Layout? {
  claim if result is some(best) {
    is_legal(part, best.lines) and best.unevenness == unevenness(part, best.lines)
  }

  claim every other: List<Line> {
    if is_legal(part, other) {
      result is some(best) and best.unevenness <= unevenness(part, other)
    }
  }

  claim if result is some(best) {
    every other: List<Line> {
      if is_legal(part, other) and unevenness(part, other) == best.unevenness {
        wins_tie(best.lines, other)
      }
    }
  }

  // The sum in `going_on` could only overflow after billions of lines.
  claim never panics except [going_on]
  claim terminates

  choices = choose_everywhere(part)
  var place = Place { barline: 0, side: part.first_side, row: 0 }, lines = List<Line>()
  prove every other: List<Line> {
    if is_legal(part, other) {
      is_no_worse(lookup(part, choices, place), unevenness(part, other))
    }
  } by {
    first_beats_layout(part, choices, other)
  }

  first = try choice_at(part, choices, place)
  loop {
    decreases part.measures.size - place.barline
    invariant is_place(part, place) and leads_to(part, lines, place)
    invariant follows_table(part, choices, lines, place)
    invariant lookup(part, choices, place) is some(later)
      and first.unevenness == unevenness_before(part, lines, place) + later.unevenness

    choice = choice_at(part, choices, place) else panic("a choice only leads where there's another")
    proof leads_to_place(part, place, choice.run, choice.next)
    lines.push(Line { place, run: choice.run })
    place = choice.next else {
      prove every other: List<Line> {
        if is_legal(part, other) and unevenness(part, other) == first.unevenness {
          wins_tie(lines, other)
        }
      } by {
        table_wins_tie(part, choices, lines, other)
      }

      return Layout { lines, unevenness: first.unevenness }
    }
  }
}

fn choice_at(part: Part, choices: [Choices], place: Place) -> Choice? {
  proved require has_entry(part, choices, place)
  claim result == lookup(part, choices, place)

  slot = slot_of(part.title_lines, place.barline, place.row)
  match place.side {
    :left => choices[place.barline].left[slot]
    :right => choices[place.barline].right[slot]
  }
}

fn choose_everywhere(part: Part) -> List<Choices> {
  claim is_settled_from(part, result, 0) and is_filled_from(part, result, 0)
  claim never panics except [going_on]

  lowest = lowest_rows(part)
  var choices = List.filled(part.measures.size, Choices {})
  for barline in reverse 0..part.measures.size {
    invariant choices.size == part.measures.size and is_settled_from(part, choices, barline)
    invariant is_filled_from(part, choices, barline)

    runs = part.runs_from(barline)
    var here = Choices {}
    last_row = min(part.lines_per_page() - part.rows_at(barline), lowest[barline])
    slots = slot_of(part.title_lines, barline, last_row) + 1
    proof slots_cover_places(part, barline, last_row)
    here.left.reserve(slots)
    here.right.reserve(slots)
    for slot in 0..slots {
      invariant here.left.size == slot and here.right.size == slot

      proof slot_is_above(part.title_lines, barline, slot, last_row)
      row = row_in(part.title_lines, barline, slot)
      here.left.push(choose(part, choices, Place { barline, side: :left, row }, runs))
      here.right.push(choose(part, choices, Place { barline, side: :right, row }, runs))
    }

    spec before = choices
    choices[barline] = here
    prove every place: Place {
      if is_place(part, place) and place.barline >= barline {
        is_settled(part, choices, place, lookup(part, choices, place))
      }
    } by {
      stays_settled(part, before, choices, place, lookup(part, choices, place))
    }
  }

  choices
}

// For each barline, the lowest row that the music before it can fill a page to. Every line holds a
// measure, so a very tall page can't make the table huge.
fn lowest_rows(part: Part) -> List<Size> {
  claim result.size == part.measures.size
  claim every barline, row in result {
    row == min(most_rows_before(part, barline), part.lines_per_page())
  }

  var lowest = List<Size>(), row = 0
  for barline in 0..part.measures.size {
    lowest.push(row)
    row = min(row + part.rows_at(barline), part.lines_per_page())
  }

  lowest
}

// Tries each run at a place, given the choices at all later barlines. A tie goes to the candidate
// that's tried last, which is the longer line, and then the fuller page.
fn choose(part: Part, choices: [Choices], place: Place, runs: [Run]) -> Choice? {
  proved require is_place(part, place) and is_shortest_first(runs)
  proved require is_filled_from(part, choices, place.barline + 1)
  proved require every run in runs { is_line(part, place.barline, run) }
  proved require every run: Run {
    if is_line(part, place.barline, run) { runs.has(run) }
  }

  claim is_settled(part, choices, place, result)
  claim never panics except [going_on]

  var best: Choice? = none
  row_below = place.row + part.rows_at(place.barline)
  empty_rows = part.lines_per_page() - row_below
  for index, run in runs {
    invariant is_sound(part, choices, place, best)

    // The runs get longer, so a later candidate is the one that should win a tie.
    invariant if best is some(holder) {
      every later in index..runs.size { holder.run.end < runs[later].end }
    }

    invariant every tried in runs[..index] { beats(part, choices, place, best, tried) }

    line_cost = squared(part.printed_width(run) - run.width)
    prove line_cost == line_unevenness(part, run)
    if run.end == part.measures.size {
      best = better(best, Choice { run, next: none, unevenness: line_cost })
      continue
    }

    if part.has_time_to_leave(place.side, run.end) {
      next_page = Place { barline: run.end, side: opposite(place.side), row: 0 }
      page_cost = squared(empty_rows * part.line_height)
      proof leads_to_place(part, place, run, next_page)
      prove page_cost == page_unevenness(part, place, next_page)
      best = better(best, going_on(part, choices, run, next_page, line_cost + page_cost))
    }

    if part.can_share_page(run.end, empty_rows) {
      next_row = Place { barline: run.end, side: place.side, row: row_below }
      proof leads_to_place(part, place, run, next_row)
      best = better(best, going_on(part, choices, run, next_row, line_cost))
    }
  }

  best
}

fn going_on(part: Part, choices: [Choices], run: Run, next: Place, cost: Unevenness) -> Choice? {
  proved require has_entry(part, choices, next)

  later = try choice_at(part, choices, next)
  Choice { run, next, unevenness: cost + later.unevenness }
}

fn better(best: Choice?, candidate: Choice?) -> Choice? {
  challenger = candidate else return best
  if best is some(holder) and holder.unevenness < challenger.unevenness { best } else { candidate }
}

fn squared(length: Int) -> Unevenness { i128(length) * i128(length) }

import random
import ./layout
import ./models/layouts {
  After, counted_rest, dead_end_turns, fits_unmarked, hasty_candidates, judge,
}
import ./samples { SmallPart, draw_part, sample_part, with_movements, with_new_page }

// A passage with nowhere to turn, and no more to say of it than what's given.
fn no_turn(
  last_turn: Size,
  reach: Size,
  longest_rest: Size,
  stranded: Size? = none,
  dead_end: Size? = none,
  fits_without_new_pages: Bool = false,
) -> Obstacle {
  :no_turn(NoTurn { last_turn, reach, longest_rest, stranded, dead_end, fits_without_new_pages })
}

test "a measure that's too wide for any line" {
  expect find(sample_part([(125, 3), (126, 3), (100, 0)])) == :too_wide(1)
}

test "measures that are too little for a line, and then too much" {
  expect find(sample_part([(100, 3), (30, 3), (40, 3), (60, 3), (100, 0)]))
    == :no_line(NoLine { start: 1, end: 4, short_width: 70_000, long_width: 130_000 })
}

test "a passage that outlasts two facing pages" {
  part = sample_part([(100, 3), (100, 2), (100, 0), (100, 1), (100, 0), (100, 0), (100, 3)])
  expect find(part) == no_turn(last_turn: 1, reach: 5, longest_rest: 2)
}

test "of several rests that are equally long, the latest is shown" {
  part = sample_part([(100, 2), (100, 2), (100, 0), (100, 0)], lines_per_page: 3)
  expect find(part) == no_turn(last_turn: 0, reach: 3, longest_rest: 2)
}

test "of several rests that no line can end at, the latest is shown" {
  expect find(sample_part([(100, 0), (30, 9), (30, 3), (40, 0), (100, 0)]))
    == no_turn(last_turn: 0, reach: 4, longest_rest: 4, stranded: 3)
}

test "a rest that no line can end at" {
  expect find(sample_part([(100, 0), (50, 9), (50, 0), (100, 0)]))
    == no_turn(last_turn: 0, reach: 3, longest_rest: 3, stranded: 2)
}

test "a turn that leads to a dead end doesn't count, but is named" {
  expect find(sample_part([(80, 0), (20, 0), (80, 9), (40, 0), (100, 0)]))
    == no_turn(last_turn: 0, reach: 4, longest_rest: 4, stranded: 3, dead_end: 3)
}

test "a dead end is named even if it's only reached by turning at another" {
  measures = [(100, 0), (20, 3), (70, 0), (20, 0), (70, 0), (20, 3), (70, 0), (100, 0)]
  expect find(sample_part(measures, lines_per_page: 1))
    == no_turn(last_turn: 0, reach: 1, longest_rest: 1, dead_end: 6)
}

test "a passage that would fit but for a title" {
  part = with_movements(sample_part(List.filled(3, (100, 0)), lines_per_page: 4), [0, 2])
  expect find(part) == no_turn(last_turn: 0, reach: 2, longest_rest: 2)
  expect find(Part { ..part, title_lines: 0 }) is none
}

test "a passage that would fit but for a new page, whatever rests come after it" {
  part = with_movements(sample_part([(100, 2), (100, 9), (100, 0)], lines_per_page: 9), [0, 1])
  expect find(part) is none
  expect find(with_new_page(part, 1))
    == no_turn(last_turn: 0, reach: 1, longest_rest: 1, fits_without_new_pages: true)
}

// Returns the last good turn of a candidate, and the first bad one.
fn first_bad_turn(part: Part, candidate: [After]) -> (Int, Int) {
  var is_right = part.first_side == :right, last_good = 0
  for index, after in candidate {
    if after != :new_page { continue }
    if is_right and counted_rest(part, index + 1) < part.turn_time { return (last_good, index + 1) }

    if is_right { last_good = index + 1 }
    is_right = not is_right
  }

  panic("the candidate has no bad turn")
}

fn is_too_wide(part: Part, width: Int) -> Bool {
  (width - part.page_width) * 100_000 > width * part.squeeze
}

fn expected_no_line(part: Part) -> NoLine {
  var start = 0
  for barline in 1..part.measures.size {
    if not hasty_candidates(part, barline).is_empty() { start = barline }
  }

  widths = part.measures.map(measure => measure.width)
  var end = start + 1
  while not is_too_wide(part, widths[start..end].sum()) { end += 1 }
  NoLine {
    start,
    end,
    short_width: widths[start..end - 1].sum(),
    long_width: widths[start..end].sum(),
  }
}

fn expected_no_turn(part: Part, candidates: [List<After>]) -> NoTurn {
  stops = candidates.map(candidate => first_bad_turn(part, candidate))
  last_turn = stops.map(stop => stop.0).max() else panic("there's a candidate")
  bad_turns = stops.map(stop => stop.1).filter(barline => barline > last_turn)
  reach = bad_turns.max() else panic("a bad turn follows the last good one")
  longest_rest = bad_turns.max_by(barline => (counted_rest(part, barline), barline))
    else panic("there's a bad turn")
  stranded = List.filled_by(reach, barline => barline).last_where(barline => {
    barline > last_turn and counted_rest(part, barline) >= part.turn_time
  })

  NoTurn {
    last_turn,
    reach,
    longest_rest,
    stranded: stranded.map(barline => Size(barline)),
    dead_end: dead_end_turns(part, last_turn).last(),
    fits_without_new_pages: fits_unmarked(part),
  }
}

// Works out every field of the obstacle, by trying all the layouts.
fn expected_obstacle(part: Part) -> Obstacle? {
  if part.measures.find_where(measure => is_too_wide(part, measure.width)) is some(index) {
    return :too_wide(index)
  }

  candidates = hasty_candidates(part, part.measures.size)
  if candidates.is_empty() { return :no_line(expected_no_line(part)) }
  if candidates.any(candidate => judge(part, candidate) is not none) { return none }
  :no_turn(expected_no_turn(part, candidates))
}

fn expect_the_models_obstacle(part: Part) {
  found = find(part)
  expect found == expected_obstacle(part)
  expect (found is none) == (layout.most_even(part) is not none)
  if found is some(:no_line(gap)) {
    expect 0 < gap.short_width
    expect (part.page_width - gap.short_width) * 100_000 > gap.short_width * part.stretch
  }
}

test "points to where every layout breaks down" (sample: SmallPart) {
  expect_the_models_obstacle(sample.part())
}

test "points to where every layout breaks down, on any page and with any limits" (seed: u64) {
  var rng = random.new(seed)
  for _ in 0..10 { expect_the_models_obstacle(draw_part(edit rng)) }
}

test "drawn parts have every kind of obstacle" {
  var rng = random.new(1)
  found = List.filled_by(1000, _ => draw_part(edit rng)).filter_map(part => find(part))
  expect found.count(obstacle => obstacle is :too_wide(_)) >= 10
  expect found.count(obstacle => obstacle is :no_line(_)) >= 10

  passages =
    found.filter_map(obstacle => if obstacle is :no_turn(passage) { passage } else { none })
  expect passages.count(passage => passage.last_turn > 0) >= 10
  expect passages.count(passage => passage.longest_rest < passage.reach) >= 10
  expect passages.count(passage => passage.stranded is not none) >= 10
}

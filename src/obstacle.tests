import ./layout
import ./samples { After, SmallPart, all_candidates, judge, sample_part }

test "a measure that's too wide for any line" {
  expect find(sample_part([(125, 3), (126, 3), (100, 0)])) == :too_wide(1)
}

test "measures that are too little for a line, and then too much" {
  expect find(sample_part([(100, 3), (30, 3), (40, 3), (60, 3), (100, 0)]))
    == :no_line(NoLine { start: 1, end: 4, short_width: 70_000, long_width: 130_000 })
}

test "a passage that outlasts two facing pages" {
  part = sample_part([(100, 3), (100, 2), (100, 0), (100, 1), (100, 0), (100, 0), (100, 3)])
  expect find(part) == :no_turn(NoTurn { last_turn: 1, reach: 5, longest_rest: 2, stranded: none })
}

test "a rest that no line can end at" {
  expect find(sample_part([(100, 0), (50, 9), (50, 0), (100, 0)]))
    == :no_turn(NoTurn { last_turn: 0, reach: 3, longest_rest: 3, stranded: 2 })
}

test "a turn that leads to a dead end doesn't count" {
  expect find(sample_part([(80, 0), (20, 0), (80, 9), (40, 0), (100, 0)]))
    == :no_turn(NoTurn { last_turn: 0, reach: 4, longest_rest: 4, stranded: 3 })
}

// Returns the last good turn of a candidate, and the first bad one.
fn first_bad_turn(part: Part, candidate: [After]) -> (Int, Int) {
  var is_right = part.first_side == :right, last_good = 0
  for index, after in candidate {
    if after != :new_page { continue }
    if is_right and part.measures[index].rest_after < part.turn_time {
      return (last_good, index + 1)
    }

    if is_right { last_good = index + 1 }
    is_right = not is_right
  }

  panic("the candidate has no bad turn")
}

test "points to where every layout breaks down" (sample: SmallPart) {
  part = sample.part()
  size = part.measures.size
  found = find(part)
  expect (found is none) == (layout.most_even(part) is not none)
  obstacle = found else return

  hasty = Part { ..part, turn_time: 0 }
  if_turns_were_free = all_candidates(size - 1)
    .map(start => start + [After.new_page])
    .filter(candidate => judge(hasty, candidate) is not none)
  match obstacle {
    :too_wide(_) => panic("every generated measure fits on a line")
    :no_line(gap) => {
      expect if_turns_were_free.is_empty()
      for barline in max(gap.start, 1)..size {
        beginnings = all_candidates(barline - 1).map(start => start + [After.new_page])
        expect beginnings.any(lines => judge(hasty, lines) is not none) == (barline == gap.start)
      }

      expect gap.long_width == part.measures[gap.start..gap.end].sum(measure => measure.width)
      expect 0 < gap.short_width < 80_000 and gap.long_width > 125_000
    }
    :no_turn(passage) => {
      stops = if_turns_were_free.map(candidate => first_bad_turn(part, candidate))
      expect stops.map(stop => stop.0).max() == passage.last_turn
      expect stops.map(stop => stop.1).max() == passage.reach
    }
  }
}

// Checks the words for drawn parts, without running main.
import random
import ./models/layouts { dead_end_turns }
import ./models/wording { expected_refusal, numbers_between, numbers_of }
import ./sample_files { draw_file }
import ./samples { draw_brittle_part }

fn expect_the_models_refusal(part: Part) {
  cause = obstacle.find(part) else return
  expect describe_obstacle(part, cause) == "no layout exists: {expected_refusal(part).join("\n  ")}"
}

// This plans no pages, so it can draw enough files to meet the rarer kinds of refusal.
test "every line of a refusal has the passage's own measures and figures" (seed: u64) {
  var rng = random.new(seed)
  for _ in 0..50 { expect_the_models_refusal(draw_file(edit rng).part) }
}

test "a refusal names a turn that leaves no lines just when there's one" (seed: u64) {
  var rng = random.new(seed)
  for _ in 0..3 { expect_the_models_refusal(draw_brittle_part(edit rng)) }
}

test "drawn parts have turns that leave no lines before, in and after the passage" {
  var rng = random.new(1), earlier = 0, inside = 0, later = 0, several = 0
  for _ in 0..2000 {
    part = draw_brittle_part(edit rng)
    some(:no_turn(passage)) = obstacle.find(part) else continue
    turns = dead_end_turns(part, 0)
    latest = turns.last() else continue
    if latest < passage.last_turn {
      earlier += 1
    } else if latest < passage.reach {
      inside += 1
    } else {
      later += 1
    }

    if turns.count(barline => barline > passage.last_turn) > 1 { several += 1 }
  }

  expect earlier >= 3 and inside >= 3 and later >= 3 and several >= 3
}

test "drawn files have refusals that say each thing about new-page, with and without the other" {
  var rng = random.new(1)
  refusals = List.filled_by(5000, _ => draw_file(edit rng).part).filter_map(part => {
    if obstacle.find(part) is none { none } else { expected_refusal(part).join("\n") }
  })

  said = refusals.map(text => (text.contains("ends the page"), text.contains("Without")))
  for both in [(true, true), (true, false), (false, true)] {
    expect said.count(pair => pair == both) >= 3
  }
}

// Reads a row such as "  measures 7-9, 1  natural width" as a copyist would.
fn numbers_in(row: Str) -> List<Int> {
  ranges = row.words().filter(word => word[0].is_digit() and not word.ends_with("%"))
  ranges.flat_map(range => {
    ends = range.trim_suffix(",").split('-').map(end => end.to_int() else panic("it's a number"))
    numbers_between(ends[0], ends[ends.size - 1])
  })
}

test "reading a plan back gives each line just the measures that are on it" (seed: u64) {
  var rng = random.new(seed)
  for _ in 0..50 {
    part = draw_file(edit rng).part
    found = layout.most_even(part) else continue
    plan = describe_layout(part, found)
    expect plan.lines().filter(row => row.starts_with("  measure")).map(row => numbers_in(row))
      == found.lines.map(line => numbers_of(part.measures[line.place.barline..line.run.end]))
  }
}

import random
import ./models/layouts { After, judge, most_even_candidates }
import ./samples { SmallPart, draw_part, sample_part, with_movements, with_new_page }

// Writes the barline that each line ends at, with a bar between pages.
fn breaks(part: Part) -> Text {
  layout = most_even(part) else return "none"
  words = layout.lines.map(line => {
    if line.place.row == 0 and line.place.barline > 0 {
      "| {line.run.end}"
    } else {
      "{line.run.end}"
    }
  })

  words.join(" ")
}

test "a perfect first line is given up for a more even whole" {
  expect breaks(sample_part([(90, 0), (10, 0), (80, 0), (100, 0)], lines_per_page: 9)) == "1 3 4"
}

test "a page ends early to turn at a rest" {
  expect breaks(sample_part([(100, 3), (100, 3), (100, 0)])) == "1 2 | 3"
  expect breaks(sample_part([(100, 3), (100, 2), (100, 0)])) == "1 | 2 3"
  expect breaks(sample_part([(100, 2), (100, 2), (100, 0)])) == "none"
}

test "facing pages need no rest between them, but the next page does" {
  four = List.filled(4, (100, 0))
  expect breaks(Part { ..sample_part(four), first_side: :left }) == "1 2 | 3 4"
  expect breaks(Part { ..sample_part(four + [(100, 0)]), first_side: :left }) == "none"
}

test "a tie goes to the longer line" {
  expect breaks(sample_part([(90, 0), (20, 0), (90, 0), (100, 0)], lines_per_page: 9)) == "2 3 4"
}

test "a tie between lines of the same length goes to the fuller page" {
  // The page that ends at the third measure's rest is short, or else the page before it is.
  part = sample_part([(100, 0), (100, 0), (100, 3), (100, 0), (100, 0)])
  expect breaks(Part { ..part, first_side: :left }) == "1 2 | 3 | 4 5"
}

test "a page may be far taller than the part" {
  part = Part { ..sample_part([(100, 0), (100, 0)]), page_height: 999_999_999, line_height: 1 }
  expect breaks(part) == "1 2"
}

test "a title takes room, and goes to the next page with its movement's first line" {
  part = with_movements(sample_part([(100, 3), (100, 0)], lines_per_page: 3), [0, 1])
  expect breaks(part) == "1 | 2"
  expect breaks(Part { ..part, page_height: 40_000 }) == "1 2"
  expect breaks(Part { ..part, title_lines: 0 }) == "1 2"
}

test "titles may be far taller than the part" {
  part = with_movements(sample_part(List.filled(8, (100, 3))), [0, 2, 4, 6])
  tall = Part { ..part, page_height: 999_999_999, line_height: 1, title_lines: 999_999 }
  expect breaks(tall) == "1 2 3 4 5 6 7 8"
  expect breaks(Part { ..tall, page_height: 3 * 999_999 + 5 }) == "1 2 3 4 5 | 6 7 8"
  expect choose_everywhere(tall).all(here => here.left.size <= 5 * 8)
}

test "a new page may be on either side, but none is left blank to avoid a turn" {
  part = with_new_page(with_movements(sample_part(List.filled(3, (100, 0)), 9), [0, 1, 2]), 1)
  expect breaks(Part { ..part, turn_time: 0 }) == "1 | 2 3"
  expect breaks(Part { ..part, first_side: :left }) == "1 | 2 3"
  expect breaks(part) == "none"
}

test "the earlier music takes another page, if there's no time to turn to a new one" {
  part = with_movements(sample_part([(100, 3), (100, 0), (100, 0)], lines_per_page: 9), [0, 2])
  expect breaks(part) == "1 2 3"
  expect breaks(with_new_page(part, 2)) == "1 | 2 | 3"
}

test "a tie before a new page still goes to the fuller page" {
  part = with_movements(sample_part(List.filled(5, (100, 3)), lines_per_page: 4), [0, 4])
  expect breaks(with_new_page(part, 4)) == "1 2 | 3 4 | 5"
}

fn expect_the_models_layout(part: Part) {
  best = most_even_candidates(part).first()
  layout = most_even(part) else {
    expect best is none
    return
  }

  var chosen = List.filled(part.measures.size - 1, After.same_line) + [After.new_page]
  for line in layout.lines[1..] {
    chosen[line.place.barline - 1] = if line.place.row == 0 { :new_page } else { :new_line }
  }

  expect best == chosen and judge(part, chosen) == layout.unevenness
}

test "agrees with trying every layout" (sample: SmallPart) {
  expect_the_models_layout(sample.part())
}

test "agrees with trying every layout, on any page and with any limits" (seed: u64) {
  var rng = random.new(seed)
  for _ in 0..10 { expect_the_models_layout(draw_part(edit rng)) }
}

test "drawn parts have no layout, one best, and both kinds of tie" {
  var rng = random.new(1)
  bests = List.filled_by(1000, _ => most_even_candidates(draw_part(edit rng)))
  expect bests.count(best => best.size == 0) >= 100 and bests.count(best => best.size == 1) >= 100

  // What the winner of each tie does where it first differs from the next best.
  winning_moves = bests.filter_map(best => {
    [first, second, ..] = best else return none
    var index = 0
    while first[index] == second[index] { index += 1 }
    first[index]
  })

  expect winning_moves.count(after => after == :same_line) >= 10
  expect winning_moves.count(after => after == :new_line) >= 10
}

test "drawn parts have new pages that change the layout, and that leave none" {
  var rng = random.new(1)
  changed = List.filled_by(5000, _ => draw_part(edit rng)).filter_map(part => {
    if breaks(part) == breaks(part.without_new_pages()) { none } else { breaks(part) }
  })

  expect changed.count(found => found == "none") >= 10
  expect changed.count(found => found != "none") >= 10
}

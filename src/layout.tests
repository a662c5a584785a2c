import ./samples { After, SmallPart, all_candidates, judge, sample_part }

// Writes the barline that each line ends at, with a bar between pages.
fn breaks(part: Part) -> Text {
  layout = most_even(part) else return "none"
  words = layout.lines.map(line => {
    if line.place.row == 0 and line.place.barline > 0 {
      "| {line.run.end}"
    } else {
      "{line.run.end}"
    }
  })

  words.join(" ")
}

test "a perfect first line is given up for a more even whole" {
  expect breaks(sample_part([(90, 0), (10, 0), (80, 0), (100, 0)], lines_per_page: 9)) == "1 3 4"
}

test "a page ends early to turn at a rest" {
  expect breaks(sample_part([(100, 3), (100, 3), (100, 0)])) == "1 2 | 3"
  expect breaks(sample_part([(100, 3), (100, 2), (100, 0)])) == "1 | 2 3"
  expect breaks(sample_part([(100, 2), (100, 2), (100, 0)])) == "none"
}

test "facing pages need no rest between them, but the next page does" {
  four = List.filled(4, (100, 0))
  expect breaks(Part { ..sample_part(four), first_side: :left }) == "1 2 | 3 4"
  expect breaks(Part { ..sample_part(four + [(100, 0)]), first_side: :left }) == "none"
}

test "a tie goes to the longer line" {
  expect breaks(sample_part([(90, 0), (20, 0), (90, 0), (100, 0)], lines_per_page: 9)) == "2 3 4"
}

test "a page may be far taller than the part" {
  part = Part { ..sample_part([(100, 0), (100, 0)]), page_height: 999_999_999, line_height: 1 }
  expect breaks(part) == "1 2"
}

test "agrees with trying every layout" (sample: SmallPart) {
  part = sample.part()
  size = part.measures.size
  least = all_candidates(size - 1).filter_map(start => judge(part, start + [:new_page])).min()
  layout = most_even(part) else {
    expect least is none
    return
  }

  var chosen = List.filled(size, After.same_line)
  for line in layout.lines[1..] {
    chosen[line.place.barline - 1] = if line.place.row == 0 { :new_page } else { :new_line }
  }

  expect least is some(score) and layout.unevenness == score and judge(part, chosen) == score
}

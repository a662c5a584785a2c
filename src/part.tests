import ./samples { sample_part, with_movements }

test "a line may be stretched or squeezed exactly to its limit, and no further" {
  part = sample_part([(79, 0), (1, 0), (45, 0), (1, 0), (50, 0)])
  expect part.runs_from(0) == [Run { end: 2, width: 80_000 }, Run { end: 3, width: 125_000 }]
}

test "a limit that falls between two widths is rounded inward" {
  part = Part { ..sample_part([(1, 0)]), stretch: 30_000, squeeze: 10_000 }
  expect part.narrowest_line() == 76_924 and part.widest_line() == 111_111
}

test "the last line may be short, and is squeezed but never stretched" {
  part = sample_part([(100, 0), (10, 0)])
  expect part.runs_from(1) == [Run { end: 2, width: 10_000 }]
  expect part.runs_from(0).map(run => part.printed_width(run)) == [100_000, 100_000]
  expect part.printed_width(Run { end: 2, width: 10_000 }) == 10_000
}

test "a movement's last line is treated as the part's is, and takes nothing from the next" {
  part = with_movements(sample_part([(100, 0), (10, 0), (10, 0), (80, 0)]), [0, 2])
  expect part.runs_from(0) == [Run { end: 1, width: 100_000 }, Run { end: 2, width: 110_000 }]
  expect part.runs_from(1) == [Run { end: 2, width: 10_000 }]
  expect part.printed_width(Run { end: 2, width: 110_000 }) == 100_000
  expect part.printed_width(Run { end: 2, width: 10_000 }) == 10_000
}

test "only a right-hand page needs a rest at its end" {
  part = sample_part([(100, 2), (100, 3), (100, 0)])
  expect part.has_time_to_leave(:left, 1) and not part.has_time_to_leave(:right, 1)
  expect part.has_time_to_leave(:right, 2)
}

expect Part { ..sample_part([(1, 0)]), page_height: 39_999 }.lines_per_page() == 3

import ./models/listener { Pace, Tick, silence_around }

fn play(beats: Size) -> Span {
  Span { beats: Fraction(beats), tempo: 60_000, is_rest: false }
}

fn rest(beats: Size, tempo: Size = 60, per: Size = 1) -> Span {
  Span { beats: Fraction(beats, per), tempo: tempo * 1000, is_rest: true }
}

fn wholes(measures: [List<Span>]) -> List<i128> { rests_after(measures).map(found => found.whole) }

fn befores(measures: [List<Span>]) -> List<i128> {
  rests_after(measures).map(found => found.before)
}

test "a rest that doesn't touch a barline is no use to it" {
  expect wholes([[play(1), rest(2), play(1)], [play(4)]]) == [0, 0]
}

test "a rest counts on both sides of the barline" {
  expect wholes([[play(3), rest(1)], [rest(2), play(2)], [rest(1), play(3)]]) == [3000, 1000, 0]
}

test "each barline in a long rest gets all of it" {
  expect wholes([[rest(4)], [rest(4)], [play(4)], [rest(4)]]) == [8000, 8000, 4000, 4000]
}

test "each beat of a rest is timed at its own tempo" {
  expect wholes([[play(2), rest(1, 120), rest(1, 30)], [rest(3, 180), play(1)]]) == [3500, 0]
}

test "thirds of a second add up to a whole one, and anything less doesn't" {
  third = rest(1, 60, per: 3)
  expect wholes([[play(1), third, third], [third, play(1)]]) == [1000, 0]
  expect wholes([[play(1), rest(999_998, 60, per: 999_999)]]) == [999]
}

test "there's no rest before a barline that follows a note" {
  expect befores([[rest(3), play(1)], [rest(4)]]) == [0, 4000]
}

test "the rest before a barline may have begun in an earlier measure, at another tempo" {
  expect befores([[play(3), rest(1)], [rest(4, 120)], [rest(1, 30)], [rest(2), play(2)]])
    == [1000, 3000, 5000, 0]
}

test "rounding the rest before one barline takes nothing from the next" {
  third = rest(1, 60, per: 3)
  expect befores([[play(1), third], [third], [third], [third]]) == [333, 666, 1000, 1333]
}

type Twelfths = Int where 1 <= it <= 14
data Sample { twelfths: Twelfths, pace: Pace, is_rest: Bool }

test "agrees with listening outward from each barline, tick by tick" (
  samples: List<(Sample, List<Sample>)>,
) {
  var measures = List<List<Span>>(), ticks = List<Tick>(), barlines = List<Size>()
  for (first, others) in samples {
    var spans = List<Span>()
    for Sample { twelfths, pace, is_rest } in [first] + others.first_items(2) {
      spans.push(Span { beats: Fraction(twelfths, 12), tempo: pace.tempo, is_rest })
      ticks.grow_by(twelfths, Tick { ninths: pace.ninths, is_silent: is_rest })
    }

    measures.push(spans)
    barlines.push(ticks.size)
  }

  expect rests_after(measures) == barlines.map(barline => silence_around(ticks, barline))
}

// Parts for the tests of several modules.
import random { Rng }
import ./part { CountRest, Label, Measure, Part, Side }
import ./timing { Rest }

// Lines are 100 mm wide and 10 mm high, and take 80 to 125 mm of music. A turn needs 3 seconds.
// Each measure is its width in millimeters, and the seconds of rest that it ends with.
pub fn sample_part(measures: [(Int, Int)], lines_per_page: Int = 2) -> Part {
  Part {
    page_width: 100_000,
    page_height: lines_per_page * 10_000,
    line_height: 10_000,
    stretch: 25_000,
    squeeze: 20_000,
    turn_time: 3000,
    count_rest: :both,
    first_side: :right,
    title_lines: 1,
    measures: List.filled_by(measures.size, index => Measure {
      width: measures[index].0 * 1000,
      rest: Rest { before: measures[index].1 * 1000, whole: measures[index].1 * 1000 },
      label: Label { first: index + 1, last: index + 1, file_line: index + 11 },
    }),
  }
}

// Begins a movement at each of these barlines.
pub fn with_movements(take part: Part, starts: [Int]) -> Part {
  for index, start in starts { part.measures[start].title = "No. {index + 1}" }
  part
}

// Puts the movement that begins at the barline on a new page.
pub fn with_new_page(take part: Part, start: Int) -> Part {
  part.measures[start].needs_new_page = true
  part
}

// Generated parts are small enough to try every layout of, and often land exactly on a limit.
pub table Width | millimeters: Int {
  narrow        | 25
  small         | 40
  medium        | 55
  wide          | 85
  full          | 100
}

pub type RestSeconds = Int where 2 <= it <= 3
pub type PageLines = Int where 1 <= it <= 3

pub data SmallPart {
  measures: [(Width, RestSeconds); 8],
  dropped: Int where 0 <= it <= 7,
  lines_per_page: PageLines,
  first_side: Side,
}

pub fn SmallPart.part(self) -> Part {
  measures = @measures[@dropped..].map(((width, rest)) => (width.millimeters, Int(rest)))
  Part { ..sample_part(measures, @lines_per_page), first_side: @first_side }
}

pub fn pick<T: Copy>(edit rng: Rng, choices: [T]) -> T { choices[rng.below(choices.size)] }

fn draw_rest(edit rng: Rng, need: Int) -> Int {
  max(pick(edit rng, [0, need / 2, need - 1, need - 1, need, need + 1]), 0)
}

// Draws a small part with any size of page and any limits. Most of its lengths are multiples of one
// unit, so that layouts often tie and lines land on a limit, or miss it by the least that they can.
pub fn draw_part(edit rng: Rng) -> Part {
  unit = pick(edit rng, [2, 1000, 3333, 50_000_000])
  page_units = rng.between(2, 10)

  // With so few measures, only wide ones fill enough pages to need a second turn.
  least_units = pick(edit rng, [1, page_units / 2, page_units])
  line_height = unit * rng.between(1, 3)
  turn_time = pick(edit rng, [0, 1, 2500, 3000, 999_999_999])
  is_ragged = rng.chance(0.3)
  has_movements = rng.chance(0.5)
  var measures = List<Measure>()
  for number in 1..=min(rng.between(1, 10), 7) {
    error = if is_ragged { rng.between(-1, 1) } else { 0 }
    units = if rng.chance(0.01) { 19 } else { rng.between(least_units, page_units) }
    whole = draw_rest(edit rng, turn_time)
    before = if rng.chance(0.5) { whole } else { min(draw_rest(edit rng, turn_time), whole) }
    has_title = has_movements and (number == 1 or rng.chance(0.3))
    measures.push(Measure {
      width: unit * units + error,
      rest: Rest { before, whole },
      label: Label { first: number, last: number, file_line: number + 10 },
      title: if has_title { "Scène {number % 4}" } else { none },
      needs_new_page: has_title and rng.chance(0.3),
    })
  }

  // Only a part with movements needs room for titles, and the page's height has to be a Length.
  spare = 999_999_999 / line_height - 4
  title_lines = min(pick(edit rng, [0, 1, 1, 2, 5]), spare)
  title_room = if has_movements {
    min(title_lines * pick(edit rng, [1, 1, 2, 3]), spare)
  } else {
    0
  }

  Part {
    page_width: unit * page_units,
    page_height: line_height * (title_room + pick(edit rng, [1, 2, 2, 3]))
      + pick(edit rng, [0, 1, line_height - 1]),
    line_height,
    stretch: pick(edit rng, [0, 25_000, 33_333, 50_000, 100_000, 200_000, 999_999_999]),
    squeeze: pick(edit rng, [0, 0, 10_000, 20_000, 33_333, 50_000, 99_999]),
    turn_time,
    count_rest: pick(edit rng, CountRest.all),
    first_side: pick(edit rng, Side.all),
    title_lines,
    measures,
  }
}

// Draws a part that can be broken into lines, but where a line that takes a narrow measure from the
// next often leaves too little, at once or a few lines later.
pub fn draw_brittle_part(edit rng: Rng) -> Part {
  lines: List<List<Int>> = [[100], [100], [100], [20, 70], [20, 70], [10, 10, 65]]
  var widths: List<Int> = [100]
  while widths.size < 6 { widths.extend(pick(edit rng, lines)) }
  widths.push(100)

  // The later measures have no time for a turn.
  restful = rng.between(2, 5)
  measures = List.filled_by(widths.size, index => {
    (widths[index], if index < restful and rng.chance(0.8) { 3 } else { 2 })
  })

  Part { ..sample_part(measures, pick(edit rng, [1, 1, 2])), first_side: pick(edit rng, Side.all) }
}

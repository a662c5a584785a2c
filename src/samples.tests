// Parts for the tests of several modules.
import ./part { Measure, Part }

// Lines are 100 mm wide and 10 mm high, and take 80 to 125 mm of music. A turn needs 3 seconds.
// Each measure is its width in millimeters, and the seconds of rest after it.
pub fn sample_part(measures: [(Int, Int)], lines_per_page: Int = 2) -> Part {
  Part {
    page_width: 100_000,
    page_height: lines_per_page * 10_000,
    line_height: 10_000,
    stretch: 25_000,
    squeeze: 20_000,
    turn_time: 3000,
    first_side: :right,
    measures: measures.map(((width, rest)) => Measure {
      width: width * 1000,
      rest_after: i128(rest * 1000),
    }),
  }
}

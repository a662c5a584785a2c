// A slow model of timing, which hears the music tick by tick. It uses none of the program's
// fractions.
import /src/timing { Rest }

// A tick is a twelfth of a beat. At these tempos, it lasts a whole number of ninths of a
// millisecond. `tempo` is in thousandths of a beat per minute, and `written` is as in a part file.
pub table Pace | written: Str | tempo: Size | ninths: Int {
  grave        | "37.5"       | 37_500      | 1200
  slow         | "40"         | 40_000      | 1125
  steady       | "60"         | 60_000      | 750
  walking      | "90"         | 90_000      | 500
  brisk        | "112.500"    | 112_500     | 400
  fast         | "180"        | 180_000     | 250
}

pub data Tick { ninths: Int, is_silent: Bool }

// Listens outward from a barline, which is given as the number of ticks before it.
pub fn silence_around(ticks: [Tick], barline: Int) -> Rest {
  var from = barline, to = barline
  while from > 0 and ticks[from - 1].is_silent { from -= 1 }
  while to < ticks.size and ticks[to].is_silent { to += 1 }
  Rest {
    before: ticks[from..barline].sum(tick => tick.ninths) / 9,
    whole: ticks[from..to].sum(tick => tick.ninths) / 9,
  }
}

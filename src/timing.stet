// Works out how long the player is silent at each barline.
import ./fraction { Fraction }

// In thousandths of a beat per minute.
pub type Tempo = Int where 1 <= it < 1_000_000_000

// A stretch of a measure in which the player either plays or rests, at one tempo.
pub data Span { beats: Fraction, tempo: Tempo, is_rest: Bool }

// A rest's exact length, rounded down once. The player's need is a whole number of milliseconds, so
// the rounding never changes whether a rest is long enough.
pub type Milliseconds = i128

fn Span.milliseconds(self) -> Fraction { @beats.times(Fraction(60_000_000, @tempo)) }

// Returns, for each measure, the length of the unbroken silence that touches its closing barline.
// That silence may run through any number of measures before the barline and after it.
pub fn rests_after(measures: [List<Span>]) -> List<Milliseconds> {
  var rests = List<Milliseconds>(), silence = Fraction(0)
  for barlines_passed, spans in measures {
    for span in spans {
      if span.is_rest {
        silence = silence.plus(span.milliseconds())
      } else {
        // A note ends the silence, which belongs to every barline since the last note.
        rests.grow_to(barlines_passed, round_down(silence))
        silence = Fraction(0)
      }
    }
  }

  rests.grow_to(measures.size, round_down(silence))
  rests
}

fn round_down(silence: Fraction) -> Milliseconds {
  silence.floor().to_integer().to_i128() else panic("no file that fits in memory rests this long")
}

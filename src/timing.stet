// Works out how long the player is silent at each barline.
part proofs/timing

import ./fraction { Fraction }
import ./ratio {
  Ratio, equality_is_transitive, equals_have_equal_sums, equals_round_alike, sum_is_no_less,
}
import ./silence {
  Sound, duration, is_rest_at, is_silent, silence_at, silence_before, sounds_before,
}

// In thousandths of a beat per minute.
pub type Tempo = Int where 1 <= it < 1_000_000_000

// A stretch of a measure in which the player either plays or rests, at one tempo.
pub data Span { beats: Fraction, tempo: Tempo, is_rest: Bool }

// A rest's exact length, rounded down once. The player's need is a whole number of milliseconds, so
// the rounding never changes whether a rest is long enough.
pub type Milliseconds = i128

// The unbroken silence that touches a barline: how much of it comes before the barline, and its
// whole length, on both sides.
pub data Rest { before: Milliseconds, whole: Milliseconds } where before <= whole

pub spec fn Span.sound(self) -> Sound {
  Sound { beats: @beats.value(), tempo: @tempo, is_rest: @is_rest }
}

pub spec fn as_sounds(spans: [Span]) -> List<Sound> { spans.map(span => span.sound()) }

// A pause is timed as a rest: a beat for each second, at 60 beats per minute.
pub fn pause(milliseconds: Size) -> Span {
  Span { beats: Fraction(milliseconds, 1000), tempo: 60_000, is_rest: true }
}

fn Span.milliseconds(self) -> Fraction {
  claim result.value() == @sound().milliseconds()

  @beats.times(Fraction(60_000_000, @tempo))
}

// Returns the rest at each measure's closing barline. It may run through any number of measures
// before the barline and after it.
pub fn rests_after(measures: [List<Span>]) -> List<Rest> {
  spec music = measures.map(spans => as_sounds(spans))
  claim result.size == measures.size
  claim every index, rest in result { silence_at(music, index + 1).rounds_down_to(rest.whole) }
  claim every index, rest in result { silence_before(music, index + 1).rounds_down_to(rest.before) }

  // The silence so far is the sounds from `start` to `end`.
  spec sounds = sounds_before(music, music.size)
  spec var start = 0
  spec var end = 0
  var befores = List<Milliseconds>(), wholes = List<Milliseconds>(), silence = Fraction(0)
  for barlines_passed, spans in measures {
    // Each barline that's been passed has its rest, or is in the silence so far.
    invariant is_timed(music, wholes, barlines_passed, start, end)
    invariant befores.size == barlines_passed
    invariant every i, rest in befores { silence_before(music, i + 1).rounds_down_to(rest) }
    invariant only_grows(befores, wholes, silence.value())

    proof measure_is_in_place(music, barlines_passed)
    for index, span in spans {
      invariant end == sounds_before(music, barlines_passed).size + index
      invariant is_timed(music, wholes, barlines_passed, start, end)
      invariant only_grows(befores, wholes, silence.value())
      invariant is_silent(sounds, start, end) and not is_rest_at(sounds, start - 1)

      // Nothing is rounded until the silence ends.
      invariant silence.value().equals(duration(sounds, start, end))

      prove music[barlines_passed][index] == span.sound()
      if span.is_rest {
        spec before = silence.value()
        silence = silence.plus(span.milliseconds())
        proof sum_is_no_less(before, span.sound().milliseconds(), silence.value())
        proof equals_have_equal_sums(
          before,
          duration(sounds, start, end),
          span.sound().milliseconds(),
        )

        // The code's sum has another denominator than the schoolbook one, but the same value.
        proof equality_is_transitive(
          silence.value(),
          before.plus(span.sound().milliseconds()),
          duration(sounds, start, end + 1),
        )
      } else {
        // A note ends the silence, which belongs to every barline since the last note.
        proof silence_is_shared(music, start, end)
        wholes.grow_to(barlines_passed, round_down(silence))
        silence = Fraction(0)
        spec start = end + 1
      }

      spec end += 1
    }

    befores.push(round_down(silence))
  }

  // The end of the part ends a silence, as a note does.
  proof silence_is_shared(music, start, end)
  wholes.grow_to(measures.size, round_down(silence))

  // So Rest's `where` never stops the program.
  prove every i, before in befores { before <= wholes[i] }
  List.filled_by(measures.size, index => Rest { before: befores[index], whole: wholes[index] })
}

fn round_down(silence: Fraction) -> Milliseconds {
  claim every exact: Ratio {
    if silence.value().equals(exact) { exact.rounds_down_to(result) }
  } by {
    equals_round_alike(silence.value(), exact, result)
  }

  // Most notes and barlines have no silence before them, and dividing is slow.
  if silence.is_zero() { return 0 }
  silence.floor().to_integer().to_i128() else panic("no file that fits in memory rests this long")
}

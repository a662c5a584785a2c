// How long the player is silent at a barline, for the claims. None of this runs.
import ./ratio { Ratio }

// Some beats that are all played or all rested, at a tempo in thousandths of a beat per minute.
pub spec data Sound { beats: Ratio, tempo: Int, is_rest: Bool }

pub spec fn Sound.milliseconds(self) -> Ratio {
  @beats.times(Ratio { numerator: 60 * 1000 * 1000, denominator: @tempo })
}

// The exact length of the sounds from `start` to `end`, in milliseconds.
pub spec fn duration(sounds: [Sound], start: Int, end: Int) -> Ratio {
  decreases end

  if not (0 <= start < end <= sounds.size) { return Ratio { numerator: 0, denominator: 1 } }
  duration(sounds, start, end - 1).plus(sounds[end - 1].milliseconds())
}

pub spec fn is_rest_at(sounds: [Sound], at: Int) -> Bool {
  sounds.get(at) is some(sound) and sound.is_rest
}

pub spec fn is_silent(sounds: [Sound], start: Int, end: Int) -> Bool {
  0 <= start <= end <= sounds.size and every i in start..end { sounds[i].is_rest }
}

// Listens back from a position, to just after the last note.
pub spec fn silence_start(sounds: [Sound], at: Int) -> Int {
  decreases at
  claim if 0 <= at <= sounds.size {
    is_silent(sounds, result, at) and not is_rest_at(sounds, result - 1)
  }

  if is_rest_at(sounds, at - 1) { silence_start(sounds, at - 1) } else { at }
}

// Listens on from a position, to the next note.
pub spec fn silence_end(sounds: [Sound], at: Int) -> Int {
  decreases sounds.size - at
  claim if 0 <= at <= sounds.size {
    is_silent(sounds, at, result) and not is_rest_at(sounds, result)
  }

  if is_rest_at(sounds, at) { silence_end(sounds, at + 1) } else { at }
}

// The sounds of the first `count` measures, in order.
pub spec fn sounds_before(measures: [List<Sound>], count: Int) -> [Sound] {
  decreases count

  measure = measures.get(count - 1) else return []
  sounds_before(measures, count - 1) + measure
}

// The exact length of the unbroken silence that touches a barline, in milliseconds.
pub spec fn silence_at(measures: [List<Sound>], barline: Int) -> Ratio {
  sounds = sounds_before(measures, measures.size)
  at = sounds_before(measures, barline).size
  duration(sounds, silence_start(sounds, at), silence_end(sounds, at))
}

// The exact length of the unbroken silence that ends at a barline, in milliseconds.
pub spec fn silence_before(measures: [List<Sound>], barline: Int) -> Ratio {
  sounds = sounds_before(measures, measures.size)
  at = sounds_before(measures, barline).size
  duration(sounds, silence_start(sounds, at), at)
}

// What would hurt a player is a note counted as rest, or a rest that's overlooked. The silence
// that's timed touches the position and holds no note, and takes in every other stretch that does
// the same.
pub proof fn times_all_the_rest_and_no_note(sounds: [Sound], at: Int) {
  require 0 <= at <= sounds.size

  spec start = silence_start(sounds, at)
  spec end = silence_end(sounds, at)
  claim is_silent(sounds, start, end) and start <= at <= end
  claim every from in 0..=at {
    every to in at..=sounds.size {
      if is_silent(sounds, from, to) { start <= from and to <= end }
    }
  }
}

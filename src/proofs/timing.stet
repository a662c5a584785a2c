// Why one pass through the music gives the silence at every barline.
part of timing

// The first barlines have their rests. Those after them, up to `passed`, are inside the
// silence that goes from `start` to `end`.
spec fn is_timed(
  music: [List<Sound>],
  rests: [Milliseconds],
  passed: Int,
  start: Int,
  end: Int,
) -> Bool {
  rests.size <= passed
    and (every i, rest in rests { silence_at(music, i + 1).rounds_down_to(rest) })
    and every barline in rests.size + 1..=passed {
      start <= sounds_before(music, barline).size <= end
    }
}

// The rest before a barline is no longer than its whole silence, or than the silence so far if that
// hasn't ended.
spec fn only_grows(befores: [Milliseconds], wholes: [Milliseconds], so_far: Ratio) -> Bool {
  every i, before in befores {
    if i < wholes.size { before <= wholes[i] } else { so_far.is_at_least(before) }
  }
}

proof fn is_prefix(music: [List<Sound>], count: Int, later: Int) {
  require 0 <= count <= later <= music.size
  decreases later
  claim sounds_before(music, count).is_prefix_of(sounds_before(music, later))

  if count < later { is_prefix(music, count, later - 1) }
}

// Where a measure's sounds are among all the sounds.
proof fn measure_is_in_place(music: [List<Sound>], index: Int) {
  require 0 <= index < music.size

  spec sounds = sounds_before(music, music.size)
  spec start = sounds_before(music, index).size
  claim sounds_before(music, index + 1).size == start + music[index].size <= sounds.size
  claim every i, sound in music[index] { sounds[start + i] == sound }

  is_prefix(music, index + 1, music.size)
}

// Every barline inside a whole silence gets all of it.
proof fn silence_is_shared(music: [List<Sound>], start: Int, end: Int) {
  spec sounds = sounds_before(music, music.size)

  require is_silent(sounds, start, end)
  require not is_rest_at(sounds, start - 1), not is_rest_at(sounds, end)

  claim every barline in 0..=music.size {
    if start <= sounds_before(music, barline).size <= end {
      silence_at(music, barline) == duration(sounds, start, end)
    }
  }
}

// What a layout owes to the text of a part file, and why a legal one gives it. None of this runs.
import ./layout { Line }
import ./notation { Score }
import ./part { Part }
import ./rules {
  has_rested_before, has_time_to_turn, is_legal, nothing_precedes_new_page, opens_page,
}
import ./silence { silence_at, silence_before }

// No measure begins a movement unless it's the first on its line.
pub spec fn keeps_movements_apart(score: Score, lines: [Line]) -> Bool {
  every line in lines {
    every index, measure in score.measures {
      if line.place.barline < index < line.run.end { measure.title is none }
    }
  }
}

// Each movement that's marked "new-page" is the first thing on its page.
pub spec fn begins_new_pages(score: Score, lines: [Line]) -> Bool {
  every index, measure in score.measures {
    if measure.new_page { opens_page(lines, index) }
  }
}

// Wherever a new page follows a right-hand one, the player is silent for as long as they need.
pub spec fn turns_only_in_silence(score: Score, lines: [Line]) -> Bool {
  every i in 1..lines.size {
    if lines[i - 1].place.side == :right and lines[i].place.row == 0 {
      silence_at(score.music(), lines[i].place.barline).is_at_least(score.turn_time)
    }
  }
}

// Wherever a new page follows a right-hand one, the player has already been silent for that long.
pub spec fn turns_only_after_silence(score: Score, lines: [Line]) -> Bool {
  every i in 1..lines.size {
    if lines[i - 1].place.side == :right and lines[i].place.row == 0 {
      silence_before(score.music(), lines[i].place.barline).is_at_least(score.turn_time)
    }
  }
}

// Rounding never decides a turn: the planner has time for one just where the exact silence that the
// file counts is as long as the player needs, or longer.
pub proof fn rounding_decides_no_turn(score: Score, part: Part, barline: Int) {
  require score.describes(part), 1 <= barline <= part.measures.size
  claim has_time_to_turn(part, barline) == match score.count_rest {
    :before => silence_before(score.music(), barline).is_at_least(score.turn_time)
    :both => silence_at(score.music(), barline).is_at_least(score.turn_time)
  }
}

// Nor does it decide whether a turn gets a remark.
pub proof fn rounding_decides_no_remark(score: Score, part: Part, barline: Int) {
  require score.describes(part), 1 <= barline <= part.measures.size
  claim has_rested_before(part, barline)
    == silence_before(score.music(), barline).is_at_least(score.turn_time)
}

// A legal layout has all the new pages that the file asks for.
pub proof fn layout_has_new_pages(score: Score, part: Part, lines: [Line]) {
  require score.describes(part), is_legal(part, lines)
  claim begins_new_pages(score, lines)

  prove every index, measure in score.measures {
    if measure.new_page { opens_page(lines, index) }
  } by {
    nothing_precedes_new_page(part, lines, index)
  }
}

// If the file says "count-rest before", a legal layout turns only after enough silence.
pub proof fn layout_rests_before_turns(score: Score, part: Part, lines: [Line]) {
  require score.describes(part), is_legal(part, lines)
  claim score.count_rest == :both or turns_only_after_silence(score, lines)
}

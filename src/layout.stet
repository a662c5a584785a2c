// Finds the most even layout of a part, by dynamic programming from its last barline to its first.
import ./part { Part, Run, Side, opposite }

// Where a line begins: at which barline, on which side, and below how many lines of its page.
pub data Place { barline: Size, side: Side, row: Size }

pub data Line { place: Place, run: Run }

// A sum of squared lengths, so it's in millionths of a square millimeter.
pub type Unevenness = i128

pub data Layout { lines: List<Line>, unevenness: Unevenness }

// The best way to go on from a place: the line to put there, where the next one begins, and the
// unevenness from here to the end of the part.
data Choice { run: Run, next: Place?, unevenness: Unevenness }

// The choices for each row at one barline. A choice is none if the part can't be finished from
// there.
data Choices { left: List<Choice?> = [], right: List<Choice?> = [] }

// Returns none if no layout keeps the part's limits and has time for its turns.
pub fn most_even(part: Part) -> Layout? {
  choices = choose_everywhere(part)
  var place = Place { barline: 0, side: part.first_side, row: 0 }, lines = List<Line>()
  first = try choice_at(choices, place)
  loop {
    choice = choice_at(choices, place) else panic("a choice only leads where there's another")
    lines.push(Line { place, run: choice.run })
    place = choice.next else return Layout { lines, unevenness: first.unevenness }
  }
}

fn choice_at(choices: [Choices], place: Place) -> Choice? {
  match place.side {
    :left => choices[place.barline].left[place.row]
    :right => choices[place.barline].right[place.row]
  }
}

fn choose_everywhere(part: Part) -> List<Choices> {
  var choices = List.filled(part.measures.size, Choices {})
  for barline in reverse 0..part.measures.size {
    runs = part.runs_from(barline)
    var here = Choices {}

    // Every line above this one holds a measure, so a very tall page can't make the table huge.
    for row in 0..min(part.lines_per_page(), barline + 1) {
      here.left.push(choose(part, choices, Place { barline, side: :left, row }, runs))
      here.right.push(choose(part, choices, Place { barline, side: :right, row }, runs))
    }

    choices[barline] = here
  }

  choices
}

// Tries each run at a place, given the choices at all later barlines. A tie goes to the candidate
// that's tried last, which is the longer line, and then the fuller page.
fn choose(part: Part, choices: [Choices], place: Place, runs: [Run]) -> Choice? {
  var best: Choice? = none
  empty_rows = part.lines_per_page() - (place.row + 1)
  for run in runs {
    line_cost = squared(part.printed_width(run) - run.width)
    if run.end == part.measures.size {
      best = better(best, Choice { run, next: none, unevenness: line_cost })
      continue
    }

    if part.can_end_page(place.side, run.end) {
      next_page = Place { barline: run.end, side: opposite(place.side), row: 0 }
      page_cost = squared(empty_rows * part.line_height)
      best = better(best, going_on(choices, run, next_page, line_cost + page_cost))
    }

    if empty_rows > 0 {
      next_row = Place { barline: run.end, side: place.side, row: place.row + 1 }
      best = better(best, going_on(choices, run, next_row, line_cost))
    }
  }

  best
}

fn going_on(choices: [Choices], run: Run, next: Place, cost: Unevenness) -> Choice? {
  later = try choice_at(choices, next)
  Choice { run, next, unevenness: cost + later.unevenness }
}

fn better(best: Choice?, candidate: Choice?) -> Choice? {
  challenger = candidate else return best
  if best is some(holder) and holder.unevenness < challenger.unevenness { best } else { candidate }
}

fn squared(length: Int) -> Unevenness { i128(length) * i128(length) }

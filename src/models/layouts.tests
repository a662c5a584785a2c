// A slow model of layouts, which tries them all. It's written from the rules in README.md, and
// shares nothing with the search or with the claims.
import /src/part { Part }
import /src/timing { Rest }

// A candidate layout says what comes after each of the part's first measures.
pub type After = same_line | new_line | new_page

fn all_candidates(size: Int) -> List<List<After>> {
  if size == 0 { return [[]] }
  all_candidates(size - 1).flat_map(shorter => After.all.map(after => shorter + [after]))
}

pub fn counted_rest(part: Part, barline: Int) -> i128 {
  Rest { before, whole } = part.measures[barline - 1].rest
  if part.count_rest == :before { before } else { whole }
}

pub fn is_last_of_movement(part: Part, index: Int) -> Bool {
  next = part.measures.get(index + 1) else return true
  next.title is not none
}

// Returns the unevenness so far, or none if a rule is broken. The part's last measure ends its line
// and its page, whatever the candidate says.
pub fn judge(part: Part, candidate: [After]) -> i128? {
  var total: i128 = 0, width = 0, lines = 0, page = if part.first_side == :right { 1 } else { 2 }
  for index, after in candidate {
    is_last = index == part.measures.size - 1
    if part.measures[index].needs_new_page and (lines > 0 or width > 0) { return none }
    width += part.measures[index].width
    if part.measures[index].title is not none { lines += part.title_lines }
    is_ending = is_last_of_movement(part, index)
    if after == :same_line and not is_last {
      if is_ending { return none }
      continue
    }

    gap = if is_ending and width < part.page_width { 0 } else { part.page_width - width }
    if gap * 100_000 > width * part.stretch or -gap * 100_000 > width * part.squeeze { return none }
    total += i128(gap) * gap
    width = 0
    lines += 1
    if lines * part.line_height > part.page_height { return none }
    if after == :new_line or is_last { continue }

    if page % 2 == 1 and counted_rest(part, index + 1) < part.turn_time { return none }
    total += ((part.page_height / part.line_height - lines) * part.line_height).pow(2)
    lines = 0
    page += 1
  }

  total
}

// Lists the ways to lay out the measures before a barline that keep every rule.
fn legal_candidates(part: Part, barline: Int) -> List<List<After>> {
  all_candidates(barline - 1)
    .map(start => start + [After.new_page])
    .filter(candidate => judge(part, candidate) is not none)
}

// The same, if turns took no time.
pub fn hasty_candidates(part: Part, barline: Int) -> List<List<After>> {
  legal_candidates(Part { ..part, turn_time: 0 }, barline)
}

// Lists the barlines after `start` where a layout's beginning can turn the page, but where no way
// of breaking the whole part into lines has a break.
pub fn dead_end_turns(part: Part, start: Int) -> List<Size> {
  whole = hasty_candidates(part, part.measures.size)
  var barlines = List<Size>()
  for barline in start + 1..part.measures.size {
    if whole.any(candidate => candidate[barline - 1] != :same_line) { continue }
    can_turn = legal_candidates(part, barline).any(candidate => {
      pages = candidate.count(after => after == :new_page)
      (pages % 2 == 1) == (part.first_side == :right)
    })

    if can_turn { barlines.push(barline) }
  }

  barlines
}

// Some layout keeps every rule but those of "new-page".
pub fn fits_unmarked(take part: Part) -> Bool {
  for edit measure in part.measures { measure.needs_new_page = false }
  not legal_candidates(part, part.measures.size).is_empty()
}

// Returns the most even layouts, with the one that wins a tie first. Where two candidates first
// differ, `all_candidates` puts the longer line first, and then the one that stays on its page.
pub fn most_even_candidates(part: Part) -> List<List<After>> {
  candidates = legal_candidates(part, part.measures.size)
  least = candidates.filter_map(candidate => judge(part, candidate)).min()
  candidates.filter(candidate => judge(part, candidate) == least)
}

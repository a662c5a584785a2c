// Why the search finds the best layout. Each choice in the table is *settled*: it's the best single
// step, given the choices after it. Induction along any legal layout then shows that the first
// choice is no worse than that layout.
part of layout

spec fn is_place(part: Part, place: Place) -> Bool {
  place.barline < part.measures.size
    and place.row <= place.barline
    and (place.row + 1) * part.line_height <= part.page_height
}

spec fn lookup(choices: [Choices], place: Place) -> Choice? {
  here = try choices.get(place.barline)
  try (if place.side == :left { here.left.get(place.row) } else { here.right.get(place.row) })
}

// The unevenness from a place to the end, if this run goes there and the table is followed from
// `next`. It's none if that breaks a rule or leads nowhere.
spec fn total_via(part: Part, choices: [Choices], place: Place, run: Run, next: Place?) -> Int? {
  if not is_line(part, place.barline, run) { return none }
  following = next else {
    return if run.end == part.measures.size { line_unevenness(part, run) } else { none }
  }

  if run.end == part.measures.size or not may_follow(part, place, run, following) { return none }
  later = try lookup(choices, following)
  line_unevenness(part, run) + page_unevenness(part, place, following) + later.unevenness
}

spec fn is_sound(part: Part, choices: [Choices], place: Place, found: Choice?) -> Bool {
  choice = found else return true
  total_via(part, choices, place, choice.run, choice.next) is some(total)
    and total == choice.unevenness
}

spec fn is_no_worse(found: Choice?, other: Int?) -> Bool {
  total = other else return true
  found is some(choice) and choice.unevenness <= total
}

spec fn beats(part: Part, choices: [Choices], place: Place, found: Choice?, run: Run) -> Bool {
  every next: Place? {
    is_no_worse(found, total_via(part, choices, place, run, next))
  }
}

spec fn is_settled(part: Part, choices: [Choices], place: Place, found: Choice?) -> Bool {
  is_sound(part, choices, place, found)
    and every run: Run { beats(part, choices, place, found, run) }
}

spec fn is_settled_from(part: Part, choices: [Choices], start: Int) -> Bool {
  every place: Place {
    if is_place(part, place) and place.barline >= start {
      is_settled(part, choices, place, lookup(choices, place))
    }
  }
}

// A choice depends only on the table's later barlines, so filling in an earlier one leaves it
// settled.
proof fn stays_settled(
  part: Part,
  before: [Choices],
  after: [Choices],
  place: Place,
  found: Choice?,
) {
  require before.size == after.size
  require every later in place.barline + 1..before.size { identical(before[later], after[later]) }
  require is_settled(part, before, place, found)
  claim is_settled(part, after, place, found)
}

// These lines are a legal beginning, and the next may go at `place`.
spec fn leads_to(part: Part, lines: [Line], place: Place) -> Bool {
  last =
    lines.last() else return place.barline == 0 and place.side == part.first_side and place.row == 0
  lines[0].place.barline == 0
    and lines[0].place.side == part.first_side
    and lines[0].place.row == 0
    and are_in_order(part, lines)
    and may_follow(part, last.place, last.run, place)
}

spec fn unevenness_before(part: Part, lines: [Line], place: Place) -> Int {
  last = lines.last() else return 0
  unevenness(part, lines) + page_unevenness(part, last.place, place)
}

// The first choice is no worse than following a legal layout for `count` lines, and then the table.
proof fn first_beats_detour(part: Part, choices: [Choices], lines: [Line], count: Int) {
  require is_settled_from(part, choices, 0), is_legal(part, lines), 0 <= count < lines.size
  decreases count
  claim is_place(part, lines[count].place)
  claim if lookup(choices, lines[count].place) is some(later) {
    is_no_worse(
      lookup(choices, lines[0].place),
      unevenness_before(part, lines[..count], lines[count].place) + later.unevenness,
    )
  }

  if count > 0 {
    first_beats_detour(part, choices, lines, count - 1)
    line = lines[count - 1]
    prove is_no_worse(
      lookup(choices, line.place),
      total_via(part, choices, line.place, line.run, lines[count].place),
    )
  }
}

proof fn first_beats_layout(part: Part, choices: [Choices], lines: [Line]) {
  require is_settled_from(part, choices, 0), is_legal(part, lines)
  claim is_no_worse(lookup(choices, lines[0].place), unevenness(part, lines))

  first_beats_detour(part, choices, lines, lines.size - 1)
  last = lines[lines.size - 1]
  prove is_no_worse(
    lookup(choices, last.place),
    total_via(part, choices, last.place, last.run, none),
  )
}

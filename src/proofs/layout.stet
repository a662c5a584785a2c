// Why the search finds the best layout. Each choice in the table is *settled*: it's the best single
// step, given the choices after it. Induction along any legal layout then shows that the first
// choice is no worse than that layout.
part of layout

// The rows that the music before a barline would take, with one measure to a line.
spec fn most_rows_before(part: Part, barline: Int) -> Int {
  decreases barline

  if barline <= 0 {
    0
  } else {
    most_rows_before(part, barline - 1) + rows_taken(part, barline - 1)
  }
}

spec fn is_place(part: Part, place: Place) -> Bool {
  place.barline < part.measures.size
    and place.row <= most_rows_before(part, place.barline)
    and has_slot(part.title_lines, place.barline, place.row)
    and rows_used(part, place) * part.line_height <= part.page_height
}

// The table has a place for any line that may follow one of its own.
proof fn leads_to_place(part: Part, place: Place, run: Run, next: Place?) {
  require is_place(part, place), is_line(part, place.barline, run)
  claim if next is some(following)
      and run.end < part.measures.size
      and may_follow(part, place, run, following) {
    is_place(part, following)
  }
}

// Each place at the barline, down to `last_row`, has a slot of its own.
proof fn slots_cover_places(part: Part, barline: Int, last_row: Int) {
  claim every place: Place {
    if is_place(part, place) and place.barline == barline and place.row <= last_row {
      slot = exact_slot(part.title_lines, barline, place.row)
      exact_row(part.title_lines, barline, slot) == place.row
        and 0 <= slot <= exact_slot(part.title_lines, barline, last_row)
    }
  }
}

// A slot that's no later than a row's stands for that row or a higher one.
proof fn slot_is_above(title_lines: Int, barline: Int, slot: Int, row: Int) {
  require 0 <= row, 0 <= slot <= exact_slot(title_lines, barline, row)
  claim 0 <= exact_row(title_lines, barline, slot) <= row
}

spec fn lookup(part: Part, choices: [Choices], place: Place) -> Choice? {
  try entry(part, try choices.get(place.barline), place)
}

spec fn entry(part: Part, here: Choices, place: Place) -> Choice?? {
  slot = exact_slot(part.title_lines, place.barline, place.row)
  if place.side == :left { here.left.get(slot) } else { here.right.get(slot) }
}

spec fn has_entry(part: Part, choices: [Choices], place: Place) -> Bool {
  choices.get(place.barline) is some(here) and entry(part, here, place) is not none
}

spec fn is_filled_from(part: Part, choices: [Choices], start: Int) -> Bool {
  every place: Place {
    if is_place(part, place) and place.barline >= start { has_entry(part, choices, place) }
  }
}

// The unevenness from a place to the end, if this run goes there and the table is followed from
// `next`. It's none if that breaks a rule or leads nowhere.
spec fn total_via(part: Part, choices: [Choices], place: Place, run: Run, next: Place?) -> Int? {
  if not is_line(part, place.barline, run) { return none }
  following = next else {
    return if run.end == part.measures.size { line_unevenness(part, run) } else { none }
  }

  if run.end == part.measures.size or not may_follow(part, place, run, following) { return none }
  later = try lookup(part, choices, following)
  line_unevenness(part, run) + page_unevenness(part, place, following) + later.unevenness
}

spec fn is_sound(part: Part, choices: [Choices], place: Place, found: Choice?) -> Bool {
  choice = found else return true
  total_via(part, choices, place, choice.run, choice.next) is some(total)
    and total == choice.unevenness
}

spec fn is_no_worse(found: Choice?, other: Int?) -> Bool {
  total = other else return true
  found is some(choice) and choice.unevenness <= total
}

spec fn row_of(next: Place?) -> Int {
  place = next else return 0
  place.row
}

// The choice has a longer line than the other step, or the same line and at least as full a page.
spec fn is_preferred(choice: Choice, run: Run, next: Place?) -> Bool {
  choice.run.end > run.end or (choice.run.end == run.end and row_of(choice.next) >= row_of(next))
}

spec fn beats_step(found: Choice?, run: Run, next: Place?, via: Int?) -> Bool {
  total = via else return true
  found is some(choice)
    and (choice.unevenness < total
      or (choice.unevenness == total and is_preferred(choice, run, next)))
}

spec fn beats(part: Part, choices: [Choices], place: Place, found: Choice?, run: Run) -> Bool {
  every next: Place? {
    beats_step(found, run, next, total_via(part, choices, place, run, next))
  }
}

spec fn is_settled(part: Part, choices: [Choices], place: Place, found: Choice?) -> Bool {
  is_sound(part, choices, place, found)
    and every run: Run { beats(part, choices, place, found, run) }
}

spec fn is_settled_from(part: Part, choices: [Choices], start: Int) -> Bool {
  every place: Place {
    if is_place(part, place) and place.barline >= start {
      is_settled(part, choices, place, lookup(part, choices, place))
    }
  }
}

// A choice depends only on the table's later barlines, so filling in an earlier one leaves it
// settled.
proof fn stays_settled(
  part: Part,
  before: [Choices],
  after: [Choices],
  place: Place,
  found: Choice?,
) {
  require before.size == after.size
  require every later in place.barline + 1..before.size { identical(before[later], after[later]) }
  require is_settled(part, before, place, found)
  claim is_settled(part, after, place, found)
}

spec fn unevenness_before(part: Part, lines: [Line], place: Place) -> Int {
  last = lines.last() else return 0
  unevenness(part, lines) + page_unevenness(part, last.place, place)
}

// The first choice is no worse than following a legal layout for `count` lines, and then the table.
proof fn first_beats_detour(part: Part, choices: [Choices], lines: [Line], count: Int) {
  require is_settled_from(part, choices, 0), is_legal(part, lines), 0 <= count < lines.size
  decreases count
  claim is_place(part, lines[count].place)
  claim if lookup(part, choices, lines[count].place) is some(later) {
    is_no_worse(
      lookup(part, choices, lines[0].place),
      unevenness_before(part, lines[..count], lines[count].place) + later.unevenness,
    )
  }

  if count > 0 {
    first_beats_detour(part, choices, lines, count - 1)
    line = lines[count - 1]
    leads_to_place(part, line.place, line.run, lines[count].place)
    prove is_no_worse(
      lookup(part, choices, line.place),
      total_via(part, choices, line.place, line.run, lines[count].place),
    )
  }
}

proof fn first_beats_layout(part: Part, choices: [Choices], lines: [Line]) {
  require is_settled_from(part, choices, 0), is_legal(part, lines)
  claim is_no_worse(lookup(part, choices, lines[0].place), unevenness(part, lines))

  first_beats_detour(part, choices, lines, lines.size - 1)
  last = lines[lines.size - 1]
  prove is_no_worse(
    lookup(part, choices, last.place),
    total_via(part, choices, last.place, last.run, none),
  )
}

// Where the line after line `index` begins, if `end` comes after the last of them.
spec fn place_after(lines: [Line], index: Int, end: Place?) -> Place? {
  line = lines.get(index + 1) else return end
  line.place
}

// Each line is the table's choice at its place, and they lead to `end`.
spec fn follows_table(part: Part, choices: [Choices], lines: [Line], end: Place?) -> Bool {
  every i in 0..lines.size {
    lookup(part, choices, lines[i].place) is some(choice)
      and choice.run == lines[i].run
      and choice.next == place_after(lines, i, end)
  }
}

// Following a legal layout for one more line, and then the table, is no worse than the whole
// layout.
proof fn detour_beats_layout(part: Part, choices: [Choices], lines: [Line], count: Int) {
  require is_settled_from(part, choices, 0), is_legal(part, lines), 0 <= count < lines.size
  decreases lines.size - count

  spec line = lines[count]
  spec via = total_via(part, choices, line.place, line.run, place_after(lines, count, none))
  claim beats_step(
    lookup(part, choices, line.place),
    line.run,
    place_after(lines, count, none),
    via,
  )
  claim via is some(total)
    and unevenness_before(part, lines[..count], line.place) + total <= unevenness(part, lines)

  first_beats_detour(part, choices, lines, count)
  if count + 1 < lines.size { detour_beats_layout(part, choices, lines, count + 1) }
}

// A layout that ties with the table's takes a best step at every place, and of those the table has
// the preferred one.
proof fn table_wins_tie(part: Part, choices: [Choices], chosen: [Line], other: [Line]) {
  require is_settled_from(part, choices, 0), is_legal(part, chosen), is_legal(part, other)
  require follows_table(part, choices, chosen, none)
  require lookup(part, choices, other[0].place) is some(first)
    and first.unevenness == unevenness(part, other)
  claim wins_tie(chosen, other)

  prove every i in 0..other.size {
    lookup(part, choices, other[i].place) is some(choice)
      and is_preferred(choice, other[i].run, place_after(other, i, none))
  } by {
    first_beats_detour(part, choices, other, i)
    detour_beats_layout(part, choices, other, i)
  }
}

// Numbers the rows that a line may begin in at one barline, for the search's table. Above that line
// are some whole titles, and at most a line of music for each earlier measure. So where a title is
// taller than all that music, most rows can't be reached, and those get no slot.
import ./part { TitleLines }

pub spec fn has_slot(title_lines: Int, barline: Int, row: Int) -> Bool {
  title_lines <= 0 or row % title_lines <= barline
}

// A row that has no slot gets that of the nearest row above it that has one.
pub spec fn exact_slot(title_lines: Int, barline: Int, row: Int) -> Int {
  if not (0 <= barline < title_lines) { return row }
  row / title_lines * (barline + 1) + min(row % title_lines, barline)
}

pub spec fn exact_row(title_lines: Int, barline: Int, slot: Int) -> Int {
  if not (0 <= barline < title_lines) { return slot }
  slot / (barline + 1) * title_lines + slot % (barline + 1)
}

pub fn slot_of(title_lines: TitleLines, barline: Size, row: Size) -> Size {
  claim result == exact_slot(title_lines, barline, row) and result <= row
  claim never panics

  if title_lines <= barline { return row }
  row / title_lines * (barline + 1) + min(row % title_lines, barline)
}

pub fn row_in(title_lines: TitleLines, barline: Size, slot: Size) -> Size {
  claim result == exact_row(title_lines, barline, slot)

  if title_lines <= barline { return slot }
  slot / (barline + 1) * title_lines + slot % (barline + 1)
}

test "only the rows that titles and earlier lines can reach have slots" {
  rows = [0, 1, 2, 10, 11, 12, 20]
  for slot, row in rows {
    expect row_in(10, 2, slot) == row and slot_of(10, 2, row) == slot
  }

  expect slot_of(10, 2, 19) == slot_of(10, 2, 12)
}

test "with short titles, every row has a slot" {
  title_lines = each(0, 1, 2, 3)
  expect slot_of(title_lines, 2, 7) == 7 and row_in(title_lines, 2, 7) == 7
}

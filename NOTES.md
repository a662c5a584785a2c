# Notes

## Open questions
- **Can one rest serve two turns?** Each turn is judged alone, as the spec words it, so if two facing
  pages hold nothing but one rest, the turns on either side both count all of it. With ten lines to
  a page and `turn 4`, a full page, two lines of rest that last 6 s, and two more full pages get two
  turns in those 6 s. That suits a player whose time mostly goes on freeing a hand. The alternative
  is to need 8 s, and so to refuse that part.
- **Does silence after the turn count?** The spec says "where the rest lasts", so the whole unbroken
  silence at the barline counts, on both sides of it. A turn may therefore come straight after a
  note, if the next page opens with a long enough rest, which the player can't yet see. The
  alternative is to count only the rest before the turn, as some houses do, and refuse more parts.
- **Is there time to turn between movements, or after the player's last note?** Only written rests
  count, so a part can be refused where the player has in fact stopped. Nor does `number` start a
  new line. The alternative is a mark for a movement's end, which would allow a turn.
- **What about repeats?** The spec has none, so rests are timed in written order, and turning back
  for a repeat isn't planned.

## Rules that must always hold
1. I'm never asked to turn a page unless I'm silent there for as long as I need, at the tempos in
   force during that rest. A rest of exactly that length is enough.
2. Every measure is printed once, in order.
3. No line is stretched or squeezed past my limits, and no page has more lines than fit on it.
4. No layout that keeps these rules is more even than the one that I get.
5. I'm told that there's no layout only when there's none, and I'm shown the passage in the way.
6. A mistake in my file is pointed out, and is never guessed around.

## Other rules
- Of two equally even layouts, the one that's chosen has the longer line where they first differ, or
  else stays on its page there.
- A rest at the very start or end of the part counts only for its written length.
- A line of the file ends with LF or CR LF. Any other line break between two pieces of text, such as
  a lone CR or U+2028, is a mistake, even in a comment.
- A decimal may also be written as `.5`, `+4` or `4e0`.
- `turn 0` allows a turn at any barline.
- A gradual change of tempo has to be written as steps, and a fermata adds no time.
- Where `number` makes the numbers jump, each range is named, as in "measures 118-120, 1-2". If a
  refusal names a barline by a number that two measures have, it adds the line of the file.
- Pages are numbered from 1, whichever side the first is on.
- A rest's length is shown rounded down to a millisecond, and stretch to the nearest 0.1%.
- Only one obstacle is reported. A measure that's too wide comes first, then a passage that makes no
  lines, and then the first passage that no choice of pages can get through.
- Where several rests in that passage are equally the longest, or are long enough but where no
  right-hand page can end, the latest is named.
- Only the first mistake in a file is reported. A missing setting, or a line that's taller than the
  page, is a mistake in the whole file and has no line number.

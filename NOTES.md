# Notes

## Open questions
- A refusal can say of one barline that "no right-hand page can end there", and then that "There's
  time to turn" there, but that the music after it makes no lines. Should the first be dropped? The
  ticket leaves all other words unchanged, so both are printed.

## Rules that must always hold
1. I'm never asked to turn a page unless I'm silent there for as long as I need, at the tempos in
   force during that rest. A rest of exactly that length is enough. Even between movements, only my
   rests and the pause that I gave count.
2. With `count-rest before`, I'm never asked to turn unless I've already been silent for as long as I
   need when I reach the end of the page.
3. Otherwise, every turn where I haven't is pointed out in the plan, and no other is.
4. Every measure is printed once, in order.
5. No line is stretched or squeezed past my limits, and no page has more lines than fit on it.
6. With either choice of `count-rest`, and with or without movements or `new-page`, no layout that
   keeps these rules is more even than the one that I get.
7. In all those cases, I'm told that there's no layout only when there's none, and I'm shown the
   passage in the way.
8. A mistake in my file is pointed out, and is never guessed around.
9. No line holds measures of two movements, and every title has its room on the page with its
   movement's first line.
10. In every plan that I get, each movement that I marked `new-page` is the first thing on its page.
11. A refusal for having nowhere to turn says that `new-page` ends the page, that there would be a
    layout without it, or that a turn leaves no lines, exactly when that's true.
12. Every title is printed whole, up to its comment.
13. Every `number` in an accepted file numbers a measure.

## Other rules
- Each turn is judged alone, so two turns may share one silence, even if it's shorter than both
  together.
- Only written rests and pauses count, even where a movement begins, where the numbers start again
  or after the player's last note. Nor does `number` start a new line.
- A pause counts as a rest at the very end of the earlier movement's last measure, so it comes
  before a turn between the two. `pause 0` adds nothing, but is still that movement's one pause.
- A movement's last line, if it's short, keeps its natural width and adds no unevenness. A short
  page adds unevenness even where a movement ends.
- `new-page` makes no time for a turn. If there's too little before that movement, it has to begin
  on a right-hand page, and if the earlier music can't end on a left-hand one, there's no layout.
- A title's lines count as lines of its page, but the plan has one line for it, outside the columns.
- A movement's first measure is number 1, unless there's a `number` since the previous measure, on
  either side of the `movement` line.
- Spaces and tabs separate a title's words. Control characters are Unicode's category Cc, so a
  no-break space, a joiner or a direction mark is part of the title, and is printed as it's given.
  A title has to be UTF-8, but the comment after it needn't be. Two movements may have one title.
- In `movement#2`, the first word isn't `movement`. So the `#` begins a comment, and what's left is a
  movement with no title, which is a mistake.
- After its first line, a refusal names each movement that has a measure in the passage, in order.
- Repeats aren't planned, and rests are timed in written order.
- The rest before a turn is the unbroken silence that ends at its barline, wherever that began. It's
  0 s if the page ends with a note. Rounding never decides whether it's long enough.
- With `count-rest before`, a refusal's passage and rests go by the rest before each barline too. If
  it's for having nowhere to turn, its last line is "Only the rest before a turn is counted."
- A `count-rest` with no value, or with any but `before` or `both`, is a mistake whose message names
  those two.
- Of two equally even layouts, the one that's chosen has the longer line where they first differ, or
  else stays on its page there.
- A rest at the very start or end of the part counts only for its written length.
- A line of the file ends with LF or CR LF. Any other line break between two pieces of text, such as
  a lone CR or U+2028, is a mistake, even in a comment.
- A decimal may also be written as `.5`, `+4` or `4e0`.
- `turn 0` allows a turn at any barline.
- A gradual change of tempo has to be written as steps, and a fermata adds no time.
- Where `number` or a movement makes the numbers jump, each range is named, as in "measures 118-120,
  1-2". If a refusal names a barline by a number that two measures have, even in different
  movements, it adds the line of the file.
- Pages are numbered from 1, whichever side the first is on.
- A rest's length is shown rounded down to a millisecond, and stretch to the nearest 0.1%.
- Only one obstacle is reported. A measure that's too wide comes first, then a passage that makes no
  lines, and then the first passage that no choice of pages can get through.
- Where several rests in that passage are equally the longest, or are long enough but where no
  right-hand page can end, the latest is named.
- Only the first mistake in a file is reported. A missing setting, or a line that's taller than the
  page, is a mistake in the whole file and has no line number. In a part with movements, so is a
  page that can't hold a title and one line. That message names `title-lines`, even if the line
  alone is too tall.
- A movement with no measures is reported at its own line, but is only found at the next `movement`
  or the end of the file. So a mistake on a line between those comes first.
- A second `number` for one measure is reported at its own line. One after the last measure is
  reported at its line only if the file has no other mistake, even one in the whole file.

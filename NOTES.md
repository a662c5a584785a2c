# Notes

## Rules that must always hold
These hold with either choice of `count-rest`, and with or without movements or `new-page`.

1. I'm never asked to turn a page unless I'm silent there for as long as I need, at the tempos in
   force during that rest. A rest of exactly that length is enough. Even between movements, only my
   rests and the pause that I gave count.
2. With `count-rest before`, I've already been silent for that long at the end of every page that I
   turn. Otherwise, every turn where I haven't is pointed out in the plan, and no other is.
3. Every measure is printed once, in order, and no line holds measures of two movements.
4. No line is stretched or squeezed past my limits, and no page has more lines than fit on it.
5. Every title is printed whole, up to its comment, and has its room on the page with its movement's
   first line. Each movement that I marked `new-page` is the first thing on its page.
6. No layout that keeps these rules is more even than the one that I get.
7. I'm told that there's no layout only when there's none, and I'm shown the passage in the way. A
   refusal for having nowhere to turn says that `new-page` ends the page, that there would be a
   layout without it, or that a turn leaves no lines, exactly when that's true.
8. A mistake in my file is pointed out, and is never guessed around. Every `number` in an accepted
   file numbers a measure.

## Other rules
These are the ones that neither SPEC.md nor README.md gives.

### The part file
- A line ends with LF or CR LF. Any other line break between two pieces of text, such as a lone CR
  or U+2028, is a mistake, even in a comment. A comment needn't be UTF-8.
- A decimal may also be written as `.5`, `+4` or `4e0`.
- A `tempo` or `beats` that no measure uses is accepted.
- A `number` for a movement's first measure may be on either side of the `movement` line. A `number`
  never starts a new line of music.
- `pause 0` adds nothing, but is still that movement's one pause.
- Spaces and tabs separate a title's words. Control characters are Unicode's category Cc, so a
  no-break space, a joiner or a direction mark is part of the title, and is printed as it's given.
  Two movements may have one title.
- In `movement#2`, the `#` begins a comment. What's left has no title, which is a mistake.

### Rests
- `turn 0` allows a turn at any barline.
- The rest before a turn may have begun on any earlier page, and is 0 s if the page ends with a
  note.
- A rest at the very start or end of the part counts only for its written length.
- A gradual change of tempo has to be written as steps, and a fermata adds no time.

### Plans and refusals
- Pages are numbered from 1, whichever side the first is on.
- A title has one line in the plan, outside the columns, however many of the page's lines it takes.
- A rest's length is shown rounded down to a millisecond, and stretch to the nearest 0.1%.
- Where `number` or a movement makes the numbers jump, each range is named, as in "measures 118-120,
  1-2". If a refusal names a barline by a number that two measures have, even in different
  movements, it adds the line of the file.
- After its first line, a refusal names each movement that has a measure in the passage, in order.
- Where several rests in the passage are equally the longest, the latest is named.
- A refusal may say of one barline both that no right-hand page can end there and that there's time
  to turn. The second line gives the reason for the first.
- With `count-rest before`, a refusal for having nowhere to turn ends with "Only the rest before a
  turn is counted."

### Mistakes
- Only the first mistake in a file is reported, at its own line. A movement with no measures is only
  found at the next `movement` or the end of the file, so a mistake on a line between those comes
  first. A `number` after the last measure is reported only if the file has no other mistake.
- A missing setting, or a line that's taller than the page, is a mistake in the whole file and has
  no line number. In a part with movements, so is a page that can't hold a title and one line. That
  message names `title-lines`, even if the line alone is too tall.
- A `count-rest` with no value, or with any but `before` or `both`, gets a message that names those
  two.

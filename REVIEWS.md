# Reviews

## 2027-01-06, after `new-page` (1a19c52)

**No bug found.**

What I tried, on the built program:
- 20,000 drawn files against a separate model with exact fractions, written from README.md and
  NOTES.md. They mix movements, `new-page`, pauses, titles' heights, `number`, tempo changes, both
  kinds of `count-rest` and many ties. All 11,711 plans and 8,289 refusals matched word for word.
- 5,000 more against a second model. The pages, lines, turns and unevenness of all 2,144 plans
  matched, and it found no layout for the 2,856 that were refused.
- One or two `new-page` lines at every place in examples/oboe.part, both examples cut short at every
  byte, and 8,000 damaged copies of them. Each misplaced `new-page` was reported at its line, and
  nothing crashed.
- Odd and extreme numbers, encodings and line ends, titles that look like keywords or like the plan,
  a file given twice, a link, a folder, a closed or full output, and a plan piped back in.
- Size: 100,000 measures take 0.3 s and 150 MB, also when refused or with 2,500 new pages. One rest
  through 40,000 different tempos takes 1.2 s.

### For the owner to decide
README.md or NOTES.md names each of these, so none is a bug, but each could hurt a user. The inputs
begin with `line-height 20`, `stretch 10%`, `squeeze 10%`, `turn 3`, `beats 4` and `tempo 120`, and
`;` stands for a line break.

Only 1 and 6 are undecided. The owner settled 2, 4 and 5 in the ticket on turns (d3e6806), and 3
follows from the ticket on movements (0a3329c). Those are listed to show what they can cost.

1. **A refusal hides that `new-page` is its cause** (the open question in NOTES.md). `page 100 x 200;
   movement A; measure 100 play 4; movement B; new-page; measure 100 play 4` is refused because "the
   pages are full after measure 1", with 2 of 10 lines used. It can also point well past the mark.
   With `page 100 x 80`, `first-page left` and five measures in B, the pages are "full after measure
   3" of B, though without `new-page` it all fits with no turn. README.md explains only the first
   case. Should the refusal name `new-page`?
2. **Two turns may share a silence that's too short for both.** With `page 100 x 20` and four
   measures of width 100 that play, rest, rest and play, the plan has two turns of 3 s in one rest
   of 4 s. The player would come in 2 s late, and nothing says that the rest is shared. It takes two
   facing pages with no note on them, so it's rare.
3. **A `#` cuts a title short without warning.** `movement C# minor` is printed as "MOVEMENT C", and
   `movement Sonata #2` as "MOVEMENT Sonata". Both are ordinary ways to write a title.
4. **A turn after the player's last note can cause a refusal.** `page 100 x 20; measure 100 play 4;
   measure 100 rest 4` has no layout, though there's nothing left to play.
5. **Repeats can't be written,** so a turn inside a repeated passage, or at its end, is passed as
   safe without counting the turn back. Only README.md warns of it.
6. **An endless page takes a lot of memory.** With `page 180 x 999999` and `line-height 25`, 8,000
   measures take 3.4 GB, four times what 4,000 take.

## 2027-01-06, a second review of the same code (7b72a08)

**No bug found.**

What I tried on the built program, where the review above didn't look:
- 3,000 drawn parts of symphony length (180 to 1,111 measures and multirests, 8 to 13 lines to a
  page) against a model with exact fractions, written after reading the code. All 1,003 plans matched
  word for word, and it found no layout for the 1,997 that were refused. For the 1,159 with nowhere
  to turn, it agreed on where the passage begins and where the pages are full.
- The tickets' promises that older files get exactly the same answer, against builds from before
  them. Of those parts, all 1,328 without `new-page` matched 6e830fd, and all 772 without movements
  matched 0a3329c, also with a `title-lines` added.
- Input that stalls for 75 s halfway, a plan or a long refusal that's left unread for as long,
  non-blocking pipes, a named pipe, a terminal, odd file names and wrong arguments. Nothing was lost.
- Invisible characters in titles and numbers, and a byte order mark at the start and partway through.
- Other kinds of size: a comment of 100 MB, a title of a million words, 400,000 rests in one measure,
  100,000 `number` lines and 30,000 measures on one line. None took over 1.2 s.

### For the owner to decide
The numbers go on from the list above, and the inputs begin the same way. README.md names 7, 8
and 10, and nothing rules out 9.

7. **A refusal can ask for a rest when a long one is there, and a later width is the trouble.**
   `page 100 x 20; measure 92 play 4; measure 8 play 4; multirest 10 measures 8; measure 80 play 4;
   measure 100 play 4` has "nowhere to turn in measures 1-2", since "the pages are full after measure
   1" and "there's no rest where a right-hand page can end". But measures 1-2 fill the page exactly,
   and 16 s of rest follow. That turn fails only because the next line would be 0.91 mm too narrow,
   and with 81 for 80 there's a plan. The refusal names neither the rest nor that line. It follows
   README.md's "A page can end only where the remaining music can still be broken into lines". Two of
   the 1,159 refusals above hid such a turn. Should a refusal name it?
8. **A new meter without a new `tempo` can pass a turn that's too short.** Going from 4/4 to 6/8,
   `page 100 x 20; measure 50 play 4; beats 6; measure 50 rest 6; measure 100 play 6` turns "in a
   rest of 3 s". If the eighths keep their speed, it's 1.5 s. The file can't say which note is the
   beat, so only README.md warns of it.
9. **A `number` that has no effect is dropped without warning.** In `page 100 x 40; number 0;
   movement A; number 9; measure 100 play 4; number 4`, the measure is number 9. A repeated or
   misplaced `pause` or `new-page` is a mistake. Should these be too?
10. **Lifting the limits on spacing makes a huge part slow.** With `stretch 999999%` and
    `squeeze 99.999%` in place of 10%, and 11 lines to a page, 2,000 measures take 1.2 s, and 10,000
    take 49 s.

## 2027-01-07, the owner's decisions

Points 1, 3, 7 and 9 are fixed, and README.md has their rules. The others stay as limits.

# Reviews

## 2027-01-06, after `new-page` (1a19c52)

**No bug found.**

What I tried, on the built program:
- 20,000 drawn files against a separate model with exact fractions, written from README.md and
  NOTES.md. They mix movements, `new-page`, pauses, titles' heights, `number`, tempo changes, both
  kinds of `count-rest` and many ties. All 11,711 plans and 8,289 refusals matched word for word.
- 5,000 more against a second model. The pages, lines, turns and unevenness of all 2,144 plans
  matched, and it found no layout for the 2,856 that were refused.
- One or two `new-page` lines at every place in examples/oboe.part, both examples cut short at every
  byte, and 8,000 damaged copies of them. Each misplaced `new-page` was reported at its line, and
  nothing crashed.
- Odd and extreme numbers, encodings and line ends, titles that look like keywords or like the plan,
  a file given twice, a link, a folder, a closed or full output, and a plan piped back in.
- Size: 100,000 measures take 0.3 s and 150 MB, also when refused or with 2,500 new pages. One rest
  through 40,000 different tempos takes 1.2 s.

### For the owner to decide
README.md or NOTES.md names each of these, so none is a bug, but each could hurt a user. The inputs
begin with `line-height 20`, `stretch 10%`, `squeeze 10%`, `turn 3`, `beats 4` and `tempo 120`, and
`;` stands for a line break.

Only 1 and 6 are undecided. The owner settled 2, 4 and 5 in the ticket on turns (d3e6806), and 3
follows from the ticket on movements (0a3329c). Those are listed to show what they can cost.

1. **A refusal hides that `new-page` is its cause** (the open question in NOTES.md). `page 100 x 200;
   movement A; measure 100 play 4; movement B; new-page; measure 100 play 4` is refused because "the
   pages are full after measure 1", with 2 of 10 lines used. It can also point well past the mark.
   With `page 100 x 80`, `first-page left` and five measures in B, the pages are "full after measure
   3" of B, though without `new-page` it all fits with no turn. README.md explains only the first
   case. Should the refusal name `new-page`?
2. **Two turns may share a silence that's too short for both.** With `page 100 x 20` and four
   measures of width 100 that play, rest, rest and play, the plan has two turns of 3 s in one rest
   of 4 s. The player would come in 2 s late, and nothing says that the rest is shared. It takes two
   facing pages with no note on them, so it's rare.
3. **A `#` cuts a title short without warning.** `movement C# minor` is printed as "MOVEMENT C", and
   `movement Sonata #2` as "MOVEMENT Sonata". Both are ordinary ways to write a title.
4. **A turn after the player's last note can cause a refusal.** `page 100 x 20; measure 100 play 4;
   measure 100 rest 4` has no layout, though there's nothing left to play.
5. **Repeats can't be written,** so a turn inside a repeated passage, or at its end, is passed as
   safe without counting the turn back. Only README.md warns of it.
6. **An endless page takes a lot of memory.** With `page 180 x 999999` and `line-height 25`, 8,000
   measures take 3.4 GB, four times what 4,000 take.

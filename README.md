# pageturn

pageturn is a command for whoever prepares an orchestral part, the sheet music for one instrument.
It chooses which measures go on each line, and which lines go on each page, so that the player only
turns a page during a long enough rest. Among the layouts that allow this, it picks the most evenly
spaced. If there's none, it points to the passage in the way.

## A first plan

You describe the part in a text file, which gives the page's size, and then each measure's width in
millimeters and the beats that are played or rested. This one is examples/flute.part:

    # A page holds two lines, and the player needs three seconds to turn it.
    page 170 x 50
    line-height 25
    stretch 25%
    squeeze 10%
    turn 3

    beats 4
    tempo 60
    measure 80 play 4
    measure 84 play 4
    measure 90 play 4
    measure 85 play 1 rest 3
    measure 75 rest 1 play 3
    measure 60 play 4

Run `stet build`, which writes the program to tmp/main, and then give it the file:

    $ tmp/main examples/flute.part
    Page 1 (right), 2 of 2 lines
      measures 1-2  stretched 3.7%
      measures 3-4  squeezed 2.9%
      TURN after measure 4, in a rest of 4 s

    Page 2 (left), 1 of 2 lines
      measures 5-6  natural width

    2 pages, 1 turn, unevenness 61

The turn has three beats of rest before it and one after it, which take four seconds at this tempo.
A player who needs five is out of luck. Here `-` makes the program read standard input:

    $ sed 's/^turn 3/turn 5/' examples/flute.part | tmp/main -
    pageturn: no layout exists: there's nowhere to turn in measures 1-5 (lines 10-14 of the file)
      No turn can be reached from the start, and the pages are full after measure 4.
      A turn needs 5 s. Where a right-hand page can end, the longest rest is 4 s, after measure 4.

examples/horn.part is a longer part, with a pickup, a multi-measure rest and changes of tempo.

The program exits with 0 for a plan, 1 if there's no layout, 2 for a mistake in the file or the
command, and 3 if the plan couldn't be written. A closed pipe, as with `| head`, ends it quietly
with 141.

## The part file

Each line says one thing, and `#` begins a comment, except within a title (see "Movements"). Lengths
are in millimeters. Numbers are below a million, with up to three decimal places, and beats may also
be fractions, such as `2/3`.

These settings are given once each, anywhere in the file. Only the last three are optional:

| Setting | Meaning |
|-|-|
| `page 180 x 250` | The width and height left for measures, after margins, clefs and key signatures |
| `line-height 25` | The height of a line of music, with the space around it |
| `stretch 30%` | How much wider than its natural width a line may be printed |
| `squeeze 10%` | How much narrower, below 100% |
| `turn 3` | The seconds that the player needs for a turn |
| `first-page left` | The side that the music starts on, which is otherwise `right` |
| `count-rest before` | Count only the rest before a turn. It's otherwise `both`, for both sides of the barline |
| `title-lines 2` | How many of the page's lines each movement's title takes, which may be 0 and is otherwise 1 |

The music is given in order:

| Line | Meaning |
|-|-|
| `beats 4` | The beats in each measure from here on |
| `tempo 96` | Those beats per minute from here on. Give it again if a new meter changes the beat |
| `measure 32 play 2.5 rest 1.5` | A measure's natural width, and then its beats in order, which must add up to `beats` |
| `measure 28 rest 2 tempo 60 rest 2` | The tempo may change within a measure, and then stays changed |
| `multirest 30 measures 8` | A multi-measure rest: one symbol 30 mm wide, which is never split |
| `number 0` | The next measure's number, as for a pickup. The first of the part or of a movement is otherwise 1 |
| `movement II. Andante` | A movement with this title begins at the next measure |
| `pause 10` | The seconds between this movement and the one before |
| `new-page` | This movement begins at the top of a page, left or right, with its title first |

Every `number` has to number a measure. So it's a mistake to give a second before that measure, even
with the same value or a `movement` between them, or to give one after the last measure.

### Movements

A part with movements has its first `movement` line before any measure, as examples/oboe.part does:

    # Three short movements. The only time to turn is between the first two.
    page 170 x 100
    line-height 25
    stretch 25%
    squeeze 10%
    turn 4

    movement I. Allegro
    beats 4
    tempo 120
    measure 80 play 4
    measure 84 play 4
    measure 50 play 3 rest 1

    movement II. Scène aux champs
    pause 10
    tempo 60
    measure 70 play 4
    measure 60 play 4

    movement III. Finale  # attacca, so there's no pause
    tempo 144
    multirest 40 measures 8
    measure 75 play 4

Its plan has a line for each title:

    $ tmp/main examples/oboe.part
    Page 1 (right), 3 of 4 lines
      MOVEMENT I. Allegro
      measures 1-2  stretched 3.7%
      measure 3     natural width
      TURN after measure 3, in a rest of 10.5 s

    Page 2 (left), 4 of 4 lines
      MOVEMENT II. Scène aux champs
      measures 1-2  natural width
      MOVEMENT III. Finale
      measures 1-9  natural width

    2 pages, 1 turn, unevenness 661

A title may be any UTF-8 text without control characters. After the word `movement`, a `#` begins a
comment only if it's a word by itself, so "Prelude in C# minor" and "Sonata #2" are printed whole.
A comment there needs a space or a tab on both sides of its `#`: `movement Finale # attacca` is
"Finale", but `movement Finale #attacca` is "Finale #attacca". So no title can have a lone `#`.

A `pause` is optional, and goes once between a `movement` line and its first measure, but never in
the first movement. Every movement needs a measure, and a page has to hold a title and one line.

A movement that's also played by itself can begin on a new page, so that its pages can be copied:

    movement II. Andante
    pause 10
    new-page
    measure 35 play 4

`new-page` is optional, and goes once between a `movement` line and its first measure, before or
after any `pause` or `number`. Only a comment may follow it. In the first movement it changes
nothing. Later movements may still share the marked one's pages.

## How it chooses

- **Turns.** Only a right-hand page ends with a turn. The rest there is the whole unbroken silence
  that touches the barline, before it and after it, with each beat timed at its own tempo. With
  `count-rest before`, it's only the silence that ends at the barline, in plans and in refusals.
  Each turn is judged alone, so two turns may share a silence that's shorter than both together.
- **Remarks.** A player can't see the rest that's on the next page. So where the rest before a turn
  is shorter than they need, the TURN line gives it, as in "(only 2.5 s before the turn)". Print a
  warning at the foot of that page, or rule such turns out with `count-rest before`.
- **Only written rests and pauses count,** even where a movement begins, where the numbers start
  again or after the player's last note. A pause is timed as a rest at the very end of the earlier
  movement's last measure, so it joins the silence on both sides.
- **Repeats aren't planned,** and rests are timed in written order. So check by hand any turn inside
  a repeated passage, or at its ends.
- **Lines.** Each movement begins a new line. A line fills the page's width, but the last of a
  movement or of the part keeps its natural width if it's short.
- **Pages.** A page may be short, down to one line, but is never blank. If the first turn is the
  trouble, try `first-page left`. A movement may begin partway down a page, but its title and first
  line share a page. A title's lines count as lines of that page, for unevenness too.
- **New pages.** The page before a `new-page` may be short, and adds unevenness like any other, so
  the earlier music may be spread differently. If it's a right-hand page, the player still needs
  time to turn it, which a long enough `pause` gives.
- **Unevenness** is a sum of squares, in mm². Each line adds the square of the width that it gains
  or loses, and each page but the last adds the square of the height of the lines that it lacks. So
  several small adjustments beat one large one.
- **Ties.** Of two layouts that are equally even, the chosen one has the longer line where they
  first differ, or else stays on its page there.

## When there's no layout

The refusal names one passage, which is the first of these that applies:

1. The first measure that's too wide for any line.
2. Measures that make no line. They begin at the furthest barline that lines can reach, and are in
   one movement. Together they're too wide for a line, and without the last they're too narrow.
3. A passage with nowhere to turn. It runs from the latest turn that can be reached, or the start,
   to just past the furthest barline where a right-hand page can end. A page can end only where the
   remaining music can still be broken into lines.

If there's nowhere to turn, the refusal says that "the pages are full" at that furthest barline, and
gives the passage's longest rest where a right-hand page can end. If other barlines inside the
passage have enough rest for a turn, it calls the last of them "long enough". It also points to
these causes:

- If the furthest barline begins a movement that's marked `new-page`, it says `"new-page" ends the
  page` in place of "the pages are full", whether or not the page has room left.
- If a page could be turned anywhere after the passage's start, with every rule kept up to there,
  but the remaining music makes no lines, it names the latest such barline:
  `There's time to turn after measure 10, but the music after it can't be broken into lines.` The
  refusal's other lines don't count that as a place where a page can end.
- If the part would have a layout with all its `new-page` lines removed, wherever they are, it adds
  `Without "new-page", there would be a layout.`

## Very large parts

Time and memory grow with the number of measures times the lines on a page. With 12 lines to a page,
100,000 measures take about 0.2 s and 150 MB, but 4,000 measures on one endless page take 0.9 GB.
Titles' lines count too: on such a page, 1,000 measures with four titles of 999,999 lines take
0.2 GB, and 300 measures with one each take 1 GB. Time also grows with the measures that fit on a
line, so a huge part is slow if it has almost no limits on stretching and squeezing.

## What's proved, and what's tested

The proofs cover what the file says, and which layout or passage is chosen. Most of the words and
figures that are then printed are only tested.

### Proved

These hold for every file that's accepted, whatever its settings and movements.

- **The file is read as it's written.** The planner gets the file's settings, the measures' widths,
  each whole title and each `new-page`. Every `number` numbers the measure that follows it.
- **Rests are timed exactly,** with each beat at the tempo in force and each pause at its given
  length. Rounding never decides whether a turn is allowed, or whether it gets a remark.
- **No turn is hurried.** Each is in a silence that's as long as the player needs. With
  `count-rest before`, that much of the silence comes before the turn. Each turn's line appears in
  the plan, with a remark just when too little of its rest comes before it.
- **The music fits.** Every measure is on exactly one line, in order. No line passes the limits on
  stretching and squeezing, or holds measures of two movements. No page is blank, and each has room
  for its lines and titles. A movement that's marked `new-page` is the first thing on its page.
- **The layout is the best one.** No layout that keeps those rules is more even. Its unevenness, and
  the choice between equals, are as "How it chooses" says.
- **A refusal is right.** A part is refused only if no layout keeps those rules. The passage, and
  the rests and the turn that are picked out for it, are as "When there's no layout" says. The lines
  that begin "There's time to turn" and "Without" are made just when they apply.
- **Planning finishes.** The searches for the layout and for the passage always end. Neither they
  nor the wording of the answer can crash, unless memory runs out or billions of lines overflow the
  sum of unevenness.

The proofs rely on the claims of Stet's libraries, and take a decimal's value from its
`Decimal.read`. The library's greatest common divisor isn't proved, so its answer is checked on
every call. The program would stop there, and not time a rest wrongly.

### Only tested

- **Accepting and refusing files.** It's only tested that a good file is accepted, and that a
  mistake is reported with its line. That includes beats that don't add up and stray line breaks,
  either of which could make a rest look longer than it is. The tests make random files, and put
  slips on every line of them.
- **Numbering.** The numbers of the measures that have no `number` are only tested, and so is each
  measure's line in the file.
- **What's printed.** The pages, lines, titles, measure numbers and figures of a plan are only
  tested, and so is that each turn is printed just once, under the right page. The same goes for a
  refusal's words, figures and order of lines, including `"new-page" ends the page`. For random
  files, the whole plan is compared with a model that times the rests separately and tries every
  layout, and the whole refusal is compared with the passage that was found.
- **Running the command.** Getting the text from the file and the exit codes are only tested, and so
  is that reading and timing don't crash.

## Working on the code

Run `stet test --scripts` for the tests, and `stet prove` for the proofs. These are in src/:

| Files | What they hold |
|-|-|
| main, reader, words, timing, fraction | The command, and reading and timing a part file |
| part, layout, slots, obstacle, report | The searches for a layout or a passage, and the words for them |
| notation, silence, ratio | What a file says and how long a rest is, for the claims |
| rules, score_rules, obstacle_rules | What makes a layout or a passage right, for the claims |
| proofs/ | The lemmas behind the claims |
| cases/ | Worked examples of plans, refusals and mistakes |
| samples, sample_files, models/ | The tests' parts and files, and their slow models |

The scripts in test/ run the built program, mostly on very large parts. NOTES.md has the rules that
must always hold, and the finer ones that this page leaves out.

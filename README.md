# pageturn

Chooses line and page breaks for an orchestral part. It turns a page only where the player has a
long enough rest, and among the layouts that allow this it picks the most evenly spaced. If there's
none, it points to the passage in the way.

Build it with `stet build`, which writes tmp/main. Then give it a part file, or `-` for standard input:

    $ tmp/main examples/horn.part
    Page 1 (right), 3 of 3 lines
      measures 0-4   stretched 3.7%
      measures 5-8   stretched 4.9%
      measures 9-12  stretched 3.7%
      TURN after measure 12, in a rest of 4 s (only 2.5 s before the turn)

    Page 2 (left), 3 of 3 lines
      measures 13-16  stretched 6.3%
      measures 17-27  squeezed 6.6%
      measures 28-31  stretched 3.7%

    Page 3 (right), 1 of 3 lines
      measures 32-34  natural width

    3 pages, 1 turn, unevenness 416

A player who needs five seconds is out of luck:

    $ sed 's/^turn 4/turn 5/' examples/horn.part | tmp/main -
    pageturn: no layout exists: there's nowhere to turn in measures 0-13 (lines 11-25 of the file)
      No turn can be reached from the start, and the pages are full after measure 12.
      A turn needs 5 s. Where a right-hand page can end, the longest rest is 4 s, after measure 12.

It exits with 0 for a plan, 1 if there's no layout, 2 for a mistake in the file or the command, and
3 if the plan couldn't be written. A closed pipe, as with `| head`, ends it quietly with 141.

## The part file

Each line says one thing, and `#` begins a comment, except within a title (see "Movements"). Lengths
are in millimeters. Numbers are below a million, with up to three decimal places, and beats may also
be fractions, such as `2/3`.

These settings are given once each, anywhere in the file. Only the last three are optional:

| Setting | Meaning |
|-|-|
| `page 180 x 250` | The width and height left for measures, after margins, clefs and key signatures |
| `line-height 25` | The height of a line of music, with the space around it |
| `stretch 30%` | How much wider than its natural width a line may be printed |
| `squeeze 10%` | How much narrower, below 100% |
| `turn 3` | The seconds that the player needs for a turn |
| `first-page left` | The side that the music starts on, which is otherwise `right` |
| `count-rest before` | Count only the rest before a turn. It's otherwise `both`, for both sides of the barline |
| `title-lines 2` | How many of the page's lines each movement's title takes, which may be 0 and is otherwise 1 |

The music is given in order:

| Line | Meaning |
|-|-|
| `beats 4` | The beats in each measure from here on |
| `tempo 96` | Those beats per minute from here on. Give it again if a new meter changes the beat |
| `measure 32 play 2.5 rest 1.5` | A measure's natural width, and then its beats in order, which must add up to `beats` |
| `measure 28 rest 2 tempo 60 rest 2` | The tempo may change within a measure, and then stays changed |
| `multirest 30 measures 8` | A multi-measure rest: one symbol 30 mm wide, which is never split |
| `number 0` | The next measure's number, as for a pickup. The first of the part or of a movement is otherwise 1 |
| `movement II. Andante` | A movement with this title begins at the next measure |
| `pause 10` | The seconds between this movement and the one before |
| `new-page` | This movement begins at the top of a page, left or right, with its title first |

Every `number` has to number a measure. So it's a mistake to give a second before that measure, even
with the same value or a `movement` between them, or to give one after the last measure.

### Movements

A part with movements has its first `movement` line before any measure, as examples/oboe.part does:

    # Three short movements. The only time to turn is between the first two.
    page 170 x 100
    line-height 25
    stretch 25%
    squeeze 10%
    turn 4

    movement I. Allegro
    beats 4
    tempo 120
    measure 80 play 4
    measure 84 play 4
    measure 50 play 3 rest 1

    movement II. Scène aux champs
    pause 10
    tempo 60
    measure 70 play 4
    measure 60 play 4

    movement III. Finale  # attacca, so there's no pause
    tempo 144
    multirest 40 measures 8
    measure 75 play 4

Its plan has a line for each title:

    $ tmp/main examples/oboe.part
    Page 1 (right), 3 of 4 lines
      MOVEMENT I. Allegro
      measures 1-2  stretched 3.7%
      measure 3     natural width
      TURN after measure 3, in a rest of 10.5 s

    Page 2 (left), 4 of 4 lines
      MOVEMENT II. Scène aux champs
      measures 1-2  natural width
      MOVEMENT III. Finale
      measures 1-9  natural width

    2 pages, 1 turn, unevenness 661

A title may be any UTF-8 text without control characters. After the word `movement`, a `#` begins a
comment only if it's a word by itself, so "Prelude in C# minor" and "Sonata #2" are printed whole.
A comment there needs a space or a tab on both sides of its `#`: `movement Finale # attacca` is
"Finale", but `movement Finale #attacca` is "Finale #attacca". So no title can have a lone `#`.

A `pause` is optional, and goes once between a `movement` line and its first measure, but never in
the first movement. Every movement needs a measure, and a page has to hold a title and one line.

A movement that's also played by itself can begin on a new page, so that its pages can be copied:

    movement II. Andante
    pause 10
    new-page
    measure 35 play 4

`new-page` is optional, and goes once between a `movement` line and its first measure, before or
after any `pause` or `number`. Only a comment may follow it. In the first movement it changes
nothing. Later movements may still share the marked one's pages.

## How it chooses

- **Turns.** Only a right-hand page ends with a turn. The rest there is the whole unbroken silence
  that touches the barline, before it and after it, with each beat timed at its own tempo. With
  `count-rest before`, it's only the silence that ends at the barline, in plans and in refusals.
- **Remarks.** A player can't see the rest that's on the next page. So where the rest before a turn
  is shorter than they need, the TURN line gives it, as in "(only 2.5 s before the turn)". Print a
  warning at the foot of that page, or rule such turns out with `count-rest before`.
- **Only written rests and pauses count,** even where a movement begins, where the numbers start
  again or after the player's last note. A pause is timed as a rest at the very end of the earlier
  movement's last measure, so it joins the silence on both sides.
- **Repeats aren't planned,** and rests are timed in written order. So check by hand any turn inside
  a repeated passage, or at its ends.
- **Lines.** Each movement begins a new line. A line fills the page's width, but the last of a
  movement or of the part keeps its natural width if it's short.
- **Pages.** A page may be short, down to one line, but is never blank. If the first turn is the
  trouble, try `first-page left`. A movement may begin partway down a page, but its title and first
  line share a page. A title's lines count as lines of that page, for unevenness too.
- **New pages.** The page before a `new-page` may be short, and adds unevenness like any other, so
  the earlier music may be spread differently. If it's a right-hand page, the player still needs time
  to turn it, which a long enough `pause` gives.
- **Unevenness** is a sum of squares, in mm². Each line adds the square of the width that it gains
  or loses, and each page but the last adds the square of the height of the lines that it lacks. So
  several small adjustments beat one large one.

## When there's nowhere to turn

The refusal names the passage, the longest rest where a right-hand page can end, and the barline
where "the pages are full". It also points to these causes:

- If that barline begins a movement that's marked `new-page`, it says `"new-page" ends the page` in
  place of "the pages are full", whether or not the page has room left.
- If a page could be turned anywhere after the passage's start, with every rule kept up to there, but
  the remaining music makes no lines, it names the latest such barline: `There's time to turn after
  measure 10, but the music after it can't be broken into lines.` The refusal's other lines don't
  count that as a place where a page can end.
- If the part would have a layout with all its `new-page` lines removed, wherever they are, it adds
  `Without "new-page", there would be a layout.`

## What's proved, and what's tested

The proofs cover what the file says, and the layout or passage that's chosen. That the printed plan
or refusal shows that choice correctly is only tested, except as "The remarks" and "The causes"
say below.

**Reading and timing.** For any file that's accepted, it's proved that:

- The planner gets the settings and the measures' widths that the text gives, and each movement's
  whole title, up to its comment, and any `new-page` with its first measure.
- Every `number` has a measure or a multirest after it, and the next of those begins with that number.
- The planner gets the whole unbroken silence that the text describes at each barline, and the part
  of it that comes before the barline. Each has every beat at the tempo in force and any pause at
  its given length, and is worked out exactly and then rounded down to a millisecond. That rounding
  never decides whether a turn is allowed, or whether it gets a remark.

**The layout.** With either choice of `count-rest`, and with or without movements or `new-page`,
it's proved of the chosen layout that:

- Every measure is on exactly one line, in order. No line passes the limits on stretching and
  squeezing, and no page is blank or holds more lines than fit.
- No line holds measures of two movements. Each page is tall enough for its lines together with the
  titles of all the movements that begin on it.
- Each movement that the text marks `new-page` is the first thing on its page.
- Every turn is in a silence that the text makes at least as long as the player needs. Each turn is
  judged alone, so two turns may share a silence that's shorter than both together.
- With `count-rest before`, the player has already been silent for that long at the end of each page
  that's turned.
- Its unevenness is as defined above, and no layout that keeps those rules has less.
- If another layout is just as even, then where the two first differ, the chosen one has the longer
  line, or else stays on its page.

**The remarks.** Every turn has a TURN line, with a remark just when the rest before the turn is
shorter than the player needs. It's proved that the right turns get a remark, and that each turn's
line appears somewhere in the plan. That it's printed just once, under the right page and with the
right measure and seconds, is only tested.

**No layout.** It's proved that a part is found to have no layout only when none keeps the rules
above, and that a passage in the way is then always found. It's the first of these that applies:

- The first measure that's too wide for any line.
- Measures that make no line. They begin at the furthest barline that lines can reach, and are in
  one movement. Together they're too wide for a line, and without the last they're too narrow.
- A passage with nowhere to turn. It runs from the latest turn that can be reached, or the start, to
  just past the furthest barline where a right-hand page can end. (A page can end only where the
  remaining music can still be broken into lines.) The refusal's "longest rest" is the passage's
  longest at such a barline. If other barlines inside the passage have enough rest for a turn, the
  last of them is the one that it calls "long enough".

**The causes.** Where there's nowhere to turn, it's proved that the lines made for the refusal have:

- One that begins "There's time to turn" just when a turn after the passage's start leaves music that
  makes no lines. The turn that's found is the latest.
- The one that begins "Without" just when the part would have a layout with no movement marked
  `new-page`.

Printing those lines in order, naming that turn's measure, and saying that `"new-page" ends the page`
are only tested.

The search and finding the passage are proved to end. Neither they nor the wording of the answer
can crash, unless memory runs out or billions of lines overflow the sum of unevenness.

The terms are defined in src/notation.stet (what a file says), src/silence.stet and src/ratio.stet
(how long a rest is), src/rules.stet (layouts) and src/obstacle_rules.stet (the passage). The proofs
rely on the claims of Stet's libraries, and take a decimal's value from its `Decimal.read`.

**Checked on every call.** The library's greatest common divisor isn't proved, so each use checks
that it divides both numbers. The program would stop there, and not time a rest wrongly.

**Only tested:**

- That a good file is accepted, and that a mistake is refused with its line. That includes beats that
  don't add up, and a stray line break, either of which could make a rest look longer than it is.
  It also includes a `pause` or a `new-page` that's misplaced or repeated, a bad title, a
  `number` that's repeated, and a `movement` that has no measures or comes too late. The tests make
  random files, and then put slips on every line of them.
- The numbers of the measures that have no `number`, and every measure's line in the file.
- The printed pages, lines, titles and figures, and the exit codes. For random files, the whole plan
  is compared with a model that times the rests separately and tries every layout, and the whole
  refusal is compared with the passage that was found.
- Getting the text from the file, and that reading and timing it don't crash.

Time and memory grow with the number of measures times the lines on a page. With 12 lines to a page,
100,000 measures take about 0.2 s and 150 MB, but 4,000 measures on one endless page take 0.9 GB.
Titles' lines count too: on such a page, 1,000 measures with four titles of 999,999 lines take
0.2 GB, and 300 measures with one each take 1 GB. Time also grows with the measures that fit on a
line.

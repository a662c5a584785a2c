// Worked examples of the plans that main prints.
import server/scenarios { CommandResult, run_command, write_file }
import /src/main { with_tool }
import /src/sample_files { allegro, on_pages_of, renumbered }

fn expect_plan(input: Str, plan: Str) {
  expect run_command("-", input: input) == CommandResult { stdout: "{plan}\n" }
}

// Lines

test "a line where the numbers start again names both ranges" with scenarios {
  plan = """
    Page 1 (right), 2 of 2 lines
      measures 1-3, 1-2  natural width
      measures 3-4       natural width

    1 page, 0 turns, unevenness 0
    """

  with_tool(() => expect_plan(on_pages_of(40, [renumbered]), plan))
}

test "of two layouts that are equally even, the one with the longer line is printed"
    with scenarios {
  input = """
    page 100 x 100
    line-height 20
    stretch 25%
    squeeze 20%
    turn 3
    beats 4
    tempo 120
    measure 90 play 4
    measure 20 play 4
    measure 90 play 4
    measure 100 play 4
    """
  plan = """
    Page 1 (right), 3 of 5 lines
      measures 1-2  squeezed 9.1%
      measure 3     stretched 11.1%
      measure 4     natural width

    1 page, 0 turns, unevenness 200
    """

  with_tool(() => expect_plan(input, plan))
}

test "a file with CR LF may begin at any number, and start again within a line" with scenarios {
  music = """
    number 118
    measure 30 play 4
    measure 30 play 4
    number 1
    measure 40 play 4
    measure 100 play 4
    measure 50 play 4
    """
  plan = """
    Page 1 (right), 2 of 2 lines
      measures 118-119, 1  natural width
      measure 2            natural width
      TURN after measure 2, in a rest of 0 s

    Page 2 (left), 1 of 2 lines
      measure 3  natural width

    2 pages, 1 turn, unevenness 0

    """

  with_tool(() => {
    write_file("flute.part", on_pages_of(40, [music], turn: 0).replace("\n", "\r\n"))
    expect run_command("flute.part") == CommandResult { stdout: plan }
  })
}

// Turns and their remarks

// The most even layout has its only rest at the top of the second page.
const rest_overleaf = """
  page 100 x 40
  line-height 20
  stretch 30%
  squeeze 25%
  turn 3
  beats 4
  tempo 120
  measure 50 play 4
  measure 50 play 4
  measure 50 play 4
  measure 50 play 4
  multirest 20 measures 4
  measure 40 play 4
  measure 40 play 4
  """

test "a turn straight after a note is pointed out" with scenarios {
  plan = """
    Page 1 (right), 2 of 2 lines
      measures 1-2  natural width
      measures 3-4  natural width
      TURN after measure 4, in a rest of 8 s (only 0 s before the turn)

    Page 2 (left), 1 of 2 lines
      measures 5-10  natural width

    2 pages, 1 turn, unevenness 0
    """

  with_tool(() => {
    expect_plan(rest_overleaf, plan)
    expect_plan(rest_overleaf + "\ncount-rest both", plan)
  })
}

test "counting only the rest before a turn keeps it on the page that's turned" with scenarios {
  plan = """
    Page 1 (right), 2 of 2 lines
      measures 1-2  natural width
      measures 3-8  squeezed 16.7%
      TURN after measure 8, in a rest of 8 s

    Page 2 (left), 1 of 2 lines
      measures 9-10  natural width

    2 pages, 1 turn, unevenness 400
    """

  with_tool(() => expect_plan(rest_overleaf.replace("beats", "count-rest before\nbeats"), plan))
}

fn plan_of_two_measures(rest: Str) -> Text {
  """
    Page 1 (right), 1 of 1 line
      measure 1  natural width
      TURN after measure 1, in a rest of {rest}

    Page 2 (left), 1 of 1 line
      measure 2  natural width

    2 pages, 1 turn, unevenness 0
    """
}

test "exactly enough rest before a turn gets no remark" with scenarios {
  // Two thirds of a second, and then one third.
  music = """
    count-rest both
    measure 100 play 2 rest 1 tempo 180 rest 1
    measure 100 rest 3 play 1
    """

  input = on_pages_of(20, [music], turn: 1, tempo: "90")
  with_tool(() => expect_plan(input, plan_of_two_measures("2 s")))
}

test "a hair too little rest before a turn is pointed out, and rounded down" with scenarios {
  music = """
    measure 100 play 1 rest 3
    tempo 60
    measure 100 rest 2 play 2
    """

  input = on_pages_of(20, [music], tempo: "60.001")
  plan = plan_of_two_measures("4.999 s (only 2.999 s before the turn)")
  with_tool(() => expect_plan(input, plan))
}

test "a player who needs no time gets no remark" with scenarios {
  input = on_pages_of(20, ["measure 100 play 4", "measure 100 play 4"], turn: 0, tempo: "60")
  with_tool(() => expect_plan(input, plan_of_two_measures("0 s")))
}

test "the rest before a turn may have begun on an earlier page" with scenarios {
  music = """
    first-page left
    measure 100 play 1 rest 1
    measure 50 rest 2
    measure 50 tempo 80 rest 2
    measure 100 rest 1 play 1
    count-rest before
    """

  input = on_pages_of(20, [music], beats: 2)
  plan = """
    Page 1 (left), 1 of 1 line
      measure 1  natural width

    Page 2 (right), 1 of 1 line
      measures 2-3  natural width
      TURN after measure 3, in a rest of 3 s

    Page 3 (left), 1 of 1 line
      measure 4  natural width

    3 pages, 1 turn, unevenness 0
    """

  with_tool(() => expect_plan(input, plan))
}

test "two turns may share one silence that's shorter than both together" with scenarios {
  music = """
    count-rest {each("before", "both")}
    measure 100 play 1 rest 3
    tempo 240
    measure 100 rest 4
    measure 100 rest 4
    measure 100 play 4
    """

  input = on_pages_of(20, [music], tempo: "60")
  with_tool(() => {
    plan = run_command("-", input: input).stdout
    expect plan.contains("  TURN after measure 3, in a rest of 5 s\n")
    expect plan.ends_with("4 pages, 2 turns, unevenness 0\n")
  })
}

test "of two turns in one silence, only the one with too little before it gets a remark"
    with scenarios {
  music = """
    measure 100 play 4
    measure 100 rest 4
    measure 100 rest 4
    measure 100 play 4
    """
  plan = """
    Page 1 (right), 1 of 1 line
      measure 1  natural width
      TURN after measure 1, in a rest of 4 s (only 0 s before the turn)

    Page 2 (left), 1 of 1 line
      measure 2  natural width

    Page 3 (right), 1 of 1 line
      measure 3  natural width
      TURN after measure 3, in a rest of 4 s

    Page 4 (left), 1 of 1 line
      measure 4  natural width

    4 pages, 2 turns, unevenness 0
    """

  with_tool(() => expect_plan(on_pages_of(20, [music]), plan))
}

test "a rest is timed from numbers in any spelling, and not by an unused tempo or beats"
    with scenarios {
  input = """
    page 100 x 20
    line-height 20
    stretch 10%
    squeeze 10%
    turn +1
    beats 4e0
    tempo 30
    tempo 60
    measure 100 play 10/3 rest 2/3
    measure 100 rest 1/3 play 19/6 rest .5
    tempo 200
    beats 3
    """

  with_tool(() => expect_plan(input, plan_of_two_measures("1 s (only 0.666 s before the turn)")))
}

// Movements and their titles

test "a movement begins a new line, below a title that doesn't widen the columns" with scenarios {
  second = "movement  II.  Scène aux champs  # slow\nmeasure 35 play 4\nmeasure 35 play 4"
  plan = """
    Page 1 (right), 5 of 5 lines
      MOVEMENT I. Allegro
      measures 1-2  natural width
      measure 3     natural width
      MOVEMENT II. Scène aux champs
      measures 1-2  natural width

    1 page, 0 turns, unevenness 0
    """

  with_tool(() => expect_plan(on_pages_of(100, [allegro, second]), plan))
}

test "a page that's short where a movement ends still adds unevenness" with scenarios {
  music = """
    first-page left
    movement Prelude
    measure 55 play 4
    measure 55 play 4
    movement Fugue
    multirest 30 measures 12
    measure 65 play 4
    measure 50 play 4
    title-lines 2
    """
  plan = """
    Page 1 (left), 3 of 4 lines
      MOVEMENT Prelude
      measures 1-2  squeezed 9.1%

    Page 2 (right), 4 of 4 lines
      MOVEMENT Fugue
      measures 1-13  stretched 5.3%
      measure 14     natural width

    2 pages, 0 turns, unevenness 525
    """

  with_tool(() => expect_plan(on_pages_of(80, [music]), plan))
}

test "a # in a title is printed, unless it's a word by itself" with scenarios {
  input = on_pages_of(120, [
    "movement Prelude in C# minor\nmeasure 100 play 4#solo",
    "movement Sonata  #2 # in F# major\nnumber 7#cut\nmeasure 100 play 4",
    "movement Finale #attacca\nmeasure 100 play 4",
  ])
  plan = """
    Page 1 (right), 6 of 6 lines
      MOVEMENT Prelude in C# minor
      measure 1  natural width
      MOVEMENT Sonata #2
      measure 7  natural width
      MOVEMENT Finale #attacca
      measure 1  natural width

    1 page, 0 turns, unevenness 0
    """

  with_tool(() => expect_plan(input, plan))
}

// Pauses

test "a pause makes time to turn between movements" with scenarios {
  second = """
    number 0
    movement II. Andante
    pause 10
    beats 1
    measure 15 play 1
    beats 3
    measure 35 play 3
    """
  plan = """
    Page 1 (right), 3 of 4 lines
      MOVEMENT I. Allegro
      measures 1-2  natural width
      measure 3     natural width
      TURN after measure 3, in a rest of 10 s

    Page 2 (left), 2 of 4 lines
      MOVEMENT II. Andante
      measures 0-1  natural width

    2 pages, 1 turn, unevenness 400
    """

  with_tool(() => expect_plan(on_pages_of(80, [allegro, second]), plan))
}

test "a pause is part of the rest before a later turn" with scenarios {
  music = """
    title-lines 0
    first-page left
    count-rest before
    movement I
    measure 100 play 3 rest 1
    movement II
    beats 2
    pause 1.5
    measure 100 rest 2
    measure 100 rest 1 play 1
    """
  plan = """
    Page 1 (left), 1 of 1 line
      MOVEMENT I
      measure 1  natural width

    Page 2 (right), 1 of 1 line
      MOVEMENT II
      measure 1  natural width
      TURN after measure 1, in a rest of 3 s

    Page 3 (left), 1 of 1 line
      measure 2  natural width

    3 pages, 1 turn, unevenness 0
    """

  with_tool(() => expect_plan(on_pages_of(20, [music]), plan))
}

test "a pause is part of the rest after an earlier turn" with scenarios {
  music = """
    movement I
    measure 100 play 3 rest 1
    measure 40 rest 4
    movement II
    pause 4
    measure 60 rest 1 play 3
    """
  plan = """
    Page 1 (right), 2 of 2 lines
      MOVEMENT I
      measure 1  natural width
      TURN after measure 1, in a rest of 7 s (only 0.5 s before the turn)

    Page 2 (left), 1 of 2 lines
      measure 2  natural width

    Page 3 (right), 2 of 2 lines
      MOVEMENT II
      measure 1  natural width

    3 pages, 1 turn, unevenness 400
    """

  with_tool(() => expect_plan(on_pages_of(40, [music]), plan))
}

// New pages

test "a movement marked new-page begins one, though it would fit below" with scenarios {
  second = "movement II. Andante\npause 10\nnew-page\nmeasure 35 play 4\nmeasure 35 play 4"
  input = on_pages_of(100, [allegro, second])
  plan = """
    Page 1 (right), 3 of 5 lines
      MOVEMENT I. Allegro
      measures 1-2  natural width
      measure 3     natural width
      TURN after measure 3, in a rest of 10 s

    Page 2 (left), 2 of 5 lines
      MOVEMENT II. Andante
      measures 1-2  natural width

    2 pages, 1 turn, unevenness 1600
    """

  with_tool(() => expect_plan(input, plan))
}

test "a later movement may share a new page" with scenarios {
  music = """
    first-page left
    movement Prelude
    measure 55 play 4
    measure 55 play 4
    movement Air
    new-page  # may be cut
    number 0
    pause 5
    measure 20 play 4
    measure 60 play 4
    movement Gigue
    pause 5
    measure 45 play 4
    measure 50 play 4
    measure 40 play 4
    """
  plan = """
    Page 1 (left), 2 of 6 lines
      MOVEMENT Prelude
      measures 1-2  squeezed 9.1%

    Page 2 (right), 5 of 6 lines
      MOVEMENT Air
      measures 0-1  natural width
      MOVEMENT Gigue
      measures 1-2  stretched 5.3%
      measure 3     natural width

    2 pages, 0 turns, unevenness 6525
    """

  with_tool(() => expect_plan(on_pages_of(120, [music]), plan))
}

test "new-page changes nothing in the first movement" with scenarios {
  input = on_pages_of(100, [
    "movement I\nnew-page\nmeasure 50 play 4\nmeasure 50 play 4",
    "movement II\npause 10\nmeasure 60 play 4",
  ])
  plan = """
    Page 1 (right), 4 of 5 lines
      MOVEMENT I
      measures 1-2  natural width
      MOVEMENT II
      measure 1     natural width

    1 page, 0 turns, unevenness 0
    """

  with_tool(() => expect_plan(input, plan))
}

test "new pages begin on either side, even if titles take no room" with scenarios {
  music = """
    title-lines 0
    movement I
    measure 100 play 4
    movement II
    pause 4
    new-page
    multirest 30 measures 12
    measure 65 play 4
    movement III
    new-page
    pause 6
    measure 40 play 4
    """
  plan = """
    Page 1 (right), 1 of 3 lines
      MOVEMENT I
      measure 1  natural width
      TURN after measure 1, in a rest of 28 s

    Page 2 (left), 1 of 3 lines
      MOVEMENT II
      measures 1-13  natural width

    Page 3 (right), 1 of 3 lines
      MOVEMENT III
      measure 1  natural width

    3 pages, 1 turn, unevenness 3200
    """

  with_tool(() => expect_plan(on_pages_of(60, [music]), plan))
}

test "the music before a new page is spread evenly over its pages" with scenarios {
  input = on_pages_of(100, [
    "first-page left",
    "movement I" + "\nmeasure 100 play 4".repeat(5),
    "movement II\npause 8\nnew-page\nmeasure 70 play 4",
  ])
  plan = """
    Page 1 (left), 3 of 5 lines
      MOVEMENT I
      measure 1  natural width
      measure 2  natural width

    Page 2 (right), 3 of 5 lines
      measure 3  natural width
      measure 4  natural width
      measure 5  natural width
      TURN after measure 5, in a rest of 8 s

    Page 3 (left), 2 of 5 lines
      MOVEMENT II
      measure 1  natural width

    3 pages, 1 turn, unevenness 3200
    """

  with_tool(() => expect_plan(input, plan))
}

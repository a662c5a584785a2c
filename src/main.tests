// These tests run the real main on a simulated machine.
import random
import server/scenarios { CommandResult, run_command, start_command, write_file }
import ./models/layouts { most_even_candidates }
import ./models/wording { expected_plan, expected_refusal }
import ./sample_files { allegro, draw_file, on_pages_of, renumbered, short_part }
import ./samples { pick }

// The tool's disk has one file, "horn", which holds `short_part`.
pub fn with_tool(scene: fn()) {
  scenarios.run(main, autostart: false, files: [("horn", short_part)], scene)
}

test "prints the plan for a file, or for standard input" with scenarios {
  // The first turn has 1 + 0.5 seconds of rest at the old tempo, and 1.5 at the new one.
  plan = """
    Page 1 (right), 1 of 2 lines
      measures 1-2  stretched 11.1%
      TURN after measure 2, in a rest of 3 s (only 1 s before the turn)

    Page 2 (left), 2 of 2 lines
      measure 3     natural width
      measures 4-8  squeezed 9.1%

    Page 3 (right), 2 of 2 lines
      measure 9   natural width
      measure 10  natural width

    3 pages, 1 turn, unevenness 300

    """

  with_tool(() => {
    expect run_command("horn") == CommandResult { stdout: plan }
    expect run_command("-", input: short_part) == CommandResult { stdout: plan }
  })
}

const horn_example: [u8] = embed "../examples/horn.part"

test "the README's example turns where the orchestra slows down" with scenarios {
  with_tool(() => {
    plan = run_command("-", input: horn_example.utf8_lossy()).stdout
    expect plan.contains("  TURN after measure 12, in a rest of 4 s (only 2.5 s before the turn)\n")
    expect plan.ends_with("3 pages, 1 turn, unevenness 416\n")
  })
}

const oboe_example: [u8] = embed "../examples/oboe.part"

test "the README's example with movements turns in its pause" with scenarios {
  with_tool(() => {
    plan = run_command("-", input: oboe_example.utf8_lossy()).stdout
    expect plan.contains("  TURN after measure 3, in a rest of 10.5 s\n")
    expect plan.ends_with("2 pages, 1 turn, unevenness 661\n")
  })
}

fn expect_plan(input: Str, plan: Str) {
  expect run_command("-", input: input) == CommandResult { stdout: "{plan}\n" }
}

// The most even layout has its only rest at the top of the second page.
const rest_overleaf = """
  page 100 x 40
  line-height 20
  stretch 30%
  squeeze 25%
  turn 3
  beats 4
  tempo 120
  measure 50 play 4
  measure 50 play 4
  measure 50 play 4
  measure 50 play 4
  multirest 20 measures 4
  measure 40 play 4
  measure 40 play 4
  """

test "a turn straight after a note is pointed out" with scenarios {
  plan = """
    Page 1 (right), 2 of 2 lines
      measures 1-2  natural width
      measures 3-4  natural width
      TURN after measure 4, in a rest of 8 s (only 0 s before the turn)

    Page 2 (left), 1 of 2 lines
      measures 5-10  natural width

    2 pages, 1 turn, unevenness 0
    """

  with_tool(() => {
    expect_plan(rest_overleaf, plan)
    expect_plan(rest_overleaf + "\ncount-rest both", plan)
  })
}

test "counting only the rest before a turn keeps it on the page that's turned" with scenarios {
  plan = """
    Page 1 (right), 2 of 2 lines
      measures 1-2  natural width
      measures 3-8  squeezed 16.7%
      TURN after measure 8, in a rest of 8 s

    Page 2 (left), 1 of 2 lines
      measures 9-10  natural width

    2 pages, 1 turn, unevenness 400
    """

  with_tool(() => expect_plan(rest_overleaf.replace("beats", "count-rest before\nbeats"), plan))
}

fn plan_of_two_measures(rest: Str) -> Text {
  """
    Page 1 (right), 1 of 1 line
      measure 1  natural width
      TURN after measure 1, in a rest of {rest}

    Page 2 (left), 1 of 1 line
      measure 2  natural width

    2 pages, 1 turn, unevenness 0
    """
}

test "exactly enough rest before a turn gets no remark" with scenarios {
  // Two thirds of a second, and then one third.
  music = """
    count-rest both
    measure 100 play 2 rest 1 tempo 180 rest 1
    measure 100 rest 3 play 1
    """

  input = on_pages_of(20, [music], turn: 1, tempo: "90")
  with_tool(() => expect_plan(input, plan_of_two_measures("2 s")))
}

test "a hair too little rest before a turn is pointed out, and rounded down" with scenarios {
  music = """
    measure 100 play 1 rest 3
    tempo 60
    measure 100 rest 2 play 2
    """

  input = on_pages_of(20, [music], tempo: "60.001")
  plan = plan_of_two_measures("4.999 s (only 2.999 s before the turn)")
  with_tool(() => expect_plan(input, plan))
}

test "a player who needs no time gets no remark" with scenarios {
  input = on_pages_of(20, ["measure 100 play 4", "measure 100 play 4"], turn: 0, tempo: "60")
  with_tool(() => expect_plan(input, plan_of_two_measures("0 s")))
}

test "the rest before a turn may have begun on an earlier page" with scenarios {
  music = """
    first-page left
    measure 100 play 1 rest 1
    measure 50 rest 2
    measure 50 tempo 80 rest 2
    measure 100 rest 1 play 1
    count-rest before
    """

  input = on_pages_of(20, [music], beats: 2)
  plan = """
    Page 1 (left), 1 of 1 line
      measure 1  natural width

    Page 2 (right), 1 of 1 line
      measures 2-3  natural width
      TURN after measure 3, in a rest of 3 s

    Page 3 (left), 1 of 1 line
      measure 4  natural width

    3 pages, 1 turn, unevenness 0
    """

  with_tool(() => expect_plan(input, plan))
}

test "two turns may share one silence that's shorter than both together" with scenarios {
  music = """
    count-rest {each("before", "both")}
    measure 100 play 1 rest 3
    tempo 240
    measure 100 rest 4
    measure 100 rest 4
    measure 100 play 4
    """

  input = on_pages_of(20, [music], tempo: "60")
  with_tool(() => {
    plan = run_command("-", input: input).stdout
    expect plan.contains("  TURN after measure 3, in a rest of 5 s\n")
    expect plan.ends_with("4 pages, 2 turns, unevenness 0\n")
  })
}

test "a comment needn't be in UTF-8" with scenarios {
  with_tool(() => {
    write_file("latin-1", concat(["# pi", [0xf9], "\n", short_part]))
    expect run_command("latin-1") == run_command("horn")
  })
}

test "a line where the numbers start again names both ranges" with scenarios {
  plan = """
    Page 1 (right), 2 of 2 lines
      measures 1-3, 1-2  natural width
      measures 3-4       natural width

    1 page, 0 turns, unevenness 0
    """

  with_tool(() => expect_plan(on_pages_of(40, [renumbered]), plan))
}

test "a movement begins a new line, below a title that doesn't widen the columns" with scenarios {
  second = "movement  II.  Scène aux champs  # slow\nmeasure 35 play 4\nmeasure 35 play 4"
  plan = """
    Page 1 (right), 5 of 5 lines
      MOVEMENT I. Allegro
      measures 1-2  natural width
      measure 3     natural width
      MOVEMENT II. Scène aux champs
      measures 1-2  natural width

    1 page, 0 turns, unevenness 0
    """

  with_tool(() => expect_plan(on_pages_of(100, [allegro, second]), plan))
}

test "a page that's short where a movement ends still adds unevenness" with scenarios {
  music = """
    first-page left
    movement Prelude
    measure 55 play 4
    measure 55 play 4
    movement Fugue
    multirest 30 measures 12
    measure 65 play 4
    measure 50 play 4
    title-lines 2
    """
  plan = """
    Page 1 (left), 3 of 4 lines
      MOVEMENT Prelude
      measures 1-2  squeezed 9.1%

    Page 2 (right), 4 of 4 lines
      MOVEMENT Fugue
      measures 1-13  stretched 5.3%
      measure 14     natural width

    2 pages, 0 turns, unevenness 525
    """

  with_tool(() => expect_plan(on_pages_of(80, [music]), plan))
}

test "a pause makes time to turn between movements" with scenarios {
  second = """
    number 0
    movement II. Andante
    pause 10
    beats 1
    measure 15 play 1
    beats 3
    measure 35 play 3
    """
  plan = """
    Page 1 (right), 3 of 4 lines
      MOVEMENT I. Allegro
      measures 1-2  natural width
      measure 3     natural width
      TURN after measure 3, in a rest of 10 s

    Page 2 (left), 2 of 4 lines
      MOVEMENT II. Andante
      measures 0-1  natural width

    2 pages, 1 turn, unevenness 400
    """

  with_tool(() => expect_plan(on_pages_of(80, [allegro, second]), plan))
}

test "a pause is part of the rest before a later turn" with scenarios {
  music = """
    title-lines 0
    first-page left
    count-rest before
    movement I
    measure 100 play 3 rest 1
    movement II
    beats 2
    pause 1.5
    measure 100 rest 2
    measure 100 rest 1 play 1
    """
  plan = """
    Page 1 (left), 1 of 1 line
      MOVEMENT I
      measure 1  natural width

    Page 2 (right), 1 of 1 line
      MOVEMENT II
      measure 1  natural width
      TURN after measure 1, in a rest of 3 s

    Page 3 (left), 1 of 1 line
      measure 2  natural width

    3 pages, 1 turn, unevenness 0
    """

  with_tool(() => expect_plan(on_pages_of(20, [music]), plan))
}

test "a pause is part of the rest after an earlier turn" with scenarios {
  music = """
    movement I
    measure 100 play 3 rest 1
    measure 40 rest 4
    movement II
    pause 4
    measure 60 rest 1 play 3
    """
  plan = """
    Page 1 (right), 2 of 2 lines
      MOVEMENT I
      measure 1  natural width
      TURN after measure 1, in a rest of 7 s (only 0.5 s before the turn)

    Page 2 (left), 1 of 2 lines
      measure 2  natural width

    Page 3 (right), 2 of 2 lines
      MOVEMENT II
      measure 1  natural width

    3 pages, 1 turn, unevenness 400
    """

  with_tool(() => expect_plan(on_pages_of(40, [music]), plan))
}

test "a movement marked new-page begins one, though it would fit below" with scenarios {
  second = "movement II. Andante\npause 10\nnew-page\nmeasure 35 play 4\nmeasure 35 play 4"
  input = on_pages_of(100, [allegro, second])
  plan = """
    Page 1 (right), 3 of 5 lines
      MOVEMENT I. Allegro
      measures 1-2  natural width
      measure 3     natural width
      TURN after measure 3, in a rest of 10 s

    Page 2 (left), 2 of 5 lines
      MOVEMENT II. Andante
      measures 1-2  natural width

    2 pages, 1 turn, unevenness 1600
    """

  with_tool(() => expect_plan(input, plan))
}

test "a later movement may share a new page" with scenarios {
  music = """
    first-page left
    movement Prelude
    measure 55 play 4
    measure 55 play 4
    movement Air
    new-page  # may be cut
    number 0
    pause 5
    measure 20 play 4
    measure 60 play 4
    movement Gigue
    pause 5
    measure 45 play 4
    measure 50 play 4
    measure 40 play 4
    """
  plan = """
    Page 1 (left), 2 of 6 lines
      MOVEMENT Prelude
      measures 1-2  squeezed 9.1%

    Page 2 (right), 5 of 6 lines
      MOVEMENT Air
      measures 0-1  natural width
      MOVEMENT Gigue
      measures 1-2  stretched 5.3%
      measure 3     natural width

    2 pages, 0 turns, unevenness 6525
    """

  with_tool(() => expect_plan(on_pages_of(120, [music]), plan))
}

test "new-page changes nothing in the first movement" with scenarios {
  input = on_pages_of(100, [
    "movement I\nnew-page\nmeasure 50 play 4\nmeasure 50 play 4",
    "movement II\npause 10\nmeasure 60 play 4",
  ])
  plan = """
    Page 1 (right), 4 of 5 lines
      MOVEMENT I
      measures 1-2  natural width
      MOVEMENT II
      measure 1     natural width

    1 page, 0 turns, unevenness 0
    """

  with_tool(() => expect_plan(input, plan))
}

test "new pages begin on either side, even if titles take no room" with scenarios {
  music = """
    title-lines 0
    movement I
    measure 100 play 4
    movement II
    pause 4
    new-page
    multirest 30 measures 12
    measure 65 play 4
    movement III
    new-page
    pause 6
    measure 40 play 4
    """
  plan = """
    Page 1 (right), 1 of 3 lines
      MOVEMENT I
      measure 1  natural width
      TURN after measure 1, in a rest of 28 s

    Page 2 (left), 1 of 3 lines
      MOVEMENT II
      measures 1-13  natural width

    Page 3 (right), 1 of 3 lines
      MOVEMENT III
      measure 1  natural width

    3 pages, 1 turn, unevenness 3200
    """

  with_tool(() => expect_plan(on_pages_of(60, [music]), plan))
}

test "the music before a new page is spread evenly over its pages" with scenarios {
  input = on_pages_of(100, [
    "first-page left",
    "movement I" + "\nmeasure 100 play 4".repeat(5),
    "movement II\npause 8\nnew-page\nmeasure 70 play 4",
  ])
  plan = """
    Page 1 (left), 3 of 5 lines
      MOVEMENT I
      measure 1  natural width
      measure 2  natural width

    Page 2 (right), 3 of 5 lines
      measure 3  natural width
      measure 4  natural width
      measure 5  natural width
      TURN after measure 5, in a rest of 8 s

    Page 3 (left), 2 of 5 lines
      MOVEMENT II
      measure 1  natural width

    3 pages, 1 turn, unevenness 3200
    """

  with_tool(() => expect_plan(input, plan))
}

test "a # in a title is printed, unless it's a word by itself" with scenarios {
  input = on_pages_of(120, [
    "movement Prelude in C# minor\nmeasure 100 play 4#solo",
    "movement Sonata  #2 # in F# major\nnumber 7#cut\nmeasure 100 play 4",
    "movement Finale #attacca\nmeasure 100 play 4",
  ])
  plan = """
    Page 1 (right), 6 of 6 lines
      MOVEMENT Prelude in C# minor
      measure 1  natural width
      MOVEMENT Sonata #2
      measure 7  natural width
      MOVEMENT Finale #attacca
      measure 1  natural width

    1 page, 0 turns, unevenness 0
    """

  with_tool(() => expect_plan(input, plan))
}

test "a reader that goes away ends the tool with 141" with scenarios {
  with_tool(() => {
    process = start_command("horn")
    process.close_output()
    expect process.wait_for_exit(1m) == 141
  })
}

test "what's printed for a drawn file is what trying every layout of its music gives" (seed: u64)
    with scenarios {
  var rng = random.new(seed)
  files = List.filled_by(5, _ => draw_file(edit rng))
  with_tool(
    () => for file in files {
      run = run_command("-", input: file.lines.join("\n"))
      if most_even_candidates(file.part).first() is some(best) {
        expect run.exit_code == 0 and run.stderr == ""
        expect run.stdout.lines().map(line => line.words().list().join(" "))
          == expected_plan(file.part, best)
      } else {
        expect run.exit_code == 1 and run.stdout == ""
        reason = expected_refusal(file.part).join("\n  ")
        expect run.stderr == "pageturn: no layout exists: {reason}\n"
      }
    }
  )
}

// Any word may be in a title, but for a "#" by itself.
fn draw_title_word(edit rng: random.Rng) -> Text {
  pieces = ["#", "#", "C", "2", "è", "\u{a0}", "\"", ";", "//", "\\", "movement"]
  word = List.filled_by(rng.between(1, 3), _ => pick(edit rng, pieces)).join("")
  if word == "#" { "##" } else { word }
}

test "a drawn title is printed whole, up to its comment, in a plan and in a refusal" (seed: u64)
    with scenarios {
  var rng = random.new(seed)
  words = List.filled_by(rng.between(1, 4), _ => draw_title_word(edit rng))
  gap = pick(edit rng, [" ", "\t", " \t "])
  comment = pick(edit rng, ["", "\r", "{gap}#", "{gap}#\r", "{gap}#{gap}in F# # major"])
  heading = "{pick(edit rng, ["", gap])}movement{gap}{words.join(gap)}{comment}"
  title = words.join(" ")
  with_tool(() => {
    plan = run_command("-", input: on_pages_of(100, [heading, "measure 100 play 4"])).stdout
    expect plan.lines().get(1) == "  MOVEMENT {title}"
    refusal = run_command("-", input: on_pages_of(100, [heading, "measure 200 play 4"])).stderr
    expect refusal.lines().get(1) == "  Movement: {title}"
  })
}

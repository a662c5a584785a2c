// These tests run the real main on a simulated machine. They try its input and output, the README's
// examples, and drawn files. The worked examples of each rule are in cases/.
import random
import server/scenarios { CommandResult, run_command, start_command, write_file }
import ./models/layouts { most_even_candidates }
import ./models/wording { expected_plan, expected_refusal }
import ./sample_files { draw_file, on_pages_of, short_part }
import ./samples { pick }

// The tool's disk has one file, "horn", which holds `short_part`.
pub fn with_tool(scene: fn()) {
  scenarios.run(main, autostart: false, files: [("horn", short_part)], scene)
}

test "prints the plan for a file, or for standard input" with scenarios {
  // The first turn has 1 + 0.5 seconds of rest at the old tempo, and 1.5 at the new one.
  plan = """
    Page 1 (right), 1 of 2 lines
      measures 1-2  stretched 11.1%
      TURN after measure 2, in a rest of 3 s (only 1 s before the turn)

    Page 2 (left), 2 of 2 lines
      measure 3     natural width
      measures 4-8  squeezed 9.1%

    Page 3 (right), 2 of 2 lines
      measure 9   natural width
      measure 10  natural width

    3 pages, 1 turn, unevenness 300

    """

  with_tool(() => {
    expect run_command("horn") == CommandResult { stdout: plan }
    expect run_command("-", input: short_part) == CommandResult { stdout: plan }
  })
}

const readme: [u8] = embed "../README.md"
const flute_example: [u8] = embed "../examples/flute.part"

// The README shows a file, or what's printed, as an indented block.
fn is_in_readme(text: Str) -> Bool {
  block = text.lines().map(line => if line.is_empty() { "" } else { "    {line}" }).join("\n")
  not text.is_empty() and readme.contains("\n{block}\n\n")
}

test "the README's first example runs as it's shown" with scenarios {
  input = flute_example.utf8_lossy()
  expect is_in_readme(input)
  with_tool(() => {
    expect is_in_readme(run_command("-", input: input).stdout)
    expect is_in_readme(run_command("-", input: input.replace("turn 3", "turn 5")).stderr)
  })
}

const horn_example: [u8] = embed "../examples/horn.part"

test "the horn's example turns where the orchestra slows down" with scenarios {
  with_tool(() => {
    plan = run_command("-", input: horn_example.utf8_lossy()).stdout
    expect plan.contains("  TURN after measure 12, in a rest of 4 s (only 2.5 s before the turn)\n")
    expect plan.ends_with("3 pages, 1 turn, unevenness 416\n")
  })
}

const oboe_example: [u8] = embed "../examples/oboe.part"

test "the README's example with movements turns in its pause" with scenarios {
  with_tool(() => {
    plan = run_command("-", input: oboe_example.utf8_lossy()).stdout
    expect plan.contains("  TURN after measure 3, in a rest of 10.5 s\n")
    expect plan.ends_with("2 pages, 1 turn, unevenness 661\n")
  })
}

test "a comment needn't be in UTF-8" with scenarios {
  with_tool(() => {
    write_file("latin-1", concat(["# pi", [0xf9], "\n", short_part]))
    expect run_command("latin-1") == run_command("horn")
  })
}

test "a reader that goes away ends the tool with 141" with scenarios {
  with_tool(() => {
    process = start_command("horn")
    process.close_output()
    expect process.wait_for_exit(1m) == 141
  })
}

test "what's printed for a drawn file is what trying every layout of its music gives" (seed: u64)
    with scenarios {
  var rng = random.new(seed)
  files = List.filled_by(5, _ => draw_file(edit rng))
  with_tool(
    () => for file in files {
      run = run_command("-", input: file.lines.join("\n"))
      if most_even_candidates(file.part).first() is some(best) {
        expect run.exit_code == 0 and run.stderr == ""
        expect run.stdout.lines().map(line => line.words().list().join(" "))
          == expected_plan(file.part, best)
      } else {
        expect run.exit_code == 1 and run.stdout == ""
        reason = expected_refusal(file.part).join("\n  ")
        expect run.stderr == "pageturn: no layout exists: {reason}\n"
      }
    }
  )
}

// Any word may be in a title, but for a "#" by itself.
fn draw_title_word(edit rng: random.Rng) -> Text {
  pieces = ["#", "#", "C", "2", "è", "\u{a0}", "\"", ";", "//", "\\", "movement"]
  word = List.filled_by(rng.between(1, 3), _ => pick(edit rng, pieces)).join("")
  if word == "#" { "##" } else { word }
}

test "a drawn title is printed whole, up to its comment, in a plan and in a refusal" (seed: u64)
    with scenarios {
  var rng = random.new(seed)
  words = List.filled_by(rng.between(1, 4), _ => draw_title_word(edit rng))
  gap = pick(edit rng, [" ", "\t", " \t "])
  comment = pick(edit rng, ["", "\r", "{gap}#", "{gap}#\r", "{gap}#{gap}in F# # major"])
  heading = "{pick(edit rng, ["", gap])}movement{gap}{words.join(gap)}{comment}"
  title = words.join(" ")
  with_tool(() => {
    plan = run_command("-", input: on_pages_of(100, [heading, "measure 100 play 4"])).stdout
    expect plan.lines().get(1) == "  MOVEMENT {title}"
    refusal = run_command("-", input: on_pages_of(100, [heading, "measure 200 play 4"])).stderr
    expect refusal.lines().get(1) == "  Movement: {title}"
  })
}

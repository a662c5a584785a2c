// Worked examples of parts that have no layout, which main refuses with 1.
import server/scenarios { CommandResult, run_command }
import /src/main { with_tool }
import /src/sample_files { allegro, on_pages_of, renumbered, short_part }

fn expect_no_layout(input: Str, reason: Str) {
  expect run_command("-", input: input)
    == CommandResult { exit_code: 1, stderr: "pageturn: no layout exists: {reason}\n" }
}

// Music that makes no lines

test "measures that make no line are pointed out" with scenarios {
  input = short_part + each("", "\ncount-rest before")
  too_wide = """
    there's no room on a line for measures 5-7 (line 12 of the file)
      Its width is 125.001 mm. A line takes 80 mm to 125 mm of music.
    """
  no_line = """
    the lines can't get through measures 4-7 (lines 11-12 of the file)
      A line takes 80 mm to 125 mm of music.
      Too little: measure 4, at 40 mm.
      Too much: measures 4-7, at 130 mm.
    """

  with_tool(() => {
    expect_no_layout(input.replace("multirest 30", "multirest 125.001"), too_wide)
    expect_no_layout(input.replace("multirest 30", "multirest 90"), no_line)
  })
}

test "a measure that's too wide is named before earlier ones that make no line" with scenarios {
  input = on_pages_of(100, ["measure 60 play 4", "measure 60 play 4", "measure 111.112 play 4"])
  reason = """
    there's no room on a line for measure 3 (line 10 of the file)
      Its width is 111.112 mm. A line takes 90.91 mm to 111.111 mm of music.
    """

  with_tool(() => expect_no_layout(input, reason))
}

test "the last two measures may be too little for a line, and then too much" with scenarios {
  input = on_pages_of(100, ["measure 100 play 4", "measure 60 play 4", "measure 60 play 4"])
  reason = """
    the lines can't get through measures 2-3 (lines 9-10 of the file)
      A line takes 90.91 mm to 111.111 mm of music.
      Too little: measure 2, at 60 mm.
      Too much: measures 2-3, at 120 mm.
    """

  with_tool(() => expect_no_layout(input, reason))
}

test "a refusal names only the passage's movement, just as its title was given" with scenarios {
  title = each("II. Andante", "II. שיר\u{200f}")
  second = "movement {title}\nmeasure 35 play 4\nmeasure 200 play 4"
  reason = """
    there's no room on a line for measure 2 (line 14 of the file)
      Movement: {title}
      Its width is 200 mm. A line takes 90.91 mm to 111.111 mm of music.
    """

  input = on_pages_of(100, [allegro, second, "movement III\nmeasure 9 play 4"])
  with_tool(() => expect_no_layout(input, reason))
}

// Nowhere to turn

test "a rest that's a hair too short leaves no layout" with scenarios {
  reason = """
    there's nowhere to turn in measures 1-4 (lines 8-11 of the file)
      No turn can be reached from the start, and the pages are full after measure 3.
      A turn needs 3 s. Where a right-hand page can end, the longest rest is 2.999 s, after measure 2.
    """

  with_tool(() => expect_no_layout(short_part.replace("tempo 40", "tempo 40.001"), reason))
}

test "a rest in the middle of a line is no place to turn" with scenarios {
  reason = """
    there's nowhere to turn in measures 3-11 (lines 10-16 of the file)
      The latest turn that can be reached is after measure 2, and the pages are full after measure 10.
      A turn needs 3 s, and there's no rest where a right-hand page can end.
      The rest after measure 7 is long enough, but no right-hand page can end there.
    """

  with_tool(() => expect_no_layout(short_part + "\nmeasure 100 play 4", reason))
}

test "neither a new number nor the player's last note makes time for a turn" with scenarios {
  (ending, why) = each(
    ("number 1\nmeasure 100 play 4", "there's no rest where a right-hand page can end"),
    ("measure 100 rest 4", "the longest rest is 2 s"),
  )

  input = on_pages_of(20, ["measure 100 play 4", ending])
  with_tool(() => {
    run = run_command("-", input: input)
    expect run.exit_code == 1 and run.stderr.contains(why)
  })
}

test "a refusal says so if only the rest before a turn is counted" with scenarios {
  music = """
    count-rest before
    measure 100 play 2 rest 2
    measure 100 rest 3 play 1
    """

  input = on_pages_of(20, [music], tempo: "60")
  reason = """
    there's nowhere to turn in measures 1-2 (lines 9-10 of the file)
      No turn can be reached from the start, and the pages are full after measure 1.
      A turn needs 3 s. Where a right-hand page can end, the longest rest is 2 s, after measure 1.
      Only the rest before a turn is counted.
    """

  with_tool(() => expect_no_layout(input, reason))
}

test "a refusal says which of two measures with the same number it means" with scenarios {
  reason = """
    there's nowhere to turn in measures 1-3, 1-4 (lines 8-15 of the file)
      No turn can be reached from the start, and the pages are full after measure 3 (line 14 of the file).
      A turn needs 3 s, and there's no rest where a right-hand page can end.
    """

  with_tool(() => expect_no_layout(on_pages_of(20, [renumbered]), reason))
}

// Movements

test "without a pause there's no turn between movements, and the refusal names both"
    with scenarios {
  reason = """
    there's nowhere to turn in measures 1-3, 1 (lines 9-13 of the file)
      Movement: I. Allegro
      Movement: II. Andante
      No turn can be reached from the start, and the pages are full after measure 3.
      A turn needs 3 s, and there's no rest where a right-hand page can end.
    """

  second = "movement II. Andante\nmeasure 35 play 4\nmeasure 35 play 4"
  with_tool(() => expect_no_layout(on_pages_of(80, [allegro, second]), reason))
}

test "a refusal has the whole of a title with a # in it" with scenarios {
  input = on_pages_of(40, ["movement Prelude in C# minor # slow", "measure 100 play 4\n".repeat(2)])
  reason = """
    there's nowhere to turn in measures 1-2 (lines 9-10 of the file)
      Movement: Prelude in C# minor
      No turn can be reached from the start, and the pages are full after measure 1.
      A turn needs 3 s, and there's no rest where a right-hand page can end.
    """

  with_tool(() => expect_no_layout(input, reason))
}

// New pages

test "new-page makes no time for a turn" with scenarios {
  second = "movement II. Andante\nnew-page\nmeasure 35 play 4\nmeasure 35 play 4"
  input = on_pages_of(100, [allegro, second])
  reason = """
    there's nowhere to turn in measures 1-3, 1 (lines 9-14 of the file)
      Movement: I. Allegro
      Movement: II. Andante
      No turn can be reached from the start, and "new-page" ends the page after measure 3.
      A turn needs 3 s, and there's no rest where a right-hand page can end.
      Without "new-page", there would be a layout.
    """

  with_tool(() => expect_no_layout(input, reason))
}

const marked_second = "movement A\nmeasure 100 play 4\nmovement B\nnew-page\nmeasure 100 play 4"

test "a refusal says that new-page ends the page, whether or not there's room left" with scenarios {
  (height, more, cure) = each(
    (200, "", "\n  Without \"new-page\", there would be a layout."),
    (80, "measure 100 play 4", ""),
    (40, "", ""),
  )

  reason = """
    there's nowhere to turn in measures 1, 1 (lines 9-12 of the file)
      Movement: A
      Movement: B
      No turn can be reached from the start, and "new-page" ends the page after measure 1 (line 9 of the file).
      A turn needs 3 s, and there's no rest where a right-hand page can end.
    """

  with_tool(() => expect_no_layout(on_pages_of(height, [marked_second, more]), reason + cure))
}

test "a refusal names new-page as its cause, even if the pages are full later on" with scenarios {
  (setting, last_line) =
    each(("", ""), ("count-rest before", "\n  Only the rest before a turn is counted."))
  input =
    on_pages_of(80, ["first-page left", marked_second, "measure 100 play 4\n".repeat(4), setting])
  reason = """
    there's nowhere to turn in measures 1, 1-4 (lines 10-16 of the file)
      Movement: A
      Movement: B
      No turn can be reached from the start, and the pages are full after measure 3.
      A turn needs 3 s, and there's no rest where a right-hand page can end.
      Without "new-page", there would be a layout.
    """

  with_tool(() => expect_no_layout(input, reason + last_line))
}

test "a refusal tries the part without all of its new pages, even those past the passage"
    with scenarios {
  input = on_pages_of(200, [marked_second, "movement C\nnew-page\nmeasure 100 play 4"])
  with_tool(() => {
    expect run_command("-", input: input).stderr
      .ends_with("\n  Without \"new-page\", there would be a layout.\n")
  })
}

// Turns that leave no lines

// After measures 2 and 10 there's time to turn, but what follows either is too narrow for a line,
// and then too wide.
const dead_ends = """
  measure 92 play 4
  measure 8 play 4
  multirest 10 measures 8
  measure 80 play 4
  measure 100 play 4
  """

test "a refusal names the latest turn that leaves no lines" with scenarios {
  reason = """
    there's nowhere to turn in measures 1-2 (lines 8-9 of the file)
      No turn can be reached from the start, and the pages are full after measure 1.
      A turn needs 3 s, and there's no rest where a right-hand page can end.
      There's time to turn after measure 10, but the music after it can't be broken into lines.
    """

  with_tool(() => {
    expect_no_layout(on_pages_of(20, [dead_ends]), reason)
    expect run_command("-", input: on_pages_of(20, [dead_ends.replace("80", "81")])).exit_code == 0
  })
}

test "a turn that leaves no lines is the reason that no right-hand page can end there"
    with scenarios {
  music = """
    count-rest before
    measure 92 play 4
    multirest 12 measures 2
    measure 85 play 4
    measure 100 play 4
    measure 100 play 4
    """
  reason = """
    there's nowhere to turn in measures 1-6 (lines 9-13 of the file)
      No turn can be reached from the start, and the pages are full after measure 5.
      A turn needs 3 s, and there's no rest where a right-hand page can end.
      The rest after measure 3 is long enough, but no right-hand page can end there.
      There's time to turn after measure 3, but the music after it can't be broken into lines.
      Only the rest before a turn is counted.
    """

  with_tool(() => expect_no_layout(on_pages_of(60, [music]), reason))
}

test "a turn that leaves no lines is named before new-page and count-rest are" with scenarios {
  input = on_pages_of(80, [
    "title-lines 0\ncount-rest before\nmovement A\nmeasure 92 play 4\nmultirest 12 measures 2",
    "measure 85 play 4\nmeasure 100 play 4\nmovement B\nnew-page\nnumber 3\nmeasure 100 play 4",
  ])

  reason = """
    there's nowhere to turn in measures 1-5, 3 (lines 11-18 of the file)
      Movement: A
      Movement: B
      No turn can be reached from the start, and "new-page" ends the page after measure 5.
      A turn needs 3 s, and there's no rest where a right-hand page can end.
      The rest after measure 3 (line 12 of the file) is long enough, but no right-hand page can end there.
      There's time to turn after measure 3 (line 12 of the file), but the music after it can't be broken into lines.
      Without "new-page", there would be a layout.
      Only the rest before a turn is counted.
    """

  with_tool(() => expect_no_layout(input, reason))
}

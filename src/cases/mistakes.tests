// Worked examples of input that main turns down with 2. reader.tests has the finer points.
import server/scenarios { CommandResult, run_command }
import /src/main { with_tool }
import /src/sample_files { allegro, on_pages_of }

fn expect_mistake(input: Str, message: Str) {
  expect run_command("-", input: input)
    == CommandResult { exit_code: 2, stderr: "pageturn: {message}\n" }
}

test "input that can't be used ends with 2" with scenarios {
  with_tool(() => {
    expect run_command("x")
      == CommandResult { exit_code: 2, stderr: "pageturn: \"x\": no such file or folder\n" }
    expect_mistake("turn 3\nturn 4", `line 2: "turn" is given twice`)
    expect_mistake("", `the file needs a line such as "page 180 x 250"`)
    expect not run_command("-", input: "\u{1b}[31m").stderr.has('\u{1b}')
    expect run_command("").exit_code == 2
  })
}

test "a count-rest that's unknown or repeated ends with 2" with scenarios {
  (setting, message) = each(
    ("count-rest after", `line 8: expected before or both, but found "after"`),
    ("count-rest before\ncount-rest before", `line 9: "count-rest" is given twice`),
  )

  with_tool(() => expect_mistake(on_pages_of(40, [setting, "measure 100 play 4"]), message))
}

test "a page that can't hold a title and one line ends with 2" with scenarios {
  message = `a title and one line don't fit: "title-lines" is 2, and a page holds 2 lines`
  with_tool(() => expect_mistake(on_pages_of(40, ["title-lines 2", allegro]), message))
}

test "a measure whose beats don't add up ends with 2" with scenarios {
  message = `line 8: the measure's beats add up to 11/3, but "beats" is 4`
  with_tool(() => expect_mistake(on_pages_of(100, ["measure 100 play 3 rest 2/3"]), message))
}

test "a number that numbers no measure ends with 2" with scenarios {
  (music, message) = each(
    (
      "number 0\nmovement A\nnumber 9\nmeasure 100 play 4",
      `line 10: "number" is given twice for one measure`,
    ),
    ("measure 100 play 4\nnumber 4", `line 9: this "number" has no measure after it`),
  )

  with_tool(() => expect_mistake(on_pages_of(40, [music]), message))
}

test "a pause in the middle of a movement ends with 2" with scenarios {
  second = "movement II. Andante\nmeasure 35 play 4\npause 10\nmeasure 35 play 4"
  input = on_pages_of(100, [allegro, second])
  message = `line 14: "pause" has to come between a "movement" line and its first measure`
  with_tool(() => expect_mistake(input, message))
}

test "a new-page that's misplaced or repeated ends with 2" with scenarios {
  (heading, message) = each(
    (
      "new-page\nmovement II\npause 10",
      `line 10: "new-page" has to come between a "movement" line and its first measure`,
    ),
    ("movement II\nnew-page\npause 10\nnew-page", `line 13: "new-page" is given twice`),
  )

  input = on_pages_of(100, ["movement I", "measure 100 play 4", heading, "measure 60 play 4"])
  with_tool(() => expect_mistake(input, message))
}

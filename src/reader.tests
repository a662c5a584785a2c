import random
import ./sample_files { draw_file }
import ./samples { pick }
import ./timing { Rest }

const settings = "page 180 x 250.5\nline-height 25\nstretch 30%\nsqueeze 7.5%\nturn 2.5\n"

// The music begins on line 8.
fn with_music(music: Str) -> Text { "{settings}beats 4\ntempo 60\n{music}" }

fn rests(music: Str) -> List<i128> {
  read_part(with_music(music)).measures.map(measure => measure.rest.whole)
}

fn complaint(text: [u8]) -> Text {
  _ = read_part(text) catch bad {
    return if bad.line is some(line) { "{line}: {bad.message}" } else { bad.message }
  }

  "accepted"
}

test "reads the settings and a measure" {
  expect read_part(with_music("measure 32.25 play 3 rest 1")) == Part {
    page_width: 180_000,
    page_height: 250_500,
    line_height: 25_000,
    stretch: 30_000,
    squeeze: 7500,
    turn_time: 2500,
    count_rest: :both,
    first_side: :right,
    title_lines: 1,
    measures: [
      Measure {
        width: 32_250,
        rest: Rest { before: 1000, whole: 1000 },
        label: Label { first: 1, last: 1, file_line: 8 },
      },
    ],
  }

  expect read_part(with_music("measure 1 play 4\nfirst-page left")).first_side == :left
}

test "comments, blank lines and a Windows editor's marks are ignored" {
  text = with_music("\n  # Horn in F\nmeasure 30 play 4 # solo\n")
  expect read_part("\u{feff}" + text.replace("\n", "\r\n")) == read_part(text)
}

test "a comment that ends with a lone carriage return doesn't hide the next line" {
  hidden = each("tempo 240", "measure 9 play 4")
  expect complaint(with_music("# Presto\r{hidden}\nmeasure 9 play 1 rest 3"))
    == "8: a line has to end with LF or CR LF, but this one ends with U+000D"
}

test "a stray line break that has nothing to hide is ignored" {
  text = with_music("# Horn in F\nmeasure 30 play 4 # solo\n")
  expect read_part(text.replace("\n", each("\r\r\n", "\n\r", "\n\u{c}"))) == read_part(text)
}

test "a tempo holds from where it's written until the next one" {
  expect rests("measure 9 play 2 rest 1 tempo 120 rest 1\nmeasure 9 rest 1 play 3") == [2000, 0]
  expect rests("measure 9 play 3 rest 1\ntempo 30\nmeasure 9 rest 1 play 3") == [3000, 0]
  expect rests("measure 9 play 3 rest 1 tempo 30\nmeasure 9 rest 1 play 3") == [3000, 0]
}

test "a multi-measure rest lasts all of its measures, in the meter and tempo in force" {
  expect rests("measure 9 play 4\nbeats 3\ntempo 90\nmultirest 20 measures 8") == [16_000, 16_000]
}

test "the longest rest that one line can give is timed exactly" {
  expect rests("beats 999999\ntempo 0.001\nmultirest 9 measures 999999\n".repeat(200)).last()
    == i128(999_999) * 999_999 * 60_000_000 * 200
}

test "measures are numbered through a pickup and a multi-measure rest" {
  music = "number 0\nmeasure 9 play 4\nmultirest 9 measures 8\nmeasure 9 play 4"
  labels = read_part(with_music(music)).measures.map(measure => measure.label)
  expect labels.map(label => (label.first, label.last)) == [(0, 0), (1, 8), (9, 9)]
}

test "a title is the remaining words, and goes with the next measure" {
  (written, title) = each(
    (" II.\t Scène  aux champs  # slow", "II. Scène aux champs"),
    ("in C# minor", "in C# minor"),
    ("#2 ## F#\t#\tin F#", "#2 ## F#"),
    ("Finale #\r", "Finale"),
    ("Finale #\u{a0}attacca", "Finale #\u{a0}attacca"),
    ("measure 9 play 4", "measure 9 play 4"),
    ("序\u{a0}\u{200f}\u{fffd}\r", "序\u{a0}\u{200f}\u{fffd}"),
  )

  part = read_part(with_music("movement {written}\nmultirest 9 measures 2\nmeasure 9 play 4"))
  expect part.measures[0].title == title and part.measures[1].title is none
}

test "a title has to be UTF-8, but the comment after it needn't be" {
  start = concat([each("", "\u{feff}"), "# ", [0xe8], "\r\n", with_music("movement Sc")])
  end = concat([[0xe8], "ne\nmeasure 9 play 4"])
  expect complaint(start + end)
    == "9: expected the movement's title in UTF-8, but found \"Sc\u{fffd}ne\""
  expect complaint(concat([start, " #", end]))
    == "9: expected the movement's title in UTF-8, but found \"Sc #\u{fffd}ne\""
  expect read_part(concat([start, "# # ", end])).measures[0].title == "Sc#"
}

test "a byte order mark isn't counted as a word before a title" {
  start = concat(["\u{feff}", each("", " "), "movement Sc"])
  end = concat([[0xe8], "\n", with_music("measure 9 play 4")])
  expect complaint(start + end)
    == "1: expected the movement's title in UTF-8, but found \"Sc\u{fffd}\""
  expect read_part(concat([start, " # ", end])).measures[0].title == "Sc"
}

test "a movement is numbered from 1, unless a number since the last measure says otherwise" {
  (heading, first) = each(
    ("movement II", 1),
    ("number 0\nmovement II", 0),
    ("movement II\nnumber 0", 0),
    ("number 6\nmovement II", 6),
  )

  music = "number 5\nmovement I\nmeasure 9 play 4\n{heading}\nmeasure 9 play 4\nmeasure 9 play 4"
  expect read_part(with_music(music)).measures.map(measure => measure.label.first)
    == [5, first, first + 1]
}

test "a second number for one measure is reported at its line, even if it's the same" {
  between = each("", "tempo 90", "movement II")
  ending = each("", "measure 9 play 4", "multirest 9 measures 2")
  music = "movement I\nmeasure 9 play 4\nnumber 5\n{between}\nnumber {each(5, 6)}\n{ending}"
  expect complaint(with_music(music)) == `12: "number" is given twice for one measure`
}

test "a number after the last measure is reported at its line, if there's no other mistake" {
  text = with_music("movement I\n{each("measure 9 play 4", "multirest 9 measures 2")}\nnumber 2\n")
  expect complaint(text + each("", "tempo 90\n")) == `10: this "number" has no measure after it`
  expect complaint(text + "tempo 0").starts_with("11: expected a tempo")
  expect complaint(text + "movement II") == "11: this movement has no measures"
  expect complaint(text + "title-lines 10").starts_with("a title and one line don't fit")
  expect complaint(text.replace("turn", "#")) == `the file needs a line such as "turn 3"`
  expect complaint(with_music("number 2")) == `the file needs a line such as "measure 30 play 4"`
}

test "a movement with no measures is reported at its own line" {
  (music, line) = each(
    ("movement I", 8),
    ("movement I\ntempo 90\nmovement II\nmeasure 9 play 4", 8),
    ("movement I\nmovement", 8),
    ("movement I\nnew-page", 8),
    ("movement I\nmeasure 9 play 4\nmovement II\n# tacet\n", 10),
  )

  expect complaint(with_music(music)) == "{line}: this movement has no measures"
}

expect complaint(with_music("measure 9 play 4\nmovement II\nmeasure 9 play 4"))
  == `9: the first "movement" has to come before the first measure`

test "a pause joins the silence on both sides, comes before the barline, and changes no tempo" {
  music = "tempo 120\nmovement I\nmeasure 9 play 3 rest 1\nmovement II\npause 1.5\nmeasure 9 rest 4"
  expect read_part(with_music(music)).measures.map(measure => measure.rest)
    == [Rest { before: 2000, whole: 4000 }, Rest { before: 4000, whole: 4000 }]
}

test "a pause that's misplaced, repeated or badly written is reported with its line" {
  first = "movement I\nmeasure 9 play 4"
  misplaced = `"pause" has to come between a "movement" line and its first measure`
  (music, message) = each(
    ("pause 1", "8: {misplaced}"),
    ("measure 9 play 4\npause 1", "9: {misplaced}"),
    ("{first}\npause 1\nmovement II", "10: {misplaced}"),
    ("movement I\npause 0", "9: the first movement can't have a \"pause\""),
    ("{first}\nmovement II\npause 0\ntempo 90\npause 1", "13: \"pause\" is given twice"),
    ("{first}\nmovement II\npause", "11: expected a pause in seconds"),
    ("{first}\nmovement II\npause 0.0001", "11: expected a pause in seconds"),
    ("{first}\nmovement II\npause 1000000", "11: expected a pause in seconds"),
  )

  expect complaint(with_music("{music}\nmeasure 9 play 4")).starts_with(message)
}

test "new-page goes anywhere in a movement's heading, and marks only its first measure" {
  heading = each("new-page", "new-page# solo\nnumber 0\npause 5", "pause 5\nnumber 0\n\tnew-page ")
  opening = each("measure 9 play 4", "multirest 9 measures 2")
  second = "movement II\n{heading}\n{opening}\n{opening}"
  part = read_part(with_music("movement I\n{opening}\n{second}\nmovement III\n{opening}"))
  expect part.measures.map(measure => measure.needs_new_page) == [false, true, false, false]
}

test "a new-page that's misplaced, repeated or followed by a word is reported with its line" {
  first = "movement I\nmeasure 9 play 4"
  misplaced = `"new-page" has to come between a "movement" line and its first measure`
  (music, message) = each(
    ("new-page", "8: {misplaced}"),
    ("new-page\nmovement I", "8: {misplaced}"),
    ("{first}\nnew-page", "10: {misplaced}"),
    ("{first}\nnew-page\nmovement II", "10: {misplaced}"),
    ("movement I\nnew-page\nnew-page", `10: "new-page" is given twice`),
    ("{first}\nmovement II\nnew-page\npause 1\nnew-page", `13: "new-page" is given twice`),
    ("movement I\nnew-page right", `9: expected the end of the line, but found "right"`),
  )

  expect complaint(with_music(music + each("", "\nmeasure 9 play 4"))) == message
}

expect complaint(with_music("movement I\nnewpage")).contains(" new-page, ")

test "a mistake is reported with its line" {
  (music, message) = each(
    ("measure 9 play 2 rest 20", `the measure's beats add up to 22, but "beats" is 4`),
    ("measure 9 play 3 rest 2/3", `the measure's beats add up to 11/3, but "beats" is 4`),
    ("measure 9", `the measure's beats add up to 0, but "beats" is 4`),
    ("measure 9 sing 4", `expected play, rest or tempo, but found "sing"`),
    ("measure 9 play", "expected a number of beats"),
    ("measure 0 play 4", "expected a width in millimeters (above 0"),
    ("multirest 9 measures 0", "expected how many measures the rest lasts"),
    ("multirest 9 8", `expected "measures", but found "8"`),
    ("tempo 0", "expected a tempo"),
    ("tempo 60 70", `expected the end of the line, but found "70"`),
    ("turn 1", `"turn" is given twice`),
    ("squeeze 100%", "squeeze has to be below 100%"),
    ("stretch 30", "expected a percentage"),
    ("count-rest after", `expected before or both, but found "after"`),
    ("count-rest", "expected before or both, but found the end of the line"),
    ("count-rest before both", `expected the end of the line, but found "both"`),
    ("first-page up", "expected left or right"),
    ("title-lines", "expected the number of title-lines (a whole number from 0"),
    ("title-lines 1.5", "expected the number of title-lines"),
    ("title-lines 1000000", "expected the number of title-lines"),
    ("movement # I", "expected the movement's title, but found the end of the line"),
    ("movement#2", "expected the movement's title, but found the end of the line"),
    ("movement C#\u{7}", "expected the movement's title without control characters"),
    ("movement \u{1b}[31mI", "expected the movement's title without control characters"),
    ("movement I\u{7f}", "expected the movement's title without control characters"),
    ("movement I\u{85}", "expected the movement's title without control characters"),
    ("bar 9 play 4", "expected page, line-height"),
  )

  expect complaint(with_music(music)).starts_with("8: {message}")
}

test "no setting may be given twice" {
  all_settings = "{settings}first-page left\ncount-rest both\ntitle-lines 1\n"
  again = all_settings.lines()[each(0..8)]
  expect complaint(all_settings + again) == "9: \"{again.cut(' ').0}\" is given twice"
}

test "nothing that matters has a default" {
  text = with_music("measure 9 play 4")
  keyword = each("page", "line-height", "stretch", "squeeze", "turn", "measure")
  expect complaint(text.replace(keyword, "#"))
    .starts_with("the file needs a line such as \"{keyword} ")
  expect complaint(text.replace("beats", "#")) == `8: "beats" has to come before the first measure`
  expect complaint(text.replace("tempo", "#")) == `8: "tempo" has to come before the first beat`
}

expect complaint(with_music("measure 9 play 4").replace("250.5", "24.999"))
  == "a line is taller than the page"

test "a page has to hold a title and one line, but only if there are movements" {
  text = with_music("movement I\nmeasure 9 play 4")
  expect complaint("title-lines 9\n{text}") == "accepted"
  expect complaint("title-lines 999999\n{text.replace("movement", "#")}") == "accepted"
  expect complaint("title-lines 10\n{text}")
    == `a title and one line don't fit: "title-lines" is 10, and a page holds 10 lines`
  expect complaint(text.replace("250.5", "49.999"))
    == `a title and one line don't fit: "title-lines" is 1, and a page holds 1 line`
  expect complaint(text.replace("250.5", "24.999"))
    == `a title and one line don't fit: "title-lines" is 1, and a line is taller than the page`
}

test "reads a drawn file as the part that it describes" (seed: u64) {
  var rng = random.new(seed)
  for _ in 0..10 {
    file = draw_file(edit rng)
    expect read_part(file.lines.join("\n")) == file.part
  }
}

fn draw_slips(edit rng: random.Rng, words: [Text]) -> List<List<Text>> {
  // Any words make a title, so its slips are of other kinds.
  if words[0] == "movement" { return [words[..1], words[1..], words + ["\u{7}"]] }

  at = rng.below(words.size)
  [
    words[..at] + words[at + 1..],
    words[..=at] + words[at..],
    words[..at] + ["{words[at]}?"] + words[at + 1..],
    words[..at] + ["-1"] + words[at + 1..],
    words + ["1"],
    words + [pick(edit rng, ["rest", "play"]), "1/999999"],
  ]
}

test "a slip on any line of a drawn file is reported at that line" (seed: u64) {
  var rng = random.new(seed)
  file = draw_file(edit rng)
  for index, line in file.lines {
    words: List<Text> = line.cut('#').0.words().map(word => "{word}")
    if words.is_empty() { continue }

    for slip in draw_slips(edit rng, words) {
      var lines = copy file.lines
      lines[index] = slip.join(" ")

      // Without its only word, an optional line is just a blank one.
      verdict = if words == ["new-page"] and slip.is_empty() { "accepted" } else { "{index + 1}: " }
      expect complaint(lines.join("\n")).starts_with(verdict)
    }
  }
}

// These are all of Unicode's line breaks but LF. An editor may show what follows one as a line of
// its own, so it mustn't be read as part of the line before, least of all as part of a comment.
test "any other line break, after any line of a drawn file, is reported at that line" (seed: u64) {
  var rng = random.new(seed)
  lines = draw_file(edit rng).lines.filter(line => not line.is_blank())
  for index in 1..lines.size {
    comment = pick(edit rng, ["", "#", " # più mosso"])
    before = lines[..index].join("\n") + comment
    after = lines[index..].join("\n")
    for line_break in ["\u{b}", "\u{c}", "\r", "\u{85}", "\u{2028}", "\u{2029}"] {
      expect complaint("{before}{line_break}{after}").starts_with("{index}: a line has to end with")
    }
  }
}

fn is_measure(line: Str) -> Bool { line.starts_with("measure") or line.starts_with("multirest") }

test "a number on any line of a drawn file numbers the next measure, or is reported" (seed: u64) {
  var rng = random.new(seed)
  file = draw_file(edit rng)
  for index in 0..=file.lines.size {
    lines = file.lines[..index] + ["number 777"] + file.lines[index..]
    from = (lines[..index].find_last_where(line => is_measure(line)) else -1) + 1
    size = lines[from..].find_where(line => is_measure(line)) else {
      expect complaint(lines.join("\n")) == "{index + 1}: this \"number\" has no measure after it"
      continue
    }

    gap = lines[from..from + size]
    if gap.count(line => line.starts_with("number")) == 1 {
      next = lines[..index].count(line => is_measure(line))
      expect read_part(lines.join("\n")).measures[next].label.first == 777
    } else {
      second = gap.find_last_where(line => line.starts_with("number")) else panic("there are two")
      expect complaint(lines.join("\n"))
        == "{from + second + 1}: \"number\" is given twice for one measure"
    }
  }
}

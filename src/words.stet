// Reads the words and numbers on one line of a part file. A range is checked here, once.
import printf
import ./fraction { Fraction }
import ./notation { beats_of, percentage_of, thousandths_of, whole_of, words_of }

pub data Mistake { message: Text }

// Every number in a file is under a million and has at most three decimal places.
pub type Thousandths = Int where 0 <= it < 1_000_000_000
type Positive = Int where 1 <= it < 1_000_000_000
type Whole = Int where 0 <= it < 1_000_000
type Number = Decimal(3)

const number_rule = "below 1000000, with at most 3 decimal places"

// The words of a line, up to any comment. `raw_line` is that line's bytes as they were in the file,
// before any that aren't UTF-8 were replaced.
pub type Words { pub readonly words: List<Str>, pub readonly taken: Size = 0, raw_line: [u8] }
  claim @taken <= @words.size

// These are the same words, and `count` more of them have been taken.
pub spec fn Words.is_past(self, before: Words, count: Int) -> Bool {
  @words == before.words and @taken == before.taken + count
}

pub spec fn Words.last_taken(self) -> [u8] {
  if 0 < @taken <= @words.size { @words[@taken - 1] } else { [] }
}

pub fn Words.new(line: Str, raw_line: [u8]) -> Words {
  claim result.words == words_of(line) and result.taken == 0

  Words { words: words_before_comment(line), raw_line }
}

fn words_before_comment(line: Str) -> List<Str> {
  claim result == words_of(line)

  if line.words().first() != "movement" { return line.cut('#').0.words().list() }

  // A title may have a "#" in it, as in "C# minor".
  var words = List<Str>()
  for word in line.words() {
    invariant words + _rest.remaining() == line.word_list() and not words.has("#")

    if word == "#" { break }
    words.push(word)
  }

  words
}

pub fn Words.next(edit self) -> Text? {
  claim if result is some(word) {
    @is_past(old self, 1) and word == @last_taken()
  } else {
    @is_past(old self, 0) and @taken == @words.size
  }

  word = try @words.get(@taken)
  @taken += 1
  word
}

pub fn expected(wanted: Str, found: Str?) -> Mistake {
  shown = found.map(word => "\"{printf.replace_control_chars(word)}\"") else "the end of the line"
  Mistake { message: "expected {wanted}, but found {shown}" }
}

// Reads the next word with `parse`, which returns none if it isn't what's wanted.
pub fn Words.read<T: Owned>(edit self, wanted: Str, parse: fn(Str) -> T?) -> T {
  word = @next() else fail expected(wanted, none)
  parse(word) else fail expected(wanted, word)
}

pub fn Words.keyword(edit self, keyword: Str) {
  claim if succeeds { @is_past(old self, 1) and @last_taken() == keyword }

  word = @next()
  if word != keyword { fail expected("\"{keyword}\"", word) }
}

pub fn Words.finish(edit self) {
  claim succeeds == (old @taken == @words.size)

  if @next() is some(word) { fail expected("the end of the line", word) }
}

pub fn Words.number(edit self, what: Str) -> Thousandths {
  claim if succeeds {
    @is_past(old self, 1) and result == thousandths_of(@last_taken())
  }

  @read("{what} (0 or more, {number_rule})", word => parse_thousandths(word))
}

pub fn Words.positive(edit self, what: Str) -> Positive {
  claim if succeeds {
    @is_past(old self, 1) and result == thousandths_of(@last_taken())
  }

  @read("{what} (above 0, {number_rule})", word => Positive.of(try parse_thousandths(word)))
}

pub fn Words.percentage(edit self) -> Thousandths {
  claim if succeeds {
    @is_past(old self, 1) and result == percentage_of(@last_taken())
  }

  @read(
    "a percentage such as 12.5% (0 or more, {number_rule})",
    word => parse_thousandths(try word.strip_suffix("%")),
  )
}

pub fn Words.whole(edit self, what: Str, least: Whole) -> Whole {
  claim if succeeds { @is_past(old self, 1) and result == whole_of(@last_taken()) }

  @read("{what} (a whole number from {least} to 999999)", word => parse_whole(word, least))
}

pub fn Words.beats(edit self) -> Fraction {
  claim if succeeds {
    @is_past(old self, 1) and result.value() == beats_of(@last_taken())
  }

  @read("a number of beats such as 2, 1.5 or 2/3", word => parse_beats(word))
}

// Takes all the words that are left, joined by single spaces.
pub fn Words.title(edit self) -> Text {
  title = @words[@taken..].join(" ")
  @taken = @words.size
  if title.is_empty() { fail expected("the movement's title", none) }
  if not @were_utf8() { fail expected("the movement's title in UTF-8", title) }
  if title.has_controls() {
    fail expected("the movement's title without control characters", title)
  }

  title
}

// Replacing bytes never joins or splits a word, so the raw line has as many before its comment.
fn Words.were_utf8(self) -> Bool {
  for index, word in @raw_line.words() {
    if index == @words.size { break }
    if word.utf8() is none { return false }
  }

  true
}

fn parse_thousandths(word: Str) -> Thousandths? { Thousandths.of((try Number.read(word)).units) }

fn parse_whole(word: Str, least: Whole) -> Whole? {
  number = try Whole.of(try word.parse_digits(10))
  if number >= least { number } else { none }
}

fn parse_beats(word: Str) -> Fraction? {
  if word.cut('/') is (above, some(below)) {
    return Fraction(try parse_whole(above, 1), try parse_whole(below, 1))
  }

  Fraction(try Positive.of(try parse_thousandths(word)), 1000)
}

expect parse_thousandths("999999.999") == 999_999_999

test "a number that's out of range or too precise is refused" {
  expect parse_thousandths(each("1000000", "-1", "0.0001", "1,5", "3mm", "nan", "")) is none
}

test "beats are a decimal or a fraction, and never nothing" {
  expect parse_beats(each("1.5", "3/2", "6/4"))?.text() == "3/2"
  expect parse_beats(each("0", "0/3", "1/0", "-1", "1/2/3", "1.5/2", "/", "1/1000000")) is none
}

test "words end at a comment" {
  line = "\tturn  2.5# seconds"
  var words = Words(line, line)
  words.keyword("turn")
  expect words.number("seconds") == 2500
  words.finish()
  expect words.keyword("x") fails Mistake {
    message: "expected \"x\", but found the end of the line",
  }
}

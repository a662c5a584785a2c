// Reads a part file. README.md describes the format.
part proofs/reader

import unicode
import ./fraction { Fraction }
import ./notation {
  Score, ScoreMeasure, bytes_of, keeps_every_number, number_given, score_in, score_of, sounds_of,
  tempo_at, thousandths_of, whole_of, word_at, words_of,
}
import ./part { CountRest, Label, Length, Measure, Part, Side, Squeeze, Stretch, TitleLines }
import ./ratio { Ratio }
import ./timing { Span, Tempo, as_sounds }
import ./words { Mistake, Words, expected }

// A mistake has no line if it's in the file as a whole.
pub data BadFile { line: Int?, message: Text }

// What the file has said so far.
data Draft {
  page: (Length, Length)? = none,
  line_height: Length? = none,
  stretch: Stretch? = none,
  squeeze: Squeeze? = none,
  turn_time: Int? = none,
  count_rest: CountRest? = none,
  first_side: Side? = none,
  title_lines: TitleLines? = none,
  beats: Fraction? = none,
  tempo: Tempo? = none,
  next_number: NextNumber? = none,
  heading: Heading? = none,
  measures: List<WrittenMeasure> = [],
}

// A `number` that's still waiting for its measure.
data NextNumber { value: Int, file_line: Int }

// A movement that's still waiting for its first measure.
data Heading { title: Text, file_line: Int, has_pause: Bool = false, needs_new_page: Bool = false }

data WrittenMeasure {
  width: Length,
  spans: List<Span>,
  label: Label,
  title: Text?,
  needs_new_page: Bool,
}

// The settings, once it's known that none is missing.
data Settings {
  page_width: Length,
  page_height: Length,
  line_height: Length,
  stretch: Stretch,
  squeeze: Squeeze,
  turn_time: Int,
  count_rest: CountRest,
  first_side: Side,
  title_lines: TitleLines,
}

pub fn read_part(file: [u8]) -> Part {
  claim if succeeds { score_in(file).describes(result) }
  claim if succeeds { keeps_every_number(file, result) }

  // A comment's encoding doesn't matter, but a title's does, so each line's bytes are kept too.
  // `lines` drops a byte order mark, so the bytes have to lose it as well.
  text = file.utf8_lossy()
  raw_lines = (file.strip_prefix("\u{feff}") else file).split('\n').list()
  var draft = Draft {}
  for index, line in text.lines() {
    invariant draft.score() == score_of(text.lines(), index)
    invariant every earlier in 0..index {
      if number_given(text.lines(), earlier) is some((at, number)) { draft.number_at(at) == number }
    }

    draft.read_line(line, raw_lines[index], index + 1) catch Mistake(mistake) {
      fail BadFile { line: index + 1, message: mistake.message }
    }
  }

  draft.build_part(draft.check_whole_file())
}

fn Draft.read_line(edit self, line: Str, raw_line: [u8], file_line: Int) {
  claim if succeeds { @score() == (old self).score().with_line(words_of(line)) }
  claim if succeeds { @keeps_numbers_of(old self) }
  claim if succeeds and word_at(words_of(line), 0) == "number" {
    @number_at((old self).measures.size) == whole_of(word_at(words_of(line), 1))
  }

  check_is_one_line(line)
  var words = Words(line, raw_line)
  keyword = words.next() else return
  match keyword {
    "page" => set_once(edit @page, keyword, read_page_size(edit words))
    "line-height" => set_once(edit @line_height, keyword, words.positive("a height in millimeters"))
    "stretch" => set_once(edit @stretch, keyword, words.percentage())
    "squeeze" => set_once(edit @squeeze, keyword, read_squeeze(edit words))
    "turn" => set_once(edit @turn_time, keyword, words.number("a time in seconds"))
    "count-rest" => set_once(edit @count_rest, keyword, read_count_rest(edit words))
    "first-page" => set_once(edit @first_side, keyword, read_side(edit words))
    "title-lines" => set_once(edit @title_lines, keyword, read_title_lines(edit words))
    "beats" => @beats = words.beats()
    "tempo" => @tempo = read_tempo(edit words)
    "number" => @read_number(edit words, file_line)
    "movement" => @read_movement(edit words, file_line)
    "pause" => @read_pause(edit words)
    "new-page" => @read_new_page()
    "measure" => @read_measure(edit words, file_line)
    "multirest" => @read_multirest(edit words, file_line)
    else => fail expected(
      "page, line-height, stretch, squeeze, turn, count-rest, first-page, title-lines, beats, "
        + "tempo, number, movement, pause, new-page, measure or multirest",
      keyword,
    )
  }

  words.finish()
}

// An editor may show a new line after any of Unicode's line breaks. If a comment ran on past one,
// it would hide music that's in plain sight.
fn check_is_one_line(line: Str) {
  for char in unicode.trim(line).chars {
    if char is '\u{b}' | '\u{c}' | '\r' | '\u{85}' | '\u{2028}' | '\u{2029}' {
      code = Int(char).hex(4).upper_ascii()
      fail Mistake {
        message: "a line has to end with LF or CR LF, but this one ends with U+{code}",
      }
    }
  }
}

fn set_once<T>(edit setting: T?, keyword: Str, take value: T) {
  if setting is not none { fail given_twice(keyword) }
  setting = some(value)
}

fn given_twice(keyword: Str, scope: Str = "") -> Mistake {
  Mistake { message: "\"{keyword}\" is given twice{scope}" }
}

fn read_page_size(edit words: Words) -> (Length, Length) {
  width = words.positive("the page's width in millimeters")
  words.keyword("x")
  (width, words.positive("the page's height in millimeters"))
}

fn read_squeeze(edit words: Words) -> Squeeze {
  Squeeze.of(words.percentage()) else fail Mistake { message: "squeeze has to be below 100%" }
}

fn read_count_rest(edit words: Words) -> CountRest {
  words.read("before or both", word => CountRest.from_name(word))
}

fn read_side(edit words: Words) -> Side {
  words.read("left or right", word => Side.from_name(word))
}

fn read_title_lines(edit words: Words) -> TitleLines {
  words.whole("the number of title-lines", least: 0)
}

fn read_tempo(edit words: Words) -> Tempo { words.positive("a tempo in beats per minute") }

fn Draft.read_number(edit self, edit words: Words, file_line: Int) {
  // The prover could work this out, but then the proof of `read_line` takes about a minute.
  claim @score() == (old self).score()

  if @next_number is not none { fail given_twice("number", " for one measure") }
  @next_number = NextNumber { value: words.whole("the next measure's number", least: 0), file_line }
}

fn Draft.read_movement(edit self, edit words: Words, file_line: Int) {
  @check_movement_has_measures()
  if @measures.first() is some(first) and first.title is none {
    fail Mistake { message: "the first \"movement\" has to come before the first measure" }
  }

  @heading = Heading { title: words.title(), file_line }
}

// This mistake belongs to the movement's own line, and not to the one where it's found.
fn Draft.check_movement_has_measures(self) {
  if @heading is some(heading) {
    fail BadFile { line: heading.file_line, message: "this movement has no measures" }
  }
}

// The pause becomes a rest at the very end of the earlier movement's last measure.
fn Draft.read_pause(edit self, edit words: Words) {
  proved require words.taken == 1
  claim if succeeds {
    @score() == (old self).score().with_pause(thousandths_of(word_at((old words).words, 1)))
      and @keeps_numbers_of(old self)
  }

  edit heading = @heading else fail outside_heading("pause")
  if @measures.is_empty() {
    fail Mistake { message: "the first movement can't have a \"pause\"" }
  }

  if heading.has_pause { fail given_twice("pause") }
  heading.has_pause = true
  @measures[@measures.size - 1].spans.push(timing.pause(words.number("a pause in seconds")))
}

fn Draft.read_new_page(edit self) {
  edit heading = @heading else fail outside_heading("new-page")
  if heading.needs_new_page { fail given_twice("new-page") }
  heading.needs_new_page = true
}

fn outside_heading(keyword: Str) -> Mistake {
  Mistake { message: "\"{keyword}\" has to come between a \"movement\" line and its first measure" }
}

fn Draft.read_measure(edit self, edit words: Words, file_line: Int) {
  proved require words.taken == 1
  claim if succeeds {
    @score() == (old self).score().with_measure((old words).words) and @keeps_numbers_of(old self)
  }

  spec opening = self
  spec written = words.words
  width = words.positive("a width in millimeters")
  var spans = List<Span>(), total = Fraction(0)
  while words.next() is some(word) {
    invariant words.words == written and words.taken >= 2
    invariant self == Draft { ..opening, tempo: @tempo }
    invariant @score().tempo == tempo_at(written, words.taken, opening.score().tempo)
    invariant as_sounds(spans) == sounds_of(written, words.taken, opening.score().tempo)

    match word {
      "tempo" => @tempo = read_tempo(edit words)
      "play" | "rest" => {
        beats = words.beats()
        total = total.plus(beats)
        spans.push(Span { beats, tempo: @tempo_in_force(), is_rest: word == "rest" })
      }
      else => fail expected("play, rest or tempo", word)
    }
  }

  // A slip here could make a rest look longer than it is.
  beats = @beats_in_force()
  if not total.equals(beats) {
    fail Mistake {
      message: "the measure's beats add up to {total.text()}, but \"beats\" is {beats.text()}",
    }
  }

  @add_measure(width, spans, 1, file_line)
}

fn Draft.read_multirest(edit self, edit words: Words, file_line: Int) {
  proved require words.taken == 1
  claim if succeeds {
    @score() == (old self).score().with_multirest((old words).words) and @keeps_numbers_of(old self)
  }

  width = words.positive("a width in millimeters")
  words.keyword("measures")
  count = words.whole("how many measures the rest lasts", least: 1)
  beats = @beats_in_force().times(Fraction(count))
  @add_measure(width, [Span { beats, tempo: @tempo_in_force(), is_rest: true }], count, file_line)
}

fn Draft.add_measure(edit self, width: Length, take spans: List<Span>, count: Int, file_line: Int) {
  needs_new_page = @heading is some(heading) and heading.needs_new_page
  title = @heading.take()?.title
  previous = if title is none and @measures.last() is some(last) { last.label.last } else { 0 }
  first = @next_number.take()?.value else (previous + 1)
  label = Label { first, last: first + count - 1, file_line }
  @measures.push(WrittenMeasure { width, spans, label, title, needs_new_page })
}

fn Draft.beats_in_force(self) -> Fraction {
  @beats else fail Mistake { message: "\"beats\" has to come before the first measure" }
}

fn Draft.tempo_in_force(self) -> Tempo {
  @tempo else fail Mistake { message: "\"tempo\" has to come before the first beat" }
}

// Looks for the mistakes that only show at the end of the file, in the order that they're reported.
fn Draft.check_whole_file(self) -> Settings {
  @check_movement_has_measures()
  settings = @settings()
  settings.check_page_height(has_titles: @measures.any(measure => measure.title is not none))
  if @measures.is_empty() { fail missing("measure 30 play 4") }
  if @next_number is some(unused) {
    fail BadFile { line: unused.file_line, message: "this \"number\" has no measure after it" }
  }

  settings
}

fn Draft.settings(self) -> Settings {
  (page_width, page_height) = @page else fail missing("page 180 x 250")
  Settings {
    page_width,
    page_height,
    line_height: @line_height else fail missing("line-height 25"),
    stretch: @stretch else fail missing("stretch 30%"),
    squeeze: @squeeze else fail missing("squeeze 10%"),
    turn_time: @turn_time else fail missing("turn 3"),
    count_rest: @count_rest else :both,
    first_side: @first_side else :right,
    title_lines: @title_lines else 1,
  }
}

fn missing(example: Str) -> BadFile {
  BadFile { line: none, message: "the file needs a line such as \"{example}\"" }
}

// If there are titles, the message names "title-lines" even when the line alone is too tall, since
// a page that's only made tall enough for the line may still be refused.
fn Settings.check_page_height(self, has_titles: Bool) {
  room = @page_height / @line_height
  needed = if has_titles { @title_lines + 1 } else { 1 }
  if room >= needed { return }

  shortage = if room == 0 {
    "a line is taller than the page"
  } else {
    "a page holds {room.with_noun("line", "lines")}"
  }

  message = if has_titles {
    "a title and one line don't fit: \"title-lines\" is {@title_lines}, and {shortage}"
  } else {
    shortage
  }

  fail BadFile { line: none, message }
}

fn Draft.build_part(self, settings: Settings) -> Part {
  proved require @has_settings(settings) and @makes_a_part(settings)
  claim @score().describes(result)
  claim every index, written in @measures { result.measures.get(index)?.label == written.label }

  rests = timing.rests_after(@measures.map(measure => measure.spans))
  var measures = List<Measure>()
  for index, written in @measures {
    WrittenMeasure { width, label, title, needs_new_page, .. } = written
    measures.push(Measure { width, rest: rests[index], label, title, needs_new_page })
  }

  Part {
    page_width: settings.page_width,
    page_height: settings.page_height,
    line_height: settings.line_height,
    stretch: settings.stretch,
    squeeze: settings.squeeze,
    turn_time: settings.turn_time,
    count_rest: settings.count_rest,
    first_side: settings.first_side,
    title_lines: settings.title_lines,
    measures,
  }
}

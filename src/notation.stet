// What a part file says, for the claims. It follows README.md, and gives a meaning of
// no interest to a file that has a mistake. None of this runs.
import ./part { CountRest, Part, Side }
import ./ratio { Ratio }
import ./silence { Sound, silence_at, silence_before }

type Number = Decimal(3)

// The words of a line, up to any comment. After the word "movement", only a "#" that's a word by
// itself begins one.
pub spec fn words_of(line: [u8]) -> List<List<u8>> {
  words = line.word_list()
  if word_at(words, 0) != "movement" { return line.cut('#').0.word_list() }
  words[..words.find("#") else words.size]
}

pub spec fn thousandths_of(word: [u8]) -> Int {
  if word.size > Size.max_items() or not is_utf8(word) { return 0 }
  number = Number.read(word) else return 0
  number.units
}

pub spec fn percentage_of(word: [u8]) -> Int {
  if word.ends_with("%") { thousandths_of(word[..word.size - 1]) } else { 0 }
}

pub spec fn whole_of(word: [u8]) -> Int { value_of_digits(word, 10) }

pub spec fn beats_of(word: [u8]) -> Ratio {
  if word.cut('/') is (above, some(below)) {
    Ratio { numerator: whole_of(above), denominator: whole_of(below) }
  } else {
    Ratio { numerator: thousandths_of(word), denominator: 1000 }
  }
}

// A measure or a multirest. It has the title of any movement that it begins, and says whether that
// movement is marked "new-page".
pub spec data ScoreMeasure { width: Int, sounds: List<Sound>, title: List<u8>?, new_page: Bool }

// What the file has said so far. `beats` and `tempo` are the ones in force, and `next_title` and
// `next_new_page` are waiting for a measure.
pub spec data Score {
  page_width: Int = 0,
  page_height: Int = 0,
  line_height: Int = 0,
  stretch: Int = 0,
  squeeze: Int = 0,
  turn_time: Int = 0,
  count_rest: CountRest = :both,
  first_side: Side = :right,
  title_lines: Int = 1,
  beats: Ratio = Ratio { numerator: 0, denominator: 1 },
  tempo: Int = 0,
  next_title: List<u8>? = none,
  next_new_page: Bool = false,
  measures: List<ScoreMeasure> = [],
}

// The sounds of each measure.
pub spec fn Score.music(self) -> List<List<Sound>> { @measures.map(measure => measure.sounds) }

pub spec fn word_at(words: [List<u8>], index: Int) -> [u8] { words.get(index) else [] }

// After its width, a measure's words come in pairs. This is the tempo in force at word `end`: the
// last one that the measure has given, or else the one that it began with.
pub spec fn tempo_at(words: [List<u8>], end: Int, opening_tempo: Int) -> Int {
  decreases end

  if end <= 2 { return opening_tempo }
  if word_at(words, end - 2) == "tempo" { return thousandths_of(word_at(words, end - 1)) }
  tempo_at(words, end - 2, opening_tempo)
}

// What a measure plays and rests before word `end`, each at the tempo in force where it's written.
pub spec fn sounds_of(words: [List<u8>], end: Int, opening_tempo: Int) -> List<Sound> {
  decreases end

  if end <= 2 { return [] }
  earlier = sounds_of(words, end - 2, opening_tempo)
  keyword = word_at(words, end - 2)
  if keyword == "tempo" { return earlier }

  beats = beats_of(word_at(words, end - 1))
  tempo = tempo_at(words, end - 2, opening_tempo)
  earlier + [Sound { beats, tempo, is_rest: keyword == "rest" }]
}

// Adds a measure, which takes any heading that's waiting.
pub spec fn Score.with_sounds(self, width: Int, sounds: List<Sound>) -> Score {
  measure = ScoreMeasure { width, sounds, title: @next_title, new_page: @next_new_page }
  Score { ..self, next_title: none, next_new_page: false, measures: @measures + [measure] }
}

pub spec fn Score.with_measure(self, words: [List<u8>]) -> Score {
  added = @with_sounds(thousandths_of(word_at(words, 1)), sounds_of(words, words.size, @tempo))
  Score { ..added, tempo: tempo_at(words, words.size, @tempo) }
}

pub spec fn Score.with_multirest(self, words: [List<u8>]) -> Score {
  count = Ratio { numerator: whole_of(word_at(words, 3)), denominator: 1 }
  rest = Sound { beats: @beats.times(count), tempo: @tempo, is_rest: true }
  @with_sounds(thousandths_of(word_at(words, 1)), [rest])
}

// A rest that lasts just so many milliseconds.
pub spec fn pause_of(milliseconds: Int) -> Sound {
  claim result.is_rest
  claim result.milliseconds().equals(Ratio { numerator: milliseconds, denominator: 1 })

  Sound {
    beats: Ratio { numerator: milliseconds, denominator: 1000 },
    tempo: 60_000,
    is_rest: true,
  }
}

// A pause is a rest at the very end of the measure before it.
pub spec fn Score.with_pause(self, milliseconds: Int) -> Score {
  last = @measures.last() else return self
  paused = ScoreMeasure { ..last, sounds: last.sounds + [pause_of(milliseconds)] }
  Score { ..self, measures: @measures[..@measures.size - 1] + [paused] }
}

pub spec fn Score.with_line(self, words: [List<u8>]) -> Score {
  value = word_at(words, 1)
  match word_at(words, 0) {
    "page" => Score {
      ..self,
      page_width: thousandths_of(value),
      page_height: thousandths_of(word_at(words, 3)),
    }
    "line-height" => Score { ..self, line_height: thousandths_of(value) }
    "stretch" => Score { ..self, stretch: percentage_of(value) }
    "squeeze" => Score { ..self, squeeze: percentage_of(value) }
    "turn" => Score { ..self, turn_time: thousandths_of(value) }
    "count-rest" => Score { ..self, count_rest: if value == "before" { :before } else { :both } }
    "first-page" => Score { ..self, first_side: if value == "left" { :left } else { :right } }
    "title-lines" => Score { ..self, title_lines: whole_of(value) }
    "beats" => Score { ..self, beats: beats_of(value) }
    "tempo" => Score { ..self, tempo: thousandths_of(value) }
    "movement" => Score { ..self, next_title: words[1..].join(" ") }
    "pause" => @with_pause(thousandths_of(value))
    "new-page" => Score { ..self, next_new_page: true }
    "measure" => @with_measure(words)
    "multirest" => @with_multirest(words)
    else => self
  }
}

// What the first `count` lines say.
pub spec fn score_of(lines: [List<u8>], count: Int) -> Score {
  decreases count

  line = lines.get(count - 1) else return Score {}
  score_of(lines, count - 1).with_line(words_of(line))
}

// What a whole file says. No program can hold a longer text than this allows.
pub spec fn score_in(file: [u8]) -> Score {
  text = file.utf8_lossy()
  if text.size > Size.max_items() { return Score {} }
  score_of(text.lines(), text.lines().size)
}

// The measure that follows line `index`, counting from 0, and the number that the line gives it.
// It's none unless that's a "number" line.
pub spec fn number_given(lines: [List<u8>], index: Int) -> (Int, Int)? {
  words = words_of(try lines.get(index))
  if word_at(words, 0) != "number" { return none }
  (score_of(lines, index).measures.size, whole_of(word_at(words, 1)))
}

// Every "number" in the file has a measure after it, and is that measure's number.
pub spec fn keeps_every_number(file: [u8], part: Part) -> Bool {
  text = file.utf8_lossy()
  text.size <= Size.max_items() and every index in 0..text.lines().size {
    if number_given(text.lines(), index) is some((at, number)) {
      part.measures.get(at) is some(measure) and measure.label.first == number
    }
  }
}

pub spec fn bytes_of(title: Text?) -> List<u8>? { (try title).bytes }

// The part has the score's settings, measures, titles and new pages, and each rest has the silence
// at its barline and the silence before it, rounded down to a millisecond. This says nothing about
// how measures are numbered.
pub spec fn Score.describes(self, part: Part) -> Bool {
  part.page_width == @page_width
    and part.page_height == @page_height
    and part.line_height == @line_height
    and part.stretch == @stretch
    and part.squeeze == @squeeze
    and part.turn_time == @turn_time
    and part.count_rest == @count_rest
    and part.first_side == @first_side
    and part.title_lines == @title_lines
    and part.measures.size == @measures.size
    and every index, measure in part.measures {
      measure.width == @measures[index].width
        and bytes_of(measure.title) == @measures[index].title
        and measure.needs_new_page == @measures[index].new_page
        and silence_at(@music(), index + 1).rounds_down_to(measure.rest.whole)
        and silence_before(@music(), index + 1).rounds_down_to(measure.rest.before)
    }
}

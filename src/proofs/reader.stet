// A draft, in the terms that say what a file means.
part of reader

spec fn Draft.score(self) -> Score {
  Score {
    page_width: if @page is some((width, _)) { width } else { 0 },
    page_height: if @page is some((_, height)) { height } else { 0 },
    line_height: @line_height else 0,
    stretch: @stretch else 0,
    squeeze: @squeeze else 0,
    turn_time: @turn_time else 0,
    count_rest: @count_rest else :both,
    first_side: @first_side else :right,
    title_lines: @title_lines else 1,
    beats: if @beats is some(beats) {
      beats.value()
    } else {
      Ratio { numerator: 0, denominator: 1 }
    },
    tempo: @tempo else 0,
    next_title: bytes_of(@heading?.title),
    next_new_page: @heading is some(heading) and heading.needs_new_page,
    measures: @measures.map(measure => measure.in_score()),
  }
}

spec fn WrittenMeasure.in_score(self) -> ScoreMeasure {
  ScoreMeasure {
    width: @width,
    sounds: as_sounds(@spans),
    title: bytes_of(@title),
    new_page: @needs_new_page,
  }
}

spec fn Draft.has_settings(self, settings: Settings) -> Bool {
  score = @score()
  settings.page_width == score.page_width
    and settings.page_height == score.page_height
    and settings.line_height == score.line_height
    and settings.stretch == score.stretch
    and settings.squeeze == score.squeeze
    and settings.turn_time == score.turn_time
    and settings.count_rest == score.count_rest
    and settings.first_side == score.first_side
    and settings.title_lines == score.title_lines
}

// The checks of the whole file leave nothing for Part's `where` to refuse.
spec fn Draft.makes_a_part(self, settings: Settings) -> Bool {
  Settings { page_height, line_height, title_lines, .. } = settings
  line_height <= page_height
    and @measures.size > 0
    and ((title_lines + 1) * line_height <= page_height
      or every measure in @measures { measure.title is none })
}

// The number of the measure at `index`, which may be the one that a `number` is waiting for.
spec fn Draft.number_at(self, index: Int) -> Int? {
  if index == @measures.size { return (try @next_number).value }
  (try @measures.get(index)).label.first
}

spec fn Draft.keeps_numbers_of(self, before: Draft) -> Bool {
  every index in 0..=before.measures.size {
    if before.number_at(index) is some(number) { @number_at(index) == number }
  }
}

// Part files for the tests of several modules, some written out and some drawn.
import random { Rng }
import ./models/listener { Pace, Tick, silence_around }
import ./part { Label, Measure, Part }
import ./samples { draw_part, pick }

// It has every kind of measure, and needs one turn.
pub const short_part = """
  page 100 x 20
  line-height 10
  stretch 25%
  squeeze 20%
  turn 3
  beats 4
  tempo 120
  measure 45 play 4
  measure 45 play 2 rest 2
  measure 100 rest 1 tempo 40 rest 1 play 2
  measure 40 play 4
  multirest 30 measures 3
  measure 40 play 3 rest 1/3 play 2/3
  measure 100 play 4
  measure 90 play 4
  """

// A part file whose lines are 100 mm wide and 20 mm high, and may be stretched or squeezed by 10%.
// The given lines begin on line 8.
pub fn on_pages_of(
  height: Int,
  lines: [Str],
  turn: Int = 3,
  beats: Int = 4,
  tempo: Str = "120",
) -> Text {
  """
    page 100 x {height}
    line-height 20
    stretch 10%
    squeeze 10%
    turn {turn}
    beats {beats}
    tempo {tempo}
    {lines.join("\n")}

    """
}

// Music for `on_pages_of`. This movement takes a title and two lines, and has no rest.
pub const allegro = """
  movement I. Allegro
  measure 50 play 4
  measure 50 play 4
  measure 30 play 4
  """

// The numbers start again in the middle of a line of music, on line 12 of the file.
pub const renumbered = """
  measure 20 play 4
  measure 20 play 4
  measure 20 play 4
  number 1
  measure 20 play 4
  measure 20 play 4
  measure 10 play 4
  measure 20 play 4
  """

// A drawn file comes with the Part that it describes, worked out from README.md without the reader,
// its fractions or its timing.
pub data SampleFile { lines: List<Text>, part: Part }

// The file so far, and what a listener would have heard of it.
data Copyist {
  rng: Rng,
  lines: List<Text> = [],
  ticks: List<Tick> = [],
  pace: Pace = :steady,
  ticks_per_measure: Int = 48,
  next_number: Int = 1,
}

fn thousandths(units: Int) -> Text { "{units / 1000}.{(units % 1000).zero_pad(3)}" }

fn Copyist.spell_beats(edit self, ticks: Int) -> Text {
  if ticks % 3 == 0 and @rng.chance(0.5) { thousandths(ticks * 1000 / 12) } else { "{ticks}/12" }
}

fn Copyist.change_tempo(edit self) -> Text {
  @pace = pick(edit @rng, Pace.all)
  "tempo {@pace.written}"
}

fn Copyist.change_meter(edit self) -> Text {
  @ticks_per_measure = pick(edit @rng, [8, 12, 18, 48])
  "beats {@spell_beats(@ticks_per_measure)}"
}

// A listener hears a pause as one long, silent tick.
fn Copyist.pause(edit self) -> Text {
  milliseconds = pick(edit @rng, [0, 1, 1500, 10_000])
  @ticks.push(Tick { ninths: milliseconds * 9, is_silent: true })
  "pause {thousandths(milliseconds)}"
}

// Writes what may come between two measures, or must come before the first.
fn Copyist.write_changes(edit self, is_first: Bool, next: Measure) {
  var changes = List<Text>()
  if next.title is some(words) {
    @next_number = 1
    changes.push("movement {words}".replace(" ", pick(edit @rng, [" ", " \t "])))
  }

  if is_first or @rng.chance(0.2) { changes.push(@change_tempo()) }
  if is_first or @rng.chance(0.2) { changes.push(@change_meter()) }
  if @rng.chance(0.2) { changes.push(pick(edit @rng, ["", "# tempo 1", " \t"])) }
  if @rng.chance(0.1) {
    @next_number = @rng.between(0, 30)
    changes.push("number {@next_number}")
  }

  @rng.shuffle(edit changes)
  if changes.find_where(line => line.starts_with("movement")) is some(heading) {
    if not is_first and @rng.chance(0.6) {
      changes.insert(@rng.between(heading + 1, changes.size), @pause())
    }

    if next.needs_new_page {
      changes.insert(@rng.between(heading + 1, changes.size), "new-page")
    }
  }

  @lines.extend(changes)
}

fn Copyist.write_measure(edit self, width: Int) -> Label {
  var line = "measure {thousandths(width)}", ticks_left = @ticks_per_measure, count = 1
  if @rng.chance(0.1) {
    count = @rng.between(1, 3)
    line = "multirest {thousandths(width)} measures {count}"
    @ticks.grow_by(count * ticks_left, Tick { ninths: @pace.ninths, is_silent: true })
    ticks_left = 0
  }

  while ticks_left > 0 {
    ticks = @rng.between(1, ticks_left)
    is_silent = @rng.chance(0.5)
    line.add(" {if is_silent { "rest" } else { "play" }} {@spell_beats(ticks)}")
    @ticks.grow_by(ticks, Tick { ninths: @pace.ninths, is_silent })
    ticks_left -= ticks
    if @rng.chance(0.2) { line.add("\t{@change_tempo()}") }
  }

  if @rng.chance(0.1) { line.add("# rest 1") }
  @lines.push(line)
  @next_number += count
  Label { first: @next_number - count, last: @next_number - 1, file_line: @lines.size }
}

pub fn draw_file(edit rng: Rng) -> SampleFile {
  shape = draw_part(edit rng)
  var settings: List<Text> = [
    "page {thousandths(shape.page_width)} x {thousandths(shape.page_height)}",
    "line-height {thousandths(shape.line_height)}",
    "stretch {thousandths(shape.stretch)}%",
    "squeeze {thousandths(shape.squeeze)}%",
  ]

  if shape.first_side == :left or rng.chance(0.5) {
    settings.push("first-page {shape.first_side.name}")
  }

  if shape.count_rest == :before or rng.chance(0.5) {
    settings.push("count-rest {shape.count_rest.name}")
  }

  if shape.title_lines != 1 or rng.chance(0.5) { settings.push("title-lines {shape.title_lines}") }

  rng.shuffle(edit settings)
  var copyist = Copyist { rng: random.new(rng.next()) }, written = List<(Label, Int)>()
  for index, measure in shape.measures {
    if rng.chance(0.5) and settings.pop() is some(setting) { copyist.lines.push(setting) }
    copyist.write_changes(is_first: index == 0, next: measure)

    // Any pause among those changes comes before the last measure's closing barline.
    if index > 0 { written[index - 1].1 = copyist.ticks.size }
    label = copyist.write_measure(measure.width)
    written.push((label, copyist.ticks.size))
  }

  measures = List.filled_by(written.size, index => Measure {
    width: shape.measures[index].width,
    rest: silence_around(copyist.ticks, written[index].1),
    label: written[index].0,
    title: shape.measures[index].title,
    needs_new_page: shape.measures[index].needs_new_page,
  })

  // The player needs exactly as long as one of the rests, or as its part before the barline, or a
  // millisecond more.
  rest = pick(edit rng, measures).rest
  turn_time = Int(pick(edit rng, [rest.before, rest.whole])) + rng.between(0, 1)
  SampleFile {
    lines: copyist.lines + settings + ["turn {thousandths(turn_time)}"],
    part: Part { ..shape, turn_time, measures },
  }
}

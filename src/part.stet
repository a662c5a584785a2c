// A part as the planner sees it, and the rules for one line, one page and one turn.
import ./rules { can_squeeze, can_stretch, is_line, natural_width, rows_taken }
import ./timing { Milliseconds, Rest }

// In thousandths of a millimeter.
pub type Length = Int where 1 <= it < 1_000_000_000

// Limits on spacing are in thousandths of a percent of the music's natural width.
pub const hundred_percent = 100_000
pub type Stretch = Int where 0 <= it < 1_000_000_000
pub type Squeeze = Int where 0 <= it < hundred_percent

pub type TitleLines = Int where 0 <= it < 1_000_000

pub type Side = left | right

pub table opposite(side: Side) -> Side {
  :left  => :right
  :right => :left
}

// Which of a barline's rest counts toward a turn: what comes before it, or what's on both sides.
pub type CountRest = before | both

// A multi-measure rest is printed as one symbol, so it's one Measure. `rest` is the one at its
// closing barline. A measure has a title if it's the first of a movement, and only then may it need
// a new page.
pub data Measure {
  width: Length,
  rest: Rest,
  label: Label,
  title: Text? = none,
  needs_new_page: Bool = false,
} where title is not none or not needs_new_page

// How a person finds a measure: by the numbers that it covers, or by its line in the file.
pub data Label { first: Size, last: Size, file_line: Int }

// Barlines are numbered from 0, before the first measure, to `measures.size`, after the last.
pub data Part {
  page_width: Length,
  page_height: Length,
  line_height: Length,
  stretch: Stretch,
  squeeze: Squeeze,
  turn_time: Milliseconds,
  count_rest: CountRest,
  first_side: Side,
  title_lines: TitleLines,
  measures: List<Measure>,
}
  where line_height <= page_height
    and measures.size > 0
    and ((title_lines + 1) * line_height <= page_height or measures.all(each => each.title is none))

pub fn Part.lines_per_page(self) -> Size { @page_height / @line_height }

// How many of a page's lines are taken by a line that begins at the barline, with any title.
pub fn Part.rows_at(self, barline: Size) -> Size {
  require barline < @measures.size
  claim result == rows_taken(self, barline)
  claim never panics

  if @measures[barline].title is none { 1 } else { 1 + @title_lines }
}

// A line that begins at the barline may go below others, on a page with so many rows left.
pub fn Part.can_share_page(self, barline: Size, empty_rows: Int) -> Bool {
  empty_rows >= @rows_at(barline) and not @measures[barline].needs_new_page
}

// The part that the file would give with all its "new-page" lines removed.
pub fn Part.without_new_pages(self) -> Part {
  claim result == Part { ..self, measures: result.measures }
  claim result.measures.size == @measures.size
  claim every index, measure in @measures {
    result.measures[index] == Measure { ..measure, needs_new_page: false }
  }

  claim never panics
  claim terminates

  Part { ..self, measures: @measures.map(measure => Measure { ..measure, needs_new_page: false }) }
}

// The least natural width that can be stretched to fill a line.
pub fn Part.narrowest_line(self) -> Int {
  claim every width: Int { can_stretch(self, width) == (width >= result) }

  (@page_width * hundred_percent).ceil_div(hundred_percent + @stretch)
}

// The most natural width that can be squeezed into a line.
pub fn Part.widest_line(self) -> Int {
  claim every width: Int { can_squeeze(self, width) == (width <= result) }

  @page_width * hundred_percent / (hundred_percent - @squeeze)
}

// The barline ends a movement, or the whole part.
pub fn Part.is_final(self, barline: Size) -> Bool {
  barline == @measures.size or @measures[barline].title is not none
}

// A run of measures that may be a line: the barline that it ends at, and its natural width.
pub data Run { end: Size, width: Int }

pub spec fn is_shortest_first(runs: [Run]) -> Bool {
  every i in 0..runs.size {
    every j in i + 1..runs.size { runs[i].end < runs[j].end }
  }
}

// Lists the lines that may begin at a barline, shortest first. None runs past a final barline, and
// one that ends there needn't be full.
pub fn Part.runs_from(self, start: Size) -> List<Run> {
  claim every run in result { is_line(self, start, run) }
  claim every run: Run {
    if is_line(self, start, run) { result.has(run) }
  }

  claim is_shortest_first(result)

  narrowest = @narrowest_line()
  widest = @widest_line()
  var runs = List<Run>(), width = 0
  for index in start..@measures.size {
    invariant width == natural_width(self, start, index)
    invariant every run: Run {
      if is_line(self, start, run) and run.end <= index { runs.has(run) }
    }

    width += @measures[index].width
    if width > widest { break }
    end = index + 1
    is_last = @is_final(end)
    if width >= narrowest or is_last { runs.push(Run { end, width }) }
    if is_last { break }
  }

  runs
}

// The last line of a movement or of the part keeps its natural width if it's short. Every other
// line fills the page's.
pub fn Part.printed_width(self, run: Run) -> Int {
  if @is_final(run.end) { min(run.width, @page_width) } else { @page_width }
}

// The rest that counts toward a turn at the barline.
pub fn Part.rest_at(self, barline: Size) -> Milliseconds {
  require 1 <= barline <= @measures.size

  rest = @measures[barline - 1].rest
  match @count_rest {
    :before => rest.before
    :both => rest.whole
  }
}

// A left-hand page faces the next one, so only a right-hand page ends with a turn.
pub fn Part.has_time_to_leave(self, side: Side, barline: Size) -> Bool {
  side == :left or @rest_at(barline) >= @turn_time
}

// What it means for a passage to be in the way, for the claims. None of this runs.
import ./obstacle { NoLine }
import ./part { Part, Run }
import ./rules { can_squeeze, can_stretch, is_line, natural_width }

// The music after the barline can be broken into lines, whatever pages they'd be on.
pub spec fn lines_can_finish(part: Part, barline: Int) -> Bool {
  decreases part.measures.size - barline

  if barline >= part.measures.size { return true }
  any run: Run {
    is_line(part, barline, run) and lines_can_finish(part, run.end)
  }
}

// The same, of the music before the barline.
pub spec fn lines_can_reach(part: Part, barline: Int) -> Bool {
  decreases barline

  if barline <= 0 { return true }
  any start in 0..barline {
    lines_can_reach(part, start)
      and any run: Run { is_line(part, start, run) and run.end == barline }
  }
}

pub spec fn all_fit_before(part: Part, end: Int) -> Bool {
  every i, measure in part.measures {
    if i < end { can_squeeze(part, measure.width) }
  }
}

pub spec fn is_first_too_wide(part: Part, index: Int) -> Bool {
  part.measures.get(index) is some(measure)
    and not can_squeeze(part, measure.width)
    and all_fit_before(part, index)
}

// Lines get as far as the passage and no further. It's too much for a line, and too little without
// its last measure.
pub spec fn stops_the_lines(part: Part, passage: NoLine) -> Bool {
  passage.start + 1 < passage.end <= part.measures.size
    and lines_can_reach(part, passage.start)
    and (every later in passage.start + 1..=part.measures.size { not lines_can_reach(part, later) })
    and passage.short_width == natural_width(part, passage.start, passage.end - 1)
    and passage.long_width == natural_width(part, passage.start, passage.end)
    and not can_stretch(part, passage.short_width)
    and not can_squeeze(part, passage.long_width)
}

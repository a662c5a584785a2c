// Why the obstacle that's found is the one that's in the way.
part of obstacle

// If lines can't finish from the start, they can't from anywhere that they reach.
proof fn stays_stuck(part: Part, barline: Int) {
  require not lines_can_finish(part, 0), 0 <= barline, lines_can_reach(part, barline)
  decreases barline
  claim not lines_can_finish(part, barline)

  prove every start in 0..barline {
    if lines_can_reach(part, start) { not lines_can_finish(part, start) }
  } by {
    stays_stuck(part, start)
  }
}

// One of the barlines before `done` begins a line that ends at `barline`.
spec fn is_reached_from(part: Part, done: Int, barline: Int) -> Bool {
  any start in 0..done {
    lines_can_reach(part, start)
      and any run: Run { is_line(part, start, run) and run.end == barline }
  }
}

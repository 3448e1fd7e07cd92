// Times the gaps between orders with a clock that nobody can set. It only works within one run of
// the server, so across a restart the machine's own clock has to do.

// It's started once, as the server starts. The number tells that run from every other.
pub type Stopwatch { run: Int }

pub fn Stopwatch.start() -> Stopwatch { Stopwatch { run: Random.below(Int.max_value()) } }

pub data Reading { run: Int, ms: Int }

pub fn Stopwatch.reading(self) -> Reading {
  Reading { run: @run, ms: Clock.monotonic_micros() / 1000 }
}

// The time from one order to the next, given what the clock and the stopwatch said for each.
pub fn ms_between(earlier: (Moment, Reading?), later: (Moment, Reading?)) -> Int {
  gap = match (earlier.1, later.1) {
    (some(first), some(second)) if first.run == second.run => second.ms - first.ms
    else => (later.0 - earlier.0).ms()
  }

  max(gap, 0)
}

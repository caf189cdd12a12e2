// Estimates from recent surveys, which decide how far the next one goes, and never what it finds.
import ./batch { capacity }
import ./rows { abreast, width }

// Each survey of a run leaves the earlier ones this much of their weight.
const memory = 0.7

// About this many placements' columns fit in the nearest cache.
const placements_per_chunk = 4096.0

data History {
  roots: F64 = 0.0,
  placements: F64 = 0.0,
  finished: F64 = 0.0,
  // The placements that a root leads to within its run, and in all.
  in_run: F64 = 20.0,
  in_all: F64 = 20.0,
}

pub type Forecast { runs: List<History> }

pub fn Forecast.new(run_count: Size) -> Forecast {
  Forecast { runs: List.filled(run_count, History {}) }
}

// Returns how many of a run's roots are likely to cover `aim` placements, if each has already taken
// `spent` of them. Falling short costs another survey, so there's a margin.
pub fn Forecast.roots_for(self, run: Size, aim: Size, spent: F64) -> Size {
  expected = F64(aim) / (spent + @runs[run].in_all)
  (1.05 * expected + 2.0 * expected.sqrt()).to_int_clamped(0, capacity) + 2
}

// Returns how many roots to take through a run at a time.
pub fn Forecast.chunk(self, run: Size) -> Size {
  unit = abreast * width
  unit * (placements_per_chunk / (F64(unit) * @runs[run].in_run) + 0.5).to_int_clamped(1, capacity)
}

pub fn Forecast.observe(edit self, run: Size, roots: Size, placements: Size, finished: Size) {
  edit seen = @runs[run]
  seen.roots = memory * seen.roots + F64(roots)
  seen.placements = memory * seen.placements + F64(placements + 1)
  seen.finished = memory * seen.finished + F64(finished) + 0.01
}

// Brings the estimates up to date with what's been observed.
pub fn Forecast.update(edit self) {
  var later = 0.0
  for run in reverse 0..@runs.size {
    edit seen = @runs[run]
    if seen.roots == 0.0 { continue }
    seen.in_run = seen.placements / seen.roots
    seen.in_all = seen.in_run + later * (seen.finished / seen.roots)
    later = seen.in_all
  }
}

test "a root is charged for what it leads to in later runs" {
  var forecast = Forecast.new(2)
  forecast.observe(0, roots: 1000, placements: 10_000, finished: 2000)
  forecast.observe(1, roots: 1000, placements: 45_000, finished: 0)
  forecast.update()
  expect forecast.roots_for(0, 40_010, 0.0) == 400 + 20 + 40 + 2
}

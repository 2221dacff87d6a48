// Finds the long stretches during which something stays true.

// The positions from `first` up to `end`, which isn't included.
pub data Run { first: Size, end: Size } where first < end

pub fn Run.size(self) -> Int { @end - @first }

pub spec fn holds_throughout(flags: [Bool], first: Int, end: Int) -> Bool {
  0 <= first and end <= flags.size and every i in first..end { flags[i] }
}

// Returns each unbroken run of at least `min_size` true flags, in order.
pub fn long_runs(flags: [Bool], min_size: Int) -> List<Run> {
  require min_size >= 1
  claim every run in result {
    run.end - run.first >= min_size and holds_throughout(flags, run.first, run.end)
  }

  // No run is listed twice, or in pieces.
  claim every k in 1..result.size { result[k - 1].end < result[k].first }

  // None is missed or cut short.
  claim every first in 0..flags.size {
    if holds_throughout(flags, first, first + min_size) {
      any run in result { run.first <= first and first + min_size <= run.end }
    }
  }

  var runs = List<Run>(), start = 0
  for at, flag in flags {
    invariant 0 <= start <= at and holds_throughout(flags, start, at)

    if flag { continue }
    if at - start >= min_size { runs.push(Run { first: start, end: at }) }
    start = at + 1
  }

  if flags.size - start >= min_size { runs.push(Run { first: start, end: flags.size }) }
  runs
}

test "a run may be exactly long enough, and may touch either end" {
  expect long_runs("##.#..###".bytes.map(mark => mark == '#'), 2)
    == [Run { first: 0, end: 2 }, Run { first: 6, end: 9 }]
  expect long_runs([], 1).is_empty()
}

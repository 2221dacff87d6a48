// One meter's readings in order of time, so that those of any span can be found quickly.
import ./reading { Reading, is_cut_from, measured_between, used_between }
import ./span { Instant, Span, meets }

pub type History { pub readonly readings: List<Reading> }
  // No moment of a meter's time is counted twice.
  claim every later in 0..@readings.size {
    every earlier in 0..later { @readings[earlier].span.end <= @readings[later].span.start }
  }

// The starts of two readings that cover some of the same time.
pub data Overlap { first: Instant, second: Instant }

pub fn History.empty() -> History { History { readings: [] } }

// Drops exact repeats, which overlapping exports often have, and refuses any other overlap.
pub fn History.of(take readings: List<Reading>) -> History {
  claim if succeeds {
    every reading in old readings { result.readings.has(reading) }
  }

  claim if succeeds {
    every reading in result.readings { (old readings).has(reading) }
  }

  // Only readings that disagree about some moment are refused.
  claim if fails {
    any a in old readings {
      any b in old readings { a != b and meets(a.span, b.span) }
    }
  }

  readings.sort_by_int(reading => reading.span.start)
  readings.dedup()
  for k in 1..readings.size {
    if readings[k].span.start < readings[k - 1].span.end {
      fail Overlap { first: readings[k - 1].span.start, second: readings[k].span.start }
    }
  }

  History { readings }
}

// Returns the time from the first reading to the last, or none if there are no readings.
pub fn History.extent(self) -> Span? {
  Span { start: (try @readings.first()).span.start, end: (try @readings.last()).span.end }
}

// Returns the readings that fall in `span`, with those at its edges cut down to it.
pub fn History.during(self, span: Span) -> List<Reading> {
  claim result.sum(part => part.energy)
    == @readings.sum(reading => used_between(reading, span.start, span.end))
  claim result.sum(part => if part.is_estimated { 0 } else { part.energy })
    == @readings.sum(reading => measured_between(reading, span.start, span.end))
  claim every part in result { span.start <= part.span.start and part.span.end <= span.end }

  // No reading is invented or left out, and each keeps its mark.
  claim every part in result {
    any reading in @readings { is_cut_from(part, reading, span) }
  }

  claim every reading in @readings {
    if meets(reading.span, span) {
      any part in result { is_cut_from(part, reading, span) }
    }
  }

  var parts = List<Reading>()
  first = @readings.partition_point(reading => reading.span.end <= span.start)
  for at in first..@readings.size {
    invariant parts.sum(part => part.energy)
      == @readings[..at].sum(reading => used_between(reading, span.start, span.end))
    invariant parts.sum(part => if part.is_estimated { 0 } else { part.energy })
      == @readings[..at].sum(reading => measured_between(reading, span.start, span.end))

    parts.push(@readings[at].clipped(span) else break)
  }

  parts
}

// Returns the earliest reading that covers any of `span`, or none if no reading does.
pub fn History.first_meeting(self, span: Span) -> Reading? {
  claim (result is none) == every reading in @readings { not meets(reading.span, span) }
  claim if result is some(reading) { @readings.has(reading) and meets(reading.span, span) }

  next = try @readings.get(@readings.partition_point(reading => reading.span.end <= span.start))
  if next.span.start < span.end { next } else { none }
}

pub fn History.count_started_by(self, instant: Instant) -> Size {
  claim result <= @readings.size
  claim every index, reading in @readings { (index < result) == (reading.span.start <= instant) }

  @readings.partition_point(reading => reading.span.start <= instant)
}

// Returns the history with the `newer` readings in place of any that they overlap.
pub fn History.overlaid(self, newer: History) -> History {
  claim every reading in newer.readings { result.readings.has(reading) }
  claim every reading in @readings {
    result.readings.has(reading) or any other in newer.readings { meets(other.span, reading.span) }
  }

  claim every reading in result.readings { @readings.has(reading) or newer.readings.has(reading) }

  kept = @readings.filter(reading => newer.first_meeting(reading.span) is none)
  History.of(kept + newer.readings) catch _ { panic("no reading that's kept meets a newer one") }
}

test "a span's readings are cut at its edges, and skip its gaps" {
  history = History.of([30, 0, 10, 50].map(start => Reading {
    span: Span { start, end: start + 10 },
    energy: 100,
  }))

  expect history.during(Span { start: 12, end: 35 }) == [
    Reading { span: Span { start: 12, end: 20 }, energy: 80 },
    Reading { span: Span { start: 30, end: 35 }, energy: 50 },
  ]
  expect history.during(Span { start: 20, end: 30 }).is_empty()
  expect history.extent() == Span { start: 0, end: 60 }
}

test "a span meets the readings that it overlaps, and not those that it only touches" {
  readings = [10, 30].map(start => Reading { span: Span { start, end: start + 10 }, energy: 100 })
  history = History.of(readings)
  expect history.first_meeting(Span { start: 0, end: 99 }) == readings[0]
  expect history.first_meeting(Span { start: 19, end: 30 }) == readings[0]
  expect history.first_meeting(Span { start: 20, end: 31 }) == readings[1]
  for start in [0, 20, 40] {
    expect history.first_meeting(Span { start, end: start + 10 }) is none
  }
}

test "newer readings go before, between and after the old ones, or in their place" {
  older = [10, 30, 40].map(start => Reading { span: Span { start, end: start + 10 }, energy: 1 })
  newer = [0, 20, 30, 50].map(start => Reading { span: Span { start, end: start + 10 }, energy: 2 })
  expect History.of(older).overlaid(History.of(newer)).readings
    == [newer[0], older[0], newer[1], newer[2], older[2], newer[3]]
}

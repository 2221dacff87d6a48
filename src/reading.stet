// One meter reading, and how its energy is divided over time.
import ./span { Span, is_overlap_of, is_within, meets }

// Energy is counted in milliwatt-minutes, so that an hour's reading or rating divides into minutes
// exactly, and other lengths are rounded by far less than the watt that an overload has to exceed.
pub const energy_per_kwh = 60_000_000

// `energy` is net of solar: positive is drawn from the transformer, and negative is sent back to
// it.
pub data Reading { span: Span, energy: Int, is_estimated: Bool = false }

// A sum of any number of readings. An Int would only hold 1.5 million of the largest.
pub type Total = i128

pub fn total_energy(readings: [Reading]) -> Total {
  claim result == readings.sum(reading => reading.energy)

  readings.sum(reading => i128(reading.energy))
}

// How much of a reading had been used by an instant, if it was used at an even rate.
pub spec fn used_by(reading: Reading, instant: Int) -> Int {
  if instant <= reading.span.start { return 0 }
  if instant >= reading.span.end { return reading.energy }
  (reading.energy * (instant - reading.span.start)).floor_div(reading.span.end - reading.span.start)
}

// Every part is a difference of two running totals, so the parts' rounding cancels out.
pub spec fn used_between(reading: Reading, start: Int, end: Int) -> Int {
  used_by(reading, end) - used_by(reading, start)
}

pub spec fn measured_between(reading: Reading, start: Int, end: Int) -> Int {
  if reading.is_estimated { 0 } else { used_between(reading, start, end) }
}

pub fn Reading.energy_by(self, instant: Int) -> Int {
  claim result == used_by(self, instant)

  if instant <= @span.start { return 0 }
  if instant >= @span.end { return @energy }
  @energy.mul_div(instant - @span.start, @span.seconds(), :floor)
    else panic("a part is no larger than the whole")
}

// Returns the part of the reading's energy that falls in `span`.
pub fn Reading.energy_in(self, span: Span) -> Int {
  claim result == used_between(self, span.start, span.end)

  // No energy moves to a time when it wasn't used, and a part is in proportion to its time, to
  // within a milliwatt-minute.
  spec shared = max(min(span.end, @span.end) - max(span.start, @span.start), 0)
  spec whole = @span.end - @span.start
  claim -whole < result * whole - @energy * shared < whole

  @energy_by(span.end) - @energy_by(span.start)
}

// `part` is just what falls in `span` of the reading, and is marked as the reading is.
pub spec fn is_cut_from(part: Reading, reading: Reading, span: Span) -> Bool {
  is_overlap_of(part.span, reading.span, span)
    and part.energy == used_between(reading, span.start, span.end)
    and part.is_estimated == reading.is_estimated
}

// Returns the part of the reading that falls in `span`, or none if no part does.
pub fn Reading.clipped(self, span: Span) -> Reading? {
  claim (result is not none) == meets(@span, span)
  claim if result is some(part) { is_cut_from(part, self, span) }

  Reading { ..self, span: try @span.overlap(span), energy: @energy_in(span) }
}

// Returns the shortest span that covers all the readings, or none if there are none.
pub fn extent(readings: [Reading]) -> Span? {
  claim (result is none) == readings.is_empty()
  claim if result is some(covered) {
    every reading in readings { is_within(reading.span, covered) }
  }

  var covered = (try readings.first()).span
  for reading in readings { covered = covered.joined(reading.span) }
  covered
}

test "energy that doesn't divide evenly is all kept" (sign: Bool) {
  reading = Reading { span: Span { start: 0, end: 30 }, energy: if sign { 100 } else { -100 } }
  parts = [0, 10, 20].map(start => reading.energy_in(Span { start, end: start + 10 }))
  expect parts == if sign { [33, 33, 34] } else { [-34, -33, -33] }
}

test "a clipped reading keeps its label and its part of the energy" {
  reading = Reading { span: Span { start: 0, end: 60 }, energy: 600, is_estimated: true }
  expect reading.clipped(Span { start: 45, end: 99 })
    == Reading { span: Span { start: 45, end: 60 }, energy: 150, is_estimated: true }
  expect reading.clipped(Span { start: 60, end: 99 }) is none
}

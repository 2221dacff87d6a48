// Stretches of time, and the grid of equal intervals that readings are aligned to.

// Seconds since 1970 in UTC. The range covers the years 0 to 9999, with room to spare.
pub type Instant = Int where -1_000_000_000_000 <= it <= 1_000_000_000_000

// A span includes its start and excludes its end.
pub data Span { start: Instant, end: Instant } where start < end

pub const all_time = Span { start: -1_000_000_000_000, end: 1_000_000_000_000 }

pub fn Span.seconds(self) -> Int { @end - @start }

pub fn Span.shifted(self, seconds: Int) -> Span {
  Span { start: @start + seconds, end: @end + seconds }
}

pub spec fn includes(span: Span, instant: Int) -> Bool { span.start <= instant < span.end }

pub spec fn meets(a: Span, b: Span) -> Bool { a.start < b.end and b.start < a.end }

pub spec fn is_within(inner: Span, outer: Span) -> Bool {
  outer.start <= inner.start and inner.end <= outer.end
}

pub spec fn is_overlap_of(part: Span, a: Span, b: Span) -> Bool {
  part.start == max(a.start, b.start) and part.end == min(a.end, b.end)
}

// Returns the time that both spans cover, or none if they don't meet.
pub fn Span.overlap(self, other: Span) -> Span? {
  start = max(@start, other.start)
  end = min(@end, other.end)
  if start < end { Span { start, end } } else { none }
}

// Returns the shortest span that covers both.
pub fn Span.joined(self, other: Span) -> Span {
  Span { start: min(@start, other.start), end: max(@end, other.end) }
}

// The length of a grid's intervals, in seconds. It's whole minutes that divide an hour.
pub type Step = Int where 60 <= it <= 3600 and it % 60 == 0 and 3600 % it == 0

// `count` consecutive intervals, each `step` seconds long.
pub data Grid { start: Instant, step: Step, count: Size }

// Returns the instant at which an interval starts, which is also when the one before it ends.
pub fn Grid.edge(self, index: Int) -> Int { @start + index * @step }

pub fn Grid.interval(self, index: Int) -> Span {
  require 0 <= index < @count

  Span { start: @edge(index), end: @edge(index + 1) }
}

pub fn Grid.span(self) -> Span { Span { start: @start, end: @edge(@count) } }

// Returns the fewest intervals that cover `span`, and start a whole number of steps from `origin`.
pub fn Grid.over(span: Span, step: Step, origin: Instant) -> Grid {
  claim result.step == step and (result.start - origin) % step == 0
  claim result.start <= span.start and span.end <= result.start + result.count * result.step

  start = span.start - (span.start - origin).floor_mod(step)
  Grid { start, step, count: (span.end - start).ceil_div(step) }
}

// Returns the fewest intervals that cover `span` and line up with this grid's.
pub fn Grid.aligned_over(self, span: Span) -> Grid {
  claim result.step == @step and (result.start - @start) % @step == 0
  claim result.start <= span.start and span.end <= result.start + result.count * result.step

  Grid.over(span, @step, origin: @start)
}

test "spans that only touch don't overlap" {
  morning = Span { start: 0, end: 60 }
  expect morning.overlap(Span { start: 60, end: 90 }) is none
  expect morning.overlap(Span { start: 59, end: 90 }) == Span { start: 59, end: 60 }
}

test "a grid is stretched outward to whole intervals, on either side of its start" {
  grid = Grid { start: 1800, step: 3600, count: 1 }
  expect grid.aligned_over(Span { start: 0, end: 5400 }).span() == Span { start: -1800, end: 5400 }
  expect grid.aligned_over(Span { start: 5400, end: 9001 }).count == 2
}

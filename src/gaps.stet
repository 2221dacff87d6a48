// Estimates what a meter used in its short gaps, from the same time on similar days.
import zone { Zone }
import ./calendar
import ./history { History }
import ./reading { Reading, used_between }
import ./span { Grid, Span, includes, is_within }

// Days further off than this are likely to have had other weather.
const max_days_away = 14
const max_similar_days = 4

// `span` lies in the space between two consecutive readings, which is no longer than `max_seconds`.
pub spec fn is_in_short_gap(span: Span, history: History, max_seconds: Int) -> Bool {
  any k in 1..history.readings.size {
    history.readings[k - 1].span.end <= span.start
      and span.end <= history.readings[k].span.start
      and history.readings[k].span.start - history.readings[k - 1].span.end <= max_seconds
  }
}

// The meter measured every moment of `span`, and `energy` is what it used then.
spec fn is_measured_in(energy: Int, history: History, span: Span) -> Bool {
  energy == history.readings.sum(reading => used_between(reading, span.start, span.end))
    and every instant in span.start..span.end {
      any reading in history.readings {
        not reading.is_estimated and includes(reading.span, instant)
      }
    }
}

// Returns none unless the meter measured the whole of `span`.
fn measured_energy(history: History, span: Span) -> Int? {
  claim if result is some(energy) { is_measured_in(energy, history, span) }

  parts = history.during(span)
  var reached = span.start
  for part in parts {
    // This keeps the proof quick: all the time that's been passed was measured.
    invariant every instant in span.start..reached {
      any reading in history.readings {
        not reading.is_estimated and includes(reading.span, instant)
      }
    }

    if part.is_estimated or part.span.start > reached { return none }
    reached = part.span.end
  }

  if reached < span.end { none } else { parts.sum(part => part.energy) }
}

// A gap has a piece in each interval that it meets. `grid` has just those intervals.
data Gap { span: Span, grid: Grid }

fn Gap.piece(self, index: Int) -> Span {
  @grid.interval(index).overlap(@span) else panic("the grid only just covers the gap")
}

// What a meter used at the time of each of a gap's pieces, on a similar day.
type Sample = List<Int>

// For each piece, the sample has what the meter measured in a span of the same length.
spec fn is_measured_sample(sample: [Int], history: History, gap: Gap) -> Bool {
  sample.size == gap.grid.count and every index, energy in sample {
    start = max(gap.span.start, gap.grid.start + index * gap.grid.step)
    end = min(gap.span.end, gap.grid.start + (index + 1) * gap.grid.step)
    any span: Span {
      span.end - span.start == end - start and is_measured_in(energy, history, span)
    }
  }
}

// Returns none unless that day is similar, and the meter measured the whole of the gap's time then.
fn sample_of(history: History, gap: Gap, days: Int, local: Zone) -> Sample? {
  claim if result is some(sample) { is_measured_sample(sample, history, gap) }

  if not calendar.is_similar_day(gap.span.start, days, local) { return none }
  var sample = List<Int>()
  for index in 0..gap.grid.count {
    // The clocks may change partway through the gap, or through its time on the other day.
    piece = gap.piece(index)
    shift = (try calendar.same_clock_time(piece.start, days, local)) - piece.start
    sample.push(try measured_energy(history, piece.shifted(shift)))
  }

  sample
}

// Takes the nearest days first, and the earlier of two that are equally near.
fn similar_days(history: History, gap: Gap, local: Zone) -> List<Sample> {
  claim every sample in result { is_measured_sample(sample, history, gap) }

  var samples = List<Sample>()
  for distance in 1..=max_days_away {
    for days in [-distance, distance] {
      samples.push(sample_of(history, gap, days, local) else continue)
      if samples.size == max_similar_days { return samples }
    }
  }

  samples
}

// Estimates each piece of the gap separately, so that the day's shape is kept.
fn fill(history: History, gap: Gap, local: Zone) -> List<Reading> {
  claim every estimate in result { estimate.is_estimated and is_within(estimate.span, gap.span) }

  samples = similar_days(history, gap, local)
  if samples.is_empty() { return [] }
  List.filled_by(gap.grid.count, index => Reading {
    span: gap.piece(index),
    energy: samples.sum(sample => sample[index]) / samples.size,
    is_estimated: true,
  })
}

// Returns estimates for the gaps of at most `max_seconds` that have a similar day.
pub fn estimate_gaps(
  history: History,
  max_seconds: Int,
  alignment: Grid,
  local: Zone,
) -> List<Reading> {
  claim every estimate in result {
    estimate.is_estimated and is_in_short_gap(estimate.span, history, max_seconds)
  }

  // An estimate never replaces a reading, or adds to one.
  claim every estimate in result {
    every reading in history.readings {
      estimate.span.end <= reading.span.start or reading.span.end <= estimate.span.start
    }
  }

  var estimates = List<Reading>()
  for k in 1..history.readings.size {
    start = history.readings[k - 1].span.end
    end = history.readings[k].span.start
    if 0 < end - start <= max_seconds {
      span = Span { start, end }
      estimates.append(fill(history, Gap { span, grid: alignment.aligned_over(span) }, local))
    }
  }

  estimates
}

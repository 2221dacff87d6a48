// Estimates what a meter used in its short gaps, from the same time on similar days.
import zone { Zone }
import ./calendar
import ./history { History }
import ./reading { Reading, is_cut_from }
import ./span { Grid, Span }

// Days further off than this are likely to have had other weather.
const max_days_away = 14
const max_similar_days = 4

// `span` lies in the space between two consecutive readings, which is no longer than `max_seconds`.
pub spec fn is_in_short_gap(span: Span, history: History, max_seconds: Int) -> Bool {
  any k in 1..history.readings.size {
    history.readings[k - 1].span.end <= span.start
      and span.end <= history.readings[k].span.start
      and history.readings[k].span.start - history.readings[k - 1].span.end <= max_seconds
  }
}

// What a meter measured on a similar day, `shift` seconds after the gap.
data Sample { shift: Int, readings: List<Reading> }

// The sample is what the meter measured, and never estimated, for the whole of the gap's time.
spec fn is_measured_sample(sample: Sample, history: History, gap: Span) -> Bool {
  sample.readings.sum(part => part.span.end - part.span.start) >= gap.end - gap.start
    and every part in sample.readings {
      any reading in history.readings {
        not reading.is_estimated and any span: Span {
          span.start == gap.start + sample.shift
            and span.end == gap.end + sample.shift
            and is_cut_from(part, reading, span)
        }
      }
    }
}

// Returns none unless the meter measured the whole of the gap's time on that day.
fn sample_of(history: History, gap: Span, days: Int, local: Zone) -> Sample? {
  claim if result is some(sample) {
    every part in sample.readings { not part.is_estimated }
  }

  claim if result is some(sample) { is_measured_sample(sample, history, gap) }

  shift = (try calendar.on_similar_day(gap.start, days, local)) - gap.start
  readings = history.during(gap.shifted(shift))
  if readings.any(part => part.is_estimated) { return none }
  if readings.sum(part => part.span.seconds()) < gap.seconds() { return none }
  Sample { shift, readings }
}

// Takes the nearest days first, and the earlier of two that are equally near.
fn similar_days(history: History, gap: Span, local: Zone) -> List<Sample> {
  claim every sample in result { is_measured_sample(sample, history, gap) }

  var samples = List<Sample>()
  for distance in 1..=max_days_away {
    for days in [-distance, distance] {
      samples.push(sample_of(history, gap, days, local) else continue)
      if samples.size == max_similar_days { return samples }
    }
  }

  samples
}

fn mean_energy(samples: [Sample], span: Span) -> Int {
  require not samples.is_empty()

  total =
    samples.sum(sample => sample.readings.sum(part => part.energy_in(span.shifted(sample.shift))))
  total / samples.size
}

// Estimates each interval of the gap separately, so that the day's shape is kept.
fn fill(history: History, gap: Span, alignment: Grid, local: Zone) -> List<Reading> {
  claim every estimate in result {
    estimate.is_estimated and gap.start <= estimate.span.start and estimate.span.end <= gap.end
  }

  samples = similar_days(history, gap, local)
  if samples.is_empty() { return [] }
  grid = alignment.aligned_over(gap)
  List.filled_by(grid.count, index => {
    span = grid.interval(index).overlap(gap) else panic("the grid only just covers the gap")
    Reading { span, energy: mean_energy(samples, span), is_estimated: true }
  })
}

// Returns estimates for the gaps of at most `max_seconds` that have a similar day.
pub fn estimate_gaps(
  history: History,
  max_seconds: Int,
  alignment: Grid,
  local: Zone,
) -> List<Reading> {
  claim every estimate in result {
    estimate.is_estimated and is_in_short_gap(estimate.span, history, max_seconds)
  }

  // An estimate never replaces a reading, or adds to one.
  claim every estimate in result {
    every reading in history.readings {
      estimate.span.end <= reading.span.start or reading.span.end <= estimate.span.start
    }
  }

  var estimates = List<Reading>()
  for k in 1..history.readings.size {
    start = history.readings[k - 1].span.end
    end = history.readings[k].span.start
    if 0 < end - start <= max_seconds {
      estimates.append(fill(history, Span { start, end }, alignment, local))
    }
  }

  estimates
}

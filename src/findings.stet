// What a planner needs to know about one transformer's load.
import ./home { Share }
import ./overload {
  Certainty, OverloadRun, Slot, find_overload_runs, find_peak, is_highest, is_judged_as_measured,
  judged_load, magnitude, shows_with_and_without_estimates, stays_over, stays_over_as_measured,
}
import ./ratings { Rating }
import ./reading { Total }
import ./runs { Run }
import ./settings { Settings }
import ./span { Grid, Span, Step }
import ./transformer { Transformer, are_shares_of }

// Depth times duration. Each interval's part is rounded down, so a sum may be a trace too low.
pub type Severity = i128

// The severity of exceeding a rating by as much again, for one second.
pub const severity_per_second = 1_000_000_000_000_000

// Rounds up to a millionth of the rating for one second. That's far more than the trace, which
// would otherwise break a tie between overloads that are spread differently over the intervals.
pub fn comparable(severity: Severity) -> i128 {
  claim (result - 1) * 1_000_000_000 < severity <= result * 1_000_000_000

  severity.div_round(severity_per_second / 1_000_000, :ceiling) else never
}

// `loading` is in millionths of the rating, whichever way the energy flows. The shares that add
// most to the peak come first.
pub data Peak { interval: Span, energy: Total, rating: Rating, loading: i128, shares: List<Share> }

pub data Overload { span: Span, certainty: Certainty, severity: Severity, peak: Peak }

// The intervals in which the homes together sent back more than a watt, counting every estimate.
// The amounts are positive.
pub data ReverseFlow { seconds: Int = 0, energy: Total = 0, most_in_an_interval: Total = 0 }

pub data Findings { peak: Peak, overloads: List<Overload>, reverse_flow: ReverseFlow }

const full_loading = 1_000_000

// This rounds up, so that the slightest overload still shows.
pub fn loading(slot: Slot) -> i128 {
  claim (result > full_loading) == (magnitude(judged_load(slot)) > slot.capacity)
  claim result == (magnitude(judged_load(slot)) * 1_000_000).ceil_div(slot.capacity)

  (slot.judged().abs() * full_loading + slot.capacity - 1).floor_div(slot.capacity)
}

// The fraction of its rating by which an interval is over, times its seconds, to 15 places.
spec fn depth_times_duration(slot: Slot, seconds: Int) -> Int {
  ((magnitude(judged_load(slot)) - slot.capacity) * 1_000_000_000_000_000 * seconds).floor_div(
    slot.capacity
  )
}

fn severity_of(slot: Slot, step: Step) -> Severity {
  claim result == depth_times_duration(slot, step)

  excess = slot.judged().abs() - slot.capacity
  excess.mul_div(severity_per_second * step, slot.capacity, :floor)
    else panic("a severity fits in 128 bits")
}

spec fn is_span_of(span: Span, grid: Grid, first: Int, end: Int) -> Bool {
  span.start == grid.start + first * grid.step and span.end == grid.start + end * grid.step
}

// All that the peak says is of one and the same interval.
spec fn is_peak_at(peak: Peak, transformer: Transformer, index: Int) -> Bool {
  slot = transformer.slots.get(index) else return false
  is_span_of(peak.interval, transformer.grid, index, index + 1)
    and peak.energy == judged_load(slot)
    and peak.rating == transformer.ratings[index]
    and peak.loading == (magnitude(judged_load(slot)) * 1_000_000).ceil_div(slot.capacity)
    and are_shares_of(
      peak.shares,
      transformer.homes,
      transformer.grid,
      index,
      is_judged_as_measured(slot),
    )
    and peak.shares.sum(share => share.energy) == peak.energy
}

spec fn is_peak_of(peak: Peak, transformer: Transformer, run: Run) -> Bool {
  opaque
  any index in run.first..run.end {
    is_highest(transformer.slots, run, index) and is_peak_at(peak, transformer, index)
  }
}

fn peak_of(transformer: Transformer, run: Run) -> Peak {
  claim result.shares.sum(share => share.energy) == result.energy
  claim is_peak_of(result, transformer, run)

  index = find_peak(transformer.slots, run)
  energy = transformer.slots[index].judged()
  shares = transformer.shares(index).sorted_by(share => {
    (if energy < 0 { share.energy } else { -share.energy }, share.meter[..])
  })

  peak = Peak {
    interval: transformer.grid.interval(index),
    energy,
    rating: transformer.ratings[index],
    loading: loading(transformer.slots[index]),
    shares,
  }

  prove is_peak_at(peak, transformer, index)
  peak
}

// The overload has the run's time, its peak, and the depth times the duration of all its intervals.
spec fn is_overload_of(overload: Overload, transformer: Transformer, run: Run) -> Bool {
  run.end <= transformer.slots.size
    and is_span_of(overload.span, transformer.grid, run.first, run.end)
    and is_peak_of(overload.peak, transformer, run)
    and overload.severity == transformer.slots[run.first..run.end].sum(
      slot => depth_times_duration(slot, transformer.grid.step)
    )
}

fn overload_of(transformer: Transformer, found: OverloadRun) -> Overload {
  claim is_overload_of(result, transformer, found.run)
  claim result.certainty == found.certainty
  claim if stays_over(transformer.slots, found.run.first, found.run.end) { result.severity > 0 }

  run = found.run
  slots = transformer.slots[run.first..run.end]
  Overload {
    span: Span { start: transformer.grid.edge(run.first), end: transformer.grid.edge(run.end) },
    certainty: found.certainty,
    severity: slots.sum(slot => severity_of(slot, transformer.grid.step)),
    peak: peak_of(transformer, run),
  }
}

spec fn sent_back(slot: Slot) -> Int {
  if -slot.load.net > slot.margin { -slot.load.net } else { 0 }
}

spec fn is_reverse_flow_of(flow: ReverseFlow, slots: [Slot], step: Int) -> Bool {
  flow.seconds == slots.sum(slot => if sent_back(slot) > 0 { step } else { 0 })
    and flow.energy == slots.sum(slot => sent_back(slot))
    and (every slot in slots { sent_back(slot) <= flow.most_in_an_interval })
    and (flow.most_in_an_interval == 0
      or any slot in slots { sent_back(slot) == flow.most_in_an_interval })
}

fn reverse_flow_of(transformer: Transformer) -> ReverseFlow {
  claim is_reverse_flow_of(result, transformer.slots, transformer.grid.step)

  var flow = ReverseFlow {}
  for slot in transformer.slots {
    if slot.load.net >= -slot.margin { continue }
    flow.seconds += transformer.grid.step
    flow.energy -= slot.load.net
    flow.most_in_an_interval = max(flow.most_in_an_interval, -slot.load.net)
  }

  flow
}

// The overload is over the rating for `min_slots` or more. It's confirmed just when that's so
// both with the estimates and without them.
spec fn is_sustained(overload: Overload, transformer: Transformer, min_slots: Int) -> Bool {
  any run: Run {
    is_overload_of(overload, transformer, run)
      and run.end - run.first >= min_slots
      and stays_over(transformer.slots, run.first, run.end)
      and (overload.certainty is :confirmed)
        == shows_with_and_without_estimates(transformer.slots, run, min_slots)
  }
}

// Every stretch of `min_slots` over the rating lies in one of the overloads. So does every one that
// the measured readings alone show, whatever the estimates say.
spec fn are_all_reported(overloads: [Overload], transformer: Transformer, min_slots: Int) -> Bool {
  grid = transformer.grid
  every first in 0..transformer.slots.size {
    if stays_over(transformer.slots, first, first + min_slots)
        or stays_over_as_measured(transformer.slots, first, first + min_slots) {
      any overload in overloads {
        overload.span.start <= grid.start + first * grid.step
          and grid.start + (first + min_slots) * grid.step <= overload.span.end
      }
    }
  }
}

pub spec fn are_findings_of(
  findings: Findings,
  transformer: Transformer,
  sustain_seconds: Int,
) -> Bool {
  overloads = findings.overloads
  min_slots = sustain_seconds.ceil_div(transformer.grid.step)
  (every overload in overloads { is_sustained(overload, transformer, min_slots) })
    and are_all_reported(overloads, transformer, min_slots)
    and (every k in 1..overloads.size { overloads[k - 1].span.end < overloads[k].span.start })
    and transformer.slots.size > 0
    and is_peak_of(findings.peak, transformer, Run { first: 0, end: transformer.slots.size })
    and is_reverse_flow_of(findings.reverse_flow, transformer.slots, transformer.grid.step)
}

pub fn Findings.of(transformer: Transformer, settings: Settings) -> Findings {
  require transformer.grid.step == settings.step
  claim are_findings_of(result, transformer, settings.sustain_seconds)

  // No spike is passed off as sustained, and no overload adds nothing to the score.
  claim every overload in result.overloads {
    overload.span.end - overload.span.start >= settings.sustain_seconds and overload.severity > 0
  }

  min_slots = settings.min_slots()
  runs = find_overload_runs(transformer.slots, min_slots)
  overloads = runs.map(found => overload_of(transformer, found))
  prove every k in 0..overloads.size {
    is_overload_of(overloads[k], transformer, runs[k].run)
      and overloads[k].certainty == runs[k].certainty
  }

  prove every k in 0..overloads.size { is_sustained(overloads[k], transformer, min_slots) }
  prove every k in 1..overloads.size { overloads[k - 1].span.end < overloads[k].span.start }
  prove are_all_reported(overloads, transformer, min_slots)
  prove every k in 0..overloads.size { overloads[k].severity > 0 }
  prove every k in 0..overloads.size {
    overloads[k].span.end - overloads[k].span.start >= settings.sustain_seconds
  }

  Findings {
    peak: peak_of(transformer, Run { first: 0, end: transformer.slots.size }),
    overloads,
    reverse_flow: reverse_flow_of(transformer),
  }
}

// What a planner needs to know about one transformer's load.
import ./home { Share }
import ./overload { Certainty, Overload, Slot, find_overloads, find_peak }
import ./ratings { Rating }
import ./runs { Run }
import ./span { Span, Step }
import ./transformer { Transformer }

// Depth times duration: the excess in millionths of the rating, times the seconds that it lasts.
pub type Severity = i128

// `loading` is in millionths of the rating, whichever way the energy flows. The shares that add
// most to the peak come first.
pub data Peak { interval: Span, energy: Int, rating: Rating, loading: Int, shares: List<Share> }

pub data Episode { span: Span, certainty: Certainty, severity: Severity, peak: Peak }

// The intervals in which the homes together sent energy back. The amounts are positive.
pub data ReverseFlow { seconds: Int = 0, energy: Int = 0, most_in_an_interval: Int = 0 }

pub data Findings { peak: Peak, episodes: List<Episode>, reverse_flow: ReverseFlow }

const full_loading = 1_000_000

// This rounds up, so that the slightest overload still shows.
fn loading(slot: Slot) -> Int {
  claim (result > full_loading) == (slot.load.net.abs() > slot.capacity)

  slot.load.net.abs().mul_div(full_loading, slot.capacity, :ceiling)
    else panic("no load is trillions of times its rating")
}

// The millionths of its rating by which an interval is over, times its seconds, rounded up.
spec fn depth_times_duration(slot: Slot, seconds: Int) -> Int {
  ((slot.load.net.abs() - slot.capacity) * 1_000_000 * seconds).ceil_div(slot.capacity)
}

// This divides last, since a rounded depth would break a tie between equal scores.
fn severity_of(slot: Slot, step: Step) -> Severity {
  claim result == depth_times_duration(slot, step)

  excess = i128(slot.load.net).abs() - slot.capacity
  (excess * full_loading * step + slot.capacity - 1).floor_div(slot.capacity)
}

fn peak_of(transformer: Transformer, run: Run) -> Peak {
  claim result.shares.sum(share => share.energy) == result.energy

  index = find_peak(transformer.slots, run)
  energy = transformer.slots[index].load.net
  shares = transformer.shares(index).sorted_by(share => {
    (if energy < 0 { share.energy } else { -share.energy }, share.meter[..])
  })

  Peak {
    interval: transformer.grid.interval(index),
    energy,
    rating: transformer.ratings[index],
    loading: loading(transformer.slots[index]),
    shares,
  }
}

fn episode_of(transformer: Transformer, overload: Overload) -> Episode {
  claim result.severity == transformer.slots[overload.run.first..overload.run.end].sum(
    slot => depth_times_duration(slot, transformer.grid.step)
  )

  run = overload.run
  slots = transformer.slots[run.first..run.end]
  Episode {
    span: Span { start: transformer.grid.edge(run.first), end: transformer.grid.edge(run.end) },
    certainty: overload.certainty,
    severity: slots.sum(slot => severity_of(slot, transformer.grid.step)),
    peak: peak_of(transformer, run),
  }
}

fn reverse_flow_of(transformer: Transformer) -> ReverseFlow {
  var flow = ReverseFlow {}
  for slot in transformer.slots {
    if slot.load.net >= 0 { continue }
    flow.seconds += transformer.grid.step
    flow.energy -= slot.load.net
    flow.most_in_an_interval = max(flow.most_in_an_interval, -slot.load.net)
  }

  flow
}

// An overload is sustained if it lasts for at least `sustain_seconds`.
pub fn Findings.of(transformer: Transformer, sustain_seconds: Int) -> Findings {
  overloads = find_overloads(transformer.slots, sustain_seconds.ceil_div(transformer.grid.step))
  Findings {
    peak: peak_of(transformer, Run { first: 0, end: transformer.slots.size }),
    episodes: overloads.map(overload => episode_of(transformer, overload)),
    reverse_flow: reverse_flow_of(transformer),
  }
}

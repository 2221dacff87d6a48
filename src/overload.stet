// Compares a transformer's load with its rating, to find its peak and its sustained overloads.
import ./load { Load }
import ./reading { Total, energy_per_kwh }
import ./runs { Run, long_runs }
import ./span { Step }

pub type Capacity = Int where it > 0

// One interval's load, and the energy that the transformer is rated to carry in that time. An
// excess or an export only counts if it's more than `margin`, since aligning the readings rounds
// them.
pub data Slot { load: Load, capacity: Capacity, margin: Size }

// The energy of one watt over an interval.
pub fn margin_for(step: Step) -> Size { energy_per_kwh / 1000 * step / 3600 }

pub type Certainty = confirmed | suspected

// Which intervals an overload takes up. findings.Overload adds its time, severity and peak.
pub data OverloadRun { run: Run, certainty: Certainty }

// Unlike `abs`, this has an answer for every Total.
pub spec fn magnitude(energy: Total) -> Int { max(energy, -energy) }

spec fn is_above_rating(energy: Total, slot: Slot) -> Bool {
  magnitude(energy) > slot.capacity + slot.margin
}

pub spec fn is_judged_as_measured(slot: Slot) -> Bool {
  is_above_rating(slot.load.measured, slot)
    and magnitude(slot.load.measured) > magnitude(slot.load.net)
}

pub spec fn judged_load(slot: Slot) -> Total {
  if is_judged_as_measured(slot) { slot.load.measured } else { slot.load.net }
}

// Current heats a transformer whichever way it flows.
fn Slot.is_exceeded_by(self, energy: Total) -> Bool { energy.abs() - @capacity > @margin }

// Estimates may raise a load that was measured above the rating, but never lower it.
pub fn Slot.leaves_out_estimates(self) -> Bool {
  claim result == is_judged_as_measured(self)

  @is_exceeded_by(@load.measured) and @load.measured.abs() > @load.net.abs()
}

// The load that overloads, scores and peaks follow.
pub fn Slot.judged(self) -> Total {
  claim result == judged_load(self)

  if @leaves_out_estimates() { @load.measured } else { @load.net }
}

pub fn Slot.is_over(self) -> Bool { @is_exceeded_by(@judged()) }

// An excess among the measured homes only bears out an overload that flows the same way.
fn Slot.is_surely_over(self) -> Bool {
  @is_exceeded_by(@load.measured)
    and @is_exceeded_by(@load.net)
    and (@load.measured > 0) == (@load.net > 0)
}

pub spec fn stays_over(slots: [Slot], first: Int, end: Int) -> Bool {
  0 <= first
    and end <= slots.size
    and every i in first..end { is_above_rating(judged_load(slots[i]), slots[i]) }
}

// This doesn't look at the estimates at all.
pub spec fn stays_over_as_measured(slots: [Slot], first: Int, end: Int) -> Bool {
  0 <= first
    and end <= slots.size
    and every i in first..end { is_above_rating(slots[i].load.measured, slots[i]) }
}

spec fn stays_over_with_and_without(slots: [Slot], first: Int, end: Int) -> Bool {
  0 <= first and end <= slots.size and every i in first..end {
    is_above_rating(slots[i].load.measured, slots[i])
      and is_above_rating(slots[i].load.net, slots[i])
      and (slots[i].load.measured > 0) == (slots[i].load.net > 0)
  }
}

pub spec fn shows_with_and_without_estimates(slots: [Slot], run: Run, min_slots: Int) -> Bool {
  any first in run.first..run.end {
    first + min_slots <= run.end and stays_over_with_and_without(slots, first, first + min_slots)
  }
}

fn certainty_of(slots: [Slot], run: Run, min_slots: Int) -> Certainty {
  require min_slots >= 1, run.end <= slots.size
  claim (result is :confirmed) == shows_with_and_without_estimates(slots, run, min_slots)

  var start = run.first
  for at in run.first..run.end {
    invariant run.first <= start <= at and at - start < min_slots
    invariant stays_over_with_and_without(slots, start, at)

    if not slots[at].is_surely_over() { start = at + 1 }
    if at + 1 - start >= min_slots { return :confirmed }
  }

  :suspected
}

// Returns the overloads that last for `min_slots` intervals or more, in order.
pub fn find_overload_runs(slots: [Slot], min_slots: Int) -> List<OverloadRun> {
  require min_slots >= 1

  // Nothing shorter or milder is reported, and nothing is reported twice.
  claim every found in result {
    found.run.end - found.run.first >= min_slots
      and stays_over(slots, found.run.first, found.run.end)
  }

  claim every k in 1..result.size { result[k - 1].run.end < result[k].run.first }

  // Every sustained overload is reported, and no estimate hides one that was measured.
  claim every first in 0..slots.size {
    if stays_over(slots, first, first + min_slots)
        or stays_over_as_measured(slots, first, first + min_slots) {
      any found in result {
        found.run.first <= first and first + min_slots <= found.run.end
      }
    }
  }

  // An overload is confirmed just when it's there both with the estimates and without them.
  claim every found in result {
    (found.certainty is :confirmed) == shows_with_and_without_estimates(slots, found.run, min_slots)
  }

  long_runs(slots.map(slot => slot.is_over()), min_slots)
    .map(run => OverloadRun { run, certainty: certainty_of(slots, run, min_slots) })
}

fn Slot.is_more_loaded_than(self, other: Slot) -> Bool {
  @judged().abs() * other.capacity > other.judged().abs() * @capacity
}

// No interval of the run is a larger fraction of its rating than `peak`, or as large and earlier.
pub spec fn is_highest(slots: [Slot], run: Run, peak: Int) -> Bool {
  run.first <= peak < run.end
    and run.end <= slots.size
    and (every i in run.first..run.end {
      magnitude(judged_load(slots[i])) * slots[peak].capacity
        <= magnitude(judged_load(slots[peak])) * slots[i].capacity
    })
    and (every i in run.first..peak {
      magnitude(judged_load(slots[i])) * slots[peak].capacity
        < magnitude(judged_load(slots[peak])) * slots[i].capacity
    })
}

// Returns the first of the run's intervals whose load is the largest fraction of its rating.
pub fn find_peak(slots: [Slot], run: Run) -> Size {
  require run.end <= slots.size
  claim is_highest(slots, run, result)

  var peak = run.first
  for at in run.first..run.end {
    if slots[at].is_more_loaded_than(slots[peak]) { peak = at }
  }

  peak
}

// Applies corrected and late readings to the meters' histories.
import ./history { History }
import ./meters { Meters }
import ./reading { Reading }
import ./span { meets }

// Why a correction can't be applied.
pub table Obstacle | message: Str {
  mismatch         | "it overlaps a reading without matching its start and minutes"
  measured         | "it's estimated, and an estimate never replaces a measured reading"
}

spec fn stands_in_the_way(obstacle: Obstacle, correction: Reading, readings: [Reading]) -> Bool {
  any reading in readings {
    match obstacle {
      :mismatch => meets(reading.span, correction.span) and reading.span != correction.span
      :measured =>
        reading.span == correction.span and correction.is_estimated and not reading.is_estimated
    }
  }
}

spec fn can_apply(correction: Reading, readings: [Reading]) -> Bool {
  not stands_in_the_way(:mismatch, correction, readings)
    and not stands_in_the_way(:measured, correction, readings)
}

spec fn changes_a_reading(correction: Reading, readings: [Reading]) -> Bool {
  can_apply(correction, readings) and any reading in readings {
    reading.span == correction.span
      and (reading.energy != correction.energy or reading.is_estimated != correction.is_estimated)
  }
}

type Effect = adds | replaces | changes_nothing | blocked(Obstacle)

fn effect_of(correction: Reading, history: History) -> Effect {
  claim (result is :blocked(_)) == not can_apply(correction, history.readings)
  claim if result is :blocked(obstacle) {
    stands_in_the_way(obstacle, correction, history.readings)
  }

  claim (result is :replaces) == changes_a_reading(correction, history.readings)

  reading = history.first_meeting(correction.span) else return :adds
  if reading.span != correction.span { return :blocked(:mismatch) }
  if correction.is_estimated and not reading.is_estimated { return :blocked(:measured) }
  if reading == correction { :changes_nothing } else { :replaces }
}

pub data LeftOut { correction: Reading, obstacle: Obstacle }

// What became of one meter's corrections. `replaced` counts only the readings that changed.
pub data Outcome { replaced: Int = 0, left_out: List<LeftOut> = [] }

// Each correction is either applied or reported with a true reason, and the changes are counted.
spec fn accounts_for(
  outcome: Outcome,
  corrections: [Reading],
  before: [Reading],
  after: [Reading],
) -> Bool {
  outcome.replaced == corrections.count(correction => changes_a_reading(correction, before))
    and every left in outcome.left_out {
      corrections.has(left.correction) and stands_in_the_way(left.obstacle, left.correction, before)
    }
    and every correction in corrections {
      if can_apply(correction, before) {
        after.has(correction)
      } else {
        any left in outcome.left_out { left.correction == correction }
      }
    }
}

// Only a correction that can be applied adds a reading, or takes one away.
spec fn changes_nothing_else(corrections: [Reading], before: [Reading], after: [Reading]) -> Bool {
  every reading in after {
    before.has(reading) or (corrections.has(reading) and can_apply(reading, before))
  }
    and every reading in before {
      after.has(reading) or any correction in corrections {
        correction.span == reading.span and can_apply(correction, before)
      }
    }
}

fn correct(edit history: History, corrections: History) -> Outcome {
  claim accounts_for(result, corrections.readings, (old history).readings, history.readings)
  claim changes_nothing_else(corrections.readings, (old history).readings, history.readings)

  // Whatever is sent, no reading's time becomes a gap, and no measured time becomes a guess.
  claim every was in (old history).readings {
    any now in history.readings {
      now.span == was.span and (was.is_estimated or not now.is_estimated)
    }
  }

  var outcome = Outcome {}, applied = List<Reading>()
  for correction in corrections.readings {
    match effect_of(correction, history) {
      :adds | :changes_nothing => applied.push(correction)
      :replaces => {
        applied.push(correction)
        outcome.replaced += 1
      }
      :blocked(obstacle) => outcome.left_out.push(LeftOut { correction, obstacle })
    }
  }

  newer = History.of(applied) catch _ { panic("a meter's corrections don't overlap") }
  history = history.overlaid(newer)
  outcome
}

spec fn readings_of(meters: Meters, meter: Str) -> [Reading] {
  if meters.histories.get(meter) is some(history) { history.readings } else { [] }
}

spec fn is_corrected(
  before: [Reading],
  after: [Reading],
  own: [Reading],
  outcome: Outcome?,
) -> Bool {
  known = outcome else return own.is_empty() and after == before
  accounts_for(known, own, before, after) and changes_nothing_else(own, before, after)
}

// Returns the outcome for each meter that has corrections.
pub fn apply(edit meters: Meters, corrections: Meters) -> Map<Text, Outcome> {
  claim every meter: Text {
    is_corrected(
      readings_of(old meters, meter),
      readings_of(meters, meter),
      readings_of(corrections, meter),
      result.get(meter),
    )
  }

  var outcomes = Map<Text, Outcome>()
  for meter, own in corrections.histories {
    invariant every name: Text {
      if _rest.has(name) {
        meters.histories.get(name) == (old meters).histories.get(name)
      } else {
        is_corrected(
          readings_of(old meters, name),
          readings_of(meters, name),
          readings_of(corrections, name),
          outcomes.get(name),
        )
      }
    }

    edit history = meters.histories.get_or_insert(meter, History.empty())
    outcomes[meter] = correct(edit history, own)
  }

  meters.repeats += corrections.repeats
  outcomes
}

// Applies corrected and late readings to the meters' histories.
import ./history { History }
import ./meters { Meters }
import ./reading { Reading }

// Why a correction can't be applied.
pub table Obstacle | message: Str {
  mismatch         | "it overlaps a reading without matching its start and minutes"
  measured         | "it's estimated, and an estimate never replaces a measured reading"
}

type Effect = adds | replaces | changes_nothing | blocked(Obstacle)

fn effect_of(correction: Reading, history: History) -> Effect {
  reading = history.first_meeting(correction.span) else return :adds
  if reading.span != correction.span { return :blocked(:mismatch) }
  if correction.is_estimated and not reading.is_estimated { return :blocked(:measured) }
  if reading == correction { :changes_nothing } else { :replaces }
}

pub data LeftOut { correction: Reading, obstacle: Obstacle }

// What became of one meter's corrections. `replaced` counts only the readings that changed.
pub data Outcome { replaced: Int = 0, left_out: List<LeftOut> = [] }

fn correct(edit history: History, corrections: History) -> Outcome {
  var outcome = Outcome {}, applied = List<Reading>()
  for correction in corrections.readings {
    match effect_of(correction, history) {
      :adds | :changes_nothing => applied.push(correction)
      :replaces => {
        applied.push(correction)
        outcome.replaced += 1
      }
      :blocked(obstacle) => outcome.left_out.push(LeftOut { correction, obstacle })
    }
  }

  newer = History.of(applied) catch _ { panic("a meter's corrections don't overlap") }
  history = history.overlaid(newer)
  outcome
}

// Returns the outcome for each meter that has corrections.
pub fn apply(edit meters: Meters, corrections: Meters) -> Map<Text, Outcome> {
  var outcomes = Map<Text, Outcome>()
  for meter, own in corrections.histories {
    edit history = meters.histories.get_or_insert(meter, History.empty())
    outcomes[meter] = correct(edit history, own)
  }

  meters.repeats += corrections.repeats
  outcomes
}

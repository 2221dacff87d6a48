// The choices that the league and the plan both follow.
import zone { Zone }
import ./ratings { PowerFactor }
import ./span { Step }

pub data Settings {
  local: Zone,
  step: Step,
  sustain_seconds: Int,
  max_gap_seconds: Int,
  power_factor: PowerFactor,
}

// Returns how many intervals an overload has to last for.
pub fn Settings.min_slots(self) -> Int { @sustain_seconds.ceil_div(@step) }

// Converts the program's whole-number amounts to the units that planners use, rounded for showing.
import ./findings { Severity, severity_per_second }
import ./home { Coverage }
import ./reading { Total, energy_per_kwh }
import ./span { Step }

pub type Kwh = Decimal(3)
pub type Kw = Decimal(2)
pub type Hours = Decimal(2)
pub type Percent = Decimal(1)
pub type Score = Decimal(1)

fn ratio<D: Decimal>(numerator: i128, denominator: i128, rounding: Round) -> D {
  units = numerator.mul_div(10.pow(D.places), denominator, rounding)
  D.units(Int(units else panic("an amount fits its unit")))
}

pub fn kwh(energy: Total) -> Kwh { ratio<Kwh>(energy, energy_per_kwh, :half_up) }

// The average power over one interval.
pub fn kw(energy: Total, step: Step) -> Kw {
  ratio<Kw>(energy * (3600 / step), energy_per_kwh, :half_up)
}

pub fn hours(seconds: Int) -> Hours { ratio<Hours>(seconds, 3600, :half_up) }

// This rounds up, so that a load that's over its rating never shows as 100.0.
pub fn loading_percent(millionths: i128) -> Percent { ratio<Percent>(millionths, 10_000, :up) }

// This rounds up, so that 0.0 means that there's none at all.
fn time_percent(seconds: Int, whole: Int) -> Percent { ratio<Percent>(seconds * 100, whole, :up) }

// This is a share of the data that there is, so that missing time can't water it down.
pub fn estimated_percent(coverage: Coverage) -> Percent {
  with_data = coverage.connected - coverage.missing
  if with_data == 0 { 0 } else { time_percent(coverage.estimated, with_data) }
}

pub fn missing_percent(coverage: Coverage) -> Percent {
  time_percent(coverage.missing, coverage.connected)
}

// A home that offsets the others has a negative share, and theirs can then be over 100.
pub fn share_percent(energy: Int, total: Total) -> Percent? {
  if total == 0 { none } else { ratio<Percent>(energy * 100, total, :half_up) }
}

// Percent above the rating times hours, rounded up so that every overload scores.
pub fn score(severity: Severity) -> Score {
  ratio<Score>(severity, severity_per_second / 100 * 3600, :up)
}

test "amounts are converted, and a trace isn't rounded away" {
  expect kwh(-74_070_000) == -1.235 and kw(75_000_000, 900) == 5 and kw(-1, 900).text() == "0.00"
  expect share_percent(-1, -3) == 33.3 and share_percent(5, 0) is none
  expect hours(8100) == 2.25
  expect loading_percent(1_000_000) == 100 and loading_percent(1_000_001) == 100.1
  expect time_percent(0, 9999) == 0 and time_percent(1, 9999) == 0.1
  expect score(severity_per_second / 2 * 7200) == 100 and score(1) == 0.1 and score(0) == 0
}

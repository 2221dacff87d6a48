// Writes the program's whole-number amounts in the units that planners use.
import ./findings { Severity }
import ./span { Step }

type Tenths = Decimal(1)
type Hundredths = Decimal(2)
type Thousandths = Decimal(3)

fn ratio<D: Decimal>(numerator: Int, denominator: Int, rounding: Round) -> Text {
  (D.from_ratio(numerator, denominator, rounding) else panic("an amount fits its unit")).text()
}

// `energy` is in milliwatt-hours, here and below.
pub fn kwh(energy: Int) -> Text { ratio<Thousandths>(energy, 1_000_000, :half_up) }

// The average power over one interval.
pub fn kw(energy: Int, step: Step) -> Text {
  ratio<Hundredths>(energy * (3600 / step), 1_000_000, :half_up)
}

pub fn hours(seconds: Int) -> Text { ratio<Hundredths>(seconds, 3600, :half_up) }

// This rounds up, so that a load that's over its rating never shows as 100.0.
pub fn loading_percent(millionths: Int) -> Text { ratio<Tenths>(millionths, 10_000, :up) }

// This rounds up, so that 0.0 means that there's none at all.
pub fn time_percent(seconds: Int, whole: Int) -> Text { ratio<Tenths>(seconds * 100, whole, :up) }

// A home that offsets the others has a negative share, and theirs can then be over 100.
pub fn share_percent(energy: Int, total: Int) -> Text? {
  if total == 0 { none } else { ratio<Tenths>(energy * 100, total, :half_up) }
}

// Percent above the rating times hours, rounded up so that every overload scores.
pub fn score(severity: Severity) -> Text {
  per_tenth = 1000 * 3600
  Tenths.units(Int((severity + per_tenth - 1) / per_tenth)).text()
}

test "amounts are converted, and a trace isn't rounded away" {
  expect kwh(-1_234_500) == "-1.235" and kw(1_250_000, 900) == "5.00" and kw(-1, 900) == "0.00"
  expect share_percent(-1, -3) == "33.3" and share_percent(5, 0) is none
  expect hours(8100) == "2.25"
  expect loading_percent(1_000_000) == "100.0" and loading_percent(1_000_001) == "100.1"
  expect time_percent(0, 9999) == "0.0" and time_percent(1, 9999) == "0.1"
  expect score(500_000 * 7200) == "100.0" and score(1) == "0.1" and score(0) == "0.0"
}

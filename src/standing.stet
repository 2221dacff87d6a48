// A transformer's place in the league.
import ./findings { Overload, Findings, Severity, comparable }
import ./home { Coverage }

// `findings` is none if none of the transformer's meters has a reading.
pub data Standing { transformer: Text, meters: Int, coverage: Coverage, findings: Findings? }

pub table Status | label: Str {
  confirmed      | "confirmed"
  suspected      | "suspected"
  not_overloaded | "none"
  no_data        | "no data"
}

pub fn Standing.overloads(self) -> [Overload] { @findings?.overloads else [] }

pub fn Standing.status(self) -> Status {
  claim (result is :confirmed) == any overload in @overloads() { overload.certainty is :confirmed }
  claim (result is :suspected)
    == (@overloads().size > 0
      and every overload in @overloads() { overload.certainty is :suspected })

  if @findings is none { return :no_data }
  if @overloads().is_empty() { return :not_overloaded }
  if @overloads().any(overload => overload.certainty is :confirmed) {
    :confirmed
  } else {
    :suspected
  }
}

// What a planner has to be told of the transformer.
pub spec fn is_label_of(label: Str, standing: Standing) -> Bool {
  found = standing.findings else return label == "no data"
  if found.overloads.size == 0 { return label == "none" }
  if every overload in found.overloads { overload.certainty is :suspected } {
    return label == "suspected"
  }

  label == "confirmed"
}

pub fn Standing.severity(self) -> Severity {
  claim result == total_severity(self)

  @overloads().sum(overload => overload.severity)
}

pub fn Standing.overload_seconds(self) -> Int {
  @overloads().sum(overload => overload.span.seconds())
}

pub fn Standing.suspected_seconds(self) -> Int {
  @overloads()
    .sum(overload => if overload.certainty is :suspected { overload.span.seconds() } else { 0 })
}

// Lower keys come first. A transformer with no data follows even one with no load.
fn Standing.order(self) -> (i128, i128, Text) {
  (-comparable(@severity()), -(@findings?.peak.loading else -1), @transformer)
}

spec fn total_severity(standing: Standing) -> Int {
  if standing.findings is some(found) {
    found.overloads.sum(overload => overload.severity)
  } else {
    0
  }
}

// None is above one whose overloads come to more in depth and duration, when that's rounded up to a
// millionth of the rating for one second.
pub spec fn is_ranked(standings: [Standing]) -> Bool {
  every lower in 0..standings.size {
    every higher in 0..lower {
      total_severity(standings[higher]).ceil_div(1_000_000_000)
        >= total_severity(standings[lower]).ceil_div(1_000_000_000)
    }
  }
}

// Puts the worst first, and breaks ties by the peak's loading and then by name.
pub fn ranked(take standings: List<Standing>) -> List<Standing> {
  claim is_permutation(result, old standings)
  claim is_ranked(result)

  standings.sort_by(standing => standing.order())
  standings
}

// A transformer's place in the league.
import ./findings { Episode, Findings, Severity, comparable }
import ./home { Coverage }

// `findings` is none if none of the transformer's meters has a reading.
pub data Standing { transformer: Text, meters: Int, coverage: Coverage, findings: Findings? }

pub table Status | label: Str {
  confirmed      | "confirmed"
  suspected      | "suspected"
  not_overloaded | "none"
  no_data        | "no data"
}

pub fn Standing.episodes(self) -> [Episode] { @findings?.episodes else [] }

pub fn Standing.status(self) -> Status {
  claim (result is :confirmed) == any episode in @episodes() { episode.certainty is :confirmed }
  claim (result is :suspected)
    == (@episodes().size > 0 and every episode in @episodes() { episode.certainty is :suspected })

  if @findings is none { return :no_data }
  if @episodes().is_empty() { return :not_overloaded }
  if @episodes().any(episode => episode.certainty is :confirmed) { :confirmed } else { :suspected }
}

// What a planner has to be told of the transformer.
pub spec fn is_label_of(label: Str, standing: Standing) -> Bool {
  found = standing.findings else return label == "no data"
  if found.episodes.size == 0 { return label == "none" }
  if every episode in found.episodes { episode.certainty is :suspected } {
    return label == "suspected"
  }

  label == "confirmed"
}

pub fn Standing.severity(self) -> Severity {
  claim result == total_severity(self)

  @episodes().sum(episode => episode.severity)
}

pub fn Standing.overload_seconds(self) -> Int { @episodes().sum(episode => episode.span.seconds()) }

pub fn Standing.suspected_seconds(self) -> Int {
  @episodes()
    .sum(episode => if episode.certainty is :suspected { episode.span.seconds() } else { 0 })
}

// Lower keys come first. A transformer with no data follows even one with no load.
fn Standing.order(self) -> (i128, i128, Text) {
  (-comparable(@severity()), -(@findings?.peak.loading else -1), @transformer)
}

spec fn total_severity(standing: Standing) -> Int {
  if standing.findings is some(found) { found.episodes.sum(episode => episode.severity) } else { 0 }
}

// None is above one whose overloads come to more in depth and duration, when that's rounded up to a
// millionth of the rating for one second.
pub spec fn is_ranked(standings: [Standing]) -> Bool {
  every lower in 0..standings.size {
    every higher in 0..lower {
      total_severity(standings[higher]).ceil_div(1_000_000_000)
        >= total_severity(standings[lower]).ceil_div(1_000_000_000)
    }
  }
}

// Puts the worst first, and breaks ties by the peak's loading and then by name.
pub fn ranked(standings: [Standing]) -> List<Standing> {
  claim is_permutation(result, standings)
  claim is_ranked(result)

  standings.sorted_by(standing => standing.order())
}

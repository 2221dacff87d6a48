// The report that people read.
import unicode
import ./amounts
import ./calendar { clock_text }
import ./league { League, Settings }
import ./standing { Standing }

// Lines up a table whose `words` columns are on the left, and whose others are numbers.
fn aligned(rows: [List<Text>], words: [Int]) -> Text {
  unicode.format_table(rows, List.filled_by(rows[0].size, column => {
    if words.has(column) { unicode.Align.left } else { :right }
  }))
}

fn heading(league: League, settings: Settings) -> Text {
  start = clock_text(league.period.start, settings.local)
  end = clock_text(league.period.end, settings.local)
  sustain = amounts.hours(settings.sustain_seconds)
  max_gap = amounts.hours(settings.max_gap_seconds)
  """
    Transformer Loading League, {start} to {end} ({settings.local.name() else "UTC"})
    {settings.step / 60}-minute intervals, power factor {settings.power_factor}
    Overloads count from {sustain} hours. Gaps of up to {max_gap} hours are filled.

    """
}

fn league_row(rank: Int, standing: Standing, settings: Settings) -> List<Text> {
  is_ranked = not standing.episodes().is_empty()
  findings = standing.findings
  coverage = standing.coverage
  [
    if is_ranked { "{rank}" } else { "-" },
    standing.transformer,
    standing.status().label,
    if is_ranked { amounts.score(standing.severity()) } else { "-" },
    if is_ranked { amounts.hours(standing.overload_seconds()) } else { "-" },
    if is_ranked { amounts.hours(standing.suspected_seconds()) } else { "-" },
    findings.map(found => "{amounts.loading_percent(found.peak.loading)}%") else "-",
    findings.map(found => amounts.kw(found.reverse_flow.most_in_an_interval, settings.step))
      else "-",
    findings.map(found => amounts.hours(found.reverse_flow.seconds)) else "-",
    "{amounts.time_percent(coverage.estimated, coverage.connected)}%",
    "{amounts.time_percent(coverage.missing, coverage.connected)}%",
  ]
}

fn league_table(league: League, settings: Settings) -> Text {
  var rows: List<List<Text>> = [
    ["", "", "", "", "Total", "Suspected", "Peak", "Reverse", "Reverse", "Estimated", "Missing"],
    [
      "Rank", "Transformer", "Overload", "Score", "hours", "hours", "loading", "peak kW", "hours",
      "data", "data",
    ],
  ]
  for index, standing in league.standings { rows.push(league_row(index + 1, standing, settings)) }
  aligned(rows, words: [1, 2])
}

fn energy_account(league: League) -> Text {
  aligned(
    [
      ["Net energy", "kWh"],
      ["In the readings", amounts.kwh(league.metered)],
      ["Plus filled gaps", amounts.kwh(league.filled)],
      ["Less unconnected", amounts.kwh(league.stray_energy())],
      ["On the transformers", amounts.kwh(league.supplied)],
    ],
    words: [0],
  )
}

pub fn summary(league: League, settings: Settings) -> Text {
  [heading(league, settings), league_table(league, settings), energy_account(league)].join("\n")
}

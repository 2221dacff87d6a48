// The report that people read.
import printf
import unicode
import ./amounts
import ./assessment { Settings }
import ./calendar { clock_text }
import ./findings { Episode, Peak, comparable }
import ./league { League }
import ./ratings { kva_text }
import ./standing { Standing, is_label_of }

// Lines up a table whose `words` columns are on the left, and whose others are numbers.
fn aligned(rows: [List<Text>], words: [Int]) -> Text {
  unicode.format_table(rows, List.filled_by(rows[0].size, column => {
    if words.has(column) { unicode.Align.left } else { :right }
  }))
}

fn heading(league: League, settings: Settings) -> Text {
  start = clock_text(league.period.start, settings.local)
  end = clock_text(league.period.end, settings.local)
  sustain = amounts.hours(settings.sustain_seconds)
  max_gap = amounts.hours(settings.max_gap_seconds)
  """
    Transformer Loading League, {start} to {end} ({settings.local.name() else "UTC"})
    {settings.step / 60}-minute intervals, power factor {settings.power_factor}
    Overloads count from {sustain} hours. Gaps of up to {max_gap} hours are filled.

    """
}

fn cell<T: Shown>(amount: T?, unit: Str = "") -> Text {
  if amount is some(known) { "{known}{unit}" } else { "-" }
}

fn league_row(rank: Int, standing: Standing, settings: Settings) -> List<Text> {
  claim result[1] == standing.transformer and is_label_of(result[2], standing)

  is_ranked = not standing.episodes().is_empty()
  flow = standing.findings?.reverse_flow
  [
    if is_ranked { "{rank}" } else { "-" },
    standing.transformer,
    standing.status().label,
    if is_ranked { "{amounts.score(standing.severity())}" } else { "-" },
    if is_ranked { "{amounts.hours(standing.overload_seconds())}" } else { "-" },
    if is_ranked { "{amounts.hours(standing.suspected_seconds())}" } else { "-" },
    cell(standing.findings.map(it => amounts.loading_percent(it.peak.loading)), "%"),
    cell(flow.map(it => amounts.kw(it.most_in_an_interval, settings.step))),
    cell(flow.map(it => amounts.hours(it.seconds))),
    "{amounts.estimated_percent(standing.coverage)}%",
    "{amounts.missing_percent(standing.coverage)}%",
  ]
}

fn league_table(rows: [List<Text>]) -> Text {
  titles = [
    ",,,,Total,Suspected,Peak,Reverse,Reverse,Estimated,Missing",
    "Rank,Transformer,Overload,Score,hours,hours,loading,peak kW,hours,data,data",
  ]
  aligned(titles.map(line => line.split(',').map(title => "{title}")) + rows, words: [1, 2])
}

fn energy_account(league: League) -> Text {
  aligned(
    [
      ["Net energy", "kWh"],
      ["In the readings", "{amounts.kwh(league.metered)}"],
      ["Plus filled gaps", "{amounts.kwh(league.filled)}"],
      ["Less unconnected", "{amounts.kwh(league.stray_energy())}"],
      ["On the transformers", "{amounts.kwh(league.supplied)}"],
    ],
    words: [0],
  )
}

fn peak_section(title: Str, peak: Peak, settings: Settings) -> Text {
  var rows: List<List<Text>> = [["", "Meter", "kW", "Share", "Data"]]
  for share in peak.shares {
    percent = cell(amounts.share_percent(share.energy, peak.energy), "%")
    rows.push([
      "",
      share.meter,
      "{amounts.kw(share.energy, settings.step)}",
      percent,
      share.label(),
    ])
  }

  power = amounts.kw(peak.energy, settings.step)
  direction = if peak.energy < 0 { " (reverse flow)" } else { "" }
  loading = amounts.loading_percent(peak.loading)
  rating = kva_text(peak.rating)
  when = clock_text(peak.interval.start, settings.local)
  "{printf.replace_control_chars(title)}\nPeak of {power} kW{direction} at {when}, {loading}% of {rating}\n"
    + aligned(rows, words: [0, 1, 4])
}

fn episode_section(transformer: Str, episode: Episode, settings: Settings) -> Text {
  start = clock_text(episode.span.start, settings.local)
  hours = amounts.hours(episode.span.seconds())
  score = amounts.score(episode.severity)
  title =
    "{transformer}: {episode.certainty} overload from {start} for {hours} hours, score {score}"
  peak_section(title, episode.peak, settings)
}

// The whole league, and then who shares the peak of each transformer's worst overload.
pub fn summary(league: League, settings: Settings) -> Text {
  rows = List.filled_by(
    league.standings.size,
    index => league_row(index + 1, league.standings[index], settings),
  )
  var sections: List<Text> = [heading(league, settings), league_table(rows), energy_account(league)]
  for standing in league.standings {
    worst = standing.episodes().min_by(episode => -comparable(episode.severity)) else continue
    sections.push(episode_section(standing.transformer, worst, settings))
  }

  sections.join("\n")
}

// One transformer's row, its highest peak and all its overloads.
pub fn detail(league: League, index: Size, settings: Settings) -> Text {
  standing = league.standings[index]
  transformer = standing.transformer
  var sections: List<Text> = [
    heading(league, settings),
    league_table([league_row(index + 1, standing, settings)]),
  ]
  if standing.findings is some(findings) {
    sections.push(peak_section("{transformer}: highest loading", findings.peak, settings))
  }

  for episode in standing.episodes() {
    sections.push(episode_section(transformer, episode, settings))
  }

  sections.join("\n")
}

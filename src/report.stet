// The report that people read.
import printf
import unicode
import ./amounts
import ./calendar { local_text }
import ./charging { Cars }
import ./findings { Overload, Peak, comparable }
import ./league { League }
import ./plan { Plan }
import ./ratings { kva_text }
import ./remedy { Remedy }
import ./settings { Settings }
import ./standing { Standing, Status, is_label_of }

// Lines up a table whose `words` columns are on the left, and whose others are numbers.
fn aligned(rows: [List<Text>], words: [Int]) -> Text {
  unicode.format_table(rows, List.filled_by(rows[0].size, column => {
    if words.has(column) { unicode.Align.left } else { :right }
  }))
}

// Each of `titles` is a line of the table's head, with commas between its cells.
fn titled(titles: [Str], rows: [List<Text>], words: [Int]) -> Text {
  aligned(titles.map(line => line.split(',').map(title => "{title}")) + rows, words)
}

fn heading(league: League, settings: Settings) -> Text {
  start = local_text(league.period.start, settings.local)
  end = local_text(league.period.end, settings.local)
  sustain = amounts.hours(settings.sustain_seconds)
  max_gap = amounts.hours(settings.max_gap_seconds)
  """
    Transformer Loading League, {start} to {end} ({settings.local.name() else "UTC"})
    {settings.step / 60}-minute intervals, power factor {settings.power_factor}
    Overloads count from {sustain} hours. Gaps of up to {max_gap} hours are filled.

    """
}

fn cell<T: Shown>(amount: T?, unit: Str = "") -> Text {
  if amount is some(known) { "{known}{unit}" } else { "-" }
}

fn league_row(rank: Int, standing: Standing, settings: Settings) -> List<Text> {
  claim result[1] == standing.transformer and is_label_of(result[2], standing)

  is_ranked = not standing.overloads().is_empty()
  flow = standing.findings?.reverse_flow
  [
    if is_ranked { "{rank}" } else { "-" },
    standing.transformer,
    standing.status().label,
    if is_ranked { "{amounts.score(standing.severity())}" } else { "-" },
    if is_ranked { "{amounts.hours(standing.overload_seconds())}" } else { "-" },
    if is_ranked { "{amounts.hours(standing.suspected_seconds())}" } else { "-" },
    cell(standing.findings.map(it => amounts.loading_percent(it.peak.loading)), "%"),
    cell(flow.map(it => amounts.kw(it.most_in_an_interval, settings.step))),
    cell(flow.map(it => amounts.hours(it.seconds))),
    "{amounts.estimated_percent(standing.coverage)}%",
    "{amounts.missing_percent(standing.coverage)}%",
  ]
}

fn league_table(rows: [List<Text>]) -> Text {
  titles = [
    ",,,,Total,Suspected,Peak,Reverse,Reverse,Estimated,Missing",
    "Rank,Transformer,Overload,Score,hours,hours,loading,peak kW,hours,data,data",
  ]
  titled(titles, rows, words: [1, 2])
}

fn plan_row(rank: Int, standing: Standing, remedy: Remedy?) -> List<Text> {
  forecast = remedy?.forecast
  [
    if standing.overloads().is_empty() { "-" } else { "{rank}" },
    standing.transformer,
    standing.status().label,
    cell(remedy?.room_now),
    remedy?.advice.label() else Status.no_data.label,
    cell(forecast?.room),
    cell(forecast.map(it => amounts.loading_percent(it.loading)), "%"),
    remedy?.measured_advice.label() else Status.no_data.label,
    "{amounts.estimated_percent(standing.coverage)}%",
    "{amounts.missing_percent(standing.coverage)}%",
  ]
}

fn plan_table(cars: Cars, rows: [List<Text>]) -> Text {
  count = cars.count.with_noun("more car", "more cars")
  kw = cars.charger.text().without_trailing_zeros()
  hours = cars.hours?.text() else "all day"
  titles = [
    ",,,Room,,Room,Peak,Measured,Estimated,Missing",
    "Rank,Transformer,Overload,now,Advice,after,loading,advice,data,data",
  ]
  "Plan for {count} on each transformer, charging at {kw} kW, {hours}\n"
    + titled(titles, rows, words: [1, 2, 4, 7])
}

fn totals_row(title: Str, remedies: [Remedy]) -> List<Text> {
  [title, "{remedies.size}", "{remedies.count(remedy => remedy.rests_on_estimates())}"]
}

fn plan_totals(plan: Plan) -> Text {
  changes = plan.remedies.filter_map(remedy => remedy).filter(remedy => remedy.advice != :keep)
  sizes = changes.filter_map(remedy => if remedy.advice is :order(size) { size } else { none })
  var rows = Set.of(sizes).keys().sorted().map(size => {
    totals_row("Order {kva_text(size)}", changes.filter(remedy => remedy.advice == :order(size)))
  })

  rows.push(totals_row("Split", changes.filter(remedy => remedy.advice == :split)))
  rows.push(totals_row("In all", changes))
  titled(["To do,Transformers,Resting on estimates"], rows, words: [0])
}

fn energy_account(league: League) -> Text {
  aligned(
    [
      ["Net energy", "kWh"],
      ["In the readings", "{amounts.kwh(league.metered)}"],
      ["Plus filled gaps", "{amounts.kwh(league.filled)}"],
      ["Less unconnected", "{amounts.kwh(league.stray_energy())}"],
      ["On the transformers", "{amounts.kwh(league.supplied)}"],
    ],
    words: [0],
  )
}

fn peak_section(title: Str, peak: Peak, settings: Settings) -> Text {
  var rows: List<List<Text>> = [["", "Meter", "kW", "Share", "Data"]]
  for share in peak.shares {
    percent = cell(amounts.share_percent(share.energy, peak.energy), "%")
    rows.push([
      "",
      share.meter,
      "{amounts.kw(share.energy, settings.step)}",
      percent,
      share.label(),
    ])
  }

  power = amounts.kw(peak.energy, settings.step)
  direction = if peak.energy < 0 { " (reverse flow)" } else { "" }
  loading = amounts.loading_percent(peak.loading)
  rating = kva_text(peak.rating)
  when = local_text(peak.interval.start, settings.local)
  "{printf.replace_control_chars(title)}\nPeak of {power} kW{direction} at {when}, {loading}% of {rating}\n"
    + aligned(rows, words: [0, 1, 4])
}

fn overload_section(transformer: Str, overload: Overload, settings: Settings) -> Text {
  start = local_text(overload.span.start, settings.local)
  hours = amounts.hours(overload.span.seconds())
  score = amounts.score(overload.severity)
  title =
    "{transformer}: {overload.certainty} overload from {start} for {hours} hours, score {score}"
  peak_section(title, overload.peak, settings)
}

// The whole league and any plan, and then who shares the peak of each transformer's worst overload.
pub fn summary(league: League, plan: Plan?, settings: Settings) -> Text {
  rows = List.filled_by(
    league.standings.size,
    index => league_row(index + 1, league.standings[index], settings),
  )
  var sections: List<Text> = [heading(league, settings), league_table(rows)]
  if plan is some(made) {
    plan_rows = List.filled_by(
      league.standings.size,
      index => plan_row(index + 1, league.standings[index], made.remedies[index]),
    )
    sections.push(plan_table(made.cars, plan_rows))
    sections.push(plan_totals(made))
  }

  sections.push(energy_account(league))
  for standing in league.standings {
    worst = standing.overloads().min_by(overload => -comparable(overload.severity)) else continue
    sections.push(overload_section(standing.transformer, worst, settings))
  }

  sections.join("\n")
}

// One transformer's rows, its highest peak and all its overloads.
pub fn detail(league: League, plan: Plan?, index: Size, settings: Settings) -> Text {
  standing = league.standings[index]
  transformer = standing.transformer
  var sections: List<Text> = [
    heading(league, settings),
    league_table([league_row(index + 1, standing, settings)]),
  ]
  if plan is some(made) {
    sections.push(plan_table(made.cars, [plan_row(index + 1, standing, made.remedies[index])]))
  }

  if standing.findings is some(findings) {
    sections.push(peak_section("{transformer}: highest loading", findings.peak, settings))
  }

  for overload in standing.overloads() {
    sections.push(overload_section(transformer, overload, settings))
  }

  sections.join("\n")
}

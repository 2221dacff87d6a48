// The report that people read.
import printf
import unicode
import ./amounts
import ./calendar { local_text }
import ./findings { Overload, Peak, comparable }
import ./league { League }
import ./listing { LeagueRow, Listing, PlanRow }
import ./plan { Plan }
import ./ratings { kva_text }
import ./remedy { Remedy }
import ./settings { Settings }

// Lines up a table whose `words` columns are on the left, and whose others are numbers.
fn aligned(rows: [List<Text>], words: [Int]) -> Text {
  unicode.format_table(rows, List.filled_by(rows[0].size, column => {
    if words.has(column) { unicode.Align.left } else { :right }
  }))
}

// Each of `titles` is a line of the table's head, with commas between its cells.
fn titled(titles: [Str], take rows: List<List<Text>>, words: [Int]) -> Text {
  for index, line in titles { rows.insert(index, line.split(',').map(title => "{title}")) }
  aligned(rows, words)
}

fn heading(league: League) -> Text {
  settings = league.sources.settings
  start = local_text(league.period.start, settings.local)
  end = local_text(league.period.end, settings.local)
  sustain = amounts.hours(settings.sustain_seconds)
  max_gap = amounts.hours(settings.max_gap_seconds)
  """
    Transformer Loading League, {start} to {end} ({settings.local.name() else "UTC"})
    {settings.step / 60}-minute intervals, power factor {settings.power_factor}
    Overloads count from {sustain} hours. Gaps of up to {max_gap} hours are filled.

    """
}

fn cell<T: Shown>(amount: T?, unit: Str = "") -> Text {
  if amount is some(known) { "{known}{unit}" } else { "-" }
}

fn league_cells(row: LeagueRow) -> List<Text> {
  claim result[1] == row.transformer and result[2] == row.overload

  // The totals of a row with no rank are all zero, and the table is easier to scan without them.
  [
    cell(row.rank),
    row.transformer,
    row.overload,
    cell(row.rank.map(_ => row.score)),
    cell(row.rank.map(_ => row.overload_hours)),
    cell(row.rank.map(_ => row.suspected_hours)),
    cell(row.peak_loading_percent, "%"),
    cell(row.reverse_peak_kw),
    cell(row.reverse_hours),
    "{row.estimated_percent}%",
    "{row.missing_percent}%",
  ]
}

fn league_table(listing: Listing) -> Text {
  titles = [
    ",,,,Total,Suspected,Peak,Reverse,Reverse,Estimated,Missing",
    "Rank,Transformer,Overload,Score,hours,hours,loading,peak kW,hours,data,data",
  ]
  rows = listing.league_rows().map(league_cells)
  titled(titles, rows, words: [1, 2])
}

fn plan_cells(row: PlanRow) -> List<Text> {
  [
    cell(row.rank),
    row.transformer,
    row.overload,
    cell(row.room_now),
    row.advice,
    cell(row.room_after),
    cell(row.peak_loading_percent, "%"),
    row.measured_advice,
    "{row.estimated_percent}%",
    "{row.missing_percent}%",
  ]
}

fn plan_table(listing: Listing, plan: Plan) -> Text {
  cars = plan.cars
  count = cars.count.with_noun("more car", "more cars")
  kw = cars.charger.text().without_trailing_zeros()
  hours = cars.hours?.text() else "all day"
  titles = [
    ",,,Room,,Room,Peak,Measured,Estimated,Missing",
    "Rank,Transformer,Overload,now,Advice,after,loading,advice,data,data",
  ]
  rows = listing.plan_rows(plan).map(plan_cells)
  "Plan for {count} on each transformer, charging at {kw} kW, {hours}\n"
    + titled(titles, rows, words: [1, 2, 4, 7])
}

fn totals_row(title: Str, remedies: [Remedy]) -> List<Text> {
  [title, "{remedies.size}", "{remedies.count(remedy => remedy.rests_on_estimates())}"]
}

fn plan_totals(plan: Plan) -> Text {
  changes = plan.remedies.filter_map(remedy => remedy).filter(remedy => remedy.advice != :keep)
  sizes = changes.filter_map(remedy => if remedy.advice is :order(size) { size } else { none })
  var rows = Set.of(sizes).keys().sorted().map(size => {
    totals_row("Order {kva_text(size)}", changes.filter(remedy => remedy.advice == :order(size)))
  })

  rows.push(totals_row("Split", changes.filter(remedy => remedy.advice == :split)))
  rows.push(totals_row("In all", changes))
  titled(["To do,Transformers,Resting on estimates"], rows, words: [0])
}

fn energy_account(league: League) -> Text {
  aligned(
    [
      ["Net energy", "kWh"],
      ["In the readings", "{amounts.kwh(league.metered)}"],
      ["Plus filled gaps", "{amounts.kwh(league.filled)}"],
      ["Less unconnected", "{amounts.kwh(league.stray_energy())}"],
      ["On the transformers", "{amounts.kwh(league.supplied)}"],
    ],
    words: [0],
  )
}

fn peak_section(title: Str, peak: Peak, settings: Settings) -> Text {
  var rows: List<List<Text>> = [["", "Meter", "kW", "Share", "Data"]]
  for share in peak.shares {
    percent = cell(amounts.share_percent(share.energy, peak.energy), "%")
    rows.push([
      "",
      share.meter,
      "{amounts.kw(share.energy, settings.step)}",
      percent,
      share.label(),
    ])
  }

  power = amounts.kw(peak.energy, settings.step)
  direction = if peak.energy < 0 { " (reverse flow)" } else { "" }
  loading = amounts.loading_percent(peak.loading)
  rating = kva_text(peak.rating)
  when = local_text(peak.interval.start, settings.local)
  "{printf.replace_control_chars(title)}\nPeak of {power} kW{direction} at {when}, {loading}% of {rating}\n"
    + aligned(rows, words: [0, 1, 4])
}

fn overload_section(transformer: Str, overload: Overload, settings: Settings) -> Text {
  start = local_text(overload.span.start, settings.local)
  hours = amounts.hours(overload.span.seconds())
  score = amounts.score(overload.severity)
  title =
    "{transformer}: {overload.certainty} overload from {start} for {hours} hours, score {score}"
  peak_section(title, overload.peak, settings)
}

// The heading, the league's table and any plan's.
fn opening_sections(listing: Listing, plan: Plan?) -> List<Text> {
  var sections: List<Text> = [heading(listing.league), league_table(listing)]
  if plan is some(made) { sections.push(plan_table(listing, made)) }

  sections
}

// The tables and their totals, and then who shares the peak of each transformer's worst overload.
pub fn summary(listing: Listing, plan: Plan?) -> Text {
  settings = listing.league.sources.settings
  var sections = opening_sections(listing, plan)
  if plan is some(made) { sections.push(plan_totals(made)) }
  sections.push(energy_account(listing.league))
  for standing in listing.standings() {
    worst = standing.overloads().min_by(overload => -comparable(overload.severity)) else continue
    sections.push(overload_section(standing.transformer, worst, settings))
  }

  sections.join("\n")
}

// The tables, and then each listed transformer's highest peak and all its overloads.
pub fn detail(listing: Listing, plan: Plan?) -> Text {
  settings = listing.league.sources.settings
  var sections = opening_sections(listing, plan)
  for standing in listing.standings() {
    transformer = standing.transformer
    if standing.findings is some(findings) {
      sections.push(peak_section("{transformer}: highest loading", findings.peak, settings))
    }

    for overload in standing.overloads() {
      sections.push(overload_section(transformer, overload, settings))
    }
  }

  sections.join("\n")
}

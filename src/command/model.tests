// Compares the whole program with a slow model, which follows each home five minutes at a time and
// shares no code with it.
import csv
import server/scenarios { run_command }
import ./neighborhood {
  Delivery, House, Neighborhood, Planning, Seasons, Thousandths, Tick, day_count, energy_per_kwh,
  is_weekend, tick_count, ticks_per_day,
}
import ./rig { with_inputs, write_inputs }

fn numbers(first: Int, end: Int) -> List<Int> { List.filled_by(end - first, k => first + k) }

// What the house measured at the gap's clock time on the four nearest similar days.
fn similar_days(area: Neighborhood, house: House, first: Int, end: Int) -> List<List<Int>> {
  today = area.place.day(first)
  days = numbers(0, day_count)
    .filter(day => day != today and is_weekend(day) == is_weekend(today))
    .sorted_by(day => ((day - today).abs(), day))
  var samples = List<List<Int>>()
  for day in days {
    sample = numbers(first, end).filter_map(at => {
      clock = area.place.clock(at) + (day - today) * ticks_per_day
      tick = try try house.recorded.get(try area.place.ticks_showing(clock).first())
      if tick.is_measured { tick.energy } else { none }
    })

    if sample.size == end - first { samples.push(sample) }
  }

  copy samples.first_items(4)
}

// The house's ticks with its short gaps filled. An estimate is even over its part of an interval.
fn filled(area: Neighborhood, house: House) -> List<Tick?> {
  var ticks = copy house.recorded
  known = numbers(0, tick_count).filter(at => house.recorded[at] is not none)
  for k in 1..known.size {
    first = known[k - 1] + 1
    if not 0 < known[k] - first <= area.max_gap_ticks { continue }
    samples = similar_days(area, house, first, known[k])
    if samples.is_empty() { continue }
    for _, piece in numbers(first, known[k]).group_by(at => at / area.interval_ticks) {
      mean = samples.sum(sample => piece.sum(at => sample[at - first])) / samples.size
      for n, at in piece {
        energy = (mean * (n + 1)).floor_div(piece.size) - (mean * n).floor_div(piece.size)
        ticks[at] = Tick { energy, is_measured: false }
      }
    }
  }

  ticks
}

// A sum over some of the ticks of some of the houses. The last three count ticks.
data Tally {
  net: Int = 0,
  measured: Int = 0,
  connected: Int = 0,
  estimated: Int = 0,
  missing: Int = 0,
}

fn Tally.add(edit self, tick: Tick?) {
  @connected += 1
  some(known) = tick else {
    @missing += 1
    return
  }

  @net += known.energy
  if known.is_measured { @measured += known.energy } else { @estimated += 1 }
}

fn Tally.has_data(self) -> Bool { @missing < @connected }

fn Tally.label(self) -> Str {
  if not @has_data() { return "missing" }
  if @missing > 0 { return "incomplete" }
  if @estimated > 0 { "estimated" } else { "measured" }
}

// `ticks` has each house's, with the gaps filled. The readings run from `first` to `end`.
data Model { area: Neighborhood, ticks: List<List<Tick?>>, first: Int, end: Int }

fn Model.of(take area: Neighborhood) -> Model {
  known = numbers(0, tick_count).filter(at => area.houses.any(it => it.recorded[at] is not none))
  ticks = area.houses.map(house => filled(area, house))
  Model { area, ticks, first: known[0], end: known[known.size - 1] + 1 }
}

fn Model.tally(self, transformer: Int, houses: [Int], first: Int, end: Int) -> Tally {
  var tally = Tally {}
  for house in houses {
    for at in max(first, @first)..min(end, @end) {
      if @area.houses[house].supply[at] == transformer { tally.add(@ticks[house][at]) }
    }
  }

  tally
}

fn Model.houses(self) -> List<Int> { numbers(0, @ticks.size) }

// `limit` is the energy that the rating allows.
data Interval { first: Int, end: Int, load: Tally, kva: Thousandths, limit: Int }

fn Model.intervals(self, transformer: Int) -> List<Interval> {
  size = @area.interval_ticks
  seasons = @area.transformers[transformer]
  houses = @houses()
  List.filled_by(tick_count / size, index => {
    first = index * size
    kva = if @area.place.day(first) < seasons.turn { seasons.first_kva } else { seasons.second_kva }
    load = @tally(transformer, houses, first, first + size)
    limit = kva.units * @area.power_factor.units * size * 5
    Interval { first, end: first + size, load, kva, limit }
  })
}

fn Interval.one_watt(self) -> Int { (@end - @first) * 5 * 1000 }

fn Interval.is_above(self, energy: Int) -> Bool { energy > @limit + @one_watt() }

fn Interval.is_as_measured(self) -> Bool {
  @is_above(@load.measured.abs()) and @load.measured.abs() > @load.net.abs()
}

// What counts of a tally that's in this interval.
fn Interval.counted(self, tally: Tally) -> Int {
  if @is_as_measured() { tally.measured } else { tally.net }
}

fn Interval.judged(self) -> Int { @counted(@load) }

fn Interval.confirms(self) -> Bool {
  [1, -1].any(sign => @is_above(@load.measured * sign) and @is_above(@load.net * sign))
}

fn Interval.millionths(self) -> Int { (@judged().abs() * 1_000_000).ceil_div(@limit) }

fn highest(intervals: [Interval]) -> Interval? {
  var peak = try intervals.first_where(it => it.load.has_data())
  for it in intervals {
    if i128(it.judged().abs()) * peak.limit > i128(peak.judged().abs()) * it.limit { peak = it }
  }

  peak
}

fn minutes_of(run: [Interval]) -> Int { run.sum(it => (it.end - it.first) * 5) }

// Every rating divides this many volt-amperes.
const common_rating = 360_000

// `severity` is exact. It's the energy by which `common_rating` would be exceeded, at the same
// loading.
data Overload { intervals: List<Interval>, label: Text, severity: Int }

fn Model.overloads(self, intervals: [Interval]) -> List<Overload> {
  var overloads = List<Overload>()
  for run in intervals.split_where(it => not it.is_above(it.judged().abs())) {
    if minutes_of(run) < @area.sustain_minutes { continue }
    is_confirmed = run
      .split_where(it => not it.confirms())
      .any(part => minutes_of(part) >= @area.sustain_minutes)
    overloads.push(Overload {
      intervals: copy run,
      label: if is_confirmed { "confirmed" } else { "suspected" },
      severity: run.sum(it => (it.judged().abs() - it.limit) * (common_rating / it.kva.units)),
    })
  }

  overloads
}

type Tenths = Decimal(1)
type Hundredths = Decimal(2)

fn nearest<D: Decimal>(a: Int, b: Int) -> D { D.from_ratio(a, b, :half_up) else panic("it fits") }
fn tenths_up(a: Int, b: Int) -> Tenths { Tenths.units((a * 10).ceil_div(b)) }
fn hours(minutes: Int) -> Hundredths { nearest<Hundredths>(minutes, 60) }
fn kwh(energy: Int) -> Thousandths { nearest<Thousandths>(energy, energy_per_kwh) }

fn Model.score(self, severity: Int) -> Tenths {
  tenths_up(severity * 100, common_rating * @area.power_factor.units * 60)
}

fn Model.kw(self, energy: Int) -> Hundredths {
  nearest<Hundredths>(energy * 12, energy_per_kwh * @area.interval_ticks)
}

fn Model.peak_cells(self, peak: Interval) -> Text {
  loading = tenths_up(peak.judged().abs() * 100, peak.limit)
  "{@area.place.exact_text(peak.first)},{@kw(peak.judged())},{peak.kva},{loading}"
}

fn Model.peak_rows(self, transformer: Int, overload: Overload) -> List<Text> {
  run = overload.intervals
  start = @area.place.exact_text(run[0].first)
  end = @area.place.exact_text(run[run.size - 1].end)
  peak = highest(run) else panic("an overload has data")
  common = "T{transformer},{overload.label},{start},{end},{@score(overload.severity)}"
  @houses()
    .map(house => (house, @tally(transformer, [house], peak.first, peak.end)))
    .filter(((_, own)) => own.connected > 0)
    .sorted_by(((_, own)) => -peak.counted(own) * peak.judged().sign())
    .map(((house, own)) => {
      percent = nearest<Tenths>(peak.counted(own) * 100, peak.judged())
      is_left_out = peak.is_as_measured() and own.estimated > 0
      label = if is_left_out { "estimate left out" } else { own.label() }
      "{common},{@peak_cells(peak)},M{house},{@kw(peak.counted(own))},{percent},{label}"
    })
}

// `league_row` lacks its rank.
data Entry { severity: Int, loading: Int, league_row: Text, peak_rows: List<Text> }

fn Model.entry(self, transformer: Int) -> Entry? {
  meters = @houses().count(house => @tally(transformer, [house], 0, tick_count).connected > 0)
  if meters == 0 { return none }
  whole = @tally(transformer, @houses(), 0, tick_count)
  intervals = @intervals(transformer)
  overloads = @overloads(intervals)
  suspected = overloads.filter(it => it.label == "suspected")
  severity = overloads.sum(it => it.severity)
  peak = highest(intervals)
  label = if overloads.size > suspected.size {
    "confirmed"
  } else if suspected.size > 0 {
    "suspected"
  } else if peak is none {
    "no data"
  } else {
    "none"
  }

  var row = "T{transformer},{label},{@score(severity)},{overloads.size}"
  row.add(",{hours(overloads.sum(it => minutes_of(it.intervals)))}")
  row.add(",{hours(suspected.sum(it => minutes_of(it.intervals)))}")
  if peak is some(top) {
    reversed = intervals.filter(it => -it.load.net > it.one_watt())
    sent = reversed.map(it => -it.load.net)
    row.add(",{@peak_cells(top)},{@kw(sent.max() else 0)}")
    row.add(",{hours(minutes_of(reversed))},{kwh(sent.sum())}")
  } else {
    row.add(",,,,,,,")
  }

  with_data = whole.connected - whole.missing
  estimated: Tenths = if with_data == 0 { 0 } else { tenths_up(whole.estimated * 100, with_data) }
  row.add(",{meters},{estimated}")
  row.add(",{tenths_up(whole.missing * 100, whole.connected)}")
  Entry {
    severity,
    loading: peak?.millionths() else -1,
    league_row: row,
    peak_rows: overloads.flat_map(overload => @peak_rows(transformer, overload)),
  }
}

// What the program should print. The warnings are sorted.
data Expected { league: List<Text>, peaks: List<Text>, warnings: List<Text>, account: List<Text> }

fn Model.expected(self) -> Expected {
  entries = numbers(0, @area.transformers.size)
    .filter_map(transformer => @entry(transformer))
    .sorted_by(entry => (-entry.severity, -entry.loading))
  var warnings = List<Text>(), metered = 0, filled_in = 0, stray = 0, supplied = 0
  for number, house in @area.houses {
    var unconnected = Tally {}
    for at, tick in @ticks[number] {
      energy = tick?.energy else continue
      is_recorded = house.recorded[at] is not none
      is_connected = house.supply[at] is not none
      if is_recorded { metered += energy }
      if is_connected { supplied += energy }
      if is_connected and not is_recorded { filled_in += energy }
      if is_recorded and not is_connected { unconnected.add(tick) }
    }

    stray += unconnected.net
    if unconnected.has_data() {
      amount = kwh(unconnected.net)
      warnings.push("league: warning: meter {house.meter} has {amount} kWh with no transformer")
    }
  }

  Expected {
    league: List.filled_by(entries.size, index => {
      rank = if entries[index].peak_rows.is_empty() { "" } else { "{index + 1}" }
      "{rank},{entries[index].league_row}"
    }),
    peaks: entries.flat_map(entry => entry.peak_rows),
    warnings,
    account: [metered, filled_in, stray, supplied].map(energy => "{kwh(energy)}"),
  }
}

fn rows_of(sheet: Str) -> List<Text> { csv.rows(sheet, ',')[1..].map(row => row.join(",")) }

fn account_in(report: Str) -> List<Text> {
  table = report.cut_text("Net energy").1 else panic("the report has an account")
  table.lines()[1..5].map(line => "{line.words().last() else ""}")
}

test "both sheets, the warnings and the energy account match the model" (seed: u32) with scenarios {
  area = Neighborhood.random(seed)
  expected = Model.of(area).expected()
  with_inputs(area.inputs(), () => {
    report = run_command(area.arguments())
    expect report.stderr.lines().sorted().map(line => "{line}") == expected.warnings
    expect account_in(report.stdout) == expected.account
    expect rows_of(run_command("{area.arguments()} --csv league").stdout) == expected.league
    expect rows_of(run_command("{area.arguments()} --csv peaks").stdout) == expected.peaks
  })
}

test "faulty readings with their corrections match the model of the true ones" (seed: u32)
    with scenarios {
  area = Neighborhood.random(seed)
  planning = Planning.random(seed)
  delivery = Delivery.random(area, seed)
  expected = Model.of(area).expected()
  warnings = expected.warnings + delivery.warnings.map(warning => "league: warning: {warning}")
  command = "{area.arguments()} --corrections x.csv"
  with_inputs(planning.inputs(area), () => {
    true_plan = run_command("{area.arguments()} {planning.arguments()} --csv plan").stdout
    write_inputs(delivery.inputs(planning.inputs(area)))
    report = run_command(command)
    expect report.stderr.lines().sorted().map(line => "{line}") == warnings.sorted()
    expect account_in(report.stdout) == expected.account
    expect rows_of(run_command("{command} --csv league").stdout) == expected.league
    expect rows_of(run_command("{command} --csv peaks").stdout) == expected.peaks
    expect run_command("{command} {planning.arguments()} --csv plan").stdout == true_plan
  })
}

// Returns the report's table, with each row's cells joined by commas.
fn table_in(report: Str) -> List<Text> {
  report.split_text("\n\n")[1].lines()[2..].map(line => line.words().list().join(","))
}

fn as_in_table(league_row: Str) -> Text {
  cells = league_row.split(',').map(cell => if cell.is_empty() { "-" } else { "{cell}" })
  overloads = if cells[0] == "-" { "-,-,-" } else { "{cells[3]},{cells[5]},{cells[6]}" }
  peak = if cells[10] == "-" { "-,-,-" } else { "{cells[10]}%,{cells[11]},{cells[12]}" }
  "{cells[0]},{cells[1]},{cells[2].replace(" ", ",")},{overloads},{peak},{cells[15]}%,{cells[16]}%"
}

// Returns each overload that's printed, with its lines joined and its spaces collapsed.
fn overloads_in(report: Str) -> List<Text> {
  report.split_text("\n\n")
    .filter(section => section.contains(" overload from "))
    .map(section => section.words().list().join(" "))
}

fn Model.section(self, transformer: Int, overload: Overload) -> Text {
  rows = @peak_rows(transformer, overload).map(row => row.split(',').map(cell => "{cell}"))
  cells = rows[0]
  start = cells[2][..16].replace("T", " ")
  when = cells[5][..16].replace("T", " ")
  direction = if cells[6].starts_with("-") { " (reverse flow)" } else { "" }
  "{cells[0]}: {cells[1]} overload from {start} for {hours(minutes_of(overload.intervals))} hours,"
    + " score {cells[4]} Peak of {cells[6]} kW{direction} at {when},"
    + " {cells[8]}% of {cells[7].without_trailing_zeros()} kVA Meter kW Share Data "
    + rows.map(row => "{row[9]} {row[10]} {row[11]}% {row[12]}").join(" ")
}

test "the report and each transformer's detail match the model" (seed: u32) with scenarios {
  area = Neighborhood.random(seed)
  model = Model.of(area)
  table = model.expected().league.map(row => as_in_table(row))
  with_inputs(area.inputs(), () => {
    var worst = List<Text>()
    for row in table {
      number = row.cut('T').1?.first_bytes(1).to_int() else panic("a row names its transformer")
      overloads = model.overloads(model.intervals(number))
      detail = run_command("{area.arguments()} -t T{number}").stdout
      expect table_in(detail) == [row]
      expect overloads_in(detail) == overloads.map(it => model.section(number, it))
      if overloads.min_by(it => -it.severity) is some(top) {
        worst.push(model.section(number, top))
      }
    }

    report = run_command(area.arguments()).stdout
    expect table_in(report) == table
    expect overloads_in(report) == worst
  })
}

test "the made-up neighborhoods reach the cases that the model is for" {
  outputs = numbers(0, 40).map(seed => Model.of(Neighborhood.random(u32(seed))).expected())
  league = outputs.flat_map(output => output.league)
  peaks = outputs.flat_map(output => output.peaks)
  for label in ["confirmed", "suspected", "none", "no data"] {
    expect league.any(row => row.contains(",{label},"))
  }

  for label in ["measured", "estimated", "estimate left out", "incomplete", "missing"] {
    expect peaks.any(row => row.ends_with(",{label}"))
  }

  // There are overloads on both sides of each change of the clocks.
  for hour in ["03-08T01", "03-08T03", "11-01T01:00:00-05:00", "11-01T01:00:00-06:00"] {
    expect peaks.any(row => row.contains(hour))
  }

  expect outputs.any(output => not output.warnings.is_empty())
}

// The intervals that overlap the period, on other ratings.
fn Model.rerated(self, intervals: [Interval], seasons: Seasons) -> List<Interval> {
  intervals.filter(it => it.first < @end and @first < it.end).map(it => {
    kva = if @area.place.day(it.first) < seasons.turn {
      seasons.first_kva
    } else {
      seasons.second_kva
    }

    Interval { ..it, kva, limit: kva.units * @area.power_factor.units * @area.interval_ticks * 5 }
  })
}

fn Model.with_cars(self, intervals: [Interval], planning: Planning, cars: Int) -> List<Interval> {
  intervals.map(it => {
    if not planning.is_charging(@area.place, it.first) { return it }
    energy = cars * planning.charger.units * it.one_watt()
    load = Tally { ..it.load, net: it.load.net + energy, measured: it.load.measured + energy }
    Interval { ..it, load }
  })
}

// This is -1 for no room.
fn Model.room(self, intervals: [Interval], planning: Planning) -> Int {
  var room = -1
  while room < 99 and @overloads(@with_cars(intervals, planning, room + 1)).is_empty() { room += 1 }
  room
}

// Returns the advice, and the intervals on its ratings.
fn Model.advice(self, present: [Interval], planning: Planning) -> (Text, List<Interval>) {
  if @room(present, planning) >= planning.cars { return ("keep", copy present) }
  for (name, seasons) in planning.sizes {
    intervals = @rerated(present, seasons)
    if @room(intervals, planning) >= planning.cars { return ("{name} kVA", intervals) }
  }

  ("split", [])
}

fn Model.plan_cells(self, transformer: Int, planning: Planning) -> Text {
  present = @rerated(@intervals(transformer), @area.transformers[transformer])
  if not present.any(it => it.load.has_data()) { return ",no data,,,no data" }
  measured = present.map(it => Interval { ..it, load: Tally { ..it.load, net: it.load.measured } })
  room_now = @room(present, planning)
  (advice, advised) = @advice(present, planning)
  var cells = "{if room_now < 0 { "" } else { "{room_now}" }},{advice},"
  loadings = (advised + @with_cars(advised, planning, planning.cars)).map(
    it => tenths_up(it.judged().abs() * 100, it.limit)
  )
  cells.add(if loadings.max() is some(peak) { "{@room(advised, planning)},{peak}" } else { "," })
  "{cells},{@advice(measured, planning).0}"
}

// Returns none if the plan should be refused.
fn Model.plan(self, planning: Planning) -> List<Text>? {
  can_overload = @rerated(@intervals(0), @area.transformers[0])
    .split_where(it => not planning.is_charging(@area.place, it.first))
    .any(run => minutes_of(run) >= @area.sustain_minutes)
  if not can_overload { return none }
  @expected().league.map(row => {
    cells = row.split(',').map(cell => "{cell}")
    number = cells[1][1..].to_int() else panic("a row names its transformer")
    "{cells[..3].join(",")},{@plan_cells(number, planning)},{cells[15..].join(",")}"
  })
}

fn as_in_plan_table(plan_row: Str) -> Text {
  var cells = plan_row.split(',').map(cell => if cell.is_empty() { "-" } else { "{cell}" })
  for column in [6, 8, 9] {
    if cells[column] != "-" { cells[column].add("%") }
  }

  cells.join(" ")
}

fn totals_of(plan: [Text], planning: Planning) -> List<Text> {
  advices = plan.map(row => row.split(',').map(cell => "{cell}")).map(it => (it[4], it[7]))
  var lines = List<Text>(), in_all = 0, resting_in_all = 0
  for wanted in planning.sizes.map(size => "{size.0} kVA") + ["split"] {
    count = advices.count(it => it.0 == wanted)
    resting = advices.count(it => it.0 == wanted and it.1 != wanted)
    if wanted == "split" {
      lines.push("Split {count} {resting}")
    } else if count > 0 {
      lines.push("Order {wanted} {count} {resting}")
    }

    in_all += count
    resting_in_all += resting
  }

  lines + ["In all {in_all} {resting_in_all}"]
}

test "the plan's sheet, table and totals match the model" (seed: u32) with scenarios {
  area = Neighborhood.random(seed)
  planning = Planning.random(seed)
  expected = Model.of(area).plan(planning)
  command = "{area.arguments()} {planning.arguments()}"
  with_inputs(planning.inputs(area), () => {
    sheet = run_command("{command} --csv plan")
    some(plan) = expected else {
      expect sheet.exit_code == 2 and sheet.stderr.contains("--charging")
      return
    }

    expect rows_of(sheet.stdout) == plan
    sections = run_command(command).stdout
      .split_text("\n\n")
      .map(section => section.lines().map(line => line.words().list().join(" ")))
    expect sections[2][3..] == plan.map(row => as_in_plan_table(row))
    expect sections[3][1..] == totals_of(plan, planning)
  })
}

test "the made-up plans reach the cases that the model is for" {
  plans = numbers(0, 40)
    .map(seed => Model.of(Neighborhood.random(u32(seed))).plan(Planning.random(u32(seed))))
  expect plans.any(plan => plan is none)
  rows = plans.flat_map(plan => plan else []).map(row => row.split(',').map(cell => "{cell}"))
  for advice in ["keep", "7.5 kVA", "10 kVA", "15 kVA", "100 kVA", "split", "no data"] {
    expect rows.any(cells => cells[4] == advice)
  }

  expect rows.any(cells => cells[4] != cells[7])
}

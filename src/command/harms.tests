// Tries the spec's promises on the whole program, with no model that could share its mistakes.
import csv
import random
import time
import server/scenarios { run_command, write_file }
import ./neighborhood { Neighborhood, Planning, Seasons, Thousandths, tick_count }
import ./rig { Inputs, readings_header, usual, with_inputs, write_inputs }

type Tenths = Decimal(1)

data Overload {
  transformer: Text,
  overload: Text,
  start: Text,
  end: Text,
  score: Tenths,
  loading_percent: Tenths,
}

Overload is csv.Csv

fn overloads(arguments: Str) -> List<Overload> {
  csv.decode<Overload>(run_command("{arguments} --csv peaks").stdout, ',')
}

fn moment(text: Str) -> Moment {
  time.parse(text) else panic("the sheet's times have offsets")
}

fn Overload.meets(self, other: Overload) -> Bool {
  @transformer == other.transformer
    and moment(@start) < moment(other.end)
    and moment(other.start) < moment(@end)
}

fn Overload.covers(self, other: Overload) -> Bool {
  @transformer == other.transformer
    and moment(@start) <= moment(other.start)
    and moment(other.end) <= moment(@end)
}

// Deletes the estimates from the file of readings, and fills no gaps.
fn arguments_without_estimates(area: Neighborhood) -> Text {
  // A reading of 65 minutes counts as estimated too.
  measured =
    area.readings.filter(row => not row.ends_with("estimated") and not row.contains(",65,"))
  write_file("m.csv", "{readings_header}\n{measured.join("\n")}")
  Neighborhood { ..area, max_gap_ticks: 0 }.arguments()
}

fn overloads_without_estimates(area: Neighborhood) -> List<Overload> {
  overloads(arguments_without_estimates(area))
}

test "a confirmed overload is still there when every estimate is deleted" (seed: u32)
    with scenarios {
  area = Neighborhood.random(seed)
  with_inputs(area.inputs(), () => {
    with_estimates = overloads(area.arguments())
    without = overloads_without_estimates(area)
    expect without.all(it => it.overload == "confirmed")
    for found in with_estimates {
      expect found.overload == "suspected" or without.any(it => it.meets(found))
    }
  })
}

test "no estimate makes a measured overload shorter or milder" (seed: u32) with scenarios {
  area = Neighborhood.random(seed)
  with_inputs(area.inputs(), () => {
    with_estimates = overloads(area.arguments())
    for measured in overloads_without_estimates(area) {
      expect with_estimates.any(it => {
        it.covers(measured)
          and it.score >= measured.score
          and it.loading_percent >= measured.loading_percent
      })
    }
  })
}

test "no estimated correction makes a measured overload shorter or milder" (seed: u32)
    with scenarios {
  area = Neighborhood.random(seed)
  zeros = area.readings.map(row => "{row.split(',').list()[..3].join(",")},0,,estimated")
  with_inputs(Inputs { ..area.inputs(), corrections: zeros.join("\n") }, () => {
    corrected = overloads("{area.arguments()} --corrections x.csv")
    for measured in overloads_without_estimates(area) {
      expect corrected.any(it => it.covers(measured) and it.score >= measured.score)
    }
  })
}

data Trust { transformer: Text, estimated_percent: Tenths }

Trust is csv.Csv

test "a longer period doesn't change how much is estimated" (seed: u32) with scenarios {
  area = Neighborhood.random(seed)
  var rng = random.new(seed)
  start = moment("1970-01-02T00:00:00Z") + 1h * rng.below(129 * 365 * 24)
  command = "{area.arguments()} --csv league"
  inputs = area.inputs()
  with_inputs(inputs, () => {
    before = csv.decode<Trust>(run_command(command).stdout, ',')
    write_inputs(Inputs { ..inputs, readings: "{inputs.readings}\nelsewhere,{start},60,1,," })
    after = csv.decode<Trust>(run_command(command).stdout, ',')
    expect before.all(row => after.has(row))
  })
}

// A moment at which a zone's clocks moved by part of an hour, and the minutes by which they did.
const odd_changes = [
  ("Australia/Lord_Howe", "2026-04-04T15:00:00Z", 30),
  ("Australia/Lord_Howe", "2026-10-03T15:30:00Z", 30),
  ("America/Caracas", "2016-05-01T07:00:00Z", 30),
  ("Asia/Pyongyang", "2015-08-14T15:00:00Z", 30),
  ("Asia/Pyongyang", "2018-05-04T15:00:00Z", 30),
  ("Asia/Singapore", "1981-12-31T16:00:00Z", 30),
  ("Asia/Kathmandu", "1985-12-31T18:30:00Z", 15),
  ("Pacific/Kiritimati", "1979-10-01T10:40:00Z", 40),
]

test "a transformer's overloads don't depend on a meter that was never on it" (seed: u32)
    with scenarios {
  var rng = random.new(seed)
  (zone, change, moved) = odd_changes[rng.below(odd_changes.size)]
  interval = [5, 15, 20, 30, 60, 60][rng.below(6)]
  start = moment(change) + 15m * [-8, -2, 0, 0, 1, 200][rng.below(6)]
  own = "a,{start},{15 * (1 + rng.below(4))},30,,"
  inputs = Inputs { connections: "a,T1,,\nb,T2,,", ratings: "T1,01-01,10\nT2,01-01,10" }
  command = "{usual} -z {zone} --interval {interval}m --sustain 15m -t T1 --csv peaks"
  with_inputs(inputs, () => {
    var answers = List<List<Overload>>()
    for hours in [0, -1, -3, -30, -100, 3, 100] {
      write_inputs(Inputs { ..inputs, readings: "{own}\nb,{start + 1h * hours},15,0,," })
      result = run_command(command)
      if moved % interval != 0 and result.stderr.starts_with("league: --interval:") { continue }
      expect result.exit_code == 0
      answers.push(csv.decode<Overload>(result.stdout, ','))
    }

    expect answers.all(found => found.size == 1 and found == answers[0])
  })
}

test "no watt-hour is lost from readings that fit no interval" (seed: u32) with scenarios {
  var rng = random.new(seed), total_wh = 0
  var readings = "", connections = ""
  start = moment("2026-04-04T12:00:00Z")
  for meter in 0..3 {
    var at = start + 1s * rng.below(3600)
    for _ in 0..10 {
      minutes = 1 + rng.below(97)
      imported = rng.below(9999)
      exported = rng.below(9999)
      readings.add("M{meter},{at},{minutes},{imported}e-3,{exported}e-3,\n")
      total_wh += imported - exported
      at += 1m * minutes + 1s * rng.below(2)
    }

    moves = start + 1s * rng.below(30_000)
    connections.add("M{meter},T0,,{moves}\nM{meter},T1,{moves},\n")
  }

  ratings = "T0,01-01,7\nT1,01-01,7"
  minutes = [1, 2, 3, 4, 5, 6, 10, 12, 15, 20, 30, 60][rng.below(12)]
  with_inputs(Inputs { readings, connections, ratings }, () => {
    // On this night, Lord Howe Island's clocks go back by half an hour, and Sydney's by an hour.
    command = "{usual} --max-gap 0s --interval {minutes}m"
    var report = run_command("{command} -z Australia/Lord_Howe")
    if 30 % minutes != 0 {
      expect report.exit_code == 2 and report.stderr.starts_with("league: --interval:")
      report = run_command("{command} -z Australia/Sydney")
    }

    supplied = report.stdout.lines().first_where(line => line.starts_with("On the transformers"))
    expect supplied?.words().last() == Thousandths.units(total_wh).text()
  })
}

data Ranked { score: Tenths, peak_loading_percent: Tenths }

Ranked is csv.Csv

test "overloads that come to the same get the same score, however they're spread" (seed: u32)
    with scenarios {
  var rng = random.new(seed)
  power_factor = Thousandths.units(100 + rng.below(901))
  tenths = 1 + rng.below(5000)

  // An hour only counts if it's over by more than a watt-hour.
  least_excess = 1001
  var readings = "", connections = "", ratings = ""
  for number in 0..4 {
    kva = max(1 + rng.below(200), least_excess.ceil_div(tenths * power_factor.units))
    connections.add("M{number},T{number},,\n")
    ratings.add("T{number},01-01,{kva}\n")

    // A tenth of a point is a thousandth of the rating for an hour. These are in milliwatt-hours.
    per_tenth = kva * power_factor.units
    var left = tenths * per_tenth, at = moment("2026-07-14T00:00:00Z")
    while left > 0 {
      drawn = least_excess + rng.below(left - least_excess + 1)
      excess = if left - drawn < least_excess { left } else { drawn }
      readings.add("M{number},{at},60,{per_tenth * 1000 + excess}e-6,,\n")
      left -= excess
      at += 1h * (1 + rng.below(2))
    }
  }

  minutes = [1, 5, 15, 20, 60][rng.below(5)]
  options = "--power-factor {power_factor} --interval {minutes}m --sustain 1h --max-gap 0s"
  with_inputs(Inputs { readings, connections, ratings }, () => {
    league = csv.decode<Ranked>(run_command("{usual} --csv league {options}").stdout, ',')
    expect league.map(row => row.score) == List.filled(4, Tenths.units(tenths))
    expect league.map(row => row.peak_loading_percent).reversed().is_sorted()
  })
}

type Hundredths = Decimal(2)

data Flagged { overload_hours: Hundredths, reverse_hours: Hundredths }

Flagged is csv.Csv

test "rounding neither invents nor hides an overload or a reverse flow" (seed: u32) with scenarios {
  var rng = random.new(seed)
  kva = 1 + rng.below(200)
  power_factor = Thousandths.units(100 + rng.below(901))
  rated_watts = kva * power_factor.units
  interval = [1, 2, 3, 5, 15][rng.below(5)]
  minutes = interval * 3 * (1 + rng.below(20))
  whole_time = Hundredths.units(minutes * 100 / 60)
  inputs = Inputs { connections: "M0,T,,\nM1,T,,\nM2,T,,\nM3,T,,", ratings: "T,01-01,{kva}" }
  options = "--power-factor {power_factor} --interval {interval}m --sustain 1m"
  with_inputs(inputs, () => {
    for watts in [0, -2, rated_watts, rated_watts + 2, -rated_watts, -rated_watts - 2] {
      // The homes share a steady load unevenly. These are in milliwatt-hours.
      var parts = List.filled_by(3, _ => rng.below(9_000_000) - 3_000_000)
      parts.push(watts * 1000 * minutes / 60 - parts.sum())
      var readings = ""
      for number, part in parts {
        readings.add("M{number},2026-07-14,{minutes},{max(part, 0)}e-6,{max(-part, 0)}e-6,\n")
      }

      write_inputs(Inputs { ..inputs, readings })
      league = csv.decode<Flagged>(run_command("{usual} --csv league {options}").stdout, ',')
      expect league == [
        Flagged {
          overload_hours: if watts.abs() > rated_watts { whole_time } else { 0 },
          reverse_hours: if watts < 0 { whole_time } else { 0 },
        },
      ]
    }
  })
}

data Advised { transformer: Text, room_now: Int?, advice: Text, measured_advice: Text }

Advised is csv.Csv

// This is empty if the cars charge too briefly. The model checks which plans that refuses.
fn advised(arguments: Str, planning: Planning) -> List<Advised> {
  result = run_command("{arguments} {planning.arguments()} --csv plan")
  if result.exit_code == 2 and result.stderr.contains("--charging: the period") { return [] }
  expect result.exit_code == 0
  csv.decode<Advised>(result.stdout, ',')
}

// A meter with no transformer stretches the period over all the days, whatever else is deleted.
fn with_fixed_period(take area: Neighborhood) -> Neighborhood {
  for tick in [0, tick_count - 1] {
    area.readings.push("elsewhere,{area.place.exact_text(tick)},5,0,0,actual")
  }

  area
}

// Asks the league, with the cars as a meter of their own.
fn is_overloaded_with(
  cars: Int,
  transformer: Str,
  seasons: Seasons,
  area: Neighborhood,
  planning: Planning,
) -> Bool {
  minutes = area.interval_ticks * 5
  var inputs = area.inputs()
  for tick in 0..tick_count by area.interval_ticks {
    watts = if planning.is_charging(area.place, tick) { cars * planning.charger.units } else { 0 }
    kwh = "{watts * 1000 * minutes / 60}e-6"
    inputs.readings.add("\ncars,{area.place.exact_text(tick)},{minutes},{kwh},,")
  }

  inputs.connections.add("\ncars,{transformer},,")
  inputs.ratings = ["T0", "T1", "T2"].map(name => seasons.rows(name, area.place)).join("")
  write_inputs(inputs)
  peaks = run_command("{area.arguments()} -t {transformer} --csv peaks")
  expect peaks.exit_code == 0
  peaks.stdout.lines().size > 1
}

test "the league bears out the advice, when the cars are really there" (seed: u32) with scenarios {
  area = with_fixed_period(Neighborhood.random(seed))
  planning = Planning.random(seed)
  with_inputs(planning.inputs(area), () => {
    rows = advised(area.arguments(), planning).filter(row => row.advice != "no data")
    var rng = random.new(seed)
    row = rng.choice(rows) else return
    number = row.transformer[1..].to_int() else panic("a row names its transformer")
    var choices: List<(Text, Seasons)> = [("keep", area.transformers[number])]
    for (name, seasons) in planning.sizes { choices.push(("{name} kVA", seasons)) }
    for (advice, seasons) in choices {
      is_ever_overloaded = List
        .filled_by(planning.cars + 1, cars => cars)
        .any(cars => is_overloaded_with(cars, row.transformer, seasons, area, planning))
      expect is_ever_overloaded == (advice != row.advice)
      if advice == row.advice { return }
    }

    expect row.advice == "split"
  })
}

test "no estimate adds room, or makes the advised size smaller" (seed: u32) with scenarios {
  area = with_fixed_period(Neighborhood.random(seed))
  planning = Planning.random(seed)
  ladder: List<Text> = ["keep", "7.5 kVA", "10 kVA", "15 kVA", "100 kVA", "split"]
  with_inputs(planning.inputs(area), () => {
    with_estimates = advised(area.arguments(), planning)
    for measured in advised(arguments_without_estimates(area), planning) {
      if measured.advice == "no data" { continue }
      row = with_estimates.first_where(it => it.transformer == measured.transformer)
        else panic("it's in both plans")
      expect (row.room_now else -1) <= (measured.room_now else -1)
      expect ladder[ladder.find(measured.advice) else panic("it's advice")..].has(row.advice)
      expect row.measured_advice == measured.advice
    }
  })
}

test "added cars change neither the league, the peaks nor the account" (seed: u32) with scenarios {
  area = Neighborhood.random(seed)
  planning = Planning.random(seed)
  with_inputs(planning.inputs(area), () => {
    first = advised(area.arguments(), planning).first() else return
    for output in ["", "-t {first.transformer}", "--csv league", "--csv peaks"] {
      planned = run_command("{area.arguments()} {planning.arguments()} {output}")
      others = planned.stdout.split_text("\n\n")
        .filter(section => not section.starts_with("Plan for") and not section.starts_with("To do"))
      plain = run_command("{area.arguments()} {output}")
      expect others.join("\n\n").trim() == plain.stdout.trim() and planned.stderr == plain.stderr
    }
  })
}

// Compares the whole program with a slow model, which follows each home five minutes at a time and
// shares no code with it.
import csv
import random
import server/scenarios { run_command }
import ./main

// Thursday to Wednesday. The readings cover 18:00 to 20:00, and the rating falls on June 1.
const dates = ["05-28", "05-29", "05-30", "05-31", "06-01", "06-02", "06-03"]
const ticks_per_day = 24
const ticks_per_interval = 3
const max_gap_ticks = 6
const sustain_intervals = 2

fn is_weekend(day: Int) -> Bool { day == 2 or day == 3 }

fn kva_on(day: Int) -> Int {
  if day < 4 { 10 } else { 8 }
}

fn time_text(day: Int, tick: Int) -> Text {
  "2026-{dates[day]} {18 + tick / 12}:{(tick % 12 * 5).zero_pad(2)}"
}

// Energy is in watt-hours, and is a multiple of 12 so that a mean of up to four days is exact.
data Tick { wh: Int, is_measured: Bool }

// `days[day][tick]` is none in a gap. The home leaves T0 for T1 at the interval `moves`.
data House { days: List<List<Tick?>>, moves: (Int, Int) }

fn random_day(edit rng: random.Rng, meter: Int, day: Int, edit rows: List<Text>) -> List<Tick?> {
  var ticks = List<Tick?>()
  while ticks.size < ticks_per_day {
    length = min([1, 2, 3, 6, 12][rng.below(5)], ticks_per_day - ticks.size)
    if rng.below(6) == 0 {
      ticks.grow_by(length, none)
      continue
    }

    imported = rng.below(6) * 120
    exported = if rng.below(5) == 0 { rng.below(15) * 120 } else { 0 }
    is_measured = rng.below(10) > 0
    energy = "{imported * length}e-3,{exported * length}e-3"
    quality = if is_measured { "actual" } else { "estimated" }
    rows.push("M{meter},{time_text(day, ticks.size)},{length * 5},{energy},{quality}")
    ticks.grow_by(length, Tick { wh: imported - exported, is_measured })
  }

  ticks
}

fn House.tick(self, day: Int, tick: Int) -> Tick? {
  today = @days[day]
  if today[tick] is not none { return today[tick] }
  first = 1 + try today[..tick].find_last_where(other => other is not none)
  end = tick + try today[tick..].find_where(other => other is not none)
  if end - first > max_gap_ticks { return none }

  similar = List
    .filled_by(dates.size, other => other)
    .filter(other => is_weekend(other) == is_weekend(day))
    .filter(other => @days[other][first..end].all(known => known?.is_measured == true))
    .sorted_by(other => ((other - day).abs(), other))
  nearest = similar.first_items(4)
  if nearest.is_empty() { return none }
  total = nearest.sum(other => @days[other][tick]?.wh else panic("it was measured"))
  Tick { wh: total / nearest.size, is_measured: false }
}

// Powers are in watts.
data Interval { net: Int, measured: Int, rating: Int }

fn intervals_of(houses: [House], transformer: Int, day: Int) -> List<Interval> {
  List.filled_by(ticks_per_day / ticks_per_interval, index => {
    var interval = Interval { net: 0, measured: 0, rating: kva_on(day) * 1000 }
    for house in houses {
      if ((day, index) >= house.moves) != (transformer == 1) { continue }
      for offset in 0..ticks_per_interval {
        tick = house.tick(day, index * ticks_per_interval + offset) else continue
        interval.net += tick.wh * 4
        if tick.is_measured { interval.measured += tick.wh * 4 }
      }
    }

    interval
  })
}

type Tenths = Decimal(1)
type Hundredths = Decimal(2)
type Thousandths = Decimal(3)

data Result {
  transformer: Text,
  overload: Text = "none",
  score: Tenths = 0,
  overload_hours: Hundredths = 0,
  suspected_hours: Hundredths = 0,
  peak_loading_percent: Tenths = 0,
  reverse_kwh: Thousandths = 0,
}

Result is csv.Csv

fn is_confirmed(run: [Interval]) -> Bool {
  run
    .split_where(it => it.measured * it.net.sign() <= it.rating)
    .any(part => part.size >= sustain_intervals)
}

// Returns the result, and its exact score in ten-thousandths.
fn modeled(houses: [House], transformer: Int) -> (Result, Int) {
  var outcome = Result { transformer: "T{transformer}" }, score = 0
  for day in 0..dates.size {
    intervals = intervals_of(houses, transformer, day)
    for interval in intervals {
      loading = Tenths.units((interval.net.abs() * 1000).ceil_div(interval.rating))
      outcome.peak_loading_percent = max(outcome.peak_loading_percent, loading)
      outcome.reverse_kwh += Thousandths.units(max(-interval.net, 0) / 4)
    }

    for run in intervals.split_where(it => it.net.abs() <= it.rating) {
      if run.size < sustain_intervals { continue }
      score += run.sum(it => (it.net.abs() - it.rating) * 250_000 / it.rating)
      outcome.overload_hours += Hundredths.units(run.size * 25)
      if is_confirmed(run) {
        outcome.overload = "confirmed"
      } else {
        outcome.suspected_hours += Hundredths.units(run.size * 25)
        if outcome.overload == "none" { outcome.overload = "suspected" }
      }
    }
  }

  outcome.score = Tenths.units(score.ceil_div(1000))
  (outcome, score)
}

test "the league matches the model" (seed: u32) with scenarios {
  var rng = random.new(seed), rows = List<Text>(), houses = List<House>()
  var connections = "meter,transformer,from,until\n"
  for meter in 0..2 + rng.below(4) {
    days = List.filled_by(dates.size, day => random_day(edit rng, meter, day, edit rows))
    moves = (1 + rng.below(5), rng.below(8))
    moved_at = time_text(moves.0, moves.1 * ticks_per_interval)
    connections.add("M{meter},T0,,{moved_at}\nM{meter},T1,{moved_at},\n")
    houses.push(House { days, moves })
  }

  rng.shuffle(edit rows)
  readings = "meter,start,minutes,import_kwh,export_kwh,quality\n{rows.join("\n")}"
  ratings = "transformer,season_start,kva\nT0,06-01,8\nT0,10-01,10\nT1,06-01,8\nT1,10-01,10"
  expected = [modeled(houses, 0), modeled(houses, 1)]
    .sorted_by(((outcome, score)) => (-score, -outcome.peak_loading_percent))
    .map(((outcome, _)) => outcome)

  inputs = [("m", readings.bytes), ("c", connections.bytes), ("r", ratings.bytes)]
  scenarios.run(main.main, autostart: false, files: inputs, () => {
    output = run_command("m -c c -r r --sustain 30m --max-gap 30m --csv league -z Asia/Kathmandu")
    expect output.stderr == ""
    expect csv.decode<Result>(output.stdout, ',') == expected
  })
}

// Runs the real main on periods in which the clocks move oddly, or that have a stray reading.
import random
import zone { format }
import server/scenarios { run_command }
import ./rig { Inputs, corrected, overloaded, planned, refusal, usual, with_inputs }

// Meter a is on T1, and b is on T2.
fn neighbors(readings: Str) -> Inputs {
  Inputs { readings, connections: "a,T1,,\nb,T2,,", ratings: "T1,01-01,10\nT2,01-01,10" }
}

fn off_the_clock(start: Str) -> Text {
  "--interval: the clocks move by part of an interval, so one would start at {start}"
}

test "another transformer's estimate doesn't move the intervals off a measured overload"
    with scenarios {
  with_inputs(neighbors("{overloaded}\nb,2026-04-01T12:00,60,0,,estimated"), () => {
    command = "{usual} -z Australia/Lord_Howe --csv league"
    expect run_command("{command} --interval 1h {each("", "--sizes s.csv")}")
      == refusal(off_the_clock("2026-04-05T01:30:00+10:30"))
    expect run_command("{command} --interval 30m").stdout.lines()[1]
      == "1,T1,confirmed,40.0,1,2.00,0.00,2026-07-14T18:00:00+10:30,12.00,10.000,120.0,0.00,0.00,0.000,1,0.0,100.0"
  })
}

test "an interval is refused if any would start off the clock, and not just the last"
    with scenarios {
  (zone, rows, start) = each(
    ("Asia/Singapore", "{overloaded}\nb,1970-01-01T12:00,60,0,,", "1982-01-01T00:30:00+08:00"),
    // The clocks have moved back again by the end.
    (
      "Australia/Lord_Howe",
      "b,2026-01-01,60,0,,\nb,2026-12-01,60,0,,",
      "2026-04-05T01:30:00+10:30",
    ),
    // They moved between midnight and the first reading.
    ("Australia/Lord_Howe", "b,2026-04-05T18:00,60,0,,", "2026-04-05T17:30:00+10:30"),
    // A day starts within the last interval. Without b, the overload's would start with that day.
    (
      "Asia/Pyongyang",
      "a,2018-05-05T00:00,30,12,,\nb,2018-05-04T22:00,60,0,,",
      "2018-05-05T00:30:00+09:00",
    ),
  )
  with_inputs(neighbors(rows), () => {
    result = run_command("{usual} -z {zone} --interval 1h")
    expect result.exit_code == 2 and result.stdout == ""
    expect result.stderr.ends_with("league: {off_the_clock(start)}\n")
  })
}

test "the clocks may move by part of an interval once the last one has started" with scenarios {
  (zone, rows) = each(
    ("Australia/Lord_Howe", "a,2026-04-05T01:00+11:00,60,1,,"),
    ("America/Caracas", "a,2016-05-01T02:00,60,1,,"),
    ("Asia/Pyongyang", "a,2018-05-04T23:00,30,1,,"),
  )
  with_inputs(neighbors(rows), () => {
    expect run_command("{usual} -z {zone} --interval 1h").exit_code == 0
  })
}

fn silence(before: Str, after: Str) -> Text {
  "no meter has a reading for more than 1,000 days, between meter {before} and meter {after}"
}

const misdated = "b,1970-01-01T00:00,60,1,,"
const since_1970 = silence("b at 1970-01-01T00:00:00+00:00", "a at 2026-07-14T18:00:00+00:00")

test "a misdated reading stops the plan, and is named" with scenarios {
  with_inputs(neighbors("{overloaded}\n{misdated}"), () => {
    expect run_command("{planned} --csv {each("plan", "league")}")
      == refusal("--sizes: {since_1970}")
  })
}

test "without a plan, a misdated reading gets a warning and still counts" with scenarios {
  with_inputs(neighbors("{overloaded}\n{misdated}"), () => {
    result = run_command("{usual} --csv league")
    expect result.exit_code == 0 and result.stderr == "league: warning: {since_1970}\n"
    expect result.stdout.lines()[1..] == [
      "1,T1,confirmed,40.0,1,2.00,0.00,2026-07-14T18:00:00+00:00,12.00,10.000,120.0,0.00,0.00,0.000,1,0.0,100.0",
      ",T2,none,0.0,0,0.00,0.00,1970-01-01T00:00:00+00:00,1.00,10.000,10.0,0.00,0.00,0.000,1,0.0,100.0",
    ]
  })
}

test "a misdated correction stops the plan too" with scenarios {
  with_inputs(Inputs { ..neighbors(overloaded), corrections: misdated }, () => {
    expect run_command("{corrected} --sizes s.csv") == refusal("--sizes: {since_1970}")
  })
}

test "a misdated reading is named even if --interval is refused for it" with scenarios {
  quiet = silence("b at 1970-01-01T00:00:00+07:30", "a at 2026-07-14T18:00:00+08:00")
  moved = off_the_clock("1982-01-01T00:30:00+08:00")
  with_inputs(neighbors("{overloaded}\n{misdated}"), () => {
    command = "{usual} -z Asia/Singapore --interval 1h"
    expect run_command(command) == refusal("warning: {quiet}\nleague: {moved}")
    expect run_command("{command} --sizes s.csv") == refusal("--sizes: {quiet}; {moved}")
  })
}

// Rows that are spread over many years, and the silences that were left between them.
data Timeline { readings: List<Text> = [], corrections: List<Text> = [], silences: List<Text> = [] }

fn Timeline.random(seed: u32) -> Timeline {
  var rng = random.new(seed), timeline = Timeline {}
  var end = Moment.from_seconds(rng.below(100_000)), before: Text? = none
  limit = 24h * 1000
  for number in 0..=rng.below(6) {
    pause = [0s, 1h, limit - 1s, limit, limit + 1s, 24h * rng.below(3000)][rng.below(6)]
    start = end + pause
    minutes = [3, 60, 366 * 24 * 60][rng.below(3)]
    end = start + 1m * minutes
    meter = ["a", "b", "unconnected"][rng.below(3)]
    row = "{meter},{start},{minutes},0,,{["actual", "estimated"][rng.below(2)]}"
    if rng.below(3) == 0 { timeline.corrections.push(row) } else { timeline.readings.push(row) }

    // A correction that's left out doesn't change the next pause.
    if rng.below(2) == 0 {
      timeline.readings.push("z{number},{start},1,0,,")
      timeline.corrections.push("z{number},{start},90,0,,")
    }

    // Nor does a reading that starts later but ends sooner, or a blank one.
    if rng.below(2) == 0 { timeline.readings.push("inner,{start + 1m},1,0,,") }
    if rng.below(2) == 0 { timeline.readings.push("blank,{end + limit / 2},60,,,") }

    after = "{meter} at {format("%FT%T%:z", start)}"
    if pause > limit and before is some(edge) { timeline.silences.push(silence(edge, after)) }
    before = after
  }

  rng.shuffle(edit timeline.readings)
  timeline
}

test "each silence is named and stops the plan, and no shorter pause does" (seed: u32)
    with scenarios {
  timeline = Timeline.random(seed)
  command = "{corrected} --interval 1h --sustain 1h --csv league"
  inputs = Inputs {
    readings: timeline.readings.join("\n"),
    corrections: timeline.corrections.join("\n"),

    // Short connections keep the league quick.
    connections: "a,T1,,1970-01-09\nb,T1,,1970-01-09",
  }

  with_inputs(inputs, () => {
    league = run_command(command)
    expect league.exit_code == 0
    expect league.stderr.lines().filter(line => line.contains("1,000 days")).join("\n")
      == timeline.silences.map(message => "league: warning: {message}").join("\n")

    plan = run_command("{command} --sizes s.csv")
    if timeline.silences.is_empty() {
      expect plan == league
    } else {
      reasons = timeline.silences.map(message => "--sizes: {message}")
      expect plan.exit_code == 2 and plan.stdout == ""
      expect plan.stderr.ends_with("league: {reasons.join("; ")}\n")
    }
  })
}

test "of several meters on the edge of a silence, the first by name is given" with scenarios {
  (one, other) = each(("a", "b"), ("b", "a"))
  rows = ["1970", "2026"].map(year => "{one},{year}-01-01,60,1,,\n{other},{year}-01-01,60,1,,")
  quiet = silence("a at 1970-01-01T00:00:00+00:00", "a at 2026-01-01T00:00:00+00:00")
  with_inputs(neighbors(rows.join("\n")), () => {
    expect run_command(planned) == refusal("--sizes: {quiet}")
  })
}

test "a refusal names every silence, however many there are" with scenarios {
  rows = List.filled_by(44, number => "a,{1970 + 3 * number}-01-01,60,1,,")
  with_inputs(neighbors(rows.join("\n")), () => {
    result = run_command(planned)
    expect result.exit_code == 2 and result.stderr.count("1,000 days") == 43
    expect result.stderr.ends_with("meter a at 2099-01-01T00:00:00+00:00\n")
  })
}

// Tries the plan's options and output on the real main.
import server/scenarios { CommandResult, run_command, write_file }
import ./rig { Inputs, planned, refusal, usual, with_inputs }

const four_sizes = "100,01-01,100\n25,01-01,25\n37.50,01-01,37.5\n15,01-01,15"

const lightly_loaded = Inputs {
  readings: "a,2026-07-14T18:00,60,5,,\na,2026-07-14T19:00,60,5,,",
  ratings: "T1,01-01,25",
  sizes: four_sizes,
}

test "sizes follow the rules of other ratings, and are compared as numbers" with scenarios {
  (sizes, message) = each(
    ("", "s.csv: there are no sizes"),
    ("0.999,01-01,25", "s.csv:2: size: must be from 1 to 100,000"),
    ("100000.001,01-01,25", "s.csv:2: size: must be from 1 to 100,000"),
    ("25,01-01,0", "s.csv:2: kva: must be from 1 to 100,000"),
    ("25,02-30,25", "s.csv:2: season_start: must be a month and a day, such as 06-01"),
    ("37.5,01-01,37.5\n37.50,01-01,40", "s.csv:3: 37.5 kVA already has a season from 01-01"),
    ("37.5,01-01,25\n37.50,01-01,30", "s.csv:3: 37.5 kVA already has a season from 01-01"),
  )
  with_inputs(Inputs { sizes }, () => { expect run_command(planned) == refusal(message) })
}

test "a file of sizes that's empty or missing is refused" with scenarios {
  with_inputs(lightly_loaded, () => {
    expect run_command(planned).exit_code == 0
    write_file("s.csv", "")
    expect run_command(planned) == refusal("s.csv: there's no header")
    expect run_command("{usual} --sizes x") == refusal("\"x\": no such file or folder")
  })
}

fn expect_refusal(arguments: Str, naming: Str) {
  result = run_command(arguments)
  expect result.exit_code == 2 and result.stdout == ""
  expect result.stderr.lines()[0].contains(naming)
}

test "the plan's options are refused without sizes, even at their defaults" with scenarios {
  option = each("--cars 0", "--charger 7.2", "--charging 18:00-20:00", "--csv plan")
  with_inputs(lightly_loaded, () => {
    expect_refusal("{usual} {option}", naming: "{option.cut(' ').0}")
    expect run_command("{planned} {option}").exit_code == 0
  })
}

test "the plan's options have limits" with scenarios {
  with_inputs(lightly_loaded, () => {
    for option in ["--cars 99", "--charger 1", "--charger 1000", "--charger 7.125"] {
      expect run_command("{planned} {option}").exit_code == 0
    }

    for count in ["-1", "100", "1.5"] { expect_refusal("{planned} --cars {count}", "--cars") }
    for kw in ["0.999", "1000.001", "7.2001", "fast"] {
      expect_refusal("{planned} --charger {kw}", "--charger")
    }

    for hours in ["18:00-18:00", "18:00", "18:00-25:00"] {
      expect_refusal("{planned} --charging {hours}", "--charging")
    }
  })
}

test "a plan is refused if no car could cause an overload" with scenarios {
  with_inputs(lightly_loaded, () => {
    expect_refusal("{planned} --charging 18:15-07:00", "--charging")
    expect_refusal("{planned} --sustain 121m", "--charging")
    expect_refusal("{planned} --sustain 121m --csv league", "--charging")
  })
}

const plan_header = "rank,transformer,overload,room_now,advice,room_after,peak_loading_percent,"
  + "measured_advice,estimated_percent,missing_percent"

fn expect_plan(inputs: Inputs, options: Str, rows: [Str]) {
  with_inputs(inputs, () => {
    expect run_command("{planned} {options} --csv plan")
      == CommandResult { stdout: "{plan_header}\n{rows.join("\n")}\n" }
  })
}

test "the advice is to keep, to order the smallest size that's enough, or to split" with scenarios {
  inputs = Inputs {
    readings: """
      a,2026-07-14T18:00,60,10,,
      a,2026-07-14T19:00,60,4,,
      a,2026-07-14T20:00,60,20,,
      b,2026-07-14T18:00,60,6,,
      b,2026-07-14T19:00,60,14,,
      b,2026-07-14T20:00,60,10,,
      c,2026-07-14T18:00,60,3,,
      c,2026-07-14T19:00,60,3,,
      c,2026-07-14T20:00,60,3,,
      d,2026-07-14T18:00,60,120,,
      d,2026-07-14T19:00,60,120,,
      d,2026-07-14T20:00,60,120,,
      f,2026-07-14T18:00,60,30,,
      f,2026-07-14T19:00,60,30,,
      f,2026-07-14T20:00,60,5,,
      """,
    connections: "a,T1,,\nb,T1,,\nc,T2,,\nd,T3,,\ne,T4,,\nf,T5,,",
    ratings: "T1,01-01,10\nT2,01-01,25\nT3,01-01,50\nT4,01-01,10\nT5,01-01,10",
    sizes: four_sizes,
  }

  expect_plan(inputs, "", [
    "1,T3,confirmed,,split,,,split,0.0,0.0",
    "2,T5,confirmed,,37.5 kVA,1,80.0,37.5 kVA,0.0,0.0",
    "3,T1,confirmed,,25 kVA,0,120.0,25 kVA,0.0,0.0",
    ",T2,none,3,keep,3,12.0,keep,0.0,0.0",
    ",T4,no data,,no data,,,no data,0.0,100.0",
  ])
}

test "cars may take a load to one watt over the rating, and no further" with scenarios {
  inputs = Inputs {
    readings: """
      a,2026-07-14T18:00,60,10.001,,
      a,2026-07-14T19:00,60,10.001,,
      b,2026-07-14T18:00,60,10.002,,
      b,2026-07-14T19:00,60,10.002,,
      """,
    connections: "a,T1,,\nb,T2,,",
    ratings: "T1,01-01,25\nT2,01-01,25",
    sizes: four_sizes,
  }

  expect_plan(inputs, "--cars 2 --charger 7.5", [
    ",T2,none,1,37.5 kVA,3,66.7,37.5 kVA,0.0,0.0",
    ",T1,none,2,keep,2,100.1,keep,0.0,0.0",
  ])
}

test "cars charge by the local clock, and may complete an overload that the homes began"
    with scenarios {
  inputs = Inputs {
    readings: """
      a,2026-07-15T01:00Z,60,20,,
      a,2026-07-15T02:00Z,60,20,,
      a,2026-07-15T03:00Z,60,5,,
      a,2026-07-15T04:00Z,60,2,,
      a,2026-07-15T05:00Z,60,2,,
      a,2026-07-15T06:00Z,60,2,,
      b,2026-07-15T01:00Z,60,4,,
      b,2026-07-15T02:00Z,60,4,,
      b,2026-07-15T03:00Z,60,26,,
      b,2026-07-15T04:00Z,60,20,,
      b,2026-07-15T05:00Z,60,2,,
      b,2026-07-15T06:00Z,60,2,,
      """,
    connections: "a,T1,,\nb,T2,,",
    ratings: "T1,01-01,25\nT2,01-01,25",
    sizes: four_sizes,
  }

  expect_plan(inputs, "-z America/Chicago --cars 2 --charging 23:00-07:00", [
    ",T2,none,0,37.5 kVA,4,91.8,37.5 kVA,0.0,0.0",
    ",T1,none,3,keep,3,80.0,keep,0.0,0.0",
  ])
}

test "an estimate may raise the advice, and never adds room" with scenarios {
  inputs = Inputs {
    readings: """
      a,2026-07-14T12:00,60,8,,
      a,2026-07-14T13:00,60,8,,
      b,2026-07-14T12:00,60,12,,estimated
      b,2026-07-14T13:00,60,12,,estimated
      c,2026-07-14T12:00,60,9,,
      c,2026-07-14T13:00,60,9,,
      sun,2026-07-14T12:00,60,0,8,estimated
      sun,2026-07-14T13:00,60,0,8,estimated
      d,2026-07-14T12:00,60,11,,
      d,2026-07-14T13:00,60,11,,
      e,2026-07-14T12:00,60,19,,estimated
      e,2026-07-14T13:00,60,19,,estimated
      """,
    connections: "a,T1,,\nb,T1,,\nc,T2,,\nsun,T2,,\nd,T3,,\ne,T3,,",
    ratings: "T1,01-01,10\nT2,01-01,15\nT3,01-01,10",
    sizes: four_sizes,
  }

  expect_plan(inputs, "", [
    "1,T3,confirmed,,37.5 kVA,1,80.0,15 kVA,50.0,0.0",
    "2,T1,suspected,,25 kVA,0,80.0,keep,50.0,0.0",
    ",T2,none,0,keep,0,6.7,keep,50.0,0.0",
  ])
}

test "a size has its own seasons, and the power factor applies to it" with scenarios {
  inputs = Inputs {
    readings: """
      a,2026-10-31T22:00,60,20,,
      a,2026-10-31T23:00,60,20,,
      a,2026-11-01T00:00,60,28,,
      a,2026-11-01T01:00,60,28,,
      b,2026-10-31T22:00,60,23,,
      b,2026-10-31T23:00,60,23,,
      b,2026-11-01T00:00,60,10,,
      b,2026-11-01T01:00,60,10,,
      """,
    connections: "a,T1,,\nb,T2,,",
    ratings: "T1,01-01,15\nT2,01-01,15",
    sizes: "37.5,11-01,48\n25,05-01,25\n37.5,05-01,37.5\n25,11-01,32",
  }

  expect_plan(inputs, "--power-factor 0.9", [
    "1,T1,confirmed,,25 kVA,0,97.3,25 kVA,0.0,0.0",
    "2,T2,confirmed,,37.5 kVA,1,68.2,37.5 kVA,0.0,0.0",
  ])
}

test "cars that soak up an export don't excuse an overload without them" with scenarios {
  inputs = Inputs {
    readings: """
      sun,2026-07-14T11:00,60,0,18,
      sun,2026-07-14T12:00,60,0,18,
      sun,2026-07-14T13:00,60,0,18,
      """,
    connections: "sun,T1,,",
    ratings: "T1,01-01,10",
    sizes: four_sizes,
  }

  expect_plan(inputs, "--cars 2", ["1,T1,confirmed,,25 kVA,5,72.0,25 kVA,0.0,0.0"])
}

test "room stops at 99, and -t narrows the plan" with scenarios {
  inputs = Inputs {
    readings: """
      a,2026-07-14T18:00,60,12,,
      a,2026-07-14T19:00,60,12,,
      b,2026-07-14T18:00,60,50,,
      b,2026-07-14T19:00,60,50,,
      """,
    connections: "a,T1,,\nb,T2,,",
    ratings: "T1,01-01,10\nT2,01-01,500",
    sizes: four_sizes,
  }

  expect_plan(inputs, "--cars 40 --charger 1 -t T2", [",T2,none,99,keep,99,18.0,keep,0.0,0.0"])
}

test "the charging that's inside the period has to last long enough" with scenarios {
  inputs = Inputs {
    readings: """
      a,2026-07-14T20:00,60,5,,
      a,2026-07-14T21:00,60,5,,
      a,2026-07-14T22:00,60,5,,
      a,2026-07-14T23:00,60,5,,
      """,
    connections: "a,T1,,",
    ratings: "T1,01-01,25",
    sizes: four_sizes,
  }

  with_inputs(
    inputs,
    () => expect_refusal("{planned} --charging 23:00-07:00 --csv plan", "--charging"),
  )
}

// Each transformer has two steady hours, measured and estimated, but T6 has no data.
fn every_kind_of_advice() -> Inputs {
  var inputs = Inputs {
    readings: "",
    connections: "silent,T6,,\n",
    ratings: "T6,01-01,10\n",
    sizes: four_sizes,
  }

  for number, (measured, estimated) in [(90, 20), (95, 0), (15, 0), (1, 15), (40, 0), (2, 0)] {
    inputs.connections.add("a{number},T{number},,\nb{number},T{number},,\n")
    inputs.ratings.add("T{number},01-01,10\n")
    for start in ["2026-07-14T18:00", "2026-07-14T19:00"] {
      inputs.readings.add("a{number},{start},60,{measured},,\n")
      inputs.readings.add("b{number},{start},60,{estimated},,estimated\n")
    }
  }

  inputs
}

test "the report has the plan after the league, and totals what there is to do" with scenarios {
  with_inputs(every_kind_of_advice(), () => {
    (league, rest) = run_command(usual).stdout.cut_text("Net energy")
    plan = """
      Plan for 1 more car on each transformer, charging at 7.2 kW, all day
                                    Room            Room     Peak  Measured  Estimated  Missing
      Rank  Transformer  Overload    now  Advice   after  loading  advice         data     data
         1  T0           confirmed     -  split        -        -  100 kVA       50.0%     0.0%
         2  T1           confirmed     -  split        -        -  split         50.0%     0.0%
         3  T4           confirmed     -  100 kVA      8    47.2%  100 kVA       50.0%     0.0%
         4  T3           suspected     -  25 kVA       1    92.8%  keep          50.0%     0.0%
         5  T2           confirmed     -  25 kVA       1    88.8%  25 kVA        50.0%     0.0%
         -  T5           none          1  keep         1    92.0%  keep          50.0%     0.0%
         -  T6           no data       -  no data      -        -  no data        0.0%   100.0%

      To do          Transformers  Resting on estimates
      Order 25 kVA              2                     1
      Order 100 kVA             1                     0
      Split                     2                     1
      In all                    5                     2
      """
    expect run_command("{planned} --cars 1").stdout == "{league}{plan}\n\nNet energy{rest else ""}"
  })
}

test "a transformer that isn't overloaded may still need a split, and has no rank" with scenarios {
  inputs = Inputs {
    readings: """
      a,2026-07-14T18:00,60,12,,estimated
      a,2026-07-14T19:00,60,12,,estimated
      b,2026-07-14T18:00,60,48,,
      b,2026-07-14T19:00,60,48,,
      c,2026-07-14T18:00,60,2,,
      c,2026-07-14T19:00,60,2,,
      """,
    connections: "a,T1,,\nb,T2,,\nc,T3,,\nd,T4,,",
    ratings: "T1,01-01,10\nT2,01-01,50\nT3,01-01,10\nT4,01-01,10",
    sizes: "15,01-01,15\n25,01-01,25\n50,01-01,50",
  }

  with_inputs(inputs, () => {
    expect run_command("{planned} --cars 1 --charger 5 --charging 17:00-23:00") == CommandResult {
      stdout: """
        Transformer Loading League, 2026-07-14 18:00 to 2026-07-14 20:00 (UTC)
        15-minute intervals, power factor 1.000
        Overloads count from 2.00 hours. Gaps of up to 4.00 hours are filled.

                                             Total  Suspected     Peak  Reverse  Reverse  Estimated  Missing
        Rank  Transformer  Overload   Score  hours      hours  loading  peak kW    hours       data     data
           1  T1           suspected   40.0   2.00       2.00   120.0%     0.00     0.00     100.0%     0.0%
           -  T2           none           -      -          -    96.0%     0.00     0.00       0.0%     0.0%
           -  T3           none           -      -          -    20.0%     0.00     0.00       0.0%     0.0%
           -  T4           no data        -      -          -        -        -        -       0.0%   100.0%

        Plan for 1 more car on each transformer, charging at 5 kW, 17:00-23:00
                                      Room            Room     Peak  Measured  Estimated  Missing
        Rank  Transformer  Overload    now  Advice   after  loading  advice         data     data
           1  T1           suspected     -  25 kVA       2    68.0%  keep         100.0%     0.0%
           -  T2           none          0  split        -        -  split          0.0%     0.0%
           -  T3           none          1  keep         1    70.0%  keep           0.0%     0.0%
           -  T4           no data       -  no data      -        -  no data        0.0%   100.0%

        To do         Transformers  Resting on estimates
        Order 25 kVA             1                     1
        Split                    1                     0
        In all                   2                     1

        Net energy               kWh
        In the readings      124.000
        Plus filled gaps       0.000
        Less unconnected       0.000
        On the transformers  124.000

        T1: suspected overload from 2026-07-14 18:00 for 2.00 hours, score 40.0
        Peak of 12.00 kW at 2026-07-14 18:00, 120.0% of 10 kVA
          Meter     kW   Share  Data
          a      12.00  100.0%  estimated

        """,
    }
  })
}

test "one transformer's detail has its own row of the plan, and no totals" with scenarios {
  with_inputs(every_kind_of_advice(), () => {
    (league, rest) = run_command("{usual} -t T3").stdout.cut_text("T3: highest")
    plan = """
      Plan for 2 more cars on each transformer, charging at 10 kW, 17:30-07:00
                                    Room             Room     Peak  Measured  Estimated  Missing
      Rank  Transformer  Overload    now  Advice    after  loading  advice         data     data
         4  T3           suspected     -  37.5 kVA      2    96.0%  25 kVA        50.0%     0.0%
      """
    expect run_command("{planned} -t T3 --cars 2 --charger 10 --charging 17:30-07:00").stdout
      == "{league}{plan}\n\nT3: highest{rest else ""}"
  })
}

test "the report says so when there's nothing to do" with scenarios {
  with_inputs(lightly_loaded, () => {
    expect run_command(planned).stdout.contains("""
      To do   Transformers  Resting on estimates
      Split              0                     0
      In all             0                     0
      """)
  })
}

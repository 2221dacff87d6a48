// Runs the real main on a small neighborhood, for its league, report, sheets and warnings.
import csv
import server/scenarios { CommandResult, run_command, start_command, write_file }
import ./rig { Inputs, readings_header, refusal, usual, with_inputs }

// T1 is confirmed, T2 is suspected, T3 exports and T4 has no data.
const street = Inputs {
  readings: """
    A,2026-07-14 18:00,60,8,0,actual
    A,2026-07-14 19:00,60,8,0,actual
    B,2026-07-14 18:00,30,2,0,actual
    B,2026-07-14 18:30,30,2,0,actual
    B,2026-07-14 19:00,60,7.5,0.5,actual
    C,2026-07-14 18:00,60,11,0,actual
    C,2026-07-14 19:00,60,11,0,estimated
    D,2026-07-14 18:00,60,0.5,3,actual
    """,
  connections: """
    A,T1,2020-01-01,
    B,T2,,2026-07-14
    B,T1,2026-07-14,
    C,T2,,
    D,T3,,
    E,T4,,
    """,
  ratings: """
    T1,05-01,10
    T1,11-01,15
    T2,01-01,10
    T3,01-01,10
    T4,01-01,10
    """,
}

test "the league table, and who shares the worst overloads" with scenarios {
  with_inputs(street, () => {
    expect run_command("{usual} -z America/Chicago") == CommandResult {
      stdout: """
        Transformer Loading League, 2026-07-14 18:00 to 2026-07-14 20:00 (America/Chicago)
        15-minute intervals, power factor 1.000
        Overloads count from 2.00 hours. Gaps of up to 4.00 hours are filled.

                                             Total  Suspected     Peak  Reverse  Reverse  Estimated  Missing
        Rank  Transformer  Overload   Score  hours      hours  loading  peak kW    hours       data     data
           1  T1           confirmed   70.0   2.00       0.00   150.0%     0.00     0.00       0.0%     0.0%
           2  T2           suspected   20.0   2.00       2.00   110.0%     0.00     0.00      50.0%     0.0%
           -  T3           none           -      -          -    25.0%     2.50     1.00       0.0%    50.0%
           -  T4           no data        -      -          -        -        -        -       0.0%   100.0%

        Net energy              kWh
        In the readings      46.500
        Plus filled gaps      0.000
        Less unconnected      0.000
        On the transformers  46.500

        T1: confirmed overload from 2026-07-14 18:00 for 2.00 hours, score 70.0
        Peak of 15.00 kW at 2026-07-14 19:00, 150.0% of 10 kVA
          Meter    kW  Share  Data
          A      8.00  53.3%  measured
          B      7.00  46.7%  measured

        T2: suspected overload from 2026-07-14 18:00 for 2.00 hours, score 20.0
        Peak of 11.00 kW at 2026-07-14 18:00, 110.0% of 10 kVA
          Meter     kW   Share  Data
          C      11.00  100.0%  measured

        """,
    }
  })
}

test "one transformer in detail" with scenarios {
  connections = """
    A,T3,,2026-07-14 18:30
    B,T1,,
    C,T1,2026-07-14 19:00,
    D,T3,,
    E,T3,,
    A,T1,2026-07-14 18:30,2026-07-14 18:45
    """
  with_inputs(Inputs { ..street, connections }, () => {
    expect run_command("{usual} -t T1 --sustain 15m").stdout.ends_with("""
         1  T1           confirmed   85.0   1.25       1.00   180.0%     0.00     0.00      30.8%     0.0%

      T1: highest loading
      Peak of 18.00 kW at 2026-07-14 19:00, 180.0% of 10 kVA
        Meter     kW  Share  Data
        C      11.00  61.1%  estimated
        B       7.00  38.9%  measured

      T1: confirmed overload from 2026-07-14 18:30 for 0.25 hours, score 5.0
      Peak of 12.00 kW at 2026-07-14 18:30, 120.0% of 10 kVA
        Meter    kW  Share  Data
        A      8.00  66.7%  measured
        B      4.00  33.3%  measured

      T1: suspected overload from 2026-07-14 19:00 for 1.00 hours, score 80.0
      Peak of 18.00 kW at 2026-07-14 19:00, 180.0% of 10 kVA
        Meter     kW  Share  Data
        C      11.00  61.1%  estimated
        B       7.00  38.9%  measured

      """)
    expect run_command("{usual} -t T3").stdout.ends_with("""
      Peak of 5.50 kW at 2026-07-14 18:00, 55.0% of 10 kVA
        Meter     kW   Share  Data
        A       8.00  145.5%  measured
        E       0.00    0.0%  missing
        D      -2.50  -45.5%  measured

      """)
    expect run_command("{usual} -t T9").exit_code == 2
  })
}

test "a transformer's detail keeps its rank in the whole league" with scenarios {
  inputs = Inputs {
    readings: """
      a,2026-07-14T14:00,60,0,14,
      a,2026-07-14T15:00,60,0,13,
      a,2026-07-14T16:00,60,1,,
      a,2026-07-14T17:00,60,18,,
      a,2026-07-14T18:00,60,1,,
      a,2026-07-14T19:00,60,9,,estimated
      a,2026-07-14T20:00,60,11,,estimated
      b,2026-07-14T14:00,60,2,,
      b,2026-07-14T15:00,60,2,,
      b,2026-07-14T16:00,60,2,,
      b,2026-07-14T17:00,60,2,,
      b,2026-07-14T18:00,60,2,,
      b,2026-07-14T19:00,60,2,,
      b,2026-07-14T20:00,60,2,,
      c,2026-07-14T14:00,60,30,,
      c,2026-07-14T15:00,60,30,,
      """,
    connections: "a,T1,,\nb,T1,,\nc,T2,,",
    ratings: "T1,01-01,10\nT2,01-01,10",
  }

  with_inputs(inputs, () => {
    expect run_command("{usual} -t T1") == CommandResult {
      stdout: """
        Transformer Loading League, 2026-07-14 14:00 to 2026-07-14 21:00 (UTC)
        15-minute intervals, power factor 1.000
        Overloads count from 2.00 hours. Gaps of up to 4.00 hours are filled.

                                             Total  Suspected     Peak  Reverse  Reverse  Estimated  Missing
        Rank  Transformer  Overload   Score  hours      hours  loading  peak kW    hours       data     data
           2  T1           confirmed   70.0   4.00       2.00   200.0%    12.00     2.00      14.3%     0.0%

        T1: highest loading
        Peak of 20.00 kW at 2026-07-14 17:00, 200.0% of 10 kVA
          Meter     kW  Share  Data
          a      18.00  90.0%  measured
          b       2.00  10.0%  measured

        T1: confirmed overload from 2026-07-14 14:00 for 2.00 hours, score 30.0
        Peak of -12.00 kW (reverse flow) at 2026-07-14 14:00, 120.0% of 10 kVA
          Meter      kW   Share  Data
          a      -14.00  116.7%  measured
          b        2.00  -16.7%  measured

        T1: suspected overload from 2026-07-14 19:00 for 2.00 hours, score 40.0
        Peak of 13.00 kW at 2026-07-14 20:00, 130.0% of 10 kVA
          Meter     kW  Share  Data
          a      11.00  84.6%  estimated
          b       2.00  15.4%  measured

        """,
    }
  })
}

test "a meter that moves partway through a reading leaves each transformer its part"
    with scenarios {
  inputs = Inputs {
    readings: """
      a,2026-07-14T18:00,60,12,,
      a,2026-07-14T19:00,60,12,,
      a,2026-07-14T20:00,60,16,,
      """,
    connections: "a,T1,,2026-07-14T20:15\na,T2,2026-07-14T20:30,",
    ratings: "T1,01-01,10\nT2,01-01,10",
  }

  with_inputs(inputs, () => {
    expect run_command(usual) == CommandResult {
      stdout: """
        Transformer Loading League, 2026-07-14 18:00 to 2026-07-14 21:00 (UTC)
        15-minute intervals, power factor 1.000
        Overloads count from 2.00 hours. Gaps of up to 4.00 hours are filled.

                                             Total  Suspected     Peak  Reverse  Reverse  Estimated  Missing
        Rank  Transformer  Overload   Score  hours      hours  loading  peak kW    hours       data     data
           1  T1           confirmed   55.0   2.25       0.00   160.0%     0.00     0.00       0.0%     0.0%
           -  T2           none           -      -          -   160.0%     0.00     0.00       0.0%     0.0%

        Net energy              kWh
        In the readings      40.000
        Plus filled gaps      0.000
        Less unconnected      4.000
        On the transformers  36.000

        T1: confirmed overload from 2026-07-14 18:00 for 2.25 hours, score 55.0
        Peak of 16.00 kW at 2026-07-14 20:00, 160.0% of 10 kVA
          Meter     kW   Share  Data
          a      16.00  100.0%  measured

        """,
      stderr: "league: warning: meter a has 4.000 kWh with no transformer\n",
    }
  })
}

// Returns the rows without their quotes.
fn sheet_rows(options: Str) -> List<Text> {
  csv.rows(run_command("{usual} {options}").stdout, ',').map(row => row.join(","))
}

test "the league and the peaks as CSV" with scenarios {
  with_inputs(street, () => {
    league = sheet_rows("--csv league")
    expect league[0].starts_with("rank,transformer,overload,score,overloads,overload_hours,")
    expect league[1..] == [
      "1,T1,confirmed,70.0,1,2.00,0.00,2026-07-14T19:00:00+00:00,15.00,10.000,150.0,0.00,0.00,0.000,2,0.0,0.0",
      "2,T2,suspected,20.0,1,2.00,2.00,2026-07-14T18:00:00+00:00,11.00,10.000,110.0,0.00,0.00,0.000,1,50.0,0.0",
      ",T3,none,0.0,0,0.00,0.00,2026-07-14T18:00:00+00:00,-2.50,10.000,25.0,2.50,1.00,2.500,1,0.0,50.0",
      ",T4,no data,0.0,0,0.00,0.00,,,,,,,,1,0.0,100.0",
    ]

    overload = "T1,confirmed,2026-07-14T18:00:00-05:00,2026-07-14T20:00:00-05:00,70.0"
    peak = "2026-07-14T19:00:00-05:00,15.00,10.000,150.0"
    expect sheet_rows("--csv peaks -t T1 -z America/Chicago")[1..]
      == ["{overload},{peak},A,8.00,53.3,measured", "{overload},{peak},B,7.00,46.7,measured"]
  })
}

fn street_with_t1_named(name: Str) -> Inputs {
  Inputs {
    ..street,
    connections: street.connections.replace("T1", name),
    ratings: street.ratings.replace("T1", name),
  }
}

test "a name can't run as a formula, or control the terminal" with scenarios {
  with_inputs(street_with_t1_named("=T\u{1b}[2J"), () => {
    expect sheet_rows("--csv league")[1].starts_with("1,'=T")
    expect not run_command(usual).stdout.contains("\u{1b}")
  })
}

test "a name that a spreadsheet would change as a number is marked in CSV" with scenarios {
  (name, shown) = each(("007", "'007"), ("123456789012", "'123456789012"), ("1207", "1207"))
  with_inputs(street_with_t1_named(name), () => {
    expect sheet_rows("--csv league")[1].starts_with("1,{shown},")
  })
}

test "a name can't control the terminal from a warning, or add a line to it" with scenarios {
  name = "\"Z{each("\u{1b}[8m", "\n", "\t")}league: fine\""
  with_inputs(street, () => {
    write_file("more", "{readings_header},{name}\n{name},2026-07-14 18:00,60,1,,,")
    warnings = run_command("more {usual}").stderr.lines()
    expect warnings.size == 2
    expect warnings.all(line => not line.chars.any(char => char.is_unsafe_to_print()))
  })
}

test "the options change what counts as an overload" with scenarios {
  with_inputs(street, () => {
    expect run_command("{usual} --sustain 1h").stdout.contains("T2           confirmed")
    expect not run_command("{usual} --sustain 121m").stdout.contains("confirmed")
    expect run_command("{usual} --power-factor 0.75").stdout.contains("200.0%")
  })
}

test "a load that's exactly at its rating isn't over it, whatever the interval" with scenarios {
  interval = each("1m", "5m", "10m", "15m", "20m", "1h")
  readings = "A,2026-07-14,60,10,,\nC,2026-07-14,60,15,,"
  with_inputs(Inputs { ..street, readings }, () => {
    league = sheet_rows("--csv league --interval {interval} --sustain 1m")
    expect league[1].starts_with("1,T2,confirmed,50.0,") and league[1].contains(",150.0,")
    expect league[2].starts_with(",T1,none,0.0,") and league[2].contains(",100.0,")
  })
}

test "a load that's exactly at its rating isn't over it, though its readings don't divide evenly"
    with scenarios {
  readings = "a,2026-07-14T18:00,45,1,,\nb,2026-07-14T18:00,45,6.5,,"
  with_inputs(Inputs { ..street, readings, connections: "a,T1,,\nb,T1,," }, () => {
    expect sheet_rows("--interval 5m --sustain 5m --csv peaks")[1..] == []
  })
}

test "an overload or a reverse flow takes more than a watt" with scenarios {
  readings = """
    a,2026-07-14T18:00,60,10.001,,
    a,2026-07-14T19:00,60,10.001,,
    b,2026-07-14T18:00,60,10.002,,
    b,2026-07-14T19:00,60,10.002,,
    a,2026-07-14T20:00,60,0,0.001,
    b,2026-07-14T20:00,60,0,0.002,
    """
  with_inputs(Inputs { ..street, readings, connections: "a,T1,,\nb,T2,," }, () => {
    expect sheet_rows("--csv league")[1..] == [
      "1,T2,confirmed,0.1,1,2.00,0.00,2026-07-14T18:00:00+00:00,10.00,10.000,100.1,0.00,1.00,0.002,1,0.0,0.0",
      ",T1,none,0.0,0,0.00,0.00,2026-07-14T18:00:00+00:00,10.00,10.000,100.1,0.00,0.00,0.000,1,0.0,0.0",
    ]
  })
}

test "equal scores tie, though one's depth is a third, and the higher peak goes first"
    with scenarios {
  ratings = street.ratings.replace("T1,05-01,10", "T1,05-01,15")
  readings = """
    A,2026-07-14 18:00,60,20,,
    A,2026-07-14 19:00,60,20,,
    A,2026-07-14 20:00,60,20,,
    C,2026-07-14 18:00,60,15,,
    C,2026-07-14 19:00,60,15,,
    """
  with_inputs(Inputs { ..street, readings, ratings }, () => {
    league = sheet_rows("--csv league")
    expect league[1].starts_with("1,T2,confirmed,100.0,")
    expect league[2].starts_with("2,T1,confirmed,100.0,")
  })
}

test "equal scores tie, though one's rating doesn't divide its excess" with scenarios {
  ratings = street.ratings.replace("T1,05-01,10", "T1,05-01,7")
  readings = """
    A,2026-07-14 18:00,60,8,,
    A,2026-07-14 19:00,60,13,,
    C,2026-07-14 18:00,60,10.1,,
    C,2026-07-14 19:00,60,19.9,,
    """
  with_inputs(Inputs { ..street, readings, ratings }, () => {
    league = sheet_rows("--csv league")
    expect league[1].starts_with("1,T2,confirmed,100.0,")
    expect league[2].starts_with("2,T1,confirmed,100.0,")
  })
}

test "an overload that only a filled gap reveals is suspected" with scenarios {
  // A charges on Monday and B on Tuesday, when A's meter is silent.
  readings = """
    A,2026-07-20 18:00,60,7,,
    A,2026-07-20 19:00,60,7,,
    A,2026-07-21 17:00,60,1,,
    A,2026-07-21 20:00,60,1,,
    B,2026-07-21 18:00,60,6,,
    B,2026-07-21 19:00,60,6,,
    """
  with_inputs(Inputs { ..street, readings }, () => {
    filled = run_command(usual).stdout
    expect filled.contains("T1           suspected   60.0   2.00       2.00   130.0%")
    expect filled.contains("Plus filled gaps     14.000")
    expect filled.contains("On the transformers  42.000")
    expect run_command("{usual} --max-gap {each("0s", "119m")}").stdout
      .contains("T1           none")
  })
}

test "a filled gap has its share of the peak, and is marked as estimated" with scenarios {
  inputs = Inputs {
    readings: """
      a,2026-07-14T18:00,60,6,,
      a,2026-07-14T19:00,60,8,,
      a,2026-07-15T17:00,60,1,,
      a,2026-07-15T20:00,60,1,,
      a,2026-07-16T18:00,60,8,,
      a,2026-07-16T19:00,60,10,,
      a,2026-07-18T18:00,60,1,,
      a,2026-07-18T19:00,60,1,,
      b,2026-07-15T18:00,60,5,,
      b,2026-07-15T19:00,60,5,,
      """,
    connections: "a,T1,,\nb,T1,,",
  }

  with_inputs(inputs, () => {
    expect sheet_rows("--csv peaks")[1..] == [
      "T1,suspected,2026-07-15T18:00:00+00:00,2026-07-15T20:00:00+00:00,60.0,2026-07-15T19:00:00+00:00,14.00,10.000,140.0,a,9.00,64.3,estimated",
      "T1,suspected,2026-07-15T18:00:00+00:00,2026-07-15T20:00:00+00:00,60.0,2026-07-15T19:00:00+00:00,14.00,10.000,140.0,b,5.00,35.7,measured",
    ]
  })
}

// The solar home is read once a day, so its export is spread into the night.
const night_charging = Inputs {
  readings: """
    car,2026-07-14T01:00,60,11,,
    car,2026-07-14T02:00,60,11,,
    sun,2026-07-14T00:00,1440,2,50,
    """,
  connections: "car,T1,,\nsun,T1,,",
}

test "an estimated export doesn't clear a measured overload" with scenarios {
  with_inputs(night_charging, () => {
    overload = "T1,suspected,2026-07-14T01:00:00+00:00,2026-07-14T03:00:00+00:00,20.0"
    peak = "2026-07-14T01:00:00+00:00,11.00,10.000,110.0"
    expect sheet_rows("--csv peaks")[1..] == [
      "{overload},{peak},car,11.00,100.0,measured",
      "{overload},{peak},sun,0.00,0.0,estimate left out",
    ]
    expect run_command(usual).stdout.ends_with("""
      T1: suspected overload from 2026-07-14 01:00 for 2.00 hours, score 20.0
      Peak of 11.00 kW at 2026-07-14 01:00, 110.0% of 10 kVA
        Meter     kW   Share  Data
        car    11.00  100.0%  measured
        sun     0.00    0.0%  estimate left out

      """)
  })
}

test "a home keeps what it measured of a peak's interval, when its estimate is left out"
    with scenarios {
  // b's last quarter of an hour is missing.
  readings = """
    a,2026-07-14T15:00,60,10,,
    b,2026-07-14T15:00,30,2,,
    b,2026-07-14T15:30,15,0,5,estimated
    """
  with_inputs(Inputs { ..street, readings, connections: "a,T1,,\nb,T1,," }, () => {
    peaks = sheet_rows("--csv peaks --interval 1h --sustain 1h")
    expect peaks[1..].map(row => row.cut_text(",120.0,").1)
      == ["a,10.00,83.3,measured", "b,2.00,16.7,estimate left out"]
  })
}

test "an estimate doesn't break a measured overload in two" with scenarios {
  readings = """
    a,2026-07-14T15:00,60,12,,
    a,2026-07-14T16:00,60,12,,
    a,2026-07-14T17:00,60,12,,
    b,2026-07-14T15:00,60,0,,
    b,2026-07-14T16:00,60,0,3,estimated
    b,2026-07-14T17:00,60,1,,
    """
  with_inputs(Inputs { ..street, readings, connections: "a,T1,,\nb,T1,," }, () => {
    overload = "T1,suspected,2026-07-14T15:00:00+00:00,2026-07-14T18:00:00+00:00,70.0"
    peak = "2026-07-14T17:00:00+00:00,13.00,10.000,130.0"
    expect sheet_rows("--csv peaks")[1..]
      == ["{overload},{peak},a,12.00,92.3,measured", "{overload},{peak},b,1.00,7.7,measured"]
  })
}

test "an estimate may raise a measured overload's score, but doesn't lower it" with scenarios {
  readings = """
    a,2026-07-14T15:00,60,15,,
    a,2026-07-14T16:00,60,15,,
    a,2026-07-14T17:00,60,12,,
    b,2026-07-14T15:00,60,0,4,estimated
    b,2026-07-14T16:00,60,0,4,estimated
    b,2026-07-14T17:00,60,4,,estimated
    """
  with_inputs(Inputs { ..street, readings, connections: "a,T1,,\nb,T1,," }, () => {
    overload = "T1,confirmed,2026-07-14T15:00:00+00:00,2026-07-14T18:00:00+00:00,160.0"
    peak = "2026-07-14T17:00:00+00:00,16.00,10.000,160.0"
    expect sheet_rows("--csv peaks")[1..]
      == ["{overload},{peak},a,12.00,75.0,measured", "{overload},{peak},b,4.00,25.0,estimated"]
  })
}

test "an estimate doesn't clear a reverse overload, but still offsets a load under the rating"
    with scenarios {
  readings = """
    a,2026-07-14T11:00,60,0,12,
    a,2026-07-14T12:00,60,0,12,
    b,2026-07-14T11:00,60,3,,estimated
    b,2026-07-14T12:00,60,3,,estimated
    c,2026-07-14T11:00,60,9,,
    c,2026-07-14T12:00,60,9,,
    d,2026-07-14T11:00,60,0,4,estimated
    d,2026-07-14T12:00,60,0,4,estimated
    """
  with_inputs(Inputs { ..street, readings, connections: "a,T1,,\nb,T1,,\nc,T2,,\nd,T2,," }, () => {
    expect sheet_rows("--csv league")[1..] == [
      "1,T1,suspected,40.0,1,2.00,2.00,2026-07-14T11:00:00+00:00,-12.00,10.000,120.0,9.00,2.00,18.000,2,50.0,0.0",
      ",T2,none,0.0,0,0.00,0.00,2026-07-14T11:00:00+00:00,5.00,10.000,50.0,0.00,0.00,0.000,2,50.0,0.0",
    ]
  })
}

test "a stray reading doesn't hide how much is estimated" with scenarios {
  readings = """
    a,2026-07-14T18:00,60,4,,estimated
    a,2026-07-14T19:00,60,5,,estimated
    b,1970-01-01T00:00,60,1,,
    b,2026-07-14T18:00,60,2,,
    b,2026-07-14T19:00,60,3,,estimated
    """
  with_inputs(Inputs { ..street, readings, connections: "a,T1,,\nb,T2,," }, () => {
    expect sheet_rows("--interval 60m --csv league")[1..] == [
      ",T1,none,0.0,0,0.00,0.00,2026-07-14T19:00:00+00:00,5.00,10.000,50.0,0.00,0.00,0.000,1,100.0,100.0",
      ",T2,none,0.0,0,0.00,0.00,2026-07-14T19:00:00+00:00,3.00,10.000,30.0,0.00,0.00,0.000,1,33.4,100.0",
    ]
  })
}

test "estimated data is a share of the data, and missing data of the time connected"
    with scenarios {
  with_inputs(night_charging, () => {
    expect sheet_rows("--csv league")[1..] == [
      "1,T1,suspected,20.0,1,2.00,2.00,2026-07-14T01:00:00+00:00,11.00,10.000,110.0,2.00,22.00,44.000,2,92.4,45.9",
    ]
    expect run_command(usual).stdout.contains("92.4%    45.9%\n")
  })
}

test "a gap that spans a change of the clocks is filled by the clock" with scenarios {
  // A charges from 03:00 on Saturday. On Sunday, which has no 02:00, B does and A is silent.
  readings = """
    A,2026-03-07 01:00,60,0,,
    A,2026-03-07 02:00,60,0,,
    A,2026-03-07 03:00,60,6,,
    A,2026-03-07 04:00,60,6,,
    A,2026-03-08 00:00,60,0,,
    A,2026-03-08 05:00,60,0,,
    B,2026-03-08 03:00,60,10,,
    B,2026-03-08 04:00,60,10,,
    """
  with_inputs(Inputs { ..street, readings, connections: "A,T1,,\nB,T1,," }, () => {
    expect run_command("{usual} -z America/Chicago").stdout
      .contains("T1: suspected overload from 2026-03-08 03:00 for 2.00 hours")
  })
}

test "an overload may span the hour that the clocks repeat, on the new season's rating"
    with scenarios {
  inputs = Inputs {
    readings: """
      a,2026-10-31T23:00,60,12,,
      a,2026-11-01T00:00,60,12,,
      a,2026-11-01T01:00-05:00,60,18,,
      a,2026-11-01T01:00-06:00,60,21,,
      """,
    ratings: "T1,05-01,10\nT1,11-01,15",
  }

  with_inputs(inputs, () => {
    expect sheet_rows("-z America/Chicago --csv peaks")[1..] == [
      "T1,confirmed,2026-11-01T01:00:00-05:00,2026-11-01T02:00:00-06:00,60.0,2026-11-01T01:00:00-06:00,21.00,15.000,140.0,a,21.00,100.0,measured",
    ]
  })
}

test "what's left out is warned of, and optional columns may be absent" with scenarios {
  with_inputs(street, () => {
    write_file(
      "more",
      """
        import_kwh, minutes, start, meter, Export
        8, 60, 2026-07-14T18:00Z, A, 0
        1.5, 60, 2026-07-14T18:00Z, Z, 0
        """,
    )
    result = run_command("more {usual}")
    expect result.exit_code == 0
    expect result.stderr == """
      league: warning: more: ignoring the column " Export"
      league: warning: ignoring 1 repeated reading
      league: warning: meter Z has 1.500 kWh with no transformer

      """
  })
}

test "a mistake in a file is named with its line" with scenarios {
  (row, message) = each(
    ("A,2026-07-15,60,-1,,", "m.csv:10: import_kwh: must be from 0 to 100,000"),
    (",2026-07-15,60,1,,", "m.csv:10: meter: can't be blank"),
    (
      "A,2026-07-15,60,1,,guess",
      "m.csv:10: quality: must be one of the allowed values (actual, estimated)",
    ),
    (
      "A,7/15/2026,60,1,,",
      "m.csv:10: start: \"7/15/2026\" isn't a date or a time, such as 2026-07-14 or 2026-07-14T18:30-05:00",
    ),
    ("A,2026-07-15,60", "m.csv:10: a row has a different number of cells than the header"),
    ("\"A,2026-07-15,60,1,,", "m.csv:10: a quote isn't closed"),
    (
      "A,2026-07-14 19:30,5,1,,",
      "meter A has readings that overlap, at 2026-07-14T19:00:00+00:00 and 2026-07-14T19:30:00+00:00",
    ),
  )
  with_inputs(Inputs { ..street, readings: "{street.readings}\n{row}\n" }, () => {
    expect run_command(usual) == refusal(message)
  })
}

test "a transformer with no rating is refused, even if its meter has no readings" with scenarios {
  with_inputs(Inputs { connections: "a,T1,,\nb,T9,," }, () => {
    expect run_command("{usual} --csv league") == refusal("transformer T9 has meters but no rating")
  })
}

test "missing input and bad options are refused" with scenarios {
  with_inputs(street, () => {
    write_file("empty", "{readings_header}\n")
    expect run_command("empty -c c.csv -r r.csv") == refusal("there are no readings")
    expect run_command("x {usual}") == refusal("\"x\": no such file or folder")
    expect run_command("{usual} -z Mars") == refusal("--zone: Mars isn't a time zone")
    for option in ["--interval 7m", "--interval 90s", "--sustain 0s", "--power-factor 1.1"] {
      expect run_command("{usual} {option}").exit_code == 2
    }
  })
}

test "a reader that goes away ends the tool with 141" with scenarios {
  with_inputs(street, () => {
    process = start_command(usual)
    process.close_output()
    expect process.wait_for_exit(1m) == 141
  })
}

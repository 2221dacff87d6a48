// Runs the real main with --corrections.
import server/scenarios { CommandResult, run_command, write_file }
import ./rig { Inputs, corrected, overloaded, readings_header, refusal, usual, with_inputs }

const two_meters = "a,T1,,\nb,T1,,"

fn expect_sheet(options: Str, rows: [Str], warnings: [Str]) {
  result = run_command("{corrected} --csv {options}")
  expect result.exit_code == 0
  expect result.stdout.lines()[1..] == rows
  expect result.stderr == warnings.map(warning => "league: warning: {warning}\n").join("")
}

const overloaded_row = "1,T1,confirmed,40.0,1,2.00,0.00,2026-07-14T18:00:00+00:00,12.00,10.000,120.0,0.00,0.00,0.000,1,0.0,0.0"

test "a measured correction confirms an overload, and the account follows it" with scenarios {
  readings = "a,2026-07-14T18:00,60,12,,\na,2026-07-14T19:00,60,11,,estimated"
  with_inputs(Inputs { readings }, () => {
    write_file("x.csv", "meter,start,minutes,import_kwh\na,2026-07-14T19:00,60,15\n")
    expect run_command(corrected) == CommandResult {
      stdout: """
        Transformer Loading League, 2026-07-14 18:00 to 2026-07-14 20:00 (UTC)
        15-minute intervals, power factor 1.000
        Overloads count from 2.00 hours. Gaps of up to 4.00 hours are filled.

                                             Total  Suspected     Peak  Reverse  Reverse  Estimated  Missing
        Rank  Transformer  Overload   Score  hours      hours  loading  peak kW    hours       data     data
           1  T1           confirmed   70.0   2.00       0.00   150.0%     0.00     0.00       0.0%     0.0%

        Net energy              kWh
        In the readings      27.000
        Plus filled gaps      0.000
        Less unconnected      0.000
        On the transformers  27.000

        T1: confirmed overload from 2026-07-14 18:00 for 2.00 hours, score 70.0
        Peak of 15.00 kW at 2026-07-14 19:00, 150.0% of 10 kVA
          Meter     kW   Share  Data
          a      15.00  100.0%  measured

        """,
      stderr: "league: warning: replaced 1 reading\n",
    }
  })
}

test "a start matches however it's written, and the export is replaced too" with scenarios {
  readings = """
    a,2026-07-14T18:00,60,12,,
    a,2026-07-14T19:00,60,90,2,actual
    a,2026-07-14T20:00,60,12,,
    """
  corrections = "a,2026-07-15T00:00Z,60,9,,actual\na,2026-07-14T20:00-05:00,60,12,5,"
  row = ",T1,none,0.0,0,0.00,0.00,2026-07-14T18:00:00-05:00,12.00,10.000,120.0,0.00,0.00,0.000,1,0.0,0.0"
  with_inputs(Inputs { readings, corrections }, () => {
    expect_sheet("league -z America/Chicago", [row], ["replaced 2 readings"])
  })
}

test "late readings close a gap, bring a new meter and lengthen the period" with scenarios {
  readings = """
    a,2026-07-14T18:00,60,12,,
    a,2026-07-14T19:00,60,4,,
    a,2026-07-14T20:00,60,12,,
    a,2026-07-15T18:00,60,12,,
    a,2026-07-15T20:00,60,12,,
    """
  corrections = "a,2026-07-15T19:00,60,13,,\nb,2026-07-15T21:00,60,11,,"
  row = "1,T1,confirmed,80.0,1,4.00,0.00,2026-07-15T19:00:00+00:00,13.00,10.000,130.0,0.00,0.00,0.000,2,0.0,87.5"
  with_inputs(Inputs { readings, corrections, connections: two_meters }, () => {
    expect_sheet("league", [row], [])
  })
}

test "a repeat counts once, and a blank or unchanged correction doesn't count" with scenarios {
  readings = """
    a,2026-07-14T18:00,60,6,,estimated
    a,2026-07-14T19:00,60,9,,estimated
    b,2026-07-14T18:00,60,3,,
    b,2026-07-14T19:00,60,3,,
    """
  corrections = """
    a,2026-07-14T18:00,60,12,,estimated
    a,2026-07-14T18:00,60,12,,estimated
    b,2026-07-14T18:00,60,3,,actual
    b,2026-07-14T19:00,60,,,
    """
  overload = "T1,suspected,2026-07-14T18:00:00+00:00,2026-07-14T20:00:00+00:00,70.0"
  peak = "{overload},2026-07-14T18:00:00+00:00,15.00,10.000,150.0"
  with_inputs(Inputs { readings, corrections, connections: two_meters }, () => {
    expect_sheet(
      "peaks",
      ["{peak},a,12.00,80.0,estimated", "{peak},b,3.00,20.0,measured"],
      ["replaced 1 reading", "ignoring 1 repeated reading"],
    )
  })
}

test "a correction that doesn't match is reported, and the others are applied" with scenarios {
  readings = """
    a,2026-07-14T18:00,60,8,,
    a,2026-07-14T19:00,60,5,,
    b,2026-07-14T18:00,60,4,,
    b,2026-07-14T19:00,60,4,,
    """
  corrections = "b,2026-07-14T19:30,60,40,,\na,2026-07-14T19:00,60,10,,"
  row = "1,T1,confirmed,60.0,1,2.00,0.00,2026-07-14T19:00:00+00:00,14.00,10.000,140.0,0.00,0.00,0.000,2,0.0,0.0"
  warning = "ignoring the correction for meter b at 2026-07-14T19:30:00+00:00:"
    + " it overlaps a reading without matching its start and minutes"
  with_inputs(Inputs { readings, corrections, connections: two_meters }, () => {
    expect_sheet("league", [row], [warning, "replaced 1 reading"])
  })
}

test "the plan follows the corrected readings" with scenarios {
  readings = "a,2026-07-14T18:00,60,12,,estimated\na,2026-07-14T19:00,60,12,,estimated"
  corrections = "a,2026-07-14T18:00,60,17,,actual\na,2026-07-14T19:00,60,16,,actual"
  row = "1,T1,confirmed,,25 kVA,1,68.0,25 kVA,0.0,0.0"
  with_inputs(Inputs { readings, corrections }, () => {
    expect_sheet("plan --sizes s.csv", [row], ["replaced 2 readings"])
  })
}

test "no rows, or the same net energy, changes nothing and gets no warning" with scenarios {
  corrections = each("", "a,2026-07-14T19:00,60,15,3,actual")
  with_inputs(Inputs { corrections }, () => expect_sheet("league", [overloaded_row], []))
}

test "all the readings may be late" with scenarios {
  with_inputs(Inputs { readings: "", corrections: overloaded }, () => {
    expect_sheet("league", [overloaded_row], [])
  })
}

test "an estimated correction doesn't clear a measured overload" with scenarios {
  warning = "ignoring the correction for meter a at 2026-07-14T19:00:00+00:00:"
    + " it's estimated, and an estimate never replaces a measured reading"
  with_inputs(Inputs { corrections: "a,2026-07-14T19:00,60,2,,estimated" }, () => {
    expect_sheet("league", [overloaded_row], [warning])
  })
}

test "a reading of over an hour stays estimated, whatever its correction's quality" with scenarios {
  readings = "a,2026-07-14,120,24,,actual"
  with_inputs(Inputs { readings, corrections: "a,2026-07-14,120,24,,estimated" }, () => {
    expect run_command(corrected) == run_command(usual)
    write_file("x.csv", "{readings_header}\na,2026-07-14,120,30,,estimated")
    expect run_command(corrected).stderr == "league: warning: replaced 1 reading\n"
  })
}

test "a second file of corrections doesn't hide the first" with scenarios {
  readings = overloaded.replace(",12,", ",1,")
  with_inputs(Inputs { readings, corrections: "a,2026-07-14T18:00,60,12,," }, () => {
    write_file("y", "{readings_header}\na,2026-07-14T19:00,60,12,,")
    expect_sheet("league --corrections y", [overloaded_row], ["replaced 2 readings"])
  })
}

test "corrections are refused as readings are, and don't excuse the readings' overlaps"
    with scenarios {
  clash = "a,2026-07-14T19:00,60,13,,\na,2026-07-14T19:00,60,14,,"
  start = "2026-07-14T19:00:00+00:00"
  overlap = "meter a has readings that overlap, at {start} and {start}"
  (readings, corrections, message) = each(
    (overloaded, clash, "--corrections: {overlap}"),
    (clash, overloaded, overlap),
    (overloaded, "a,2026-07-14,60,-1,,", "x.csv:2: import_kwh: must be from 0 to 100,000"),
    (overloaded, "a,2100-01-01,60,1,,", "x.csv:2: start: the year must be from 1970 to 2099"),
    (
      overloaded,
      "a,2026-07-14,60,,1,",
      "x.csv:2: import_kwh: can't be blank in a row that has an export",
    ),
  )
  with_inputs(Inputs { readings, corrections }, () => {
    expect run_command(corrected) == refusal(message)
  })
}

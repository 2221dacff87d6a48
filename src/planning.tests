// Tries the plan's options and output on the real main.
import server/scenarios { CommandResult, run_command, write_file }
import ./main

const usual = "m.csv -c c.csv -r r.csv"
const planned = "{usual} --sizes s.csv"

const four_sizes = "100,01-01,100\n25,01-01,25\n37.50,01-01,37.5\n15,01-01,15"

// The rows of each input file.
data Inputs {
  readings: Text = "a,2026-07-14T18:00,60,5,,\na,2026-07-14T19:00,60,5,,",
  connections: Text = "a,T1,,",
  ratings: Text = "T1,01-01,25",
  sizes: Text = four_sizes,
}

fn with_tool(inputs: Inputs, scene: fn()) {
  scenarios.run(main.main, autostart: false, () => {
    write_file("m.csv", "meter,start,minutes,import_kwh,export_kwh,quality\n{inputs.readings}")
    write_file("c.csv", "meter,transformer,from,until\n{inputs.connections}")
    write_file("r.csv", "transformer,season_start,kva\n{inputs.ratings}")
    write_file("s.csv", "size,season_start,kva\n{inputs.sizes}")
    scene()
  })
}

fn refusal(message: Str) -> CommandResult {
  CommandResult { exit_code: 2, stderr: "league: {message}\n" }
}

test "sizes follow the rules of other ratings, and are compared as numbers" with scenarios {
  (sizes, message) = each(
    ("", "s.csv: there are no sizes"),
    ("0.999,01-01,25", "s.csv:2: size: must be from 1 to 100,000"),
    ("100000.001,01-01,25", "s.csv:2: size: must be from 1 to 100,000"),
    ("25,01-01,0", "s.csv:2: kva: must be from 1 to 100,000"),
    ("25,02-30,25", "s.csv:2: season_start: must be a month and a day, such as 06-01"),
    ("37.5,01-01,25\n37.50,01-01,30", "s.csv:3: 37.5 kVA already has a season from 01-01"),
  )
  with_tool(Inputs { sizes }, () => { expect run_command(planned) == refusal(message) })
}

test "a file of sizes that's empty or missing is refused" with scenarios {
  with_tool(Inputs {}, () => {
    expect run_command(planned).exit_code == 0
    write_file("s.csv", "")
    expect run_command(planned) == refusal("s.csv: there are no sizes")
    expect run_command("{usual} --sizes x") == refusal("\"x\": no such file or folder")
  })
}

fn expect_refusal(arguments: Str, naming: Str) {
  result = run_command(arguments)
  expect result.exit_code == 2 and result.stdout == ""
  expect result.stderr.lines()[0].contains(naming)
}

test "the plan's options are refused without sizes, even at their defaults" with scenarios {
  option = each("--cars 0", "--charger 7.2", "--charging 18:00-20:00")
  with_tool(Inputs {}, () => {
    expect_refusal("{usual} {option}", naming: "{option.cut(' ').0}")
    expect run_command("{planned} {option}").exit_code == 0
  })
}

test "the plan's options have limits" with scenarios {
  with_tool(Inputs {}, () => {
    for option in ["--cars 99", "--charger 1", "--charger 1000", "--charger 7.125"] {
      expect run_command("{planned} {option}").exit_code == 0
    }

    for count in ["-1", "100", "1.5"] { expect_refusal("{planned} --cars {count}", "--cars") }
    for kw in ["0.999", "1000.001", "7.2001", "fast"] {
      expect_refusal("{planned} --charger {kw}", "--charger")
    }

    for hours in ["18:00-18:00", "18:00", "18:00-25:00"] {
      expect_refusal("{planned} --charging {hours}", "--charging")
    }
  })
}

test "a plan is refused if no car could cause an overload" with scenarios {
  with_tool(Inputs {}, () => {
    expect_refusal("{planned} --charging 18:15-07:00", "--charging")
    expect_refusal("{planned} --sustain 121m", "--charging")
    expect_refusal("{planned} --sustain 121m --csv league", "--charging")
  })
}

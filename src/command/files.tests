// Runs the real main on input that's spread over several files, or whose headers are odd.
import random { Rng }
import server/scenarios { CommandResult, run_command, write_file }
import ./neighborhood { Delivery, Neighborhood, Planning }
import ./rig {
  Inputs, connections_header, planned, ratings_header, readings_header, refusal, sizes_header,
  usual, with_inputs,
}

fn expect_row(arguments: Str, row: Str) {
  result = run_command(arguments)
  expect result.exit_code == 0 and result.stderr == ""
  expect result.stdout.lines()[1..] == [row]
}

test "a second file of connections or ratings adds to the first" with scenarios {
  inputs = Inputs {
    readings: """
      a,2026-07-14T18:00,60,7,,
      a,2026-07-14T19:00,60,7,,
      b,2026-07-14T18:00,60,6,,
      b,2026-07-14T19:00,60,6,,
      """,
    connections: "a,T1,,\na,T1,,\n",
    ratings: "T1,05-01,10\nT1,11-01,15\n",
  }

  with_inputs(inputs, () => {
    write_file("c2.csv", "{connections_header}\nb,T1,,\n")
    write_file("r2.csv", "{ratings_header}\nT1,11-01,15\n")
    expect_row(
      "{usual} -c c2.csv -r r2.csv --csv league",
      "1,T1,confirmed,60.0,1,2.00,0.00,2026-07-14T18:00:00+00:00,13.00,10.000,130.0,0.00,0.00,0.000,2,0.0,0.0",
    )
  })
}

const plan_row = "1,T1,confirmed,,15 kVA,0,80.0,15 kVA,0.0,0.0"

test "a second file of sizes adds to the first" with scenarios {
  rows = each("25,01-01,25\n50,01-01,50\n", "")
  with_inputs(Inputs {}, () => {
    write_file("s2.csv", "{sizes_header}\n{rows}")
    expect_row("{planned} --sizes s2.csv --csv plan", plan_row)
  })
}

test "a row that repeats another counts once, however it's written" with scenarios {
  inputs = Inputs {
    connections: "a,T1,2026-01-01,\na,T1,2026-01-01T01:00+01:00,\n",
    ratings: "T1,01-01,10\nT1,01-01,10.0\n",
    sizes: "15,01-01,15\n15.0,01-01,15.00\n",
  }

  with_inputs(inputs, () => expect_row("{planned} --csv plan", plan_row))
}

test "rows that clash between files stop the run" with scenarios {
  (option, text, message) = each(
    ("-c", "{connections_header}\na,T2,,", "meter a is connected to both T1 and T2 from the start"),
    (
      "-c",
      "{connections_header}\na,T1,2026-01-01,",
      "meter a is connected to both T1 and T1 at 2026-01-01T00:00:00+00:00",
    ),
    ("-r", "{ratings_header}\nT1,01-01,15", "x:2: T1 already has a season from 01-01"),
    ("--sizes", "{sizes_header}\n15,01-01,16", "x:2: 15 kVA already has a season from 01-01"),
  )
  with_inputs(Inputs {}, () => {
    write_file("x", text)
    expect run_command("{planned} {option} x") == refusal(message)
  })
}

test "connections and ratings are needed" with scenarios {
  with_inputs(Inputs {}, () => {
    expect run_command("m.csv -r r.csv") == refusal("--connections is needed (see --help)")
    expect run_command("m.csv -c c.csv") == refusal("--ratings is needed (see --help)")
  })
}

test "a file of readings that's empty, or cut short in its header, is refused" with scenarios {
  (text, message) = each(
    ("", "lost.csv: there's no header"),
    ("\u{feff}\n\r\n", "lost.csv: there's no header"),
    ("meter,start,minutes", "lost.csv:1: import_kwh: there's no column with this name"),
    (
      "\n\nmeter,start,min\n",
      "lost.csv:3: minutes: there's no column with this name (no field matches 'min')",
    ),
    ("meter,start,minutes,\"import_kwh", "lost.csv:1: a quote isn't closed"),
  )
  with_inputs(Inputs { readings: "a,2026-07-13T18:00,60,5,,\n" }, () => {
    write_file("lost.csv", text)
    expect run_command("{usual} lost.csv --csv league") == refusal(message)
  })
}

test "a correction with no header isn't taken for one" with scenarios {
  with_inputs(Inputs {}, () => {
    write_file("bare.csv", "a,2026-07-14T19:00,60,15\n")
    expect run_command("{usual} --corrections bare.csv --csv league") == refusal(
      "bare.csv:1: meter: there's no column with this name"
        + " (no field matches 'a' or '2026-07-14T19:00' or '60' or some more)"
    )
  })
}

test "each optional column may be left out of a file that has rows" with scenarios {
  (headings, cells) = each(("", ""), (",export_kwh", ",0"), (",quality", ",actual"))
  rows = ["18:00", "19:00"].map(time => "a,2026-07-14T{time},60,12{cells}")
  with_inputs(Inputs {}, () => {
    with_every_column = run_command(usual)
    write_file("m.csv", "meter,start,minutes,import_kwh{headings}\n{rows.join("\n")}")
    write_file("c.csv", "meter,transformer,from\na,T1,")
    expect with_every_column.exit_code == 0 and run_command(usual) == with_every_column
  })
}

test "estimates under the heading Quality don't confirm an overload" with scenarios {
  with_inputs(Inputs {}, () => {
    write_file(
      "m.csv",
      """
        Meter,start,minutes,import_kwh,Export_kWh,Quality
        a,2026-07-14T18:00,60,15,3,estimated
        a,2026-07-14T19:00,60,15,3,estimated
        """,
    )
    write_file("r.csv", "transformer,season_start,kVA\nT1,01-01,10\n")
    expect_row(
      "{usual} --csv league",
      "1,T1,suspected,40.0,1,2.00,2.00,2026-07-14T18:00:00+00:00,12.00,10.000,120.0,0.00,0.00,0.000,1,100.0,0.0",
    )
  })
}

test "two headings for one column stop the run, with rows or without" with scenarios {
  heading = each("Quality", " quality")
  rows = each("", "b,2026-07-14T18:00,60,1,,actual,estimated")
  with_inputs(Inputs {}, () => {
    write_file("x", "{readings_header},{heading}\n{rows}")
    expect run_command("{usual} x") == refusal("x:1: quality: two headings are for this column")
  })
}

test "unknown headings are warned of as they're written, even if only their capitals differ"
    with scenarios {
  with_inputs(Inputs {}, () => {
    write_file("r.csv", "Note,{ratings_header},NOTE\nold,T1,01-01,10,pole\n")
    result = run_command(usual)
    expect result.stdout.contains("T1           confirmed") and result.stderr == """
      league: warning: r.csv: ignoring the column "Note"
      league: warning: r.csv: ignoring the column "NOTE"

      """
  })
}

test "a mistake is named with its own line, however many the header takes" with scenarios {
  text = each(
    "\u{feff}\n{ratings_header},\"two\nlines\"\n\nT1,01-01,0,\n",
    "\nTransformer,season_start,kVA,\"pole\nnumber\"\nT2,01-01,10,7\nT1,01-01,0,8\n",
  )
  with_inputs(Inputs {}, () => {
    write_file("r.csv", text)
    expect run_command(usual) == refusal("r.csv:5: kva: must be from 1 to 100,000")
  })
}

test "a mistake in a row of several lines is named with the first of them" with scenarios {
  (rest, message) = each(
    ("0,\"two\nlines\"", "kva: must be from 1 to 100,000"),
    ("10,\"never\nclosed", "a quote isn't closed"),
  )
  with_inputs(Inputs {}, () => {
    write_file("r.csv", "{ratings_header},note\nT2,01-01,10,\"two\nlines\"\n\nT1,01-01,{rest}\n")
    expect run_command(usual) == refusal("r.csv:5: {message}")
  })
}

test "a heading matches its column even if its cell ends in a line break" with scenarios {
  with_inputs(Inputs {}, () => {
    write_file("r.csv", "transformer,season_start,\"kVA\n\"\nT1,01-01,10\n")
    expect_row("{planned} --csv plan", plan_row)
  })
}

// A file of one kind of input, and the option that names it.
data InputFile { option: Text, header: Text, rows: List<Text> }

fn file_of(option: Str, header: Str, rows: Str) -> InputFile {
  InputFile { option, header, rows: rows.lines().map(row => "{row}") }
}

// Every kind of input for a made-up neighborhood, and the rest of its command line.
data Job { files: List<InputFile>, options: Text }

fn Job.random(seed: u32) -> Job {
  area = Neighborhood.random(seed)
  planning = Planning.random(seed)
  inputs = Delivery.random(area, seed).inputs(planning.inputs(area))
  Job {
    files: [
      file_of("", readings_header, inputs.readings),
      file_of("--corrections", readings_header, inputs.corrections),
      file_of("-c", connections_header, inputs.connections),
      file_of("-r", ratings_header, inputs.ratings),
      file_of("--sizes", sizes_header, inputs.sizes),
    ],
    options: "{area.options()} --cars {planning.cars}",
  }
}

// The files are named f0, f1 and so on. The warnings are sorted.
fn Job.run(self) -> CommandResult {
  var arguments = copy @options
  for number, file in @files {
    write_file("f{number}", "{file.header}\n{file.rows.join("\n")}")
    arguments.add(" {file.option} f{number}")
  }

  result = run_command(arguments)
  CommandResult { ..result, stderr: result.stderr.lines().sorted().join("\n") }
}

// Deals the rows out among some files. Repeated readings get a warning, so only other rows repeat.
fn InputFile.scattered(self, edit rng: Rng) -> List<InputFile> {
  var parts = List.filled(1 + rng.below(4), InputFile { ..self, rows: [] })
  most_copies = if @header == readings_header { 1 } else { 3 }
  for row in @rows {
    for _ in 0..=rng.below(most_copies) { parts[rng.below(parts.size)].rows.push(row) }
  }

  parts
}

test "the answer is the same however the rows are spread over files" (seed: u32) with scenarios {
  job = Job.random(seed)
  var rng = random.new(seed)
  var parts = job.files.flat_map(file => file.scattered(edit rng))
  rng.shuffle(edit parts)
  with_inputs(Inputs {}, () => {
    whole = job.run()
    expect whole.exit_code == 0
    expect Job { ..job, files: parts }.run() == whole
  })
}

test "any file with no rows passes just when its header has the required columns" with scenarios {
  (option, header, required) = each(
    ("", readings_header, 4),
    ("--corrections", readings_header, 4),
    ("-c", connections_header, 3),
    ("-r", ratings_header, 3),
    ("--sizes", sizes_header, 3),
  )
  columns = header.split(',').map(name => "{name}")

  // The header is cut short at each of its bytes, and loses each of its columns.
  damaged = List.filled_by(header.size + 1, size => "{header[..size]}")
    + columns.map(lost => columns.filter(name => name != lost).join(","))
  with_inputs(Inputs {}, () => {
    without = run_command(planned)
    for text in damaged {
      write_file("extra.csv", text)
      result = run_command("{planned} {option} extra.csv")
      if columns[..required].all(name => text.split(',').has(name)) {
        expect result.exit_code == 0 and result.stdout == without.stdout
      } else {
        expect result.exit_code == 2 and result.stdout == ""
        expect result.stderr.starts_with("league: extra.csv:")
      }
    }
  })
}

fn InputFile.recapitalized(self, edit rng: Rng) -> InputFile {
  var header = ""
  for at in 0..@header.size {
    letter = @header[at..at + 1]
    if rng.below(3) == 0 { header.add(letter.upper_ascii()) } else { header.add(letter) }
  }

  InputFile { ..self, header }
}

test "the answer is the same however the headings are capitalized" (seed: u32) with scenarios {
  job = Job.random(seed)
  var rng = random.new(seed)
  files = job.files.map(file => file.recapitalized(edit rng))
  with_inputs(Inputs {}, () => {
    usual_result = job.run()
    expect usual_result.exit_code == 0
    expect Job { ..job, files }.run() == usual_result
  })
}

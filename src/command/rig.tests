// Runs the real main on a simulated machine. Every test in this folder starts from `with_inputs`.
import server/scenarios { CommandResult, write_file }
import ../main

pub const readings_header = "meter,start,minutes,import_kwh,export_kwh,quality"
pub const connections_header = "meter,transformer,from,until"
pub const ratings_header = "transformer,season_start,kva"
pub const sizes_header = "size,season_start,kva"

// The arguments for the league alone, with a plan, and with the corrections.
pub const usual = "m.csv -c c.csv -r r.csv"
pub const planned = "{usual} --sizes s.csv"
pub const corrected = "{usual} --corrections x.csv"

pub const overloaded = "a,2026-07-14T18:00,60,12,,\na,2026-07-14T19:00,60,12,,"

// The rows of each input file. Unless a test says otherwise, meter a overloads T1 for two hours.
pub data Inputs {
  readings: Text = overloaded,
  corrections: Text = "",
  connections: Text = "a,T1,,",
  ratings: Text = "T1,01-01,10",
  sizes: Text = "15,01-01,15\n25,01-01,25",
}

pub fn write_inputs(inputs: Inputs) {
  write_file("m.csv", "{readings_header}\n{inputs.readings}")
  write_file("x.csv", "{readings_header}\n{inputs.corrections}")
  write_file("c.csv", "{connections_header}\n{inputs.connections}")
  write_file("r.csv", "{ratings_header}\n{inputs.ratings}")
  write_file("s.csv", "{sizes_header}\n{inputs.sizes}")
}

// `scene` calls `run_command`. It may first write other files, or other inputs.
pub fn with_inputs(inputs: Inputs, scene: fn()) {
  scenarios.run(main.main, autostart: false, () => {
    write_inputs(inputs)
    scene()
  })
}

pub fn refusal(message: Str) -> CommandResult {
  CommandResult { exit_code: 2, stderr: "league: {message}\n" }
}

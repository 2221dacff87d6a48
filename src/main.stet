// The command line: reads the files, works out the league and any plan, and prints them.
import cli
import io
import system
import tzdata
import zone { Zone }
import ./amounts
import ./calendar
import ./charging { CarCount, Cars, Charger, ChargingHours }
import ./corrections { Outcome }
import ./files
import ./input { BadInput }
import ./league { League, Sources }
import ./listing { Listing }
import ./period { Flaws }
import ./plan { Plan, PlanRequest }
import ./ratings { PowerFactor }
import ./report
import ./settings { Settings }
import ./sheets
import ./warning { warn }

type ReadingFiles = List<cli.File> where not it.is_empty(), "name at least one file of readings"

type Interval = Duration
  where is_whole_minutes(it) and 1m <= it <= 1h and 3600 % it.seconds() == 0,
    "must be whole minutes that divide an hour, such as 15m"

type Sustain = Duration
  where is_whole_minutes(it) and it >= 1m, "must be one or more whole minutes, such as 90m"

type MaxGap = Duration where is_whole_minutes(it) and it >= 0s, "must be whole minutes, such as 90m"

fn is_whole_minutes(duration: Duration) -> Bool { duration == 1m * (duration.seconds() / 60) }

// Ranks transformers by sustained overload, from the readings of the meters that they supply.
data Options {
  readings: ReadingFiles,         // CSV of meter,start,minutes,import_kwh[,export_kwh][,quality]
  connections: List<cli.File>,    // CSV of meter,transformer,from[,until], required
  ratings: List<cli.File>,        // CSV of transformer,season_start,kva, required
  corrections: List<cli.File>,    // CSV of corrected and late readings, in the form of READINGS
  transformer: Text?,             // show every overload of this one transformer
  csv: sheets.Sheet?,             // print this table as CSV, in place of the report
  zone: Text = "UTC",             // the local time zone, such as America/Chicago
  interval: Interval = 15m,       // the length of the intervals that readings are aligned to
  sustain: Sustain = 2h,          // how long an overload has to last
  max_gap: MaxGap = 4h,           // the longest gap to fill from similar days, or 0s for none
  power_factor: PowerFactor = 1,  // the homes' kW per kVA
  sizes: List<cli.File>,          // CSV of size,season_start,kva, to plan each transformer's size
  cars: CarCount?,                // how many more cars each should have room for (0 by default)
  charger: Charger?,              // the kW that each car draws (7.2 by default)
  charging: ChargingHours?,       // when the cars charge, such as 23:00-07:00 (all day by default)
}
  where not connections.is_empty(), "--connections is needed",
    not ratings.is_empty(), "--ratings is needed",
    not sizes.is_empty() or cars is none, "--cars needs --sizes",
    not sizes.is_empty() or charger is none, "--charger needs --sizes",
    not sizes.is_empty() or charging is none, "--charging needs --sizes",
    not sizes.is_empty() or csv != :plan, "--csv plan needs --sizes"

Options is cli.Cli {
  readings as "READINGS"
  connections as "-c --connections FILE"
  ratings as "-r --ratings FILE"
  corrections as "--corrections FILE"
  sizes as "--sizes FILE"
  charger as "--charger KW"
  charging as "--charging HH:MM-HH:MM"
  transformer as "-t --transformer NAME"
  csv as "--csv"
  zone as "-z --zone NAME"
}

fn Options.settings(self) -> Settings {
  Settings {
    local: tzdata.load(@zone) else fail BadInput { message: "--zone: {@zone} isn't a time zone" },
    step: @interval.seconds(),
    sustain_seconds: @sustain.seconds(),
    max_gap_seconds: @max_gap.seconds(),
    power_factor: @power_factor,
  }
}

// Reads the sizes. There's a plan just when this returns a request.
fn Options.plan_request(self) -> PlanRequest? {
  claim if succeeds and @csv == :plan { result is not none }

  if @sizes.is_empty() { return none }
  PlanRequest {
    stock: files.read_stock(paths_of(@sizes)),
    cars: Cars { count: @cars else 0, charger: @charger else 7.2, hours: @charging },
  }
}

fn warn_of_corrections(outcomes: Map<Text, Outcome>, local: Zone) {
  var replaced = 0
  for meter, outcome in outcomes {
    replaced += outcome.replaced
    for left_out in outcome.left_out {
      start = calendar.exact_text(left_out.correction.span.start, local)
      warn("ignoring the correction for meter {meter} at {start}: {left_out.obstacle.message}")
    }
  }

  if replaced > 0 { warn("replaced {replaced.with_noun("reading", "readings")}") }
}

fn warn_of_unused_readings(league: League) {
  repeats = league.sources.meters.repeats
  if repeats > 0 {
    warn("ignoring {repeats.with_noun("repeated reading", "repeated readings")}")
  }

  for stray in league.strays {
    energy = amounts.kwh(stray.energy)
    warn("meter {stray.meter} has {energy} kWh with no transformer")
  }
}

fn listing_of(league: League, transformer: Text?) -> Listing {
  from league

  name = transformer else return Listing.whole(league)
  Listing.only(league, name)
    else fail BadInput { message: "--transformer: {name} has no meters during the readings" }
}

fn paths_of(named: [cli.File]) -> List<Path> { named.map(file => file.path()) }

fn run(options: Options) -> Text {
  settings = options.settings()
  network = files.read_network(paths_of(options.connections), settings.local)
  rated = files.read_ratings(paths_of(options.ratings))
  request = options.plan_request()
  var meters = files.read_meters(paths_of(options.readings), settings.local)
  sent = files.read_corrections(paths_of(options.corrections), settings.local)
  outcomes = corrections.apply(edit meters, sent)
  warn_of_corrections(outcomes, settings.local)
  flaws = Flaws.of(meters, settings)
  if request is none {
    for silence in flaws.silences { warn(silence.message(settings.local)) }
    flaws.check_for_league(settings.local)
  } else {
    flaws.check_for_plan(settings.local)
  }

  league = League.of(Sources { meters, network, ratings: rated, settings })
  warn_of_unused_readings(league)
  listing = listing_of(league, options.transformer)
  plan = request.map(asked => Plan.of(league, asked))
  if options.csv is some(sheet) { return sheets.sheet_text(sheet, listing, plan) }
  if options.transformer is none {
    report.summary(listing, plan)
  } else {
    report.detail(listing, plan)
  }
}

fn main() -> u8 {
  options = cli.read<Options>("league") catch e { return cli.report(e) }
  output = run(options) catch e {
    return match e {
      BadInput(bad) => io.report(2, "league: {system.unquoted_line(bad.message)}")
      io.Error(reason) => io.report(2, "league: {reason}")
    }
  }

  io.with_stdout(add => add(output)) catch e { return io.report(3, "league: output was lost: {e}") }
  0
}

// Takes one transformer from its meters' readings to its standing.
import zone { Zone }
import ./calendar
import ./connections { Connection }
import ./findings { Findings, are_findings_of }
import ./gaps { estimate_gaps, is_in_short_gap }
import ./history { History }
import ./home { Coverage, Home, are_all_kept, comes_from }
import ./meters { Meters }
import ./period { grid_over }
import ./ratings { PowerFactor, Rating, Seasons }
import ./reading { Total }
import ./settings { Settings }
import ./span { Grid, Instant, Span, Step, is_within, meets }
import ./standing { Standing }
import ./transformer { Transformer }

// The home has all that its meter recorded during its stays, marked as it was recorded. Anything
// else is marked as estimated, and lies in a short gap during a stay.
spec fn is_true_to_its_meter(home: Home, meters: Meters, settings: Settings) -> Bool {
  recorded = meters.histories.get(home.meter) else return home.history.readings.is_empty()
  are_all_kept(recorded.readings, home.stays, home.history.readings)
    and every part in home.history.readings {
      comes_from(part, recorded.readings, home.stays)
        or (part.is_estimated
          and is_in_short_gap(part.span, recorded, settings.max_gap_seconds)
          and any stay in home.stays { is_within(part.span, stay) })
    }
}

fn home_of(
  meter: Str,
  take stays: List<Span>,
  meters: Meters,
  grid: Grid,
  settings: Settings,
) -> Home {
  claim result.meter == meter and result.stays == old stays
  claim is_true_to_its_meter(result, meters, settings)

  no_readings = History.empty()
  recorded = meters.histories.get(meter) else no_readings
  estimates = estimate_gaps(recorded, settings.max_gap_seconds, grid, settings.local)
  Home.of(meter, stays, recorded, estimates)
}

// There's one home for each meter, and its stays are just that meter's connections.
spec fn are_homes_of(
  homes: [Home],
  connections: [Connection],
  meters: Meters,
  settings: Settings,
) -> Bool {
  (every home in homes { is_true_to_its_meter(home, meters, settings) })
    and (every home in homes {
      every stay in home.stays {
        any own in connections { own.meter == home.meter and own.span == stay }
      }
    })
    and (every own in connections {
      any home in homes { home.meter == own.meter and home.stays.has(own.span) }
    })
    and every later in 0..homes.size {
      every earlier in 0..later { homes[earlier].meter != homes[later].meter }
    }
}

fn homes_of(
  connections: [Connection],
  meters: Meters,
  grid: Grid,
  settings: Settings,
) -> List<Home> {
  claim are_homes_of(result, connections, meters, settings)

  connections.group_by(connection => connection.meter).map((meter, own) => {
    home_of(meter, own.map(connection => connection.span), meters, grid, settings)
  })
}

fn rating_at(instant: Instant, seasons: Seasons, local: Zone) -> Rating {
  seasons.rating_on(calendar.date_at(instant, local))
}

// The transformer follows the settings, and each interval has the rating of the day that it's in.
spec fn is_rated_by(transformer: Transformer, seasons: Seasons, settings: Settings) -> Bool {
  grid = transformer.grid
  grid.step == settings.step
    and transformer.power_factor == settings.power_factor
    and every i, rating in transformer.ratings {
      Instant.of(grid.start + i * grid.step) is some(start)
        and if rating_at(start, seasons, settings.local) returns in_force { rating == in_force }
    }
}

pub spec fn have_no_data(connections: [Connection], meters: Meters) -> Bool {
  every own in connections {
    if meters.histories.get(own.meter) is some(recorded) {
      every reading in recorded.readings { not meets(reading.span, own.span) }
    }
  }
}

pub spec fn is_transformer_of(
  transformer: Transformer,
  connections: [Connection],
  meters: Meters,
  seasons: Seasons,
  settings: Settings,
) -> Bool {
  are_homes_of(transformer.homes, connections, meters, settings)
    and is_rated_by(transformer, seasons, settings)
}

// The league and the plan both judge this load.
pub fn transformer_of(
  connections: [Connection],
  meters: Meters,
  seasons: Seasons,
  period: Span,
  settings: Settings,
) -> Transformer {
  claim is_transformer_of(result, connections, meters, seasons, settings)
  claim result.has_data() or have_no_data(connections, meters)

  grid = grid_over(period, settings)
  Transformer.of(
    homes_of(connections, meters, grid, settings),
    grid,
    settings.power_factor,
    instant => rating_at(instant, seasons, settings.local),
  )
}

// The findings are those of the homes that the connections give, or there's none to find.
pub spec fn is_standing_of(
  standing: Standing,
  connections: [Connection],
  meters: Meters,
  seasons: Seasons,
  settings: Settings,
) -> Bool {
  findings = standing.findings else return have_no_data(connections, meters)
  any transformer: Transformer {
    is_transformer_of(transformer, connections, meters, seasons, settings)
      and are_findings_of(findings, transformer, settings.sustain_seconds)
  }
}

// `supplied` is the transformer's energy, and `filled` is the part of it that was estimated for
// gaps.
pub data Assessment { standing: Standing, supplied: Total, filled: Total }

pub fn assess(
  name: Str,
  connections: [Connection],
  meters: Meters,
  seasons: Seasons,
  period: Span,
  settings: Settings,
) -> Assessment {
  claim result.standing.transformer == name
  claim is_standing_of(result.standing, connections, meters, seasons, settings)

  transformer = transformer_of(connections, meters, seasons, period, settings)
  homes = transformer.homes
  var coverage = Coverage {}
  for home in homes { coverage.add(home.coverage(period)) }

  findings: Findings? = if transformer.has_data() {
    Findings.of(transformer, settings)
  } else {
    none
  }

  Assessment {
    standing: Standing { transformer: name, meters: homes.size, coverage, findings },
    supplied: transformer.energy(),
    filled: homes.sum(home => home.filled),
  }
}

// Brings the readings, connections and ratings together, one transformer at a time.
import ./assessment { Settings, assess, grid_over, is_standing_of }
import ./calendar { keeps_to_the_clock }
import ./connections { Network }
import ./input { BadInput }
import ./meters { Meters }
import ./ratings { Ratings }
import ./reading { Total, total_energy }
import ./span { Span }
import ./standing { Standing, is_ranked, ranked }

// What a meter recorded while it had no transformer.
pub data Stray { meter: Text, energy: Total }

// `metered` is the net energy of all the readings, `filled` is what was estimated for their gaps,
// and `supplied` is that of all the transformers.
pub data League {
  period: Span,
  standings: List<Standing>,
  strays: List<Stray>,
  metered: Total,
  filled: Total,
  supplied: Total,
}

pub fn League.stray_energy(self) -> Total { @strays.sum(stray => stray.energy) }

fn find_strays(meters: Meters, network: Network) -> List<Stray> {
  meters.histories.filter_map((meter, history) => {
    parts = network.unconnected_spans(meter).flat_map(span => history.during(span))
    if parts.is_empty() { none } else { Stray { meter, energy: total_energy(parts) } }
  })
}

// Returns what each transformer's meters recorded while they were on it. This goes meter by meter,
// and uses neither the groups nor the intervals, so that it can check them.
fn metered_by_transformer(meters: Meters, network: Network) -> Map<Text, Total> {
  var totals = Map<Text, Total>()
  for meter, supply in network.supplies {
    history = meters.histories.get(meter) else continue
    for connection in supply.connections {
      parts = history.during(connection.span)
      totals.get_or_insert(connection.transformer, 0) += total_energy(parts)
    }
  }

  totals
}

pub fn League.of(meters: Meters, network: Network, ratings: Ratings, settings: Settings) -> League {
  // Else a reading on one transformer could move the intervals of another.
  proved require if meters.period() is some(period) {
    if grid_over(period, settings) returns grid { keeps_to_the_clock(grid, settings.local) }
  }

  claim if succeeds {
    meters.period() == result.period and is_ranked(result.standings)
  }

  // Each transformer that has meters in the period is listed once, with its own findings.
  claim if succeeds {
    groups = network.by_transformer(result.period)
    result.standings.size == groups.size and every name, connections in groups {
      ratings.by_transformer.get(name) is some(seasons) and any standing in result.standings {
        standing.transformer == name
          and is_standing_of(standing, connections, meters, seasons, settings)
      }
    }
  }

  // It's refused only for want of readings or of a rating.
  claim if fails {
    if meters.period() is some(period) {
      any name, _ in network.by_transformer(period) { not ratings.by_transformer.has(name) }
    }
  }

  period = meters.period() else fail BadInput { message: "there are no readings" }
  groups = network.by_transformer(period)
  metered = metered_by_transformer(meters, network)
  var standings = List<Standing>(), filled: Total = 0, supplied: Total = 0
  for name, connections in groups {
    seasons = ratings.by_transformer.get(name)
      else fail BadInput { message: "transformer {name} has meters but no rating" }
    assessed = assess(name, connections, meters, seasons, period, settings)
    if assessed.supplied != (metered.get(name) else 0) + assessed.filled {
      panic("a transformer has its own meters' energy, and no other's")
    }

    filled += assessed.filled
    supplied += assessed.supplied
    standings.push(assessed.standing)
  }

  league = League {
    period,
    standings: ranked(standings),
    strays: find_strays(meters, network),
    metered: meters.energy(),
    filled,
    supplied,
  }

  // The two sides are worked out separately, so this catches a reading that's lost or counted
  // twice.
  if league.supplied + league.stray_energy() != league.metered + league.filled {
    panic("every watt-hour is on one transformer, or is a stray")
  }

  league
}

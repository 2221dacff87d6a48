// Brings the readings, connections and ratings together, one transformer at a time.
import ./assessment { assess, have_no_data, is_standing_of, is_transformer_of, transformer_of }
import ./connections { Connection, Network }
import ./input { BadInput }
import ./meters { Meters }
import ./period { is_aligned }
import ./ratings { Ratings }
import ./reading { Total, total_energy }
import ./settings { Settings }
import ./span { Span }
import ./standing { Standing, is_ranked, ranked }
import ./transformer { Transformer }

// What a meter recorded while it had no transformer.
pub data Stray { meter: Text, energy: Total }

// All that a league is worked out from.
pub data Sources { meters: Meters, network: Network, ratings: Ratings, settings: Settings }

// `groups` has each transformer's connections in the period. `metered` is the net energy of all the
// readings, `filled` is what was estimated for their gaps, and `supplied` is that of all the
// transformers.
pub type League {
  pub readonly sources: Sources,
  pub readonly period: Span,
  pub readonly groups: Map<Text, List<Connection>>,
  pub readonly standings: List<Standing>,
  pub readonly strays: List<Stray>,
  pub readonly metered: Total,
  pub readonly filled: Total,
  pub readonly supplied: Total,
}
  claim identical(@groups, @sources.network.by_transformer(@period))

pub fn League.stray_energy(self) -> Total { @strays.sum(stray => stray.energy) }

// Returns the load that a standing was judged on. It's too large to keep for every transformer.
pub fn League.transformer(self, name: Str) -> Transformer {
  claim @groups.get(name) is some(own)
    and @sources.ratings.by_transformer.get(name) is some(present)
    and is_transformer_of(result, own, @sources.meters, present, @sources.settings)
    and (result.has_data() or have_no_data(own, @sources.meters))

  seasons = @sources.ratings.by_transformer[name]
  transformer_of(@groups[name], @sources.meters, seasons, @period, @sources.settings)
}

fn find_strays(meters: Meters, network: Network) -> List<Stray> {
  meters.histories.filter_map((meter, history) => {
    parts = network.unconnected_spans(meter).flat_map(span => history.during(span))
    if parts.is_empty() { none } else { Stray { meter, energy: total_energy(parts) } }
  })
}

// Returns what each transformer's meters recorded while they were on it. This goes meter by meter,
// and uses neither the groups nor the intervals, so that it can check them.
fn metered_by_transformer(meters: Meters, network: Network) -> Map<Text, Total> {
  var totals = Map<Text, Total>()
  for meter, supply in network.supplies {
    history = meters.histories.get(meter) else continue
    for connection in supply.connections {
      parts = history.during(connection.span)
      totals.get_or_insert(connection.transformer, 0) += total_energy(parts)
    }
  }

  totals
}

pub fn League.of(take sources: Sources) -> League {
  // Else a reading on one transformer could move the intervals of another.
  proved require if sources.meters.period() is some(period) { is_aligned(period, sources.settings) }

  claim if succeeds {
    identical(result.sources, old sources)
      and result.sources.meters.period() == result.period
      and is_ranked(result.standings)
  }

  // Each transformer that has meters in the period is listed once, with its own findings.
  claim if succeeds {
    Sources { meters, network, ratings, settings } = old sources
    groups = network.by_transformer(result.period)
    result.standings.size == groups.size and every name, connections in groups {
      ratings.by_transformer.get(name) is some(seasons) and any standing in result.standings {
        standing.transformer == name
          and is_standing_of(standing, connections, meters, seasons, settings)
      }
    }
  }

  // It's refused only for want of readings or of a rating.
  claim if fails {
    Sources { meters, network, ratings, .. } = old sources
    if meters.period() is some(period) {
      any name, _ in network.by_transformer(period) { not ratings.by_transformer.has(name) }
    }
  }

  Sources { meters, network, ratings, settings } = sources
  period = meters.period() else fail BadInput { message: "there are no readings" }
  groups = network.by_transformer(period)
  metered = metered_by_transformer(meters, network)
  var standings = List<Standing>(), filled: Total = 0, supplied: Total = 0
  for name, connections in groups {
    seasons = ratings.by_transformer.get(name)
      else fail BadInput { message: "transformer {name} has meters but no rating" }
    assessed = assess(name, connections, meters, seasons, period, settings)
    if assessed.supplied != (metered.get(name) else 0) + assessed.filled {
      panic("a transformer has its own meters' energy, and no other's")
    }

    filled += assessed.filled
    supplied += assessed.supplied
    standings.push(assessed.standing)
  }

  strays = find_strays(meters, network)
  in_readings = meters.energy()
  league = League {
    sources,
    period,
    groups,
    standings: ranked(standings),
    strays,
    metered: in_readings,
    filled,
    supplied,
  }

  // The two sides are worked out separately, so this catches a reading that's lost or counted
  // twice.
  if league.supplied + league.stray_energy() != league.metered + league.filled {
    panic("every watt-hour is on one transformer, or is a stray")
  }

  league
}

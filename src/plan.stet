// Works out a remedy for each transformer. This starts from a finished league, so that the added
// cars can't change it.
import ./assessment { have_no_data, is_transformer_of }
import ./charging { Cars, Timetable, is_timetable_of }
import ./league { League, Sources }
import ./remedy { Remedy, is_remedy_for }
import ./silence { has_no_silence }
import ./site { Site, is_site_of }
import ./stock { Stock }
import ./transformer { Transformer }

// The sizes that can be ordered, and the cars that each transformer should have room for.
pub data PlanRequest { stock: Stock, cars: Cars }

// `remedies` are in the league's order, with none for a transformer that has no data.
pub data Plan { cars: Cars, remedies: List<Remedy?> }

// The remedy is for the load of the named transformer's own homes, or they have no data.
spec fn is_planned(
  remedy: Remedy?,
  name: Str,
  league: League,
  timetable: Timetable,
  request: PlanRequest,
) -> Bool {
  Sources { meters, ratings, settings, .. } = league.sources
  connections = league.groups.get(name) else return false
  seasons = ratings.by_transformer.get(name) else return false
  made = remedy else return have_no_data(connections, meters)
  any transformer: Transformer, site: Site {
    is_transformer_of(transformer, connections, meters, seasons, settings)
      and is_site_of(site, transformer, timetable, request.cars.charger)
      and is_remedy_for(made, site, seasons, request.stock, request.cars.count)
  }
}

fn remedy_for(name: Str, league: League, timetable: Timetable, request: PlanRequest) -> Remedy? {
  claim is_planned(result, name, league, timetable, request)

  transformer = league.transformer(name)
  if not transformer.has_data() { return none }
  site = Site.of(transformer, timetable, request.cars.charger)
  Remedy.of(site, league.sources.ratings.by_transformer[name], request.stock, request.cars.count)
}

pub fn Plan.of(league: League, request: PlanRequest) -> Plan {
  // Each transformer is tried in every interval of the period, however few have readings.
  proved require has_no_silence(league.period, league.sources.meters)

  // Each remedy is for its own row's homes and ratings, and for the cars that were asked for.
  claim if succeeds {
    result.cars == request.cars
      and result.remedies.size == league.standings.size
      and any whole: Timetable {
        is_timetable_of(whole, league.period, request.cars.hours, league.sources.settings)
          and every index, standing in league.standings {
            is_planned(result.remedies[index], standing.transformer, league, whole, request)
          }
      }
  }

  timetable = Timetable.of(league.period, request.cars.hours, league.sources.settings)
  remedies = league.standings.map(standing => {
    remedy_for(standing.transformer, league, timetable, request)
  })

  Plan { cars: request.cars, remedies }
}

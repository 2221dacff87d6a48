// The transformers that are to be shown, and their rows. The report and the sheets print the same
// rows, each in its own form.
import csv
import ./amounts { Hours, Kw, Kwh, Percent, Score }
import ./calendar { exact_text }
import ./findings { Peak }
import ./league { League }
import ./plan { Plan }
import ./ratings { Rating }
import ./remedy { Advice, Remedy }
import ./settings { Settings }
import ./standing { Standing, Status, is_label_of }

// It has the league's standings from `first` up to `end`.
pub type Listing { pub readonly league: read League, first: Size, end: Size }

pub fn Listing.whole(league: League) -> Listing {
  Listing { league, first: 0, end: league.standings.size }
}

// Returns none if the transformer isn't in the league.
pub fn Listing.only(league: League, name: Str) -> Listing? {
  from league

  first = try league.standings.find_where(standing => standing.transformer == name)
  Listing { league, first, end: first + 1 }
}

pub fn Listing.standings(self) -> [Standing] { @league.standings[@first..@end] }

// Only a transformer with an overload has a rank, which is its place in the whole league.
fn Listing.rank_at(self, position: Size) -> Int? {
  if @league.standings[position].overloads().is_empty() { none } else { position + 1 }
}

fn Listing.positions(self) -> List<Size> { List.filled_by(@end - @first, index => @first + index) }

pub fn Listing.league_rows(self) -> List<LeagueRow> {
  @positions().map(at => league_row(@rank_at(at), @league.standings[at], @league.sources.settings))
}

pub fn Listing.plan_rows(self, plan: Plan) -> List<PlanRow> {
  @positions().map(at => plan_row(@rank_at(at), @league.standings[at], plan.remedies[at]))
}

// An amount is none if there's nothing to work it out from.
pub data LeagueRow {
  rank: Int?,
  transformer: Text,
  overload: Text,
  score: Score,
  overloads: Int,
  overload_hours: Hours,
  suspected_hours: Hours,
  peak_start: Text?,
  peak_kw: Kw?,
  peak_rating_kva: Rating?,
  peak_loading_percent: Percent?,
  reverse_peak_kw: Kw?,
  reverse_hours: Hours?,
  reverse_kwh: Kwh?,
  meters: Int,
  estimated_percent: Percent,
  missing_percent: Percent,
}

pub LeagueRow is csv.Csv

fn league_row(rank: Int?, standing: Standing, settings: Settings) -> LeagueRow {
  claim result.transformer == standing.transformer and is_label_of(result.overload, standing)

  peak: read Peak? = standing.findings?.peak
  flow = standing.findings?.reverse_flow
  LeagueRow {
    rank,
    transformer: standing.transformer,
    overload: standing.status().label,
    score: amounts.score(standing.severity()),
    overloads: standing.overloads().size,
    overload_hours: amounts.hours(standing.overload_seconds()),
    suspected_hours: amounts.hours(standing.suspected_seconds()),
    peak_start: peak.map(it => exact_text(it.interval.start, settings.local)),
    peak_kw: peak.map(it => amounts.kw(it.energy, settings.step)),
    peak_rating_kva: peak.map(it => it.rating),
    peak_loading_percent: peak.map(it => amounts.loading_percent(it.loading)),
    reverse_peak_kw: flow.map(it => amounts.kw(it.most_in_an_interval, settings.step)),
    reverse_hours: flow.map(it => amounts.hours(it.seconds)),
    reverse_kwh: flow.map(it => amounts.kwh(it.energy)),
    meters: standing.meters,
    estimated_percent: amounts.estimated_percent(standing.coverage),
    missing_percent: amounts.missing_percent(standing.coverage),
  }
}

pub data PlanRow {
  rank: Int?,
  transformer: Text,
  overload: Text,
  room_now: Int?,
  advice: Text,
  room_after: Int?,
  peak_loading_percent: Percent?,
  measured_advice: Text,
  estimated_percent: Percent,
  missing_percent: Percent,
}

pub PlanRow is csv.Csv

fn advice_text(advice: Advice?) -> Text { advice?.label() else Status.no_data.label }

fn plan_row(rank: Int?, standing: Standing, remedy: Remedy?) -> PlanRow {
  claim result.transformer == standing.transformer and is_label_of(result.overload, standing)

  forecast = remedy?.forecast
  PlanRow {
    rank,
    transformer: standing.transformer,
    overload: standing.status().label,
    room_now: remedy?.room_now,
    advice: advice_text(remedy?.advice),
    room_after: forecast?.room,
    peak_loading_percent: forecast.map(it => amounts.loading_percent(it.loading)),
    measured_advice: advice_text(remedy?.measured_advice),
    estimated_percent: amounts.estimated_percent(standing.coverage),
    missing_percent: amounts.missing_percent(standing.coverage),
  }
}

// The results as CSV, for a spreadsheet.
import csv
import ./amounts { Hours, Kw, Kwh, Percent, Score }
import ./calendar { exact_text }
import ./league { League }
import ./plan { Plan }
import ./ratings { Rating }
import ./remedy { Remedy }
import ./settings { Settings }
import ./standing { Standing, Status, is_label_of }

// `league` and `plan` have a row for each transformer, and `peaks` one for each meter in each
// overload's peak.
pub type Sheet = league | peaks | plan

// A blank cell is an amount that there's nothing to work out from.
data LeagueRow {
  rank: Int?,
  transformer: Text,
  overload: Text,
  score: Score,
  overloads: Int,
  overload_hours: Hours,
  suspected_hours: Hours,
  peak_start: Text?,
  peak_kw: Kw?,
  peak_rating_kva: Rating?,
  peak_loading_percent: Percent?,
  reverse_peak_kw: Kw?,
  reverse_hours: Hours?,
  reverse_kwh: Kwh?,
  meters: Int,
  estimated_percent: Percent,
  missing_percent: Percent,
}

LeagueRow is csv.Csv

fn league_row(rank: Int, standing: Standing, settings: Settings) -> LeagueRow {
  claim result.transformer == standing.transformer and is_label_of(result.overload, standing)

  peak = standing.findings?.peak
  flow = standing.findings?.reverse_flow
  LeagueRow {
    rank: if standing.overloads().is_empty() { none } else { rank },
    transformer: standing.transformer,
    overload: standing.status().label,
    score: amounts.score(standing.severity()),
    overloads: standing.overloads().size,
    overload_hours: amounts.hours(standing.overload_seconds()),
    suspected_hours: amounts.hours(standing.suspected_seconds()),
    peak_start: peak.map(it => exact_text(it.interval.start, settings.local)),
    peak_kw: peak.map(it => amounts.kw(it.energy, settings.step)),
    peak_rating_kva: peak.map(it => it.rating),
    peak_loading_percent: peak.map(it => amounts.loading_percent(it.loading)),
    reverse_peak_kw: flow.map(it => amounts.kw(it.most_in_an_interval, settings.step)),
    reverse_hours: flow.map(it => amounts.hours(it.seconds)),
    reverse_kwh: flow.map(it => amounts.kwh(it.energy)),
    meters: standing.meters,
    estimated_percent: amounts.estimated_percent(standing.coverage),
    missing_percent: amounts.missing_percent(standing.coverage),
  }
}

data ShareRow {
  transformer: Text,
  overload: Text,
  start: Text,
  end: Text,
  score: Score,
  peak_start: Text,
  peak_kw: Kw,
  rating_kva: Rating,
  loading_percent: Percent,
  meter: Text,
  meter_kw: Kw,
  share_percent: Percent?,
  meter_data: Text,
}

ShareRow is csv.Csv

fn share_rows(standing: Standing, settings: Settings) -> List<ShareRow> {
  standing.overloads().flat_map(overload => overload.peak.shares.map(share => ShareRow {
    transformer: standing.transformer,
    overload: overload.certainty.name,
    start: exact_text(overload.span.start, settings.local),
    end: exact_text(overload.span.end, settings.local),
    score: amounts.score(overload.severity),
    peak_start: exact_text(overload.peak.interval.start, settings.local),
    peak_kw: amounts.kw(overload.peak.energy, settings.step),
    rating_kva: overload.peak.rating,
    loading_percent: amounts.loading_percent(overload.peak.loading),
    meter: share.meter,
    meter_kw: amounts.kw(share.energy, settings.step),
    share_percent: amounts.share_percent(share.energy, overload.peak.energy),
    meter_data: share.label(),
  }))
}

data PlanRow {
  rank: Int?,
  transformer: Text,
  overload: Text,
  room_now: Int?,
  advice: Text,
  room_after: Int?,
  peak_loading_percent: Percent?,
  measured_advice: Text,
  estimated_percent: Percent,
  missing_percent: Percent,
}

PlanRow is csv.Csv

fn plan_row(in_league: LeagueRow, remedy: Remedy?) -> PlanRow {
  forecast = remedy?.forecast
  PlanRow {
    rank: in_league.rank,
    transformer: in_league.transformer,
    overload: in_league.overload,
    room_now: remedy?.room_now,
    advice: remedy?.advice.label() else Status.no_data.label,
    room_after: forecast?.room,
    peak_loading_percent: forecast.map(it => amounts.loading_percent(it.loading)),
    measured_advice: remedy?.measured_advice.label() else Status.no_data.label,
    estimated_percent: in_league.estimated_percent,
    missing_percent: in_league.missing_percent,
  }
}

fn write<T: csv.Csv>(edit out: csv.Writer, row: T) {
  out.write_record(row) catch _ { panic("every field is one cell") }
}

// If `only` is the position of a standing, the others are left out.
pub fn sheet_text(
  sheet: Sheet,
  league: League,
  plan: Plan?,
  only: Size?,
  settings: Settings,
) -> Text {
  proved require sheet != :plan or plan is not none

  var out = csv.Writer.for_people(',', line_ending: :lf)
  match sheet {
    :league => out.write_header<LeagueRow>()
    :peaks => out.write_header<ShareRow>()
    :plan => out.write_header<PlanRow>()
  }

  for index, standing in league.standings {
    if only is some(chosen) and chosen != index { continue }
    match sheet {
      :league => write(edit out, league_row(index + 1, standing, settings))
      :peaks => for row in share_rows(standing, settings) { write(edit out, row) }
      :plan => {
        made = plan else never
        write(edit out, plan_row(league_row(index + 1, standing, settings), made.remedies[index]))
      }
    }
  }

  out.take_text()
}

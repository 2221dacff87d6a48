// The results as CSV, for a spreadsheet.
import csv
import ./amounts { Kw, Percent, Score }
import ./calendar { exact_text }
import ./listing { LeagueRow, Listing, PlanRow }
import ./plan { Plan }
import ./ratings { Rating }
import ./settings { Settings }
import ./standing { Standing }

// `league` and `plan` have a row for each transformer, and `peaks` one for each meter in each
// overload's peak.
pub type Sheet = league | peaks | plan

data ShareRow {
  transformer: Text,
  overload: Text,
  start: Text,
  end: Text,
  score: Score,
  peak_start: Text,
  peak_kw: Kw,
  rating_kva: Rating,
  loading_percent: Percent,
  meter: Text,
  meter_kw: Kw,
  share_percent: Percent?,
  meter_data: Text,
}

ShareRow is csv.Csv

fn share_rows(standing: Standing, settings: Settings) -> List<ShareRow> {
  standing.overloads().flat_map(overload => overload.peak.shares.map(share => ShareRow {
    transformer: standing.transformer,
    overload: overload.certainty.name,
    start: exact_text(overload.span.start, settings.local),
    end: exact_text(overload.span.end, settings.local),
    score: amounts.score(overload.severity),
    peak_start: exact_text(overload.peak.interval.start, settings.local),
    peak_kw: amounts.kw(overload.peak.energy, settings.step),
    rating_kva: overload.peak.rating,
    loading_percent: amounts.loading_percent(overload.peak.loading),
    meter: share.meter,
    meter_kw: amounts.kw(share.energy, settings.step),
    share_percent: amounts.share_percent(share.energy, overload.peak.energy),
    meter_data: share.label(),
  }))
}

fn write<T: csv.Csv>(edit out: csv.Writer, rows: [T]) {
  for row in rows {
    out.write_record(row) catch _ { panic("every field is one cell") }
  }
}

pub fn sheet_text(sheet: Sheet, listing: Listing, plan: Plan?) -> Text {
  proved require sheet != :plan or plan is not none

  var out = csv.Writer.for_people(',', line_ending: :lf)
  match sheet {
    :league => {
      out.write_header<LeagueRow>()
      write(edit out, listing.league_rows())
    }
    :peaks => {
      out.write_header<ShareRow>()
      settings = listing.league.sources.settings
      for standing in listing.standings() { write(edit out, share_rows(standing, settings)) }
    }
    :plan => {
      out.write_header<PlanRow>()
      write(edit out, listing.plan_rows(plan else never))
    }
  }

  out.take_text()
}

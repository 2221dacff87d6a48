// The period from the first reading to the last: its intervals, and the flaws that can stop a run.
import zone { Zone }
import ./calendar { keeps_to_the_clock }
import ./input { BadInput }
import ./meters { Meters }
import ./settings { Settings }
import ./silence { Silence, find_silences, has_no_silence }
import ./span { Grid, Instant, Span }

// Counting from local midnight keeps hours whole in a zone that's half an hour from UTC.
pub fn grid_over(period: Span, settings: Settings) -> Grid {
  midnight = calendar.start_of_day(calendar.date_at(period.start, settings.local), settings.local)
  Grid.over(period, settings.step, origin: midnight)
}

pub spec fn is_aligned(period: Span, settings: Settings) -> Bool {
  if grid_over(period, settings) returns grid { keeps_to_the_clock(grid, settings.local) }
}

// Returns where an interval would start off the local clock, or none if the period can be aligned.
fn misaligned_start(period: Span, settings: Settings) -> Instant? {
  claim if result is none { is_aligned(period, settings) }

  // The last day has to start an interval too, as it would if there were no earlier readings.
  last_day = calendar.date_at(period.end - 1, settings.local)
  end = max(period.end, calendar.start_of_day(last_day, settings.local) + settings.step)
  calendar.first_off_the_clock(grid_over(Span { ..period, end }, settings), settings.local)
}

// A misaligned start stops any run, and a silence only stops a plan.
pub data Flaws { silences: List<Silence>, misaligned_start: Instant? }

pub fn Flaws.of(meters: Meters, settings: Settings) -> Flaws {
  claim if meters.period() is some(period) {
    (if result.silences.is_empty() { has_no_silence(period, meters) })
      and (if result.misaligned_start is none { is_aligned(period, settings) })
  }

  period = meters.period() else return Flaws { silences: [], misaligned_start: none }
  Flaws { silences: find_silences(meters), misaligned_start: misaligned_start(period, settings) }
}

pub fn Flaws.check_for_league(self, local: Zone) {
  claim if succeeds { @misaligned_start is none }

  if @misaligned_start is some(start) { fail BadInput { message: interval_refusal(start, local) } }
}

// One misdated reading can be behind both kinds of flaw, so neither hides the other.
pub fn Flaws.check_for_plan(self, local: Zone) {
  claim if succeeds { @silences.is_empty() and @misaligned_start is none }

  var reasons = @silences.map(silence => "--sizes: {silence.message(local)}")
  if @misaligned_start is some(start) { reasons.push(interval_refusal(start, local)) }
  if not reasons.is_empty() { fail BadInput { message: reasons.join("; ") } }
}

fn interval_refusal(start: Instant, local: Zone) -> Text {
  "--interval: the clocks move by part of an interval,"
    + " so one would start at {calendar.exact_text(start, local)}"
}

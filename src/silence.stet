// Finds the long stretches in which no meter has a reading, as a misdated reading would leave.
import ./meters { Meters }
import ./span { Span, is_within, meets }

spec fn is_silent(span: Span, meters: Meters) -> Bool {
  span.end - span.start > 1000 * 24 * 3600 and every _, history in meters.histories {
    every reading in history.readings { not meets(reading.span, span) }
  }
}

pub spec fn has_no_silence(period: Span, meters: Meters) -> Bool {
  every span: Span { not (is_within(span, period) and is_silent(span, meters)) }
}

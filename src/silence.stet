// Finds the long stretches in which no meter has a reading, as a misdated reading would leave.
import zone { Zone }
import ./calendar
import ./meters { Meters }
import ./span { Instant, Span, includes, is_within, meets }

const longest_pause_days = 1000
const longest_pause = longest_pause_days * 24 * 3600

spec fn is_silent(span: Span, meters: Meters) -> Bool {
  span.end - span.start > 1000 * 24 * 3600 and every _, history in meters.histories {
    every reading in history.readings { not meets(reading.span, span) }
  }
}

pub spec fn has_no_silence(period: Span, meters: Meters) -> Bool {
  every span: Span { not (is_within(span, period) and is_silent(span, meters)) }
}

// The meter and the time of a reading.
pub data Edge { meter: Text, span: Span }

// It lasts from the end of the reading `before` to the start of the one `after`.
pub data Silence { before: Edge, after: Edge }

spec fn is_recorded(edge: Edge, meters: Meters) -> Bool {
  meters.histories.get(edge.meter) is some(history)
    and any reading in history.readings { reading.span == edge.span }
}

spec fn is_silence_of(silence: Silence, meters: Meters) -> Bool {
  (start, end) = (silence.before.span.end, silence.after.span.start)
  is_recorded(silence.before, meters)
    and is_recorded(silence.after, meters)
    and start < end
    and is_silent(Span { start, end }, meters)
}

spec fn covers(silence: Silence, span: Span) -> Bool {
  silence.before.span.end <= span.start and span.end <= silence.after.span.start
}

// Of the readings that have started by `instant`, returns the last to end. A tie goes by name.
fn edge_before(instant: Instant, meters: Meters) -> Edge? {
  claim if result is some(edge) { is_recorded(edge, meters) and edge.span.start <= instant }
  claim every _, history in meters.histories {
    every reading in history.readings {
      reading.span.start > instant or (result is some(edge) and reading.span.end <= edge.span.end)
    }
  }

  edges = meters.histories.filter_map((meter, history) => {
    last = try history.readings.get(history.count_started_by(instant) - 1)
    Edge { meter, span: last.span }
  })

  edges.min_by(edge => (-edge.span.end, edge.meter[..]))
}

// Returns the first reading to start after `instant`. A tie goes by name.
fn edge_after(instant: Instant, meters: Meters) -> Edge? {
  claim if result is some(edge) { is_recorded(edge, meters) and edge.span.start > instant }
  claim every _, history in meters.histories {
    every reading in history.readings {
      reading.span.start <= instant
        or (result is some(edge) and edge.span.start <= reading.span.start)
    }
  }

  edges = meters.histories.filter_map((meter, history) => {
    next = try history.readings.get(history.count_started_by(instant))
    Edge { meter, span: next.span }
  })

  edges.min_by(edge => (edge.span.start, edge.meter[..]))
}

fn silence_at(instant: Instant, meters: Meters) -> Silence? {
  claim if result is some(silence) { is_silence_of(silence, meters) }
  claim if meters.period() is some(period) {
    every span: Span {
      if is_within(span, period) and is_silent(span, meters) and includes(span, instant) {
        result is some(silence) and covers(silence, span)
      }
    }
  }

  before = try edge_before(instant, meters)
  after = try edge_after(instant, meters)
  if after.span.start - before.span.end > longest_pause { Silence { before, after } } else { none }
}

// Returns them in order of time.
pub fn find_silences(meters: Meters) -> List<Silence> {
  claim every silence in result { is_silence_of(silence, meters) }
  claim if meters.period() is some(period) {
    every span: Span {
      if is_within(span, period) and is_silent(span, meters) {
        any silence in result { covers(silence, span) }
      }
    }
  }

  period = meters.period() else return []
  var silences = List<Silence>()

  // A silence is too long to fit between two of these instants.
  for index in 0..period.seconds().ceil_div(longest_pause) {
    invariant every span: Span {
      if is_within(span, period) and is_silent(span, meters) {
        span.start > period.start + (index - 1) * longest_pause
          or any silence in silences { covers(silence, span) }
      }
    }

    instant = period.start + index * longest_pause
    silences.push_unique(silence_at(instant, meters) else continue)
  }

  silences
}

fn Edge.text(self, local: Zone) -> Text {
  "meter {@meter} at {calendar.exact_text(@span.start, local)}"
}

pub fn Silence.message(self, local: Zone) -> Text {
  "no meter has a reading for more than {longest_pause_days.with_commas()} days,"
    + " between {@before.text(local)} and {@after.text(local)}"
}

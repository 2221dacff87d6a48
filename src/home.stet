// What one meter contributes to one transformer.
import ./history { History }
import ./reading { Reading, Total, is_cut_from, total_energy }
import ./span { Span, meets }

// How the time that meters were connected is accounted for, in seconds. The rest was measured.
pub data Coverage { connected: Int = 0, estimated: Int = 0, missing: Int = 0 }

pub fn Coverage.add(edit self, other: Coverage) {
  @connected += other.connected
  @estimated += other.estimated
  @missing += other.missing
}

// A meter's part in one interval's load. If `is_measured_only`, `energy` has no estimates in it.
pub data Share { meter: Text, energy: Int, coverage: Coverage, is_measured_only: Bool }

// Says how far the share can be trusted.
pub fn Share.label(self) -> Str {
  if @is_measured_only and @coverage.estimated > 0 { return "estimate left out" }
  if @coverage.missing == @coverage.connected { return "missing" }
  if @coverage.missing > 0 { return "incomplete" }
  if @coverage.estimated > 0 { "estimated" } else { "measured" }
}

// `history` has only what the meter recorded during `stays`, when it was on this transformer.
// `filled` is the energy in it that came from estimating gaps.
pub data Home { meter: Text, stays: List<Span>, history: History, filled: Total }

// `part` is what one of the readings has in one of the stays.
pub spec fn comes_from(part: Reading, readings: [Reading], stays: [Span]) -> Bool {
  any stay in stays {
    any reading in readings { is_cut_from(part, reading, stay) }
  }
}

// Whatever one of the readings has in one of the stays is among the parts.
pub spec fn are_all_kept(readings: [Reading], stays: [Span], parts: [Reading]) -> Bool {
  every stay in stays {
    every reading in readings {
      if meets(reading.span, stay) {
        any part in parts { is_cut_from(part, reading, stay) }
      }
    }
  }
}

fn parts_during(history: History, stays: [Span]) -> List<Reading> {
  claim every part in result { comes_from(part, history.readings, stays) }
  claim are_all_kept(history.readings, stays, result)

  stays.flat_map(stay => history.during(stay))
}

fn merged(take readings: List<Reading>) -> History {
  claim every reading in old readings { result.readings.has(reading) }
  claim every reading in result.readings { (old readings).has(reading) }

  History.of(readings) catch _ {
    panic("a meter's stays, readings and estimates don't overlap")
  }
}

pub fn Home.of(
  meter: Str,
  take stays: List<Span>,
  recorded: History,
  take estimates: List<Reading> = [],
) -> Home {
  claim result.meter == meter and result.stays == old stays

  // The home has just the readings and estimates of its stays, each with its own mark.
  claim every part in result.history.readings {
    comes_from(part, recorded.readings, result.stays)
      or comes_from(part, old estimates, result.stays)
  }

  claim are_all_kept(recorded.readings, result.stays, result.history.readings)
  claim are_all_kept(old estimates, result.stays, result.history.readings)

  fills = parts_during(merged(estimates), stays)
  history = merged(parts_during(recorded, stays) + fills)
  Home { meter, stays, history, filled: total_energy(fills) }
}

pub fn Home.coverage(self, span: Span) -> Coverage {
  connected = @stays.sum(stay => stay.overlap(span)?.seconds() else 0)
  parts = @history.during(span)
  Coverage {
    connected,
    estimated: parts.sum(part => if part.is_estimated { part.span.seconds() } else { 0 }),
    missing: connected - parts.sum(part => part.span.seconds()),
  }
}

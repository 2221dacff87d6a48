// What one meter contributes to one transformer.
import ./history { History }
import ./span { Span }

// How the time that meters were connected is accounted for, in seconds. The rest was measured.
pub data Coverage { connected: Int = 0, estimated: Int = 0, missing: Int = 0 }

pub fn Coverage.add(edit self, other: Coverage) {
  @connected += other.connected
  @estimated += other.estimated
  @missing += other.missing
}

// `history` has only what the meter recorded during `stays`, when it was on this transformer.
pub data Home { meter: Text, stays: List<Span>, history: History }

pub fn Home.of(meter: Str, take stays: List<Span>, recorded: History) -> Home {
  history = History.of(stays.flat_map(stay => recorded.during(stay))) catch _ {
    panic("a meter's stays don't overlap, and nor do its readings")
  }

  Home { meter, stays, history }
}

pub fn Home.coverage(self, span: Span) -> Coverage {
  connected = @stays.sum(stay => stay.overlap(span)?.seconds() else 0)
  parts = @history.during(span)
  Coverage {
    connected,
    estimated: parts.sum(part => if part.is_estimated { part.span.seconds() } else { 0 }),
    missing: connected - parts.sum(part => part.span.seconds()),
  }
}

// What one meter contributes to one transformer.
import ./history { History }
import ./reading { Reading }
import ./span { Span }

// How the time that meters were connected is accounted for, in seconds. The rest was measured.
pub data Coverage { connected: Int = 0, estimated: Int = 0, missing: Int = 0 }

pub fn Coverage.add(edit self, other: Coverage) {
  @connected += other.connected
  @estimated += other.estimated
  @missing += other.missing
}

// Says in a word how far a share can be trusted.
pub fn Coverage.label(self) -> Str {
  if @missing == @connected { return "missing" }
  if @missing > 0 { return "incomplete" }
  if @estimated > 0 { "estimated" } else { "measured" }
}

// A meter's part in one interval's load.
pub data Share { meter: Text, energy: Int, coverage: Coverage }

// `history` has only what the meter recorded during `stays`, when it was on this transformer.
// `filled` is the energy in it that came from estimating gaps.
pub data Home { meter: Text, stays: List<Span>, history: History, filled: Int }

fn merged(take readings: List<Reading>) -> History {
  History.of(readings) catch _ {
    panic("a meter's stays, readings and estimates don't overlap")
  }
}

pub fn Home.of(
  meter: Str,
  take stays: List<Span>,
  recorded: History,
  take estimates: List<Reading> = [],
) -> Home {
  estimated = merged(estimates)
  fills = stays.flat_map(stay => estimated.during(stay))
  history = merged(stays.flat_map(stay => recorded.during(stay)) + fills)
  Home { meter, stays, history, filled: fills.sum(part => part.energy) }
}

pub fn Home.coverage(self, span: Span) -> Coverage {
  connected = @stays.sum(stay => stay.overlap(span)?.seconds() else 0)
  parts = @history.during(span)
  Coverage {
    connected,
    estimated: parts.sum(part => if part.is_estimated { part.span.seconds() } else { 0 }),
    missing: connected - parts.sum(part => part.span.seconds()),
  }
}

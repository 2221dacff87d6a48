// What every kind of input has in common.
import zone { Zone }
import ./calendar
import ./span { Instant }

// A mistake in the input, worded for the person who has to correct it.
pub data BadInput { message: Text }

// The name of a meter or a transformer.
pub type Id = Text where not it.is_empty(), "can't be blank"

pub spec fn is_time_in(cell: Str, instant: Int, local: Zone) -> Bool {
  calendar.read_instant(cell, local) returns parsed and parsed == instant
}

pub fn read_time(column: Str, cell: Str, local: Zone) -> Instant {
  claim if succeeds { is_time_in(cell, result, local) }

  calendar.read_instant(cell, local) catch e {
    fail BadInput { message: "{column}: \"{cell}\" {e.message}" }
  }
}

// What the three kinds of input have in common.
import zone { Zone }
import ./calendar
import ./span { Instant }

// A mistake in the input, worded for the person who has to correct it.
pub data BadInput { message: Text }

// The name of a meter or a transformer.
pub type Id = Text where not it.is_empty(), "can't be blank"

pub fn read_time(column: Str, cell: Str, local: Zone) -> Instant {
  calendar.read_instant(cell, local) catch e {
    fail BadInput { message: "{column}: \"{cell}\" {e.message}" }
  }
}

// What the tests of several modules share.
import tzdata
import zone { Zone }
import ./calendar
import ./span { Instant }

// In 2026, its clocks go forward on March 8 and back on November 1.
pub fn chicago() -> Zone { tzdata.load("America/Chicago") else panic("that's a zone") }

pub fn at(text: Str) -> Instant {
  calendar.read_instant(text, chicago()) catch _ { panic("a test's time is valid") }
}

// What the tests of several modules share.
import tzdata
import zone { Zone }
import ./calendar
import ./history { History }
import ./reading { Reading }
import ./settings { Settings }
import ./span { Instant, Span, Step }

// In 2026, its clocks go forward on March 8 and back on November 1.
pub fn chicago() -> Zone { tzdata.load("America/Chicago") else panic("that's a zone") }

// These fill no gaps.
pub fn settings_of(step: Step, sustain_seconds: Int) -> Settings {
  Settings { local: chicago(), step, sustain_seconds, max_gap_seconds: 0, power_factor: 1 }
}

pub fn at(text: Str) -> Instant {
  calendar.read_instant(text, chicago()) catch _ { panic("a test's time is valid") }
}

pub fn between(start: Str, end: Str) -> Span { Span { start: at(start), end: at(end) } }

// Returns so many watt-hours in the program's unit of energy.
pub fn wh(watt_hours: Int) -> Int { watt_hours * 60_000 }

// Returns consecutive hourly readings, each of so many kilowatt-hours.
pub fn hourly(start: Str, kwh: [Int]) -> List<Reading> {
  List.filled_by(kwh.size, hour => Reading {
    span: Span { start: at(start) + hour * 3600, end: at(start) + (hour + 1) * 3600 },
    energy: wh(kwh[hour] * 1000),
  })
}

pub fn history_of(take readings: List<Reading>) -> History {
  History.of(readings) catch _ { panic("a test's readings don't overlap") }
}

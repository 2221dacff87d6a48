import ./helpers { between, history_of, hourly, settings_of, wh }
import ./home { Home }
import ./span { Grid, all_time }

// Each list is one home's hourly kilowatt-hours from noon, on a transformer of 10 kVA.
fn findings_of(usage: [List<Int>], sustain_seconds: Int = 7200) -> Findings {
  homes = List.filled_by(usage.size, index => {
    Home.of("M{index}", [all_time], history_of(hourly("2026-07-14 12:00", usage[index])))
  })

  transformer = Transformer.of(homes, Grid { start: 0, step: 900, count: 1 }, 1, _ => 10)
  Findings.of(transformer, settings_of(step: 900, sustain_seconds))
}

test "the peak is of simultaneous demand" {
  findings = findings_of([[9, 9, 1, 1], [0, 0, 7, 7]])
  expect findings.peak.loading == 900_000
  expect findings.peak.interval == between("2026-07-14 12:00", "2026-07-14 12:15")
  expect findings.overloads.is_empty()
}

test "an overload has its own peak, and a severity of depth times duration" {
  findings = findings_of([[30, 5, 11, 15, 5]])
  expect findings.peak.loading == 3_000_000
  severity: Severity = severity_per_second / 10 * 6 * 3600
  expect findings.overloads.map(
    overload => (overload.span, overload.severity, overload.peak.loading)
  ) == [(between("2026-07-14 14:00", "2026-07-14 16:00"), severity, 1_500_000)]
}

test "shares are of the peak's own interval, and the largest in its direction comes first" {
  shares_of_peak = findings_of([[1, 8], [12, 0], [-2, 0]]).peak.shares
  expect shares_of_peak.map(share => (share.meter, share.energy))
    == [("M1", wh(3000)), ("M0", wh(250)), ("M2", wh(-500))]
  expect findings_of([[1], [-4], [-8]]).peak.shares.map(share => share.meter) == ["M2", "M1", "M0"]
}

test "an overload isn't sustained until it has lasted the whole time" {
  expect findings_of([[11, 11]], 7201).overloads.is_empty()
}

test "flow is reversed only when exports exceed the neighbors' demand" {
  expect findings_of([[-3, -4, -6, -1], [3, 2, 1, 2]]).reverse_flow
    == ReverseFlow { seconds: 7200, energy: wh(7000), most_in_an_interval: wh(1250) }
}

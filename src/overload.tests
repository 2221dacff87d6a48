// Each pair is an interval's net load and its measured part, against a capacity of 100.
fn slots_of(loads: [(Int, Int)], margin: Size = 0) -> List<Slot> {
  loads.map(((net, measured)) => Slot { load: Load { net, measured }, capacity: 100, margin })
}

fn measured(loads: [Int]) -> List<Slot> { slots_of(loads.map(net => (net, net))) }

fn labels(loads: [(Int, Int)], margin: Size = 0) -> List<Certainty> {
  find_overload_runs(slots_of(loads, margin), 2).map(overload => overload.certainty)
}

test "a spike isn't sustained, and a load at the rating isn't over it" {
  expect find_overload_runs(measured([900, 100, 100, 101, 101, 0]), 2)
    == [OverloadRun { run: Run { first: 3, end: 5 }, certainty: :confirmed }]
}

test "reverse flow can overload a transformer" {
  expect labels([(-101, -101), (-150, -150), (-100, -100), (-150, -150)]) == [:confirmed]
}

test "an overload that needs estimates for its depth or its length is suspected" {
  expect labels([(120, 90), (120, 100)]) == [:suspected]
  expect labels([(120, 120), (120, 90), (120, 120)]) == [:suspected]
}

test "an estimate doesn't cast doubt on an overload that shows without it" {
  expect labels([(150, 110), (150, 110)]) == [:confirmed]
  expect labels([(120, 90), (120, 120), (120, 120)]) == [:confirmed]
}

test "measured exports don't confirm an estimated demand" {
  expect labels([(120, -120), (120, -120)]) == [:suspected]
}

test "an overload that needs the estimates left out is suspected" {
  expect labels([(90, 120), (100, 120)]) == [:suspected]
  expect labels([(-120, 150), (-120, 150)]) == [:suspected]
  expect labels([(120, 0), (0, 120)]) == [:suspected]
  expect labels([(110, 150), (110, 150)]) == [:confirmed]
}

test "the measured load is judged only if it's above the rating and further from zero" {
  loads = [(90, 120), (50, 100), (130, 120), (-120, 120), (-130, 120), (110, -120)]
  expect slots_of(loads).map(slot => slot.judged()) == [120, 50, 130, -120, -130, -120]
}

test "the margin applies to finding, confirming and judging alike" {
  sign = each(1, -1)
  expect labels([(105 * sign, 105 * sign); 2], margin: 5) == []
  expect labels([(106 * sign, 106 * sign); 2], margin: 5) == [:confirmed]
  expect labels([(106 * sign, 105 * sign); 2], margin: 5) == [:suspected]
  expect labels([(105 * sign, 106 * sign); 2], margin: 5) == [:suspected]
  expect slots_of([(0, 105 * sign), (0, 106 * sign)], margin: 5).map(slot => slot.judged())
    == [0, 106 * sign]
}

test "the peak is judged against the rating of its time, and the first of equals wins" {
  var slots = measured([150, 120, -120, 10])
  slots[0].capacity = 200
  expect find_peak(slots, Run { first: 0, end: 4 }) == 1
  expect find_peak(slots, Run { first: 2, end: 4 }) == 2
}

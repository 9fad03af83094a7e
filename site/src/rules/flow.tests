import ./helpers { Tangle, opening, small_dairy, soaked }

fn pipes_with(fluid: Fluid, open: [Int]) -> List<Int> {
  flow = Flow(small_dairy(), opening(open))
  List.filled_by(7, i => Int(i)).filter(pipe => flow.fluids_in(Size(pipe)).has(fluid))
}

test "with every valve closed, each liquid stays at its vessel" {
  expect pipes_with(:raw, []) == [0]
  expect pipes_with(:pasteurized, []) == [3]
  expect pipes_with(:cleaning, []) == [4, 6]
}

test "a hot pasteurizer treats raw milk, and a cold one lets it through" {
  expect pipes_with(:raw, [0, 1]) == [0, 1]
  expect pipes_with(:pasteurized, [0, 1]) == [2, 3]
  expect pipes_with(:raw, [0]) == [0, 1, 2]
  expect pipes_with(:pasteurized, [0]) == [3]
}

test "heat doesn't turn cleaning fluid into anything else" {
  expect pipes_with(:cleaning, [5, 1]) == [1, 2, 4, 6]
}

test "milk goes backward through an open valve and a cold pasteurizer, but not a hot one" {
  expect pipes_with(:pasteurized, [2, 4]) == [1, 2, 3, 5]
  expect pipes_with(:pasteurized, [1, 2, 4]) == [2, 3, 5]
}

test "the flow matches a slow model" (tangle: Tangle) {
  (plant, states) = (tangle.plant(), tangle.first_states())
  flow = Flow(plant, states)
  for i, vessel in plant.vessels {
    found = Set.of(flow.reaches[i].keys().map(spot => (spot.pipe, spot.fluid)))
    expect found.same_as(soaked(plant, states, vessel))
  }
}

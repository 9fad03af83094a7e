import ./helpers { Tangle, opening, plant_of, small_dairy, soaked }

fn verdict_on(written: [Int], programmed: [Int]) -> Verdict {
  judge(small_dairy(), opening(written), opening(programmed))
}

test "a valve between two dry pipes is a harmless difference" {
  expect verdict_on([], []) == :same
  expect verdict_on([], [3]) == :harmless
}

test "wetting one more pipe isn't harmless, even a dead end" {
  expect verdict_on([0, 1, 2], [0, 1, 2, 3]) == :different
}

test "water in place of caustic isn't harmless, though both are cleaning fluid" {
  expect verdict_on([5], [6]) == :different
}

test "a closed tank inlet isn't harmless, though there's pasteurized milk on both sides of it" {
  expect verdict_on([0, 1, 2], [0, 1]) == :different
}

test "a valve that lets the product tank back through a cold pasteurizer isn't harmless" {
  expect verdict_on([2], [2, 3]) == :different
}

test "a cold wash isn't a hot one, but the heat makes no odds to dry pipes" {
  expect verdict_on([1, 6], [6]) == :heat_differs and verdict_on([6], [1, 6]) == :heat_differs
  expect verdict_on([1], []) == :harmless
  expect verdict_on([1, 6], [6, 3]) == :different
}

test "heat counts if only the pasteurizer's outlet is wet" {
  plant = plant_of(2, [(:pasteurizer, 0, 1)], [(:product, 1)])
  expect heat_differences(plant, [:open], [:open]) == []
  expect heat_differences(plant, [:open], [:closed]) == [0]
}

test "the heat differs at just the pasteurizers that the slow model wets" (tangle: Tangle) {
  (plant, first, second) = (tangle.plant(), tangle.first_states(), tangle.second_states())
  wet = plant.vessels.flat_map(
    it => soaked(plant, first, it).keys() + soaked(plant, second, it).keys()
  )
  found = heat_differences(plant, first, second)
  for i, valve in plant.valves {
    is_reached = wet.any(((pipe, _)) => pipe == valve.inlet or pipe == valve.outlet)
    expect found.has(i) == (valve.kind is :pasteurizer and is_reached and first[i] != second[i])
  }
}

test "a danger in either table, or in both, is a danger" {
  expect verdict_on([0, 1, 2], [0, 2]) == :dangerous
  expect verdict_on([0, 2], [0, 1, 2]) == :dangerous
  expect verdict_on([0, 2], [0, 2]) == :dangerous
}

test "a pipe is extra only in the flow that wets it" {
  (with_bypass, without) =
    (Flow(small_dairy(), opening([0, 1, 3])), Flow(small_dairy(), opening([0, 1])))
  expect extra_pipes(with_bypass, without) == [5]
  expect extra_pipes(without, with_bypass) == []
}

test "one side or the other has an extra pipe just when the flows differ" (tangle: Tangle) {
  (plant, first, second) = (tangle.plant(), tangle.first_states(), tangle.second_states())
  (ours, theirs) = (Flow(plant, first), Flow(plant, second))
  marked = extra_pipes(ours, theirs) + extra_pipes(theirs, ours)
  expect marked.is_empty() == have_same_flow(plant, first, second)
}

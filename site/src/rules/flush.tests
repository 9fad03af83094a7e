import random
import ./helpers { from_tanks, plant_of, some_plant, some_setting, washed_out }

fn cleared_of(fluid: Fluid, plant: Plant, open: [Int]) -> List<Size> {
  states = List.filled_by(plant.valves.size, i => if open.has(i) { State.open } else { :closed })
  cleared = Turnover(plant, states).cleared
  positions(plant.pipes.size).filter(pipe => cleared.has(Spot { pipe, fluid }))
}

//     raw (0)--V0--+
//   rinse (1)--V1--+-(3)--[V3 heats]--(4)-+--V4--(5) drain
// caustic (2)--V2--+                      +--V5--(6)
fn washable() -> Plant {
  plant_of(
    7,
    [
      (:shutoff, 0, 3), (:shutoff, 1, 3), (:shutoff, 2, 3), (:pasteurizer, 3, 4), (:shutoff, 4, 5),
      (:shutoff, 4, 6),
    ],
    [(:raw, 0), (:rinse, 1), (:cleaning, 2), (:drain, 5)],
  )
}

test "water clears both fluids on its way to a drain, hot or cold, but not from a dead end" {
  (fluid, open) = (each(Fluid.raw, :cleaning), each<List<Int>>([1, 4, 5], [1, 3, 4, 5]))
  expect cleared_of(fluid, washable(), open) == [1, 3, 4, 5]
  expect cleared_of(fluid, washable(), [1, 5]) == []
}

test "milk from a hot pasteurizer clears only raw milk, and only if a silo feeds it" {
  expect cleared_of(:raw, washable(), [0, 3, 4, 5]) == [4, 5]
  expect cleared_of(:cleaning, washable(), [0, 3, 4, 5]) == []
  expect cleared_of(:raw, washable(), [3, 4]) == [] and cleared_of(:raw, washable(), [0, 4]) == []
}

test "a flush spares what a tank could supply" {
  expect cleared_of(:cleaning, washable(), [1, 2, 4]) == []
  expect cleared_of(:raw, washable(), [1, 2, 4]) == [1, 3, 4, 5]
  expect cleared_of(:raw, washable(), [0, 1, 3, 4]) == [4, 5]
}

test "milk's route crosses no hot pasteurizer, though a second one starts a flush of its own" {
  in_line = plant_of(3, [(:pasteurizer, 0, 1), (:pasteurizer, 1, 2)], [(:raw, 0), (:drain, 2)])
  expect cleared_of(:raw, in_line, [0]) == [1, 2] and cleared_of(:raw, in_line, [0, 1]) == [2]
  drained_before = plant_of(2, [(:pasteurizer, 0, 1)], [(:raw, 0), (:drain, 0)])
  expect cleared_of(:raw, drained_before, [0]) == []
}

test "what's supplied and cleared matches a slow model" (seed: u32) {
  var rng = random.new(seed)
  for _ in 0..10 {
    plant = some_plant(edit rng)
    states = some_setting(edit rng, plant, 0.5)
    found = Turnover(plant, states)
    expect Set.of(found.supplied.keys().map(it => (it.pipe, it.fluid))) == from_tanks(plant, states)
    expect Set.of(found.cleared.map(it => (it.pipe, it.fluid))) == washed_out(plant, states)
  }
}

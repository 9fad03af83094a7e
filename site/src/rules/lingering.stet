// What it means for a fluid to be left in a pipe, over any number of runs. None of this is built
// into the page. It's what the claims on `leftovers.follow` are stated in.
import ./flow { Spot, is_move }
import ./flush { is_cleared, is_supplied }
import ./plant { Fluid, Plant, State, Vessel }

// A leftover moves as it would from a tank.
pub spec fn can_move(plant: Plant, states: [State], from: Spot, to: Spot) -> Bool {
  any path: List<Spot> {
    path.size > 0
      and path[0] == from
      and path[path.size - 1] == to
      and every i in 1..path.size { is_move(plant, states, path[i - 1], path[i]) }
  }
}

// It's raw milk or cleaning fluid, in a pipe that no finished product stands on.
pub spec fn can_linger(plant: Plant, spot: Spot) -> Bool {
  spot.fluid is :raw | :cleaning and every vessel in plant.vessels {
    if vessel.role is :product | :filler { vessel.pipe != spot.pipe }
  }
}

// Whether the fluid is in the pipe after `runs` whole runs, and `done` steps of the next one.
pub spec fn is_left(plant: Plant, steps: [List<State>], runs: Int, done: Int, spot: Spot) -> Bool {
  decreases (max(runs, 0), max(done, 0))

  if done <= 0 {
    return runs > 0 and is_left(plant, steps, runs - 1, steps.size, spot)
  }

  states = steps.get(done - 1) else return false
  is_reached = is_supplied(plant, states, spot) or any from: Spot {
    is_left(plant, steps, runs, done - 1, from) and can_move(plant, states, from, spot)
  }

  is_reached and can_linger(plant, spot) and not is_cleared(plant, states, spot)
}

// In the first run, or in any later one if the sequence repeats.
pub spec fn is_held(
  plant: Plant,
  steps: [List<State>],
  repeats: Bool,
  at: Int,
  spot: Spot,
) -> Bool {
  any runs: Size {
    (repeats or runs == 0) and is_left(plant, steps, runs, at, spot)
  }
}

// In the step at `at`, a leftover could reach this finished product, as raw milk or cleaning fluid.
pub spec fn could_spoil(
  plant: Plant,
  steps: [List<State>],
  repeats: Bool,
  at: Int,
  target: Vessel,
  fluid: Fluid,
) -> Bool {
  0 <= at < steps.size
    and target.role is :product | :filler
    and fluid is :raw | :cleaning
    and any from: Spot {
      is_held(plant, steps, repeats, at, from)
        and can_move(plant, steps[at], from, Spot { pipe: target.pipe, fluid })
    }
}

pub spec fn is_free_of_carry_over(plant: Plant, steps: [List<State>], repeats: Bool) -> Bool {
  every at in 0..steps.size {
    every target in plant.vessels {
      every fluid: Fluid { not could_spoil(plant, steps, repeats, at, target, fluid) }
    }
  }
}

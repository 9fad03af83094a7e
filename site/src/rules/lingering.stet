// What it means for a fluid to be left in a pipe, over any number of runs. None of this is built
// into the page. It's what the claims on `leftovers.follow` are stated in.
import ./danger { are_joined, is_dangerous }
import ./flow { Spot, can_reach, is_move }
import ./flush { is_cleared, is_supplied }
import ./leftovers { Held, next }
import ./plant { Fluid, Plant, State, Vessel }

spec fn is_path(plant: Plant, states: [State], path: [Spot]) -> Bool {
  path.size > 0 and every i in 1..path.size { is_move(plant, states, path[i - 1], path[i]) }
}

// A leftover moves as it would from a tank.
pub spec fn can_move(plant: Plant, states: [State], from: Spot, to: Spot) -> Bool {
  any path: List<Spot> {
    is_path(plant, states, path) and path[0] == from and path[path.size - 1] == to
  }
}

// It's raw milk or cleaning fluid, in a pipe that no finished product stands on.
pub spec fn can_linger(plant: Plant, spot: Spot) -> Bool {
  spot.fluid is :raw | :cleaning and every vessel in plant.vessels {
    if vessel.role is :product | :filler { vessel.pipe != spot.pipe }
  }
}

// Whether the fluid is in the pipe after `runs` whole runs, and `done` steps of the next one.
pub spec fn is_left(plant: Plant, steps: [List<State>], runs: Int, done: Int, spot: Spot) -> Bool {
  decreases (max(runs, 0), max(done, 0))

  if done <= 0 {
    return runs > 0 and is_left(plant, steps, runs - 1, steps.size, spot)
  }

  states = steps.get(done - 1) else return false
  is_reached = is_supplied(plant, states, spot) or any from: Spot {
    is_left(plant, steps, runs, done - 1, from) and can_move(plant, states, from, spot)
  }

  is_reached and can_linger(plant, spot) and not is_cleared(plant, states, spot)
}

// A proof's own number has no upper limit.
spec data Runs { count: Int }

// In the first run, or in any later one if the sequence repeats.
pub spec fn is_held(
  plant: Plant,
  steps: [List<State>],
  repeats: Bool,
  at: Int,
  spot: Spot,
) -> Bool {
  any runs: Runs {
    (runs.count == 0 or (repeats and runs.count > 0))
      and is_left(plant, steps, runs.count, at, spot)
  }
}

// In the step at `at`, a leftover could reach this finished product, as raw milk or cleaning fluid.
pub spec fn could_carry_over(
  plant: Plant,
  steps: [List<State>],
  repeats: Bool,
  at: Int,
  target: Vessel,
  fluid: Fluid,
) -> Bool {
  0 <= at < steps.size
    and plant.vessels.has(target)
    and target.role is :product | :filler
    and fluid is :raw | :cleaning
    and any from: Spot {
      is_held(plant, steps, repeats, at, from)
        and can_move(plant, steps[at], from, Spot { pipe: target.pipe, fluid })
    }
}

pub spec fn has_carry_over(plant: Plant, steps: [List<State>], repeats: Bool, at: Int) -> Bool {
  steps.get(at) is some(states)
    and not is_dangerous(plant, states)
    and any target in plant.vessels {
      any fluid: Fluid { could_carry_over(plant, steps, repeats, at, target, fluid) }
    }
}

pub spec fn is_free_of_carry_over(plant: Plant, steps: [List<State>], repeats: Bool) -> Bool {
  every at in 0..steps.size {
    every target in plant.vessels {
      every fluid: Fluid {
        not could_carry_over(plant, steps, repeats, at, target, fluid)
      }
    }
  }
}

// This says what must never happen in a dairy's own terms, without the rules on flushes. A wash
// reaches a pipe, no rinse water gets there, and a later step joins that pipe to finished product.
pub proof fn no_missed_rinse_passes(
  plant: Plant,
  steps: [List<State>],
  repeats: Bool,
  tank: Vessel,
  target: Vessel,
  wash: Size,
  fill: Size,
  chain: [Size],
) {
  require wash < fill < steps.size and steps[fill].size == plant.valves.size and chain.size > 0
  require plant.vessels.has(tank) and tank.role is :cleaning
  require plant.vessels.has(target) and target.role is :product | :filler

  spec spot = Spot { pipe: chain[0], fluid: :cleaning }

  require can_reach(plant, steps[wash], tank, spot) and can_linger(plant, spot)
  require every at in wash + 1..fill {
    every it in plant.vessels {
      it.role is not :rinse or not can_reach(plant, steps[at], it, spot)
    }
  }

  require chain.last() == target.pipe
  require every i in 1..chain.size {
    are_joined(plant, steps[fill], :cleaning, chain[i - 1], chain[i])
  }

  claim not is_free_of_carry_over(plant, steps, repeats)

  prove every at in wash + 1..fill { not is_cleared(plant, steps[at], spot) } by {
    flush.takes_rinse_water(plant, steps[at], chain[0])
  }

  prove every at in wash + 1..fill { can_move(plant, steps[at], spot, spot) } by {
    prove is_path(plant, steps[at], [spot])
  }

  prove every done in wash + 1..=fill { is_left(plant, steps, 0, done, spot) }
  path = chain.map(pipe => Spot { pipe, fluid: :cleaning })
  prove is_path(plant, steps[fill], path)

  // So the wash is still in its pipe at `fill`, and the chain takes it to the product.
  prove could_carry_over(plant, steps, repeats, fill, target, :cleaning)
}

// The rest of this file is the proof, which says the same of one step and the leftovers before it.

pub spec fn reaches(plant: Plant, states: [State], held: Held, spot: Spot) -> Bool {
  any from: Spot { held.has(from) and can_move(plant, states, from, spot) }
}

pub spec fn is_carried(plant: Plant, states: [State], held: Held, spot: Spot) -> Bool {
  reaches(plant, states, held, spot)
    and can_linger(plant, spot)
    and not is_cleared(plant, states, spot)
}

pub spec fn leaves(plant: Plant, states: [State], held: Held, spot: Spot) -> Bool {
  is_carried(plant, states, held, spot)
    or (is_supplied(plant, states, spot) and can_linger(plant, spot))
}

pub spec fn are_held(
  plant: Plant,
  steps: [List<State>],
  repeats: Bool,
  at: Int,
  held: Held,
) -> Bool {
  every spot: Spot {
    if held.has(spot) { is_held(plant, steps, repeats, at, spot) }
  }
}

pub spec fn is_real(plant: Plant, steps: [List<State>], repeats: Bool, held: [Held]) -> Bool {
  every at, its in held { are_held(plant, steps, repeats, at, its) }
}

// All that each step leaves is held as the next one begins.
spec fn is_passed_on(plant: Plant, steps: [List<State>], repeats: Bool, held: [Held]) -> Bool {
  held.size == steps.size <= Size.max_items() and every at in 0..steps.size {
    every spot: Spot {
      if (repeats or at + 1 < steps.size) and leaves(plant, steps[at], held[at], spot) {
        held[next(at, steps.size)].has(spot)
      }
    }
  }
}

// If no move leaves some spots, no leftover does.
pub proof fn stays_within(plant: Plant, states: [State], spots: Map<Spot, Spot>) {
  require every from: Spot {
    every to: Spot {
      if spots.has(from) and is_move(plant, states, from, to) { spots.has(to) }
    }
  }

  claim every from: Spot {
    every to: Spot {
      if spots.has(from) and can_move(plant, states, from, to) { spots.has(to) }
    }
  }

  prove every path: List<Spot> {
    if is_path(plant, states, path) and spots.has(path[0]) {
      every i in 0..path.size { spots.has(path[i]) }
    }
  }
}

// What a step makes of real leftovers is real.
pub proof fn invents_nothing(
  plant: Plant,
  steps: [List<State>],
  repeats: Bool,
  at: Size,
  held: Held,
) {
  require at < steps.size <= Size.max_items() and are_held(plant, steps, repeats, at, held)
  claim every spot: Spot {
    if (repeats or at + 1 < steps.size) and leaves(plant, steps[at], held, spot) {
      is_held(plant, steps, repeats, next(at, steps.size), spot)
    }
  }

  prove every spot: Spot {
    every runs: Runs {
      if repeats and runs.count >= 0 and is_left(plant, steps, runs.count, steps.size, spot) {
        is_held(plant, steps, repeats, 0, spot)
      }
    }
  } by {
    is_held_after(plant, steps, repeats, runs.count + 1, 0, spot)
  }
}

proof fn is_held_after(
  plant: Plant,
  steps: [List<State>],
  repeats: Bool,
  count: Int,
  at: Int,
  spot: Spot,
) {
  require count == 0 or (repeats and count > 0)
  require is_left(plant, steps, Runs { count }.count, at, spot)
  claim is_held(plant, steps, repeats, at, spot)
}

pub proof fn misses_nothing(plant: Plant, steps: [List<State>], repeats: Bool, held: [Held]) {
  require is_passed_on(plant, steps, repeats, held)
  claim every at in 0..steps.size {
    every spot: Spot {
      if is_held(plant, steps, repeats, at, spot) { held[at].has(spot) }
    }
  }

  prove every at in 0..steps.size {
    every runs: Runs {
      if runs.count == 0 or (repeats and runs.count > 0) {
        every spot: Spot {
          if is_left(plant, steps, runs.count, at, spot) { held[at].has(spot) }
        }
      }
    }
  } by {
    holds_after(plant, steps, repeats, held, runs.count, at)
  }
}

// By induction on the steps that have been run.
proof fn holds_after(
  plant: Plant,
  steps: [List<State>],
  repeats: Bool,
  held: [Held],
  runs: Int,
  done: Int,
) {
  require is_passed_on(plant, steps, repeats, held)
  require runs >= 0 and 0 <= done <= steps.size and steps.size > 0
  require repeats or (runs == 0 and done < steps.size)
  claim every spot: Spot {
    if is_left(plant, steps, runs, done, spot) { held[next(done - 1, steps.size)].has(spot) }
  }

  decreases (runs, done)

  if done > 0 {
    holds_after(plant, steps, repeats, held, runs, done - 1)
  } else if runs > 0 {
    holds_after(plant, steps, repeats, held, runs - 1, steps.size)
  }
}

// Follows what each step of a sequence leaves in the pipes for the steps after it.
import ./danger
import ./flow { Spot }
import ./flush { Turnover, is_cleared, is_supplied }
import ./lingering { can_linger, can_move, could_spoil, is_held, is_left }
import ./plant { Fluid, Plant, State, Step, Vessel }
import ./search { connects }

// A pipe where a leftover waited, and the position of the step that put it there.
pub data Wait { step: Size, pipe: Size }

// How a leftover came from the vessel at `tank`. It left that in the first wait's step, which was
// `age` steps ago.
pub data Trail { tank: Size, waits: List<Wait>, age: Int }

// One trail is shorter than another if it spans fewer steps, or as many with fewer moves.
fn Trail.length(self) -> (Int, Int) { (@age, @waits.size) }

// The leftovers in the pipes, each with a shortest trail.
pub type Held = Map<Spot, Trail>

// A leftover that could reach finished product in the `run`th time through the sequence.
pub data CarryOver { fluid: Fluid, target: Vessel, trail: Trail, run: Int }

// What the pipes hold as a step begins, and what comes of that.
pub data Stage { held: Held = Map(), carry_overs: List<CarryOver> = [] }

// What a step does to the pipes, whatever is in them.
data Effect { moves: List<(Spot, Spot)>, turnover: Turnover }

fn Effect.new(plant: Plant, states: [State]) -> Effect {
  require states.size == plant.valves.size
  claim result.is_of(plant, states)

  Effect { moves: flow.open_moves(plant, states), turnover: Turnover(plant, states) }
}

// Only raw milk and cleaning fluid stay, and not in a pipe that finished product stands on.
fn can_stay(product_pipes: [Size], spot: Spot) -> Bool {
  spot.fluid is not :pasteurized and not product_pipes.has(spot.pipe)
}

// Maps each spot that a leftover could reach to the one that gets there with the shortest trail.
fn Effect.spread(self, held: Held) -> Map<Spot, Spot> {
  claim every from, _ in held {
    every to: Spot {
      if connects(@moves, from, to) { result.has(to) }
    }
  }

  var reached = Map<Spot, Spot>()
  sources = held.keys().sorted_by(spot => held[spot].length())
  for done, from in sources {
    invariant search.is_closed(@moves, reached) and every it in sources[..done] { reached.has(it) }

    // All that it could reach has been found already.
    if reached.has(from) { continue }
    spec before = reached
    spots = search.paths_from(from, @moves).keys()
    for at, spot in spots {
      invariant every it: Spot { reached.has(it) == (before.has(it) or spots[..at].has(it)) }

      if not reached.has(spot) { reached[spot] = from }
    }
  }

  proof search.stays_within(@moves, reached)

  reached
}

// Where these leftovers could be once the step is over.
fn Effect.carry(self, product_pipes: [Size], step: Size, held: Held) -> Held {
  claim every spot: Spot {
    if @carries(product_pipes, held, spot) { result.has(spot) }
  }

  var left = Held()
  for spot, from in @spread(held) {
    if can_stay(product_pipes, spot) and not @turnover.cleared.has(spot) {
      left[spot] = trail_to(spot, from, step, held)
    }
  }

  left
}

// The shorter of being moved from another spot, and having been there all along.
fn trail_to(spot: Spot, from: Spot, step: Size, held: Held) -> Trail {
  moved = Trail { ..held[from], waits: held[from].waits + [Wait { step, pipe: spot.pipe }] }
  best = if held.get(spot) is some(own) and own.length() <= moved.length() { own } else { moved }
  Trail { ..best, age: best.age + 1 }
}

// All that the step leaves, from the leftovers and from the tanks.
fn Effect.leave(self, product_pipes: [Size], step: Size, held: Held) -> Held {
  claim every spot: Spot {
    if @leaves(product_pipes, held, spot) { result.has(spot) }
  }

  var left = @carry(product_pipes, step, held)
  for spot, tank in @turnover.supplied {
    if can_stay(product_pipes, spot) {
      left[spot] = Trail { tank, waits: [Wait { step, pipe: spot.pipe }], age: 1 }
    }
  }

  left
}

// What the pipes could hold as each step begins, in any run.
fn held_before(effects: [Effect], product_pipes: [Size], repeats: Bool) -> List<Held> {
  claim result.size == effects.size
  claim every at in 0..effects.size {
    if repeats or at + 1 < effects.size { is_passed_on(effects, product_pipes, result, at) }
  }

  var held = List<Held>(), arriving = Held()
  for step, effect in effects {
    invariant held.size == step and every at in 0..step {
      every spot: Spot {
        if effects[at].leaves(product_pipes, held[at], spot) {
          if at + 1 < step { held[at + 1].has(spot) } else { arriving.has(spot) }
        }
      }
    }

    held.push(arriving)
    arriving = effect.leave(product_pipes, step, arriving)
  }

  // A later run has all that the earlier ones had, so only what's new in it is followed round.
  var step: Size = 0
  while repeats and not arriving.is_empty() {
    invariant held.size == effects.size and every at in 0..effects.size {
      every spot: Spot {
        if effects[at].leaves(product_pipes, held[at], spot) {
          held[next(at, effects.size)].has(spot)
            or (next(at, effects.size) == step and arriving.has(spot))
        }
      }
    }

    fresh = take_in(edit held[step], arriving)
    arriving = effects[step].carry(product_pipes, step, fresh)
    step = Size(next(step, effects.size))
  }

  held
}

fn next(step: Int, count: Size) -> Int {
  if step + 1 < count { step + 1 } else { 0 }
}

// Adds the leftovers that weren't there already, and returns those.
fn take_in(edit held: Held, arriving: Held) -> Held {
  claim every spot: Spot {
    held.has(spot) == ((old held).has(spot) or arriving.has(spot))
  }

  claim every spot: Spot {
    result.has(spot) == (arriving.has(spot) and not (old held).has(spot))
  }

  fresh = arriving.filter((spot, _) => not held.has(spot))
  for spot, trail in fresh { held[spot] = trail }
  fresh
}

fn Effect.carry_overs(self, plant: Plant, held: Held, step_count: Size) -> List<CarryOver> {
  claim every target in plant.vessels {
    every fluid: Fluid {
      if target.role.is_finished
          and fluid is :raw | :cleaning
          and @reaches(held, Spot { pipe: target.pipe, fluid }) {
        names(result, target, fluid)
      }
    }
  }

  reached = @spread(held)
  plant.vessels.filter(vessel => vessel.role.is_finished).flat_map(target => {
    [Fluid.raw, :cleaning].filter_map(fluid => {
      trail = held[try reached.get(Spot { pipe: target.pipe, fluid })]
      CarryOver { fluid, target, trail, run: (trail.waits[0].step + trail.age) / step_count + 1 }
    })
  })
}

// There's a stage for each step. If the sequence `repeats`, its first step follows its last.
pub fn follow(plant: Plant, steps: [List<State>], repeats: Bool) -> List<Stage> {
  require steps.all(states => states.size == plant.valves.size)
  claim result.size == steps.size

  // No leftover is missed, however many runs it takes to get there.
  claim every at, stage in result {
    every spot: Spot {
      if is_held(plant, steps, repeats, at, spot) { stage.held.has(spot) }
    }
  }

  // A step that isn't dangerous names each fluid and each tank or filler that it puts at risk.
  claim every at, stage in result {
    every target in plant.vessels {
      every fluid: Fluid {
        if could_spoil(plant, steps, repeats, at, target, fluid)
            and not danger.is_dangerous(plant, steps[at]) {
          names(stage.carry_overs, target, fluid)
        }
      }
    }
  }

  claim every at, stage in result {
    if danger.is_dangerous(plant, steps[at]) { stage.carry_overs.is_empty() }
  }

  effects = steps.map(states => Effect(plant, states))
  product_pipes = plant.vessels.filter(it => it.role.is_finished).map(it => it.pipe)
  held = held_before(effects, product_pipes, repeats)
  proof misses_nothing(plant, steps, repeats, effects, product_pipes, held)

  List.filled_by(steps.size, at => {
    found = effects[at].carry_overs(plant, held[at], steps.size)
    is_dangerous = not found.is_empty() and not danger.is_safe(plant, steps[at])
    Stage { held: held[at], carry_overs: if is_dangerous { [] } else { found } }
  })
}

// A sequence's steps, each with its stage.
pub data Course { steps: List<Step> = [], stages: List<Stage> = [] }

pub fn Course.new(plant: Plant, steps: [Step], repeats: Bool) -> Course {
  Course { steps, stages: follow(plant, steps.map(step => step.states), repeats) }
}

// It's none for a step that isn't in the sequence.
pub fn Course.stage_of(self, step: Step) -> read Stage? {
  @stages.get(try @steps.find_where(it => it.number == step.number))
}

// What the pipes hold as the step begins.
pub fn Course.held_at(self, step: Step) -> List<Spot> { @stage_of(step)?.held.keys() else [] }

pub fn Course.has_carry_over(self, step: Step) -> Bool {
  @stage_of(step) is some(stage) and not stage.carry_overs.is_empty()
}

// The rest of this file is the proof.

pub spec fn names(found: [CarryOver], target: Vessel, fluid: Fluid) -> Bool {
  any it in found { it.target == target and it.fluid == fluid }
}

spec fn Effect.is_of(self, plant: Plant, states: [State]) -> Bool {
  (every from: Spot {
    every to: Spot {
      if can_move(plant, states, from, to) { connects(@moves, from, to) }
    }
  })
    and (every spot: Spot {
      @turnover.supplied.has(spot) == is_supplied(plant, states, spot)
    })
    and every spot in @turnover.cleared { is_cleared(plant, states, spot) }
}

spec fn Effect.reaches(self, held: Held, spot: Spot) -> Bool {
  any from: Spot { held.has(from) and connects(@moves, from, spot) }
}

spec fn Effect.carries(self, product_pipes: [Size], held: Held, spot: Spot) -> Bool {
  @reaches(held, spot) and can_stay(product_pipes, spot) and not @turnover.cleared.has(spot)
}

spec fn Effect.leaves(self, product_pipes: [Size], held: Held, spot: Spot) -> Bool {
  @carries(product_pipes, held, spot)
    or (@turnover.supplied.has(spot) and can_stay(product_pipes, spot))
}

// All that the step at `at` leaves is held as the next one begins.
spec fn is_passed_on(effects: [Effect], product_pipes: [Size], held: [Held], at: Int) -> Bool {
  every spot: Spot {
    if effects[at].leaves(product_pipes, held[at], spot) { held[next(at, effects.size)].has(spot) }
  }
}

spec fn is_stable(
  plant: Plant,
  steps: [List<State>],
  repeats: Bool,
  effects: [Effect],
  product_pipes: [Size],
  held: [Held],
) -> Bool {
  product_pipes.size <= Size.max_items()
    and effects.size == steps.size
    and held.size == steps.size
    and (every at, effect in effects { effect.is_of(plant, steps[at]) })
    and (every spot: Spot {
      if can_linger(plant, spot) { can_stay(product_pipes, spot) }
    })
    and every at in 0..effects.size {
      if repeats or at + 1 < effects.size { is_passed_on(effects, product_pipes, held, at) }
    }
}

proof fn misses_nothing(
  plant: Plant,
  steps: [List<State>],
  repeats: Bool,
  effects: [Effect],
  product_pipes: [Size],
  held: [Held],
) {
  require is_stable(plant, steps, repeats, effects, product_pipes, held)
  claim every at in 0..steps.size {
    every spot: Spot {
      if is_held(plant, steps, repeats, at, spot) { held[at].has(spot) }
    }
  }

  prove every at in 0..steps.size {
    every runs: Size {
      if repeats or runs == 0 {
        every spot: Spot {
          if is_left(plant, steps, runs, at, spot) { held[at].has(spot) }
        }
      }
    }
  } by {
    holds_after(plant, steps, repeats, effects, product_pipes, held, runs, at)
  }
}

// By induction on the steps that have been run.
proof fn holds_after(
  plant: Plant,
  steps: [List<State>],
  repeats: Bool,
  effects: [Effect],
  product_pipes: [Size],
  held: [Held],
  runs: Int,
  done: Int,
) {
  require is_stable(plant, steps, repeats, effects, product_pipes, held)
  require runs >= 0 and 0 <= done <= steps.size and steps.size > 0
  require repeats or (runs == 0 and done < steps.size)
  claim every spot: Spot {
    if is_left(plant, steps, runs, done, spot) { held[next(done - 1, steps.size)].has(spot) }
  }

  decreases (runs, done)

  if done > 0 {
    holds_after(plant, steps, repeats, effects, product_pipes, held, runs, done - 1)
  } else if runs > 0 {
    holds_after(plant, steps, repeats, effects, product_pipes, held, runs - 1, steps.size)
  }
}

// Follows what each step of a sequence leaves in the pipes for the steps after it.
import ./danger
import ./flow { Spot, is_move }
import ./flush { Turnover, is_cleared, is_supplied }
import ./lingering { can_linger, could_carry_over, is_carried, is_held, leaves, reaches }
import ./plant { Fluid, Plant, State, Step, Vessel, have_distinct_numbers }
import ./search

// A pipe where a leftover waited, and the position of the step that put it there.
pub data Wait { step: Size, pipe: Size }

// How a leftover came from the vessel at `tank`. It left that in the first wait's step, which was
// `age` steps ago.
pub data Trail { tank: Size, waits: List<Wait>, age: Int }

// One trail is shorter than another if it spans fewer steps, or as many with fewer moves.
fn Trail.length(self) -> (Int, Int) { (@age, @waits.size) }

// The leftovers in the pipes, each with a shortest trail.
pub type Held = Map<Spot, Trail>

// A leftover that could reach finished product in the `run`th time through the sequence.
pub data CarryOver { fluid: Fluid, target: Vessel, trail: Trail, run: Int }

// What the pipes hold as a step begins, and what comes of that.
pub data Stage { held: Held = Map(), carry_overs: List<CarryOver> = [] }

// What a step does to the pipes, whatever is in them.
type Effect {
  plant: read Plant,
  states: [State],
  moves: List<(Spot, Spot)>,
  turnover: Turnover,
  product_pipes: List<Size>,
}
  claim every from: Spot {
    every to: Spot { @moves.has((from, to)) == is_move(@plant, @states, from, to) }
  }
  claim every spot: Spot {
    @turnover.supplied.has(spot) == is_supplied(@plant, @states, spot)
  }
  claim every spot: Spot {
    @turnover.cleared.has(spot) == is_cleared(@plant, @states, spot)
  }
  claim every pipe: Size {
    @product_pipes.has(pipe) == any it in @plant.vessels { it.role.is_finished and it.pipe == pipe }
  }

fn Effect.new(plant: Plant, states: [State]) -> Effect {
  require states.size == plant.valves.size
  claim result.plant == plant and result.states == states

  Effect {
    plant,
    states,
    moves: flow.open_moves(plant, states),
    turnover: Turnover(plant, states),
    product_pipes: plant.vessels.filter(it => it.role.is_finished).map(it => it.pipe),
  }
}

fn Effect.can_keep(self, spot: Spot) -> Bool {
  claim result == can_linger(@plant, spot)

  spot.fluid is not :pasteurized and not @product_pipes.has(spot.pipe)
}

// Maps each spot that a leftover could reach to the one that gets there with the shortest trail.
fn Effect.spread(self, held: Held) -> Map<Spot, Spot> {
  claim every spot: Spot { result.has(spot) == reaches(@plant, @states, held, spot) }

  var reached = Map<Spot, Spot>()
  sources = held.keys().sorted_by(spot => held[spot].length())
  for done, from in sources {
    invariant search.is_closed(@moves, reached) and every it in sources[..done] { reached.has(it) }
    invariant every spot: Spot {
      if reached.has(spot) { reaches(@plant, @states, held, spot) }
    }

    // All that it could reach has been found already.
    if reached.has(from) { continue }
    spec before = reached
    spots = search.paths_from(from, @moves).keys()
    prove every spot in spots { lingering.can_move(@plant, @states, from, spot) }

    for at, spot in spots {
      invariant every it: Spot { reached.has(it) == (before.has(it) or spots[..at].has(it)) }

      if not reached.has(spot) { reached[spot] = from }
    }
  }

  proof lingering.stays_within(@plant, @states, reached)

  reached
}

// Where these leftovers could be once the step is over.
fn Effect.carry(self, step: Size, held: Held) -> Held {
  claim every spot: Spot { result.has(spot) == is_carried(@plant, @states, held, spot) }

  var left = Held()
  for spot, from in @spread(held) {
    if @can_keep(spot) and not @turnover.cleared.has(spot) {
      left[spot] = trail_to(spot, from, step, held)
    }
  }

  left
}

// The shorter of being moved from another spot, and having been there all along.
fn trail_to(spot: Spot, from: Spot, step: Size, held: Held) -> Trail {
  moved = Trail { ..held[from], waits: held[from].waits + [Wait { step, pipe: spot.pipe }] }
  best = if held.get(spot) is some(own) and own.length() <= moved.length() { own } else { moved }
  Trail { ..best, age: best.age + 1 }
}

// All that the step leaves, from the leftovers and from the tanks.
fn Effect.leave(self, step: Size, held: Held) -> Held {
  claim every spot: Spot { result.has(spot) == leaves(@plant, @states, held, spot) }

  var left = @carry(step, held)
  for spot, tank in @turnover.supplied {
    if @can_keep(spot) {
      left[spot] = Trail { tank, waits: [Wait { step, pipe: spot.pipe }], age: 1 }
    }
  }

  left
}

fn Effect.carry_overs(self, held: Held, step_count: Size) -> List<CarryOver> {
  claim every target: Vessel {
    every fluid: Fluid {
      names(result, target, fluid)
        == (@plant.vessels.has(target)
          and target.role.is_finished
          and fluid is :raw | :cleaning
          and reaches(@plant, @states, held, Spot { pipe: target.pipe, fluid }))
    }
  }

  reached = @spread(held)
  var found = List<CarryOver>()
  for at, target in @plant.vessels {
    invariant every it: Vessel {
      every fluid: Fluid {
        names(found, it, fluid) == (@plant.vessels[..at].has(it) and is_exposed(reached, it, fluid))
      }
    }

    found.append(carry_overs_to(target, reached, held, step_count))
  }

  found
}

fn carry_overs_to(
  target: Vessel,
  reached: Map<Spot, Spot>,
  held: Held,
  step_count: Size,
) -> List<CarryOver> {
  claim every it: Vessel {
    every fluid: Fluid {
      names(result, it, fluid) == (it == target and is_exposed(reached, it, fluid))
    }
  }

  if not target.role.is_finished { return [] }
  var found = List<CarryOver>()
  for fluid in [Fluid.raw, :cleaning] {
    trail = held[reached.get(Spot { pipe: target.pipe, fluid }) else continue]
    run = (trail.waits[0].step + trail.age) / step_count + 1
    found.push(CarryOver { fluid, target, trail, run })
  }

  found
}

spec fn is_exposed(reached: Map<Spot, Spot>, target: Vessel, fluid: Fluid) -> Bool {
  target.role.is_finished
    and fluid is :raw | :cleaning
    and reached.has(Spot { pipe: target.pipe, fluid })
}

spec fn names(found: [CarryOver], target: Vessel, fluid: Fluid) -> Bool {
  any it in found { it.target == target and it.fluid == fluid }
}

// The position of the step after this one, if the sequence repeats.
pub fn next(step: Int, count: Size) -> Int {
  if step + 1 < count { step + 1 } else { 0 }
}

// Adds the leftovers that weren't there already, and returns those.
fn take_in(edit held: Held, arriving: Held) -> Held {
  claim every spot: Spot {
    held.has(spot) == ((old held).has(spot) or arriving.has(spot))
  }

  claim every spot: Spot {
    result.has(spot) == (arriving.has(spot) and not (old held).has(spot))
  }

  fresh = arriving.filter((spot, _) => not held.has(spot))
  for spot, trail in fresh { held[spot] = trail }
  fresh
}

// What the pipes could hold as each step begins, in any run.
fn held_before(plant: Plant, steps: [List<State>], repeats: Bool, effects: [Effect]) -> List<Held> {
  proved require effects.size == steps.size
    and every at, effect in effects { effect.plant == plant and effect.states == steps[at] }
  claim result.size == steps.size and every at, its in result {
    every spot: Spot { its.has(spot) == is_held(plant, steps, repeats, at, spot) }
  }

  var held = List<Held>(), arriving = Held()
  for step, effect in effects {
    invariant held.size == step and lingering.is_real(plant, steps, repeats, held)
    invariant if repeats or step < steps.size {
      lingering.are_held(plant, steps, repeats, next(step - 1, steps.size), arriving)
    }

    invariant every at in 0..step {
      every spot: Spot {
        if leaves(plant, steps[at], held[at], spot) {
          if at + 1 < step { held[at + 1].has(spot) } else { arriving.has(spot) }
        }
      }
    }

    proof lingering.invents_nothing(plant, steps, repeats, step, arriving)

    held.push(arriving)
    arriving = effect.leave(step, arriving)
  }

  // A later run has all that the earlier ones had, so only what's new in it is followed round.
  var step: Size = 0
  while repeats and not arriving.is_empty() {
    invariant held.size == steps.size and lingering.is_real(plant, steps, repeats, held)
    invariant if repeats { lingering.are_held(plant, steps, repeats, step, arriving) }
    invariant every at in 0..steps.size {
      every spot: Spot {
        if leaves(plant, steps[at], held[at], spot) {
          held[next(at, steps.size)].has(spot)
            or (next(at, steps.size) == step and arriving.has(spot))
        }
      }
    }

    fresh = take_in(edit held[step], arriving)
    proof lingering.invents_nothing(plant, steps, repeats, step, fresh)

    arriving = effects[step].carry(step, fresh)
    step = Size(next(step, steps.size))
  }

  proof lingering.misses_nothing(plant, steps, repeats, held)

  held
}

// There's a stage for each step. If the sequence `repeats`, its first step follows its last.
pub fn follow(plant: Plant, steps: [List<State>], repeats: Bool) -> List<Stage> {
  require steps.all(states => states.size == plant.valves.size)
  claim result.size == steps.size

  // No leftover is missed, however many runs it takes to get there, and none is invented.
  claim every at, stage in result {
    every spot: Spot {
      stage.held.has(spot) == is_held(plant, steps, repeats, at, spot)
    }
  }

  // A step that isn't dangerous names just the fluids and the tanks or fillers that it puts at
  // risk.
  claim every at, stage in result {
    every target: Vessel {
      every fluid: Fluid {
        names(stage.carry_overs, target, fluid)
          == (could_carry_over(plant, steps, repeats, at, target, fluid)
            and not danger.is_dangerous(plant, steps[at]))
      }
    }
  }

  claim every at, stage in result {
    stage.carry_overs.is_empty() != lingering.has_carry_over(plant, steps, repeats, at)
  }

  effects = steps.map(states => Effect(plant, states))
  held = held_before(plant, steps, repeats, effects)
  stages = List.filled_by(steps.size, at => {
    found = effects[at].carry_overs(held[at], steps.size)
    is_dangerous = not found.is_empty() and not danger.is_safe(plant, steps[at])
    Stage { held: held[at], carry_overs: if is_dangerous { [] } else { found } }
  })

  prove every stage in stages {
    if stage.carry_overs.first() is some(it) { names(stage.carry_overs, it.target, it.fluid) }
  }

  stages
}

// A sequence's steps, each with its stage.
pub data Course { steps: List<Step> = [], stages: List<Stage> = [] }

pub fn Course.new(plant: Plant, steps: [Step], repeats: Bool) -> Course {
  claim if have_distinct_numbers(steps) {
    every at, step in steps {
      result.has_carry_over(step)
        == lingering.has_carry_over(plant, steps.map(it => it.states), repeats, at)
    }
  }

  Course { steps, stages: follow(plant, steps.map(step => step.states), repeats) }
}

// It's none for a step that isn't in the sequence.
pub fn Course.stage_of(self, step: Step) -> read Stage? {
  @stages.get(try @steps.find_where(it => it.number == step.number))
}

// What the pipes hold as the step begins.
pub fn Course.held_at(self, step: Step) -> List<Spot> { @stage_of(step)?.held.keys() else [] }

pub fn Course.has_carry_over(self, step: Step) -> Bool {
  @stage_of(step) is some(stage) and not stage.carry_overs.is_empty()
}

// Follows what each step of a sequence leaves in the pipes for the steps after it.
import ./danger
import ./flow { Spot }
import ./flush { Turnover }
import ./plant { Fluid, Plant, State, Step, Vessel }
import ./search

// A pipe where a leftover waited, and the position of the step that put it there.
pub data Wait { step: Size, pipe: Size }

// How a leftover came from the vessel at `tank`. It left that in the first wait's step, which was
// `age` steps ago.
pub data Trail { tank: Size, waits: List<Wait>, age: Int }

// One trail is shorter than another if it spans fewer steps, or as many with fewer moves.
fn Trail.length(self) -> (Int, Int) { (@age, @waits.size) }

// The leftovers in the pipes, each with a shortest trail.
pub type Held = Map<Spot, Trail>

// A leftover that could reach finished product in the `run`th time through the sequence.
pub data CarryOver { fluid: Fluid, target: Vessel, trail: Trail, run: Int }

// What the pipes hold as a step begins, and what comes of that.
pub data Stage { held: Held = Map(), carry_overs: List<CarryOver> = [] }

// What a step does to the pipes, whatever is in them.
data Effect { moves: List<(Spot, Spot)>, turnover: Turnover }

fn Effect.new(plant: Plant, states: [State]) -> Effect {
  require states.size == plant.valves.size

  Effect { moves: flow.open_moves(plant, states), turnover: Turnover(plant, states) }
}

// Only raw milk and cleaning fluid stay, and not in a pipe that finished product stands on.
fn can_stay(product_pipes: [Size], spot: Spot) -> Bool {
  spot.fluid is not :pasteurized and not product_pipes.has(spot.pipe)
}

// Maps each spot that a leftover could reach to the one that gets there with the shortest trail.
fn Effect.spread(self, held: Held) -> Map<Spot, Spot> {
  var reached = Map<Spot, Spot>()
  for from in held.keys().sorted_by(spot => held[spot].length()) {
    // All that it could reach has been found already.
    if reached.has(from) { continue }
    for spot in search.paths_from(from, @moves).keys() {
      if not reached.has(spot) { reached[spot] = from }
    }
  }

  reached
}

// Where these leftovers could be once the step is over.
fn Effect.carry(self, product_pipes: [Size], step: Size, held: Held) -> Held {
  var left = Held()
  for spot, from in @spread(held) {
    if can_stay(product_pipes, spot) and not @turnover.cleared.has(spot) {
      left[spot] = trail_to(spot, from, step, held)
    }
  }

  left
}

// The shorter of being moved from another spot, and having been there all along.
fn trail_to(spot: Spot, from: Spot, step: Size, held: Held) -> Trail {
  moved = Trail { ..held[from], waits: held[from].waits + [Wait { step, pipe: spot.pipe }] }
  best = if held.get(spot) is some(own) and own.length() <= moved.length() { own } else { moved }
  Trail { ..best, age: best.age + 1 }
}

// All that the step leaves, from the leftovers and from the tanks.
fn Effect.leave(self, product_pipes: [Size], step: Size, held: Held) -> Held {
  var left = @carry(product_pipes, step, held)
  for spot, tank in @turnover.supplied {
    if can_stay(product_pipes, spot) {
      left[spot] = Trail { tank, waits: [Wait { step, pipe: spot.pipe }], age: 1 }
    }
  }

  left
}

// What the pipes could hold as each step begins, in any run.
fn held_before(effects: [Effect], product_pipes: [Size], repeats: Bool) -> List<Held> {
  var held = List<Held>(), arriving = Held()
  for step, effect in effects {
    held.push(arriving)
    arriving = effect.leave(product_pipes, step, arriving)
  }

  // A later run has all that the earlier ones had, so only what's new in it is followed round.
  var step: Size = 0
  while repeats and not arriving.is_empty() {
    fresh = arriving.filter((spot, _) => not held[step].has(spot))
    for spot, trail in fresh { held[step][spot] = trail }
    arriving = effects[step].carry(product_pipes, step, fresh)
    step = Size((step + 1) % effects.size)
  }

  held
}

fn Effect.carry_overs(self, plant: Plant, held: Held, step_count: Size) -> List<CarryOver> {
  reached = @spread(held)
  plant.vessels.filter(vessel => vessel.role.is_finished).flat_map(target => {
    [Fluid.raw, :cleaning].filter_map(fluid => {
      trail = held[try reached.get(Spot { pipe: target.pipe, fluid })]
      CarryOver { fluid, target, trail, run: (trail.waits[0].step + trail.age) / step_count + 1 }
    })
  })
}

// There's a stage for each step. If the sequence `repeats`, its first step follows its last.
pub fn follow(plant: Plant, steps: [List<State>], repeats: Bool) -> List<Stage> {
  require steps.all(states => states.size == plant.valves.size)

  effects = steps.map(states => Effect(plant, states))
  product_pipes = plant.vessels.filter(it => it.role.is_finished).map(it => it.pipe)
  held = held_before(effects, product_pipes, repeats)
  List.filled_by(steps.size, at => {
    found = effects[at].carry_overs(plant, held[at], steps.size)
    is_dangerous = not found.is_empty() and not danger.is_safe(plant, steps[at])
    Stage { held: held[at], carry_overs: if is_dangerous { [] } else { found } }
  })
}

// A sequence's steps, each with its stage.
pub data Course { steps: List<Step> = [], stages: List<Stage> = [] }

pub fn Course.new(plant: Plant, steps: [Step], repeats: Bool) -> Course {
  Course { steps, stages: follow(plant, steps.map(step => step.states), repeats) }
}

// It's none for a step that isn't in the sequence.
pub fn Course.stage_of(self, step: Step) -> read Stage? {
  @stages.get(try @steps.find_where(it => it.number == step.number))
}

// What the pipes hold as the step begins.
pub fn Course.held_at(self, step: Step) -> List<Spot> { @stage_of(step)?.held.keys() else [] }

pub fn Course.has_carry_over(self, step: Step) -> Bool {
  @stage_of(step) is some(stage) and not stage.carry_overs.is_empty()
}

import random { Rng }
import ./pair { Pair }
import ./plant { Fluid, Pipe, Plant, Point, Role, State, Step, Valve, ValveKind, Vessel }

// A plant with no layout, whose valves are tagged V0, V1 and so on.
pub fn plant_of(
  pipe_count: Size,
  valves: [(ValveKind, Size, Size)],
  vessels: [(Role, Size)],
) -> Plant {
  at = Point { x: 0, y: 0 }
  Plant {
    pipes: List.filled_by(pipe_count, i => Pipe { name: "Pipe {i}", runs: [] }),
    valves: List.filled_by(valves.size, i => {
      (kind, inlet, outlet) = valves[i]
      Valve { tag: "V{i}", purpose: "", kind, inlet, outlet, at }
    }),
    vessels: vessels.map(((role, pipe)) => Vessel { name: role.name, role, pipe, at }),
  }
}

//                      +--V3--(5)--V4--+
//                      |               |
//     raw (0)--V0--(1)-+--[V1 heats]---+-(2)--V2--(3) product
//                      |
//   water (4)--V5------+------V6--(6) caustic
pub fn small_dairy() -> Plant {
  plant_of(
    7,
    [
      (:shutoff, 0, 1), (:pasteurizer, 1, 2), (:shutoff, 2, 3), (:shutoff, 1, 5), (:shutoff, 5, 2),
      (:shutoff, 4, 1), (:shutoff, 6, 1),
    ],
    [(:raw, 0), (:product, 3), (:cleaning, 4), (:cleaning, 6)],
  )
}

// The small dairy's states, with just these valves open.
pub fn opening(valves: [Int]) -> List<State> {
  List.filled_by(7, i => if valves.has(i) { State.open } else { State.closed })
}

pub type SomePipe = Size where it < 6

// Six pipes joined in any way at all, and two settings of the valves.
pub data Tangle {
  valves: List<(ValveKind, SomePipe, SomePipe, State, State)>,
  vessels: List<(Role, SomePipe)>,
}

pub fn Tangle.plant(self) -> Plant {
  plant_of(
    6,
    @valves.map(it => (it.0, Size(it.1), Size(it.2))),
    @vessels.map(it => (it.0, Size(it.1))),
  )
}

pub fn Tangle.first_states(self) -> List<State> { @valves.map(it => it.3) }
pub fn Tangle.second_states(self) -> List<State> { @valves.map(it => it.4) }

pub fn step_opening(number: Str, valves: [Int]) -> Step {
  Step { number, name: "Step {number}", states: opening(valves) }
}

pub fn pair_opening(written: [Int], programmed: [Int]) -> Pair {
  Pair { written: step_opening("w", written), programmed: step_opening("p", programmed) }
}

pub fn outline(pairs: [Pair]) -> Text {
  pairs.map(pair => "{pair.written?.number else "-"}/{pair.programmed?.number else "-"}").join(" ")
}

// A slow model of the flow. It goes over the valves again and again, until nothing more gets wet.
pub fn soaked(plant: Plant, states: [State], vessel: Vessel) -> Set<(Size, Fluid)> {
  fluid: Fluid = match vessel.role {
    :raw => :raw
    :product | :filler => :pasteurized
    :cleaning | :rinse => :cleaning
    :drain => return Set()
  }

  soaked_from(plant, states, (vessel.pipe, fluid))
}

pub fn soaked_from(plant: Plant, states: [State], start: (Size, Fluid)) -> Set<(Size, Fluid)> {
  var wet = Set.of([start])
  for _ in 0..3 * plant.pipes.size {
    for i, valve in plant.valves {
      is_open = states[i] is :open
      if valve.kind is :shutoff and not is_open { continue }
      for (pipe, fluid) in wet.keys() {
        is_hot = valve.kind is :pasteurizer and is_open
        is_treated = is_hot and fluid is :raw
        if pipe == valve.inlet {
          wet.add((valve.outlet, if is_treated { :pasteurized } else { fluid }))
        }

        if pipe == valve.outlet and not (is_hot and fluid is :pasteurized) {
          wet.add((valve.inlet, fluid))
        }
      }
    }
  }

  wet
}

// A slow model of the routes, which tries them all.
pub fn on_some_route(links: [(Size, Size)], starts: [Size], ends: [Size]) -> Set<Size> {
  var pipes = Set<Size>(), routes: List<List<Size>> = starts.map(pipe => [pipe])
  while routes.pop() is some(route) {
    last = route[route.size - 1]
    if ends.has(last) { pipes.extend(route) }
    for (a, b) in links {
      if a == last and not route.has(b) { routes.push(route + [b]) }
      if b == last and not route.has(a) { routes.push(route + [a]) }
    }
  }

  pipes
}

// A slow model of where the silos and the cleaning tanks could send their fluids.
pub fn from_tanks(plant: Plant, states: [State]) -> Set<(Size, Fluid)> {
  tanks = plant.vessels.filter(vessel => vessel.role is :raw | :cleaning)
  Set.of(tanks.flat_map(tank => soaked(plant, states, tank).keys()))
}

// A slow model of what a step's flushes clear.
pub fn washed_out(plant: Plant, states: [State]) -> Set<(Size, Fluid)> {
  silos = plant.vessels.filter(vessel => vessel.role is :raw)
  milky = silos.flat_map(silo => soaked(plant, states, silo).keys()).map(spot => spot.0)
  var cold = List<(Size, Size)>(), hot = List<(Size, Size)>()
  for i, valve in plant.valves {
    match (valve.kind, states[i]) {
      (:pasteurizer, :open) => hot.push((valve.inlet, valve.outlet))
      (:pasteurizer, :closed) | (:shutoff, :open) => cold.push((valve.inlet, valve.outlet))
      else => {}
    }
  }

  drains = plant.vessels.filter(it => it.role is :drain).map(it => it.pipe)
  taps = plant.vessels.filter(it => it.role is :rinse).map(it => it.pipe)
  outlets = hot.filter(it => milky.has(it.0)).map(it => it.1)
  var cleared = Set<(Size, Fluid)>()
  for pipe in on_some_route(cold + hot, taps, drains) {
    cleared.extend([(pipe, :raw), (pipe, :cleaning)])
  }

  for pipe in on_some_route(cold, outlets, drains) { cleared.add((pipe, :raw)) }
  cleared.difference(from_tanks(plant, states))
}

// Eight pipes with a vessel of each kind and one more, and valves that join them in any way.
pub fn some_plant(edit rng: Rng) -> Plant {
  var valves = List<(ValveKind, Size, Size)>(), vessels = List<(Role, Size)>()
  for _ in 0..rng.between(8, 12) {
    kind = if rng.chance(0.2) { ValveKind.pasteurizer } else { :shutoff }
    valves.push((kind, Size(rng.below(8)), Size(rng.below(8))))
  }

  for pipe, role in Role.all { vessels.push((role, pipe)) }
  vessels.push((Role.all[rng.below(Role.all.size)], Size(rng.below(8))))
  plant_of(8, valves, vessels)
}

pub fn some_setting(edit rng: Rng, plant: Plant, open_share: F64) -> List<State> {
  var states = List<State>()
  for valve in plant.valves {
    is_open = rng.chance(if valve.kind is :pasteurizer { 0.7 } else { open_share })
    states.push(if is_open { :open } else { :closed })
  }

  states
}

// For each leftover, the fewest steps since it left its tank, and then the fewest places it waited.
pub type Residue = Map<(Size, Fluid), (Int, Int)>

fn keep_shorter(edit residue: Residue, spot: (Size, Fluid), length: (Int, Int)) {
  residue[spot] = min(residue.get(spot) else length, length)
}

// A slow model of what one step leaves.
fn residue_after(plant: Plant, states: [State], before: Residue) -> Residue {
  var after = Residue()
  for spot in from_tanks(plant, states) { after[spot] = (1, 1) }
  for from, (age, waits) in before {
    for spot in soaked_from(plant, states, from) {
      keep_shorter(edit after, spot, (age + 1, if spot == from { waits } else { waits + 1 }))
    }
  }

  cleared = washed_out(plant, states)
  after.filter(((pipe, fluid), _) => {
    fluid is not :pasteurized
      and not cleared.has((pipe, fluid))
      and not plant.vessels.any(it => it.role is :product | :filler and it.pipe == pipe)
  })
}

// A slow model of the leftovers as each step begins. It makes whole runs until two are alike.
pub fn residues(plant: Plant, steps: [List<State>], repeats: Bool) -> List<Residue> {
  var last_run = List<Residue>(), residue = Residue()
  loop {
    var run = List<Residue>()
    for states in steps {
      run.push(residue)
      residue = residue_after(plant, states, residue)
    }

    if not repeats or run == last_run { return run }
    last_run = run
  }
}

// A slow model of a step's carry-overs: each vessel at risk, its fluid, and the trail's length.
pub fn at_risk(plant: Plant, states: [State], held: Residue) -> List<(Vessel, Fluid, (Int, Int))> {
  flowing = plant.vessels.flat_map(vessel => soaked(plant, states, vessel).keys())
  var found = List<(Vessel, Fluid, (Int, Int))>()
  for target in plant.vessels.filter(vessel => vessel.role is :product | :filler) {
    for fluid in [Fluid.raw, :cleaning] {
      if flowing.has((target.pipe, fluid)) { return [] }
      near = held.filter((from, _) => soaked_from(plant, states, from).has((target.pipe, fluid)))
      if near.values().min() is some(length) { found.push((target, fluid, length)) }
    }
  }

  found
}

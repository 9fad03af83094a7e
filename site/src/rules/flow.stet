// Where liquid could flow while the valves are in given states. It asks what's connected, and takes
// no account of pumps or pressure, so liquid may go either way along a pipe.
import ./plant { Fluid, Plant, State, Valve, ValveKind, Vessel }
import ./search

// A fluid in a pipe.
pub data Spot { pipe: Size, fluid: Fluid }

// The spots that one vessel's liquid could reach, each with a path to it.
pub type Reach = Map<Spot, List<Spot>>

type Direction = forward | backward

// What comes out of a valve when a fluid goes in. A hot pasteurizer treats raw milk that goes
// forward through it, and nothing else. Pasteurized milk doesn't run back through a hot one.
table comes_out(kind: ValveKind, state: State, direction: Direction, fluid: Fluid) -> Fluid? {
  :shutoff     | :closed | _         | _            => none
  :pasteurizer | :open   | :forward  | :raw         => :pasteurized
  :pasteurizer | :open   | :backward | :pasteurized => none
  _            | _       | _         | _            => fluid
}

spec fn crosses(valve: Valve, state: State, from: Spot, to: Spot) -> Bool {
  (from.pipe == valve.inlet
      and to.pipe == valve.outlet
      and comes_out(valve.kind, state, :forward, from.fluid) == to.fluid)
    or (from.pipe == valve.outlet
      and to.pipe == valve.inlet
      and comes_out(valve.kind, state, :backward, from.fluid) == to.fluid)
}

pub spec fn is_move(plant: Plant, states: [State], from: Spot, to: Spot) -> Bool {
  any i in 0..plant.valves.size {
    i < states.size and crosses(plant.valves[i], states[i], from, to)
  }
}

// Whether `path` starts with what the vessel holds, and goes through one valve after another.
pub spec fn is_open_path(
  plant: Plant,
  states: [State],
  vessel: Vessel,
  path: [Spot],
  end: Spot,
) -> Bool {
  path.size > 0
    and path[0].pipe == vessel.pipe
    and vessel.role.holds == path[0].fluid
    and path[path.size - 1] == end
    and every i in 1..path.size { is_move(plant, states, path[i - 1], path[i]) }
}

pub spec fn can_reach(plant: Plant, states: [State], vessel: Vessel, spot: Spot) -> Bool {
  any path: List<Spot> { is_open_path(plant, states, vessel, path, spot) }
}

fn moves_through(valve: Valve, state: State) -> List<(Spot, Spot)> {
  claim every from: Spot {
    every to: Spot { result.has((from, to)) == crosses(valve, state, from, to) }
  }

  var moves = List<(Spot, Spot)>()
  for fluid in Fluid.all {
    if comes_out(valve.kind, state, :forward, fluid) is some(out) {
      moves.push((Spot { pipe: valve.inlet, fluid }, Spot { pipe: valve.outlet, fluid: out }))
    }

    if comes_out(valve.kind, state, :backward, fluid) is some(out) {
      moves.push((Spot { pipe: valve.outlet, fluid }, Spot { pipe: valve.inlet, fluid: out }))
    }
  }

  moves
}

pub fn open_moves(plant: Plant, states: [State]) -> List<(Spot, Spot)> {
  require states.size == plant.valves.size
  claim every from: Spot {
    every to: Spot { result.has((from, to)) == is_move(plant, states, from, to) }
  }

  var moves = List<(Spot, Spot)>()
  for i, valve in plant.valves { moves.append(moves_through(valve, states[i])) }
  moves
}

fn reach_of(vessel: Vessel, moves: [(Spot, Spot)]) -> Reach {
  fluid = vessel.role.holds else return Map()
  search.paths_from(Spot { pipe: vessel.pipe, fluid }, moves)
}

// Each vessel's liquid is followed by itself. Rinse water and caustic are both cleaning fluid, but
// a step that sends one where the other should go isn't the same step.
pub data Flow { reaches: List<Reach> }

pub fn Flow.new(plant: Plant, states: [State]) -> Flow {
  require states.size == plant.valves.size
  claim result.reaches.size == plant.vessels.size
  claim every i, vessel in plant.vessels {
    every spot: Spot {
      result.reaches[i].has(spot) == can_reach(plant, states, vessel, spot)
    }
  }

  claim every i, vessel in plant.vessels {
    every spot, path in result.reaches[i] { is_open_path(plant, states, vessel, path, spot) }
  }

  moves = open_moves(plant, states)
  Flow { reaches: plant.vessels.map(vessel => reach_of(vessel, moves)) }
}

pub fn Flow.fluids_in(self, pipe: Size) -> List<Fluid> {
  claim every fluid: Fluid {
    result.has(fluid) == any reach in @reaches { reach.has(Spot { pipe, fluid }) }
  }

  Fluid.all.filter(fluid => @reaches.any(reach => reach.has(Spot { pipe, fluid })))
}

// A pipe is given a fluid's color just when some vessel's liquid could reach it as that fluid.
pub proof fn colors_follow_the_flow(plant: Plant, states: [State], pipe: Size, fluid: Fluid) {
  require states.size == plant.valves.size
  claim if Flow(plant, states) returns flow {
    flow.fluids_in(pipe).has(fluid)
      == any vessel in plant.vessels { can_reach(plant, states, vessel, Spot { pipe, fluid }) }
  }
}

// Whatever `comes_out` says, no liquid leaves a group of pipes that closed valves shut off.
pub proof fn closed_valves_hold(
  plant: Plant,
  states: [State],
  group: [Size],
  vessel: Vessel,
  spot: Spot,
) {
  require states.size == plant.valves.size and group.has(vessel.pipe)
  require every i, valve in plant.valves {
    group.has(valve.inlet) == group.has(valve.outlet)
      or (valve.kind is :shutoff and states[i] is :closed)
  }

  claim if can_reach(plant, states, vessel, spot) { group.has(spot.pipe) }

  prove every path: List<Spot> {
    if is_open_path(plant, states, vessel, path, spot) {
      every i in 0..path.size { group.has(path[i].pipe) }
    }
  }
}

// The valves that an open path goes through, in order.
pub fn valves_along(plant: Plant, states: [State], path: [Spot]) -> List<Size> {
  var valves = List<Size>()
  for i in 1..path.size {
    for at, valve in plant.valves {
      if moves_through(valve, states[at]).has((path[i - 1], path[i])) {
        valves.push(at)
        break
      }
    }
  }

  valves
}

// What a step's tanks put into the pipes, and what its flushes take out of them.
import ./flow { Flow, Spot, can_reach }
import ./plant { Fluid, Plant, State, ValveKind, positions }
import ./routes

// A silo or a cleaning tank could send this fluid to this pipe. A rinse tank doesn't count.
pub spec fn is_supplied(plant: Plant, states: [State], spot: Spot) -> Bool {
  any vessel in plant.vessels {
    vessel.role is :raw | :cleaning and can_reach(plant, states, vessel, spot)
  }
}

// What a flush is made with.
type Agent = water | milk

table lets_through(kind: ValveKind, state: State, agent: Agent) -> Bool {
  :shutoff     | :closed | _     => false
  :pasteurizer | :open   | :milk => false
  _            | _       | _     => true
}

// Water starts at a rinse tank, and milk at the outlet of a hot pasteurizer that a silo feeds.
spec fn is_start(plant: Plant, states: [State], agent: Agent, pipe: Size) -> Bool {
  match agent {
    :water => any vessel in plant.vessels { vessel.role is :rinse and vessel.pipe == pipe }
    :milk => any i, valve in plant.valves {
      valve.kind is :pasteurizer
        and states.get(i) == State.open
        and valve.outlet == pipe
        and (is_supplied(plant, states, Spot { pipe: valve.inlet, fluid: :raw })
          or is_supplied(plant, states, Spot { pipe: valve.inlet, fluid: :pasteurized }))
    }
  }
}

spec fn is_link(plant: Plant, states: [State], agent: Agent, a: Size, b: Size) -> Bool {
  any i, valve in plant.valves {
    i < states.size
      and lets_through(valve.kind, states[i], agent)
      and ((valve.inlet == a and valve.outlet == b) or (valve.inlet == b and valve.outlet == a))
  }
}

// An open route to a drain that uses no pipe twice.
spec fn is_flush(plant: Plant, states: [State], agent: Agent, route: [Size]) -> Bool {
  route.size > 0
    and is_start(plant, states, agent, route[0])
    and (any drain in plant.vessels {
      drain.role is :drain and drain.pipe == route[route.size - 1]
    })
    and (every i in 1..route.size { is_link(plant, states, agent, route[i - 1], route[i]) })
    and every later in 0..route.size {
      every earlier in 0..later { route[earlier] != route[later] }
    }
}

spec fn is_flushed_with(plant: Plant, states: [State], agent: Agent, pipe: Size) -> Bool {
  any route: List<Size> { is_flush(plant, states, agent, route) and route.has(pipe) }
}

// Clearing spares whatever a silo or a cleaning tank could supply.
pub spec fn is_cleared(plant: Plant, states: [State], spot: Spot) -> Bool {
  not is_supplied(plant, states, spot) and match spot.fluid {
    :raw => is_flushed_with(plant, states, :water, spot.pipe)
      or is_flushed_with(plant, states, :milk, spot.pipe)
    :cleaning => is_flushed_with(plant, states, :water, spot.pipe)
    :pasteurized => false
  }
}

// `supplied` has the position of a tank that could supply each spot.
pub data Turnover { supplied: Map<Spot, Size>, cleared: Set<Spot> }

pub fn Turnover.new(plant: Plant, states: [State]) -> Turnover {
  require states.size == plant.valves.size
  claim every spot: Spot {
    result.supplied.has(spot) == is_supplied(plant, states, spot)
  }

  claim every spot: Spot { result.cleared.has(spot) == is_cleared(plant, states, spot) }

  supplied = supplies(plant, states)
  rinsed = flushed(plant, states, :water, supplied)
  chased = flushed(plant, states, :milk, supplied)
  spots = with_fluid(rinsed, :cleaning) + with_fluid(rinsed + chased, :raw)
  Turnover { cleared: Set.of(spots.filter(spot => not supplied.has(spot))), supplied }
}

fn with_fluid(pipes: [Size], fluid: Fluid) -> List<Spot> {
  claim every spot: Spot {
    result.has(spot) == (spot.fluid == fluid and pipes.has(spot.pipe))
  }

  pipes.map(pipe => Spot { pipe, fluid })
}

fn supplies(plant: Plant, states: [State]) -> Map<Spot, Size> {
  require states.size == plant.valves.size
  claim every spot: Spot { result.has(spot) == is_supplied(plant, states, spot) }

  var supplied = Map<Spot, Size>()
  for tank, reach in Flow(plant, states).reaches {
    invariant every spot: Spot {
      supplied.has(spot) == any earlier in plant.vessels[..tank] {
        earlier.role is :raw | :cleaning and can_reach(plant, states, earlier, spot)
      }
    }

    if plant.vessels[tank].role is not :raw | :cleaning { continue }
    spec before = supplied
    spots = reach.keys()
    for at, spot in spots {
      invariant every it: Spot { supplied.has(it) == (before.has(it) or spots[..at].has(it)) }

      if not supplied.has(spot) { supplied[spot] = tank }
    }
  }

  supplied
}

fn flushed(plant: Plant, states: [State], agent: Agent, supplied: Map<Spot, Size>) -> List<Size> {
  require states.size == plant.valves.size
  proved require every spot: Spot { supplied.has(spot) == is_supplied(plant, states, spot) }
  claim every pipe: Size {
    result.has(pipe) == is_flushed_with(plant, states, agent, pipe)
  }

  links = positions(states.size)
    .filter(i => lets_through(plant.valves[i].kind, states[i], agent))
    .map(i => (plant.valves[i].inlet, plant.valves[i].outlet))
  drains = plant.vessels.filter(vessel => vessel.role is :drain).map(vessel => vessel.pipe)
  sources = starts(plant, states, agent, supplied)
  prove every a: Size {
    every b: Size {
      is_link(plant, states, agent, a, b) == (links.has((a, b)) or links.has((b, a)))
    }
  }

  prove every route: List<Size> {
    is_flush(plant, states, agent, route) == routes.is_route(links, sources, drains, route)
  }

  routes.pipes_on_routes(links, sources, drains).keys()
}

fn starts(plant: Plant, states: [State], agent: Agent, supplied: Map<Spot, Size>) -> List<Size> {
  require states.size == plant.valves.size
  proved require every spot: Spot { supplied.has(spot) == is_supplied(plant, states, spot) }
  claim every pipe: Size { result.has(pipe) == is_start(plant, states, agent, pipe) }

  if agent is :water {
    return plant.vessels.filter(vessel => vessel.role is :rinse).map(vessel => vessel.pipe)
  }

  positions(states.size).filter_map(i => {
    valve = plant.valves[i]
    if valve.kind is not :pasteurizer or states[i] is :closed { return none }
    is_fed = supplied.has(Spot { pipe: valve.inlet, fluid: :raw })
      or supplied.has(Spot { pipe: valve.inlet, fluid: :pasteurized })
    if is_fed { valve.outlet } else { none }
  })
}

// Nothing clears cleaning fluid from a pipe that rinse water can't reach.
pub proof fn takes_rinse_water(plant: Plant, states: [State], pipe: Size) {
  spec spot = Spot { pipe, fluid: :cleaning }

  require every it in plant.vessels {
    it.role is not :rinse or not can_reach(plant, states, it, spot)
  }

  claim not is_cleared(plant, states, spot)

  prove every route: List<Size> {
    if is_flush(plant, states, :water, route) { not route.has(pipe) }
  } by {
    if route.find(pipe) is some(at)
        and plant.vessels.first_where(it => it.role is :rinse and it.pipe == route[0])
          is some(tank) {
      path = route[..=at].map(it => Spot { pipe: it, fluid: :cleaning })
      prove flow.is_open_path(plant, states, tank, path, spot)
    }
  }
}

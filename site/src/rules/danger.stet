// What makes a step dangerous: raw milk or cleaning fluid that could get to finished product.
import ./flow { Flow, Spot, can_reach }
import ./plant { Fluid, Plant, Role, State, Vessel }

// Raw milk that has been through a hot pasteurizer is no longer raw, so it doesn't count here.
pub spec fn contaminates(plant: Plant, states: [State], source: Vessel, target: Vessel) -> Bool {
  target.role.is_finished
    and (can_reach(plant, states, source, Spot { pipe: target.pipe, fluid: :raw })
      or can_reach(plant, states, source, Spot { pipe: target.pipe, fluid: :cleaning }))
}

pub spec fn is_dangerous(plant: Plant, states: [State]) -> Bool {
  any source in plant.vessels {
    any target in plant.vessels { contaminates(plant, states, source, target) }
  }
}

// An open path from a vessel of raw milk or cleaning fluid to one where it doesn't belong.
pub data Leak { fluid: Fluid, source: Vessel, target: Vessel, path: List<Spot> }

// The leak's path is open from its source to its target, which doesn't hold that fluid itself.
pub spec fn is_real(plant: Plant, states: [State], leak: Leak) -> Bool {
  leak.fluid is :raw | :cleaning
    and leak.target.role.holds != leak.fluid
    and plant.vessels.has(leak.source)
    and flow.is_open_path(plant, states, leak.source, leak.path, Spot {
      pipe: leak.target.pipe,
      fluid: leak.fluid,
    })
}

spec fn has_leak(found: [Leak], source: Vessel, target: Vessel) -> Bool {
  any leak in found { leak.source == source and leak.target == target }
}

fn leak_between(reach: flow.Reach, source: Vessel, target: Vessel) -> Leak? {
  for fluid in [Fluid.raw, :cleaning] {
    if target.role.holds != fluid and reach.get(Spot { pipe: target.pipe, fluid }) is some(path) {
      return Leak { fluid, source, target, path }
    }
  }

  none
}

// In this step, the source's liquid could reach the target as a fluid that doesn't belong there.
spec fn could_leak_into(plant: Plant, states: [State], source: Vessel, target: Vessel) -> Bool {
  any fluid in [Fluid.raw, :cleaning] {
    target.role.holds != fluid
      and can_reach(plant, states, source, Spot { pipe: target.pipe, fluid })
  }
}

fn leaks_into(plant: Plant, states: [State], targets: [Vessel]) -> List<Leak> {
  require states.size == plant.valves.size
  claim if targets.all(target => target.role.is_finished) {
    result.is_empty() == every source in plant.vessels {
      every target in targets { not contaminates(plant, states, source, target) }
    }
  }

  claim every leak in result { is_real(plant, states, leak) and targets.has(leak.target) }
  claim every source in plant.vessels {
    every target in targets {
      if could_leak_into(plant, states, source, target) { has_leak(result, source, target) }
    }
  }

  reaches = Flow(plant, states).reaches
  var found = List<Leak>()
  for i, source in plant.vessels {
    invariant if targets.all(target => target.role.is_finished) {
      found.is_empty() == every earlier in plant.vessels[..i] {
        every target in targets { not contaminates(plant, states, earlier, target) }
      }
    }

    invariant every earlier in plant.vessels[..i] {
      every target in targets {
        not could_leak_into(plant, states, earlier, target) or has_leak(found, earlier, target)
      }
    }

    prove every target in targets {
      if could_leak_into(plant, states, source, target) {
        leak_between(reaches[i], source, target) is some(leak)
          and leak.source == source
          and leak.target == target
      }
    }

    found.append(targets.filter_map(target => leak_between(reaches[i], source, target)))
  }

  found
}

// The leaks that stop a step from being settled.
pub fn leaks(plant: Plant, states: [State]) -> List<Leak> {
  require states.size == plant.valves.size
  claim result.is_empty() == not is_dangerous(plant, states)
  claim every leak in result {
    is_real(plant, states, leak) and leak.target.role.is_finished
  }

  claim every source in plant.vessels {
    every target in plant.vessels {
      if contaminates(plant, states, source, target) { has_leak(result, source, target) }
    }
  }

  leaks_into(plant, states, plant.vessels.filter(vessel => vessel.role.is_finished))
}

pub spec fn reaches_raw_milk(plant: Plant, states: [State]) -> Bool {
  any source in plant.vessels {
    any silo in plant.vessels {
      silo.role is :raw
        and can_reach(plant, states, source, Spot { pipe: silo.pipe, fluid: :cleaning })
    }
  }
}

// Cleaning fluid that could get into raw milk. That's worth a warning, but it isn't finished
// product.
pub fn raw_milk_leaks(plant: Plant, states: [State]) -> List<Leak> {
  require states.size == plant.valves.size
  claim result.is_empty() == not reaches_raw_milk(plant, states)
  claim every leak in result { is_real(plant, states, leak) and leak.target.role is :raw }
  claim every source in plant.vessels {
    every target in plant.vessels {
      if target.role is :raw
          and can_reach(plant, states, source, Spot { pipe: target.pipe, fluid: :cleaning }) {
        has_leak(result, source, target)
      }
    }
  }

  leaks_into(plant, states, plant.vessels.filter(vessel => vessel.role is :raw))
}

pub fn is_safe(plant: Plant, states: [State]) -> Bool {
  require states.size == plant.valves.size
  claim result == not is_dangerous(plant, states)

  leaks(plant, states).is_empty()
}

// The valves that would each make a safe step dangerous, if that one alone were the other way.
pub fn last_barriers(plant: Plant, states: [State]) -> List<Size> {
  require states.size == plant.valves.size
  claim every valve: Size {
    result.has(valve)
      == (valve < states.size
        and not is_dangerous(plant, states)
        and is_dangerous(plant, states.with_item_at(valve, states[valve].opposite())))
  }

  var barriers = List<Size>()
  if not is_safe(plant, states) { return barriers }
  for valve, state in states {
    var flipped: List<State> = states
    flipped[valve] = state.opposite()
    if not is_safe(plant, flipped) { barriers.push(valve) }
  }

  barriers
}

// The rest says what must never happen in a dairy's own terms, without the rules in flow.stet.

// Whether `fluid` could get from pipe `a` to pipe `b` with nothing to stop it or treat it. A cold
// pasteurizer is just a pipe. A hot one treats only the raw milk that goes forward through it, and
// holds back only pasteurized milk.
pub spec fn are_joined(plant: Plant, states: [State], fluid: Fluid, a: Size, b: Size) -> Bool {
  any i in 0..plant.valves.size {
    valve = plant.valves[i]
    is_forward = valve.inlet == a and valve.outlet == b
    is_backward = valve.inlet == b and valve.outlet == a
    if valve.kind is :pasteurizer and states.get(i) == State.open {
      (is_forward and fluid is not :raw) or (is_backward and fluid is not :pasteurized)
    } else {
      (is_forward or is_backward) and (valve.kind is :pasteurizer or states.get(i) == State.open)
    }
  }
}

// Every vessel but a drain is full in every step.
spec fn is_full_of(role: Role, fluid: Fluid) -> Bool {
  match fluid {
    :raw => role is :raw
    :pasteurized => role is :product | :filler
    :cleaning => role is :cleaning | :rinse
  }
}

// Whatever a vessel holds is followed along every chain of joined pipes, so no pipe that it could
// reach is drawn dry, or is passed over when a difference is called harmless.
pub proof fn liquid_follows_every_chain(
  plant: Plant,
  states: [State],
  source: Vessel,
  fluid: Fluid,
  chain: [Size],
  end: Size,
) {
  require states.size == plant.valves.size and is_full_of(source.role, fluid)
  require chain.first() == source.pipe and chain.last() == end
  require every i in 1..chain.size { are_joined(plant, states, fluid, chain[i - 1], chain[i]) }
  claim can_reach(plant, states, source, Spot { pipe: end, fluid })

  path = chain.map(pipe => Spot { pipe, fluid })
  prove flow.is_open_path(plant, states, source, path, Spot { pipe: end, fluid })
}

// No chain of joined pipes, however long, runs from raw milk or cleaning fluid to finished product
// in a step that passes for safe.
pub proof fn no_safe_step_has_a_chain(
  plant: Plant,
  states: [State],
  source: Vessel,
  target: Vessel,
  fluid: Fluid,
  chain: [Size],
) {
  require states.size == plant.valves.size
  require plant.vessels.has(source) and plant.vessels.has(target)
  require (source.role is :raw and fluid is :raw)
    or (source.role is :cleaning | :rinse and fluid is :cleaning)
  require target.role is :product | :filler
  require chain.first() == source.pipe and chain.last() == target.pipe
  require every i in 1..chain.size { are_joined(plant, states, fluid, chain[i - 1], chain[i]) }
  claim is_dangerous(plant, states)

  liquid_follows_every_chain(plant, states, source, fluid, chain, target.pipe)
}

// How the written and the programmed version of a step compare.
import ./danger { is_dangerous }
import ./flow { Flow, Reach, Spot, can_reach }
import ./flush { Turnover, is_cleared }
import ./plant { Fluid, Plant, State, Valve, positions }

// The worst has the lowest rank. `:unpaired` is for a safe step that's in only one of the tables.
pub table Verdict | rank: Int {
  dangerous       | 0
  different       | 1
  heat_differs    | 1
  unpaired        | 2
  harmless        | 3
  same            | 4
}

// Each vessel's liquid could reach just the same pipes, as just the same fluid.
pub spec fn flows_alike(plant: Plant, first: [State], second: [State]) -> Bool {
  every vessel in plant.vessels {
    every spot: Spot {
      can_reach(plant, first, vessel, spot) == can_reach(plant, second, vessel, spot)
    }
  }
}

fn is_within(reach: Reach, other: Reach) -> Bool {
  claim result == every spot: Spot {
    if reach.has(spot) { other.has(spot) }
  }

  reach.all((spot, _) => other.has(spot))
}

pub fn have_same_flow(plant: Plant, first: [State], second: [State]) -> Bool {
  require first.size == plant.valves.size and second.size == plant.valves.size
  claim result == flows_alike(plant, first, second)

  (ours, theirs) = (Flow(plant, first).reaches, Flow(plant, second).reaches)
  for i in 0..plant.vessels.size {
    if not is_within(ours[i], theirs[i]) or not is_within(theirs[i], ours[i]) { return false }
  }

  true
}

// Some liquid could reach one of the valve's two pipes.
spec fn is_wet(plant: Plant, states: [State], valve: Valve) -> Bool {
  any vessel in plant.vessels {
    any fluid: Fluid {
      can_reach(plant, states, vessel, Spot { pipe: valve.inlet, fluid })
        or can_reach(plant, states, vessel, Spot { pipe: valve.outlet, fluid })
    }
  }
}

// Every pasteurizer that liquid could reach is hot on both sides, or cold on both.
pub spec fn heats_alike(plant: Plant, first: [State], second: [State]) -> Bool {
  every i, valve in plant.valves {
    if valve.kind is :pasteurizer
        and (is_wet(plant, first, valve) or is_wet(plant, second, valve)) {
      first.get(i) == second.get(i)
    }
  }
}

fn wets(plant: Plant, states: [State], valve: Valve) -> Bool {
  require states.size == plant.valves.size
  claim result == is_wet(plant, states, valve)

  wet = Flow(plant, states)
  not wet.fluids_in(valve.inlet).is_empty() or not wet.fluids_in(valve.outlet).is_empty()
}

// The pasteurizers that liquid could reach, and that are hot on only one side.
pub fn heat_differences(plant: Plant, first: [State], second: [State]) -> List<Size> {
  require first.size == plant.valves.size and second.size == plant.valves.size
  claim result.is_empty() == heats_alike(plant, first, second)

  positions(plant.valves.size).filter(i => {
    valve = plant.valves[i]
    valve.kind is :pasteurizer
      and first[i] != second[i]
      and (wets(plant, first, valve) or wets(plant, second, valve))
  })
}

// What the flushes clear in our step, and not in theirs.
pub fn extra_clearing(plant: Plant, ours: [State], theirs: [State]) -> List<Spot> {
  require ours.size == plant.valves.size and theirs.size == plant.valves.size
  claim every spot: Spot {
    result.has(spot) == (is_cleared(plant, ours, spot) and not is_cleared(plant, theirs, spot))
  }

  (here, there) = (Turnover(plant, ours).cleared, Turnover(plant, theirs).cleared)
  here.keys().filter(spot => not there.has(spot))
}

// Both sides' flushes clear the same fluids from the same pipes.
pub spec fn flushes_alike(plant: Plant, first: [State], second: [State]) -> Bool {
  every spot: Spot {
    is_cleared(plant, first, spot) == is_cleared(plant, second, spot)
  }
}

pub fn judge(plant: Plant, written: [State], programmed: [State]) -> Verdict {
  require written.size == plant.valves.size and programmed.size == plant.valves.size
  spec is_safe = not is_dangerous(plant, written) and not is_dangerous(plant, programmed)

  // Two tables that agree on a dangerous step are no less dangerous for it.
  claim (result is :dangerous) == not is_safe
  claim (result is :same) == (is_safe and written == programmed)
  claim (result is :harmless)
    == (is_safe
      and written != programmed
      and flows_alike(plant, written, programmed)
      and heats_alike(plant, written, programmed)
      and flushes_alike(plant, written, programmed))
  claim (result is :heat_differs)
    == (is_safe
      and flows_alike(plant, written, programmed)
      and not heats_alike(plant, written, programmed))
  claim result is not :unpaired

  if not danger.is_safe(plant, written) or not danger.is_safe(plant, programmed) {
    return :dangerous
  }

  if written == programmed { return :same }
  if not have_same_flow(plant, written, programmed) { return :different }
  if not heat_differences(plant, written, programmed).is_empty() { return :heat_differs }
  extra = extra_clearing(plant, written, programmed) + extra_clearing(plant, programmed, written)
  if extra.is_empty() { :harmless } else { :different }
}

spec fn is_extra(ours: Reach, theirs: Reach, pipe: Size) -> Bool {
  any fluid: Fluid {
    ours.has(Spot { pipe, fluid }) and not theirs.has(Spot { pipe, fluid })
  }
}

// The pipes that some vessel's liquid could reach in our flow, and not in theirs.
pub fn extra_pipes(ours: Flow, theirs: Flow) -> List<Size> {
  require ours.reaches.size == theirs.reaches.size
  claim every pipe: Size {
    result.has(pipe)
      == any i in 0..ours.reaches.size { is_extra(ours.reaches[i], theirs.reaches[i], pipe) }
  }

  var pipes = Set<Size>()
  for i, reach in ours.reaches {
    invariant every pipe: Size {
      pipes.has(pipe)
        == any done in 0..i { is_extra(ours.reaches[done], theirs.reaches[done], pipe) }
    }

    spec before = pipes
    for spot, _ in reach {
      invariant every pipe: Size {
        pipes.has(pipe)
          == (before.has(pipe) or any fluid: Fluid {
            reach.has(Spot { pipe, fluid })
              and not _rest.has(Spot { pipe, fluid })
              and not theirs.reaches[i].has(Spot { pipe, fluid })
          })
      }

      if not theirs.reaches[i].has(spot) { pipes.add(spot.pipe) }
    }
  }

  pipes.keys().sorted()
}

// A difference that's called harmless leaves the twin diagrams with just the same colors, and with
// no pipe to highlight. Which table is which makes no odds, so this covers both sides.
pub proof fn harmless_twins_look_alike(
  plant: Plant,
  written: [State],
  programmed: [State],
  pipe: Size,
  fluid: Fluid,
) {
  require written.size == plant.valves.size and programmed.size == plant.valves.size
  claim if judge(plant, written, programmed) returns :harmless
      and Flow(plant, written) returns ours
      and Flow(plant, programmed) returns theirs
      and extra_pipes(ours, theirs) returns highlighted {
    ours.fluids_in(pipe).has(fluid) == theirs.fluids_in(pipe).has(fluid)
      and not highlighted.has(pipe)
  }

  flow.colors_follow_the_flow(plant, written, pipe, fluid)
  flow.colors_follow_the_flow(plant, programmed, pipe, fluid)
}

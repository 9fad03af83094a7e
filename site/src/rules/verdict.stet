// How the written and the programmed version of a step compare.
import ./danger { is_dangerous }
import ./flow { Flow, Reach, Spot, can_reach }
import ./plant { Plant, State }

// The worst comes first. `:unpaired` is for a safe step that's in only one of the tables.
pub type Verdict = dangerous | different | unpaired | harmless | same

// Each vessel's liquid could reach just the same pipes, as just the same fluid.
pub spec fn flows_alike(plant: Plant, first: [State], second: [State]) -> Bool {
  every vessel in plant.vessels {
    every spot: Spot {
      can_reach(plant, first, vessel, spot) == can_reach(plant, second, vessel, spot)
    }
  }
}

fn is_within(reach: Reach, other: Reach) -> Bool {
  claim result == every spot: Spot {
    if reach.has(spot) { other.has(spot) }
  }

  reach.all((spot, _) => other.has(spot))
}

pub fn have_same_flow(plant: Plant, first: [State], second: [State]) -> Bool {
  require first.size == plant.valves.size and second.size == plant.valves.size
  claim result == flows_alike(plant, first, second)

  (ours, theirs) = (Flow(plant, first).reaches, Flow(plant, second).reaches)
  for i in 0..plant.vessels.size {
    if not is_within(ours[i], theirs[i]) or not is_within(theirs[i], ours[i]) { return false }
  }

  true
}

pub fn judge(plant: Plant, written: [State], programmed: [State]) -> Verdict {
  require written.size == plant.valves.size and programmed.size == plant.valves.size
  spec is_safe = not is_dangerous(plant, written) and not is_dangerous(plant, programmed)

  // Two tables that agree on a dangerous step are no less dangerous for it.
  claim (result is :dangerous) == not is_safe
  claim (result is :same) == (is_safe and written == programmed)
  claim (result is :harmless)
    == (is_safe and written != programmed and flows_alike(plant, written, programmed))
  claim result is not :unpaired

  if not danger.is_safe(plant, written) or not danger.is_safe(plant, programmed) {
    return :dangerous
  }

  if written == programmed { return :same }
  if have_same_flow(plant, written, programmed) { :harmless } else { :different }
}

// The pipes that some vessel's liquid could reach in our flow, and not in theirs.
pub fn extra_pipes(ours: Flow, theirs: Flow) -> List<Size> {
  require ours.reaches.size == theirs.reaches.size

  var pipes = Set<Size>()
  for i, reach in ours.reaches {
    for spot, _ in reach {
      if not theirs.reaches[i].has(spot) { pipes.add(spot.pipe) }
    }
  }

  pipes.keys().sorted()
}

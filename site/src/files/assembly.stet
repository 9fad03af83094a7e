// Joins a diagram's parts up into a plant, from where they are.
import ../rules/layout
import ../rules/picture { has_no_false_joint, is_between_its_pipes, is_joined_as_drawn, lies_on }
import ../rules/plant { Pipe, Plant, Point, Role, Valve, ValveKind, Vessel }
import ./parts { Part, is_run_of }
import ./sheet { Problem, Unreadable, unreadable }
import ./spacing

// Rows with the same name are branches of one pipe.
fn gather_pipes(parts: [Part]) -> List<Pipe> {
  claim every i, pipe in result {
    every j in 0..i { result[j].name != pipe.name }
  }

  claim every part in parts {
    if part.kind is :pipe {
      any pipe in result { pipe.name == part.name and pipe.runs.has(part.points) }
    }
  }

  claim every pipe in result {
    pipe.runs.size > 0 and every run in pipe.runs { is_run_of(parts, pipe.name, run) }
  }

  var runs = Map<Text, List<List<Point>>>()
  for at, part in parts {
    invariant every earlier in parts[..at] {
      if earlier.kind is :pipe {
        runs.get(earlier.name) is some(its_runs) and its_runs.has(earlier.points)
      }
    }

    invariant every name, its_runs in runs {
      its_runs.size > 0 and every run in its_runs { is_run_of(parts, name, run) }
    }

    if part.kind is :pipe { runs.get_or_insert(part.name, []).push(part.points) }
  }

  runs.map((name, its_runs) => Pipe { name, runs: its_runs })
}

// The pipes that touch a part. Each has to end there, or it would look cut when it isn't.
fn pipes_ending_at(pipes: [Pipe], part: Part) -> List<Size> {
  claim if fails e { not e.problems.is_empty() }
  claim if succeeds {
    (every i, pipe in pipes { result.has(i) == lies_on(part.points[0], pipe) })
      and (every k in 1..result.size { result[k - 1] < result[k] })
      and every i in result {
        i < pipes.size
          and layout.segments_at(pipes[i], part.points[0]) is [only]
          and (only.from == part.points[0] or only.to == part.points[0])
      }
  }

  at = part.points[0]
  var found = List<Size>()
  for i, pipe in pipes {
    match layout.segments_at(pipe, at) {
      [] => {}
      [only] if only.from == at or only.to == at => found.push(i)
      else =>
        fail unreadable(part.line, "{pipe.name} runs through {part.name}. A pipe has to end there.")
    }
  }

  found
}

fn place_valve(pipes: [Pipe], part: Part, kind: ValveKind) -> Valve {
  claim if fails e { not e.problems.is_empty() }
  claim if succeeds {
    is_between_its_pipes(result, pipes)
      and result.tag == part.name
      and result.kind == kind
      and result.at == part.points[0]
  }

  at = part.points[0]
  [first, second] = pipes_ending_at(pipes, part)
    else fail unreadable(part.line, "{part.name} has to be where just two pipes end.")
  (one, other) = (layout.segments_at(pipes[first], at)[0], layout.segments_at(pipes[second], at)[0])
  if kind is :pasteurizer
      and not (one.is_level() and other.is_level() and (one.to == at) != (other.to == at)) {
    fail unreadable(
      part.line,
      "A pasteurizer needs a level pipe that finishes at it, and another that starts from it.",
    )
  }

  (inlet, outlet) = if one.to == at { (first, second) } else { (second, first) }
  Valve { tag: part.name, purpose: part.purpose, kind, inlet, outlet, at }
}

// A vessel may be on a bend, so that one pipe can both fill and empty it.
fn place_vessel(pipes: [Pipe], part: Part, role: Role) -> Vessel {
  claim if fails e { not e.problems.is_empty() }
  claim if succeeds {
    result.name == part.name
      and result.role == role
      and result.at == part.points[0]
      and result.pipe < pipes.size
      and any run in pipes[result.pipe].runs { run.has(result.at) }
  }

  at = part.points[0]
  has_point_here = pipes.map(pipe => layout.corners(pipe).has(at))
  if has_point_here.count(it => it) == 1 and has_point_here.find(true) is some(pipe) {
    return Vessel { name: part.name, role, pipe, at }
  }

  fail unreadable(part.line, "{part.name} has to be on one of a pipe's points.")
}

fn place_valves(pipes: [Pipe], parts: [Part]) -> (List<Valve>, List<Problem>) {
  claim every valve in result.0 {
    is_between_its_pipes(valve, pipes)
      and any it in parts { it.kind == :valve(valve.kind) and it.points[0] == valve.at }
  }

  claim if result.1.is_empty() {
    every part in parts { part.kind is not :valve(_) or has_valve(result.0, part) }
  }

  var valves = List<Valve>(), problems = List<Problem>()
  for part in parts {
    :valve(kind) = part.kind else continue
    valves.push(place_valve(pipes, part, kind)) catch e { problems.extend(e.problems) }
  }

  (valves, problems)
}

spec fn is_placed(vessel: Vessel, pipes: [Pipe], parts: [Part]) -> Bool {
  vessel.pipe < pipes.size
    and (any run in pipes[vessel.pipe].runs { run.has(vessel.at) })
    and any part in parts { part.kind is :vessel(_) and part.points[0] == vessel.at }
}

fn place_vessels(pipes: [Pipe], parts: [Part]) -> (List<Vessel>, List<Problem>) {
  claim every vessel in result.0 { is_placed(vessel, pipes, parts) }
  claim if result.1.is_empty() {
    every part in parts { part.kind is not :vessel(_) or has_vessel(result.0, part) }
  }

  var vessels = List<Vessel>(), problems = List<Problem>()
  for part in parts {
    :vessel(role) = part.kind else continue
    vessels.push(place_vessel(pipes, part, role)) catch e { problems.extend(e.problems) }
  }

  (vessels, problems)
}

spec fn has_valve(valves: [Valve], part: Part) -> Bool {
  any it in valves {
    it.tag == part.name and part.kind == :valve(it.kind) and it.at == part.points[0]
  }
}

spec fn has_vessel(vessels: [Vessel], part: Part) -> Bool {
  any it in vessels {
    it.name == part.name and part.kind == :vessel(it.role) and it.at == part.points[0]
  }
}

pub spec fn has_part(plant: Plant, part: Part) -> Bool {
  match part.kind {
    :pipe => any pipe in plant.pipes { pipe.name == part.name and pipe.runs.has(part.points) }
    :valve(_) => has_valve(plant.valves, part)
    :vessel(_) => has_vessel(plant.vessels, part)
  }
}

// One problem for each line that has any, in the file's order. It's the first that was found there.
fn first_on_each_line(problems: [Problem]) -> List<Problem> {
  var sorted = problems.sorted_by(it => it.line)
  sorted.dedup_by(it => it.line)
  sorted
}

pub fn assemble(parts: [Part]) -> Plant {
  claim if succeeds { is_joined_as_drawn(result) }
  claim if succeeds { has_no_false_joint(result) }
  claim if succeeds {
    every part in parts { has_part(result, part) }
  }

  pipes = gather_pipes(parts)
  valve_points = parts.filter(part => part.kind is :valve(_)).map(part => part.points[0])
  (valves, loose_valves) = place_valves(pipes, parts)
  (vessels, loose_vessels) = place_vessels(pipes, parts)
  problems = spacing.clashes(parts)
    + spacing.bad_joints(pipes, parts, valve_points)
    + spacing.near_misses(pipes, parts)
    + loose_valves
    + loose_vessels
  if not problems.is_empty() { fail Unreadable { problems: first_on_each_line(problems) } }
  prove every point in valve_points {
    any valve in valves { valve.at == point }
  }

  prove every vessel in vessels { not valve_points.has(vessel.at) }

  proof picture.checks_suffice(Plant { pipes, valves, vessels }, valve_points)
  Plant { pipes, valves, vessels }
}

// Checks that a diagram's parts touch where they should, and nowhere else. Each check looks at the
// whole diagram, and lists the rows that fail it.
import unicode
import ../rules/layout { Segment }
import ../rules/picture { is_clear, is_joined_up, is_on_or_clear_of, lies_on, touches_symbol }
import ../rules/plant { Pipe, Point }
import ./parts { Part, is_run_of }
import ./sheet { Problem, unreadable }

spec fn are_apart(parts: [Part]) -> Bool {
  every later in 0..parts.size {
    every earlier in 0..later {
      parts[earlier].kind is :pipe
        or parts[later].kind is :pipe
        or parts[earlier].points[0] != parts[later].points[0]
    }
  }
}

fn check_distinct(earlier: [Part], part: Part) {
  claim if fails e { not e.problems.is_empty() }
  claim if succeeds {
    every other in earlier { other.kind is :pipe or other.points != part.points }
  }

  for other in earlier {
    if other.kind is :pipe { continue }
    if other.points == part.points {
      fail unreadable(part.line, "{part.name} is on top of {other.name}.")
    }

    if part.kind is :valve(_) and unicode.name_key(other.name) == unicode.name_key(part.name) {
      fail unreadable(part.line, "There's already a {other.name}.")
    }
  }
}

// The valves and vessels that take the place or the tag of an earlier one.
pub fn clashes(parts: [Part]) -> List<Problem> {
  claim if result.is_empty() { are_apart(parts) }

  var problems = List<Problem>()
  for at, part in parts {
    if part.kind is :pipe { continue }
    check_distinct(parts[..at], part) catch e { problems.extend(e.problems) }
  }

  problems
}

fn runs_of(pipe: Pipe, parts: [Part]) -> List<Part> {
  claim every part: Part {
    result.has(part) == (parts.has(part) and part.kind is :pipe and part.name == pipe.name)
  }

  parts.filter(part => part.kind is :pipe and part.name == pipe.name)
}

// The points of a pipe that are joined to its first one.
fn trunk_of(pipe: Pipe) -> Set<Point> {
  claim every point in result { is_joined_up(pipe, point) }

  Set.of(layout.ways_along(pipe, pipe.runs[0][0]).keys())
}

fn check_joined(run: Part, trunk: Set<Point>) {
  claim if fails e { not e.problems.is_empty() }
  claim if succeeds { trunk.has(run.points[0]) }

  if not trunk.has(run.points[0]) {
    fail unreadable(run.line, "This branch has no point on the rest of {run.name}.")
  }
}

fn check_clear(run: Part, others: [Pipe], valves: [Point]) {
  claim if fails e { not e.problems.is_empty() }
  claim if succeeds {
    every point in run.points { is_clear(point, run.name, others, valves) }
  }

  for other in others {
    point = run.points.first_where(
      it => not valves.has(it) and not layout.segments_at(other, it).is_empty()
    ) else continue
    fail unreadable(
      run.line,
      "{run.name} touches {other.name} at {point.x}:{point.y}. Put a valve there, or give them one name.",
    )
  }
}

// A pipe has to be in one piece, and may meet another only at one of the `valves`. Pipes may cross.
pub fn bad_joints(pipes: [Pipe], parts: [Part], valves: [Point]) -> List<Problem> {
  claim if result.is_empty() {
    every pipe in pipes {
      every run in runs_of(pipe, parts) {
        is_joined_up(pipe, run.points[0])
          and every point in run.points { is_clear(point, pipe.name, pipes, valves) }
      }
    }
  }

  var problems = List<Problem>()
  for at, pipe in pipes {
    trunk = trunk_of(pipe)
    for run in runs_of(pipe, parts) {
      // A run is set against each pipe in the file's order, its own among them.
      {
        check_clear(run, pipes[..at], valves)
        check_joined(run, trunk)
        check_clear(run, pipes[at + 1..], valves)
      } catch e {
        problems.extend(e.problems)
      }
    }
  }

  problems
}

// The vessels and pasteurizers that aren't on the pipe.
fn strangers_to(pipe: Pipe, parts: [Part]) -> List<Part> {
  claim every part: Part {
    result.has(part) == (parts.has(part) and part.is_wide() and not lies_on(part.points[0], pipe))
  }

  parts.filter(part => part.is_wide() and layout.segments_at(pipe, part.points[0]).is_empty())
}

spec fn keeps_off(run: [Point], others: [Part]) -> Bool {
  every other in others {
    every i in 1..run.size {
      not touches_symbol(Segment { from: run[i - 1], to: run[i] }, other.points[0])
    }
  }
}

fn check_gaps(run: Part, strangers: [Part]) {
  claim if fails e { not e.problems.is_empty() }
  claim if succeeds { keeps_off(run.points, strangers) }

  for other in strangers {
    for i in 1..run.points.size {
      stretch = Segment { from: run.points[i - 1], to: run.points[i] }
      if stretch.is_near(other.points[0]) {
        fail unreadable(
          run.line,
          "{run.name} comes within one square of {other.name}, but isn't joined to it. Join them, or leave a gap.",
        )
      }
    }
  }
}

spec fn passes_clear(pipe: Pipe, parts: [Part]) -> Bool {
  every part in parts {
    not part.is_wide() or is_on_or_clear_of(pipe, part.points[0])
  }
}

fn near_misses_of(pipe: Pipe, parts: [Part]) -> List<Problem> {
  proved require every run in pipe.runs { is_run_of(parts, pipe.name, run) }
  claim if result.is_empty() { passes_clear(pipe, parts) }

  (runs, strangers) = (runs_of(pipe, parts), strangers_to(pipe, parts))
  var problems = List<Problem>()
  for at, run in runs {
    invariant if problems.is_empty() {
      every done in runs[..at] { keeps_off(done.points, strangers) }
    }

    check_gaps(run, strangers) catch e { problems.extend(e.problems) }
  }

  prove if problems.is_empty() {
    every run in pipe.runs { keeps_off(run, strangers) }
  }

  problems
}

// A pipe that touched one of its strangers would look joined to it.
pub fn near_misses(pipes: [Pipe], parts: [Part]) -> List<Problem> {
  proved require every pipe in pipes {
    every run in pipe.runs { is_run_of(parts, pipe.name, run) }
  }

  claim if result.is_empty() {
    every pipe in pipes { passes_clear(pipe, parts) }
  }

  var problems = List<Problem>()
  for pipe in pipes { problems.append(near_misses_of(pipe, parts)) }
  problems
}

// What someone would see in a diagram: which points are on which pipes. None of this is built into
// the page. It's what the claims on reading a diagram are stated in.
import ./layout { Segment }
import ./plant { Pipe, Plant, Point, Valve, Vessel }

pub spec fn is_drawn(runs: [List<Point>], segment: Segment) -> Bool {
  any run in runs {
    any i in 1..run.size { run[i - 1] == segment.from and run[i] == segment.to }
  }
}

// Each point is straight across from the last, or above or below it.
pub spec fn is_straight(run: [Point]) -> Bool {
  run.size >= 2 and every i in 1..run.size { run[i - 1].x == run[i].x or run[i - 1].y == run[i].y }
}

pub spec fn covers(segment: Segment, point: Point) -> Bool {
  (a, b) = (segment.from, segment.to)
  (a.x <= point.x <= b.x or b.x <= point.x <= a.x)
    and (a.y <= point.y <= b.y or b.y <= point.y <= a.y)
}

pub spec fn lies_on(point: Point, pipe: Pipe) -> Bool {
  any segment: Segment { is_drawn(pipe.runs, segment) and covers(segment, point) }
}

pub spec fn share_a_segment(pipe: Pipe, a: Point, b: Point) -> Bool {
  any segment: Segment {
    is_drawn(pipe.runs, segment) and covers(segment, a) and covers(segment, b)
  }
}

// Whether `way` goes from `start` to `end` without leaving the pipe.
pub spec fn runs_along(pipe: Pipe, way: [Point], start: Point, end: Point) -> Bool {
  way.first() == start
    and way.last() == end
    and every i in 1..way.size { share_a_segment(pipe, way[i - 1], way[i]) }
}

// Whether the pipe leads to `point` from its very first one.
pub spec fn is_joined_up(pipe: Pipe, point: Point) -> Bool {
  pipe.runs.first()?.first() is some(start)
    and any way: List<Point> { runs_along(pipe, way, start, point) }
}

// A valve's inlet and outlet are the only two pipes at its point. A pasteurizer's inlet is the one
// that's drawn towards it.
pub spec fn is_between_its_pipes(valve: Valve, pipes: [Pipe]) -> Bool {
  valve.inlet < pipes.size
    and valve.outlet < pipes.size
    and valve.inlet != valve.outlet
    and (every i, pipe in pipes {
      lies_on(valve.at, pipe) == (i == valve.inlet or i == valve.outlet)
    })
    and (valve.kind is :shutoff
      or is_drawn_through(valve.at, pipes[valve.inlet], pipes[valve.outlet]))
}

spec fn is_drawn_through(point: Point, inlet: Pipe, outlet: Pipe) -> Bool {
  every segment: Segment {
    if covers(segment, point) {
      (not is_drawn(inlet.runs, segment) or segment.to == point)
        and (not is_drawn(outlet.runs, segment) or segment.from == point)
    }
  }
}

spec fn is_on_its_pipe(vessel: Vessel, pipes: [Pipe]) -> Bool {
  vessel.pipe < pipes.size
    and every i, pipe in pipes { lies_on(vessel.at, pipe) == (i == vessel.pipe) }
}

spec fn is_in_one_piece(pipe: Pipe) -> Bool {
  every run in pipe.runs { is_straight(run) and is_joined_up(pipe, run[0]) }
}

// Two pipes may cross, but neither has an end, a bend or a branch on the other, except at a valve.
spec fn meet_only_at_valves(plant: Plant) -> Bool {
  every i, pipe in plant.pipes {
    every run in pipe.runs {
      every point in run {
        (any valve in plant.valves { valve.at == point })
          or every j, other in plant.pipes { i == j or not lies_on(point, other) }
      }
    }
  }
}

// The joints that liquid is followed through are just those that the picture shows.
pub spec fn is_joined_as_drawn(plant: Plant) -> Bool {
  (every valve in plant.valves { is_between_its_pipes(valve, plant.pipes) })
    and (every vessel in plant.vessels { is_on_its_pipe(vessel, plant.pipes) })
    and (every pipe in plant.pipes { is_in_one_piece(pipe) })
    and meet_only_at_valves(plant)
}

// A vessel's or a pasteurizer's symbol reaches the eight points around its own.
pub spec fn touches_symbol(segment: Segment, middle: Point) -> Bool {
  any point: Point {
    covers(segment, point) and -1 <= point.x - middle.x <= 1 and -1 <= point.y - middle.y <= 1
  }
}

// The pipe is either on the symbol's own point, or clear of the symbol altogether.
pub spec fn is_on_or_clear_of(pipe: Pipe, middle: Point) -> Bool {
  lies_on(middle, pipe) or every segment: Segment {
    not is_drawn(pipe.runs, segment) or not touches_symbol(segment, middle)
  }
}

// No pipe looks joined to a vessel or a pasteurizer that isn't on it.
pub spec fn has_no_false_joint(plant: Plant) -> Bool {
  every pipe in plant.pipes {
    (every vessel in plant.vessels { is_on_or_clear_of(pipe, vessel.at) })
      and every valve in plant.valves {
        valve.kind is :shutoff or is_on_or_clear_of(pipe, valve.at)
      }
  }
}

// Whether a point of one pipe is on no other, or else has a valve on it.
pub spec fn is_clear(point: Point, name: Str, pipes: [Pipe], valves: [Point]) -> Bool {
  valves.has(point) or every pipe in pipes { pipe.name == name or not lies_on(point, pipe) }
}

// What the reader checks, a part at a time, is enough.
pub proof fn checks_suffice(plant: Plant, valve_points: [Point]) {
  spec pipes = plant.pipes

  require every i, pipe in pipes {
    every j in 0..i { pipes[j].name != pipe.name }
  }

  require every valve in plant.valves { is_between_its_pipes(valve, pipes) }
  require every point in valve_points {
    any valve in plant.valves { valve.at == point }
  }

  require every vessel in plant.vessels {
    not valve_points.has(vessel.at)
      and vessel.pipe < pipes.size
      and any run in pipes[vessel.pipe].runs { run.has(vessel.at) }
  }

  require every pipe in pipes {
    every run in pipe.runs {
      is_straight(run)
        and is_joined_up(pipe, run[0])
        and every point in run { is_clear(point, pipe.name, pipes, valve_points) }
    }
  }

  claim is_joined_as_drawn(plant)

  prove every pipe in pipes {
    every run in pipe.runs {
      every k in 0..run.size { lies_on(run[k], pipe) }
    }
  } by {
    lies_on_its_run(pipe, run, k)
  }
}

proof fn lies_on_its_run(pipe: Pipe, run: List<Point>, k: Size) {
  require pipe.runs.has(run) and run.size >= 2 and k < run.size
  claim lies_on(run[k], pipe)

  segment = Segment { from: run[max(k, 1) - 1], to: run[max(k, 1)] }
  prove is_drawn(pipe.runs, segment) and covers(segment, run[k])
}

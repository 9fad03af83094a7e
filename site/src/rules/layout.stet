// Where a plant's pipes lie on the grid.
import ./picture { covers, is_drawn, lies_on, runs_along, share_a_segment, touches_symbol }
import ./plant { Pipe, Point }
import ./search

// A level or upright stretch of pipe.
pub data Segment { from: Point, to: Point }

pub fn Segment.has(self, point: Point) -> Bool {
  min(@from.x, @to.x) <= point.x <= max(@from.x, @to.x)
    and min(@from.y, @to.y) <= point.y <= max(@from.y, @to.y)
}

// Whether any part of it is within one square of the point, diagonals included.
pub fn Segment.is_near(self, point: Point) -> Bool {
  claim result == touches_symbol(self, point)

  nearest = Point {
    x: point.x.clamp(min(@from.x, @to.x), max(@from.x, @to.x)),
    y: point.y.clamp(min(@from.y, @to.y), max(@from.y, @to.y)),
  }

  (nearest.x - point.x).abs() <= 1 and (nearest.y - point.y).abs() <= 1
}

pub fn Segment.is_level(self) -> Bool { @from.y == @to.y }

pub fn segments(pipe: Pipe) -> List<Segment> {
  claim every segment: Segment { result.has(segment) == is_drawn(pipe.runs, segment) }

  var found = List<Segment>()
  for run in pipe.runs {
    for i in 1..run.size { found.push(Segment { from: run[i - 1], to: run[i] }) }
  }

  found
}

pub fn corners(pipe: Pipe) -> List<Point> {
  claim every point: Point {
    result.has(point) == any run in pipe.runs { run.has(point) }
  }

  Set.of(pipe.runs.flat_map(run => run)).keys()
}

pub fn segments_at(pipe: Pipe, point: Point) -> List<Segment> {
  claim every segment: Segment {
    result.has(segment) == (is_drawn(pipe.runs, segment) and covers(segment, point))
  }

  claim result.is_empty() == not lies_on(point, pipe)

  segments(pipe).filter(segment => segment.has(point))
}

// A way along the pipe from `start` to each of its corners that's joined to it.
pub fn ways_along(pipe: Pipe, start: Point) -> Map<Point, List<Point>> {
  claim every end, way in result { runs_along(pipe, way, start, end) }

  stops = corners(pipe).sorted_by(point => (point.x, point.y))
  var moves = Set<(Point, Point)>()
  for segment in segments(pipe) {
    invariant every move in moves { share_a_segment(pipe, move.0, move.1) }

    passed = stops.filter(stop => segment.has(stop))
    for i in 1..passed.size {
      prove is_drawn(pipe.runs, segment)
        and covers(segment, passed[i - 1])
        and covers(segment, passed[i])

      moves.add((passed[i - 1], passed[i]))
      moves.add((passed[i], passed[i - 1]))
    }
  }

  search.paths_from(start, moves.keys())
}

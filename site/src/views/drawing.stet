// The sums behind a diagram: its frame, and the lines to draw in it.
import ../rules/danger { Leak }
import ../rules/flow
import ../rules/layout
import ../rules/plant { Plant, Point, State, Valve }

// The side of a square of the grid, in the drawing's units.
pub const unit = 24

pub data Frame { left: Int, top: Int, width: Int, height: Int }

// The margins leave room for a vessel and its name at any edge.
pub fn frame(plant: Plant) -> Frame {
  points = plant.pipes.flat_map(pipe => layout.corners(pipe))
  (xs, ys) = (points.map(point => point.x * unit), points.map(point => point.y * unit))
  has_tall_top = (
    plant.vessels.map(it => it.at)
      + plant.valves.filter(it => it.kind is :pasteurizer).map(it => it.at)
  ).any(at => at.y * unit < (ys.min() else 0) + 2 * unit)
  (left, top) = ((xs.min() else 0) - 56, (ys.min() else 0) - if has_tall_top { 84 } else { 44 })
  Frame { left, top, width: (xs.max() else 0) + 60 - left, height: (ys.max() else 0) + 50 - top }
}

// An SVG path through each of the runs.
pub fn outline(runs: [List<Point>]) -> Text {
  runs.map(run => "M" + run.map(point => "{point.x * unit} {point.y * unit}").join("L")).join("")
}

pub fn is_level(plant: Plant, valve: Valve) -> Bool {
  layout.segments_at(plant.pipes[valve.inlet], valve.at).all(segment => segment.is_level())
}

pub fn faces_left(plant: Plant, valve: Valve) -> Bool {
  layout.segments_at(plant.pipes[valve.inlet], valve.at)
    .all(segment => segment.from.x > segment.to.x)
}

// The way that a leak goes along the pipes, from its source to its target.
pub fn trace(plant: Plant, states: [State], leak: Leak) -> List<Point> {
  stops = flow.valves_along(plant, states, leak.path).map(valve => plant.valves[valve].at)
    + [leak.target.at]
  var points: List<Point> = [leak.source.at]
  for i, spot in leak.path {
    way = layout.ways_along(plant.pipes[spot.pipe], points[points.size - 1])[stops[i]]
    points.extend(way[1..])
  }

  points
}

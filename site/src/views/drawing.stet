// The sums behind a diagram: its frame, and the lines to draw in it.
import ../rules/danger { Leak }
import ../rules/flow
import ../rules/layout
import ../rules/plant { Plant, Point, State, Valve, Vessel }

// The side of a square of the grid, in the drawing's units.
pub const unit = 24

pub data Frame { left: Int, top: Int, width: Int, height: Int }

// How far something's drawing goes from its point, each way.
data Extent { at: Point, left: Int, top: Int, right: Int, bottom: Int }

// About how wide a label's letters are, since nothing here can measure them.
pub const letter_width = 9

fn vessel_extent(vessel: Vessel) -> Extent {
  half = max(26, letter_width * vessel.name.char_count() / 2)
  Extent { at: vessel.at, left: half, top: 52, right: half, bottom: 48 }
}

fn valve_extent(valve: Valve) -> Extent {
  tag = letter_width * valve.tag.size
  if valve.kind is :pasteurizer {
    return Extent { at: valve.at, left: 60, top: 76, right: max(60, 26 + tag), bottom: 48 }
  }

  Extent { at: valve.at, left: max(26, tag / 2), top: 42, right: 26 + tag, bottom: 28 }
}

// The smallest frame that has every pipe, symbol and label in it.
pub fn frame(plant: Plant) -> Frame {
  corners = plant.pipes.flat_map(pipe => layout.corners(pipe))
  extents = corners.map(at => Extent { at, left: 20, top: 20, right: 20, bottom: 20 })
    + plant.vessels.map(vessel_extent)
    + plant.valves.map(valve_extent)
  left = (extents.map(it => it.at.x * unit - it.left).min() else 0) - 4
  top = (extents.map(it => it.at.y * unit - it.top).min() else 0) - 4
  right = (extents.map(it => it.at.x * unit + it.right).max() else 0) + 4
  bottom = (extents.map(it => it.at.y * unit + it.bottom).max() else 0) + 4
  Frame { left, top, width: right - left, height: bottom - top }
}

// The smallest frame that has all of these in it.
pub fn around(boxes: [Frame]) -> Frame {
  require not boxes.is_empty()

  var whole = boxes[0]
  for box in boxes {
    (left, top) = (min(whole.left, box.left), min(whole.top, box.top))
    right = max(whole.left + whole.width, box.left + box.width)
    bottom = max(whole.top + whole.height, box.top + box.height)
    whole = Frame { left, top, width: right - left, height: bottom - top }
  }

  whole
}

// An SVG path through each of the runs.
pub fn outline(runs: [List<Point>]) -> Text {
  runs.map(run => "M" + run.map(point => "{point.x * unit} {point.y * unit}").join("L")).join("")
}

pub fn is_level(plant: Plant, valve: Valve) -> Bool {
  layout.segments_at(plant.pipes[valve.inlet], valve.at).all(segment => segment.is_level())
}

pub fn faces_left(plant: Plant, valve: Valve) -> Bool {
  layout.segments_at(plant.pipes[valve.inlet], valve.at)
    .all(segment => segment.from.x > segment.to.x)
}

// The way that a leak goes along the pipes, from its source to its target.
pub fn trace(plant: Plant, states: [State], leak: Leak) -> List<Point> {
  stops = flow.valves_along(plant, states, leak.path).map(valve => plant.valves[valve].at)
    + [leak.target.at]
  var points: List<Point> = [leak.source.at]
  for i, spot in leak.path {
    way = layout.ways_along(plant.pipes[spot.pipe], points[points.size - 1])[stops[i]]
    points.extend(way[1..])
  }

  points
}

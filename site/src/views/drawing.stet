// The sums behind a diagram: its frame, and the lines to draw in it.
import ../rules/danger { Leak }
import ../rules/flow
import ../rules/layout
import ../rules/plant { Plant, Point, State, Valve, Vessel }
import ./sizes { margin }

// The side of a square of the grid, in the drawing's units.
pub const unit = 24

pub data Frame { left: Int, top: Int, width: Int, height: Int }

// How far something's drawing goes from its point, each way.
data Extent { at: Point, left: Int, top: Int, right: Int, bottom: Int }

// Every vessel gets the room that the largest needs, each way.
fn vessel_extent(vessel: Vessel) -> Extent {
  name_width = sizes.label.width * vessel.name.char_count()
  half = max(sizes.tank.half_width + 2 * margin, name_width / 2)
  top = sizes.label.ascent - sizes.tank.baseline + margin
  Extent { at: vessel.at, left: half, top, right: half, bottom: sizes.filler.baseline + 2 * margin }
}

// There's room for its tag both above it and beside it.
fn valve_extent(valve: Valve) -> Extent {
  tag_width = sizes.label.width * valve.tag.size
  right = sizes.tag_beside_left + tag_width + margin
  if valve.kind is :pasteurizer {
    half = sizes.pasteurizer.label_half_width + margin
    top = sizes.pasteurizer.valve_rise + sizes.ring_radius + 2 * margin
    bottom = sizes.pasteurizer.baseline + 4 * margin
    return Extent { at: valve.at, left: half, top, right: max(half, right), bottom }
  }

  left = max(sizes.tick_reach, tag_width / 2)
  top = sizes.label.ascent - sizes.tag_above + margin
  Extent { at: valve.at, left, top, right, bottom: sizes.tick_reach + margin }
}

// The smallest frame that has every pipe, symbol and label in it.
pub fn frame(plant: Plant) -> Frame {
  corners = plant.pipes.flat_map(pipe => layout.corners(pipe))
  extents = corners.map(at => Extent { at, left: 20, top: 20, right: 20, bottom: 20 })
    + plant.vessels.map(vessel_extent)
    + plant.valves.map(valve_extent)
  left = (extents.map(it => it.at.x * unit - it.left).min() else 0) - 4
  top = (extents.map(it => it.at.y * unit - it.top).min() else 0) - 4
  right = (extents.map(it => it.at.x * unit + it.right).max() else 0) + 4
  bottom = (extents.map(it => it.at.y * unit + it.bottom).max() else 0) + 4
  Frame { left, top, width: right - left, height: bottom - top }
}

// The smallest frame that has all of these in it.
pub fn around(boxes: [Frame]) -> Frame {
  require not boxes.is_empty()

  var whole = boxes[0]
  for box in boxes {
    (left, top) = (min(whole.left, box.left), min(whole.top, box.top))
    right = max(whole.left + whole.width, box.left + box.width)
    bottom = max(whole.top + whole.height, box.top + box.height)
    whole = Frame { left, top, width: right - left, height: bottom - top }
  }

  whole
}

// An SVG path through each of the runs.
pub fn outline(runs: [List<Point>]) -> Text {
  runs.map(run => "M" + run.map(point => "{point.x * unit} {point.y * unit}").join("L")).join("")
}

pub fn is_level(plant: Plant, valve: Valve) -> Bool {
  layout.segments_at(plant.pipes[valve.inlet], valve.at).all(segment => segment.is_level())
}

pub fn faces_left(plant: Plant, valve: Valve) -> Bool {
  layout.segments_at(plant.pipes[valve.inlet], valve.at)
    .all(segment => segment.from.x > segment.to.x)
}

// The way that a leak goes along the pipes, from its source to its target.
pub fn trace(plant: Plant, states: [State], leak: Leak) -> List<Point> {
  stops = flow.valves_along(plant, states, leak.path).map(valve => plant.valves[valve].at)
    + [leak.target.at]
  var points: List<Point> = [leak.source.at]
  for i, spot in leak.path {
    way = layout.ways_along(plant.pipes[spot.pipe], points[points.size - 1])[stops[i]]
    points.extend(way[1..])
  }

  points
}

// Finds room on a diagram for each pipe's name.
import unicode
import ../rules/layout { Segment }
import ../rules/plant { Pipe, Plant, Point, Valve, Vessel }
import ./drawing { Frame, unit }
import ./sizes { margin }

// `box` has the name in it, and `leader` is the line that joins it to its pipe.
pub data PipeName { text: Text, box: Frame, leader: Frame }

const name_height = 16

// Half the width of a pipe, and a little more.
const pipe_edge = 7

fn box_at(at: Point, left: Int, top: Int, width: Int, height: Int) -> Frame {
  Frame { left: at.x * unit + left, top: at.y * unit + top, width, height }
}

// A box that's as wide on each side of the point.
fn centered_at(at: Point, half_width: Int, top: Int, bottom: Int) -> Frame {
  box_at(at, -half_width, top, 2 * half_width, bottom - top)
}

fn label_at(at: Point, width: Int, baseline: Int, lettering: sizes.Lettering) -> Frame {
  box_at(at, -width / 2, baseline - lettering.ascent, width, lettering.height)
}

fn vessel_boxes(vessel: Vessel) -> List<Frame> {
  it = sizes.casing_of(vessel.role)
  [
    centered_at(vessel.at, it.half_width + it.outline, it.top - it.outline, it.bottom + it.outline),
    label_at(vessel.at, sizes.label.width * vessel.name.char_count(), it.baseline, sizes.label),
  ]
}

// Its body goes up as far as the ring round its valve.
fn pasteurizer_boxes(at: Point) -> List<Frame> {
  it = sizes.pasteurizer
  top = sizes.ring_radius + margin - it.valve_rise
  [
    centered_at(at, it.half_width + margin, top, it.half_height + margin),
    label_at(at, 2 * it.label_half_width, it.baseline, sizes.label),
  ]
}

fn valve_boxes(plant: Plant, valve: Valve) -> List<Frame> {
  (at, tag_width) = (valve.at, sizes.tag.width * valve.tag.size)
  rise = if valve.kind is :pasteurizer { sizes.pasteurizer.valve_rise } else { 0 }
  (ring, tick) = (sizes.ring_radius + margin, 2 * sizes.tick_radius)
  ring_and_tick = [
    centered_at(at, ring, -ring - rise, ring - rise),
    box_at(at, -sizes.tick_reach, sizes.tick_reach - tick - rise, tick, tick),
  ]
  tag_top = sizes.tag_beside_baseline - sizes.tag.ascent - rise
  beside = box_at(at, sizes.tag_beside_left, tag_top, tag_width, sizes.tag.height)
  if valve.kind is :pasteurizer { return ring_and_tick + [beside] + pasteurizer_boxes(at) }
  above = label_at(at, tag_width, sizes.tag_above, sizes.tag)
  ring_and_tick + [if drawing.is_level(plant, valve) { above } else { beside }]
}

fn segment_box(segment: Segment) -> Frame {
  (from, to) = (segment.from, segment.to)
  box_at(
    Point { x: min(from.x, to.x), y: min(from.y, to.y) },
    -pipe_edge,
    -pipe_edge,
    (to.x - from.x).abs() * unit + 2 * pipe_edge,
    (to.y - from.y).abs() * unit + 2 * pipe_edge,
  )
}

fn shared_area(a: Frame, b: Frame) -> Int {
  width = min(a.left + a.width, b.left + b.width) - max(a.left, b.left)
  height = min(a.top + a.height, b.top + b.height) - max(a.top, b.top)
  max(width, 0) * max(height, 0)
}

// The places on either side of the point `x`, `y` of a pipe, at this distance from its edge.
fn places_at(text: Str, width: Int, x: Int, y: Int, is_level: Bool, gap: Int) -> List<PipeName> {
  var places = List<PipeName>()
  box = Frame { left: x - width / 2, top: y - name_height / 2, width, height: name_height }
  if is_level {
    for shift in [0, width / 2 - 8, 8 - width / 2] {
      leader = Frame { left: x - 1, top: y + pipe_edge, width: 2, height: gap }
      above = Frame { ..leader, top: y - pipe_edge - gap }
      left = box.left + shift
      places.push(PipeName {
        text,
        box: Frame { ..box, left, top: above.top - name_height },
        leader: above,
      })

      places.push(PipeName { text, box: Frame { ..box, left, top: leader.top + gap }, leader })
    }
  } else {
    leader = Frame { left: x + pipe_edge, top: y - 1, width: gap, height: 2 }
    before = Frame { ..leader, left: x - pipe_edge - gap }
    places.push(PipeName { text, box: Frame { ..box, left: leader.left + gap }, leader })
    places.push(PipeName { text, box: Frame { ..box, left: before.left - width }, leader: before })
  }

  places
}

// The places along a pipe's longest stretches, with the closest and the most central first.
fn places_for(pipe: Pipe) -> List<PipeName> {
  width =
    7 * unicode.display_width(pipe.name) + 3 * pipe.name.bytes.count(byte => byte is 'A'..='Z')
  var stretches =
    layout.segments(pipe).sorted_by(it => -segment_box(it).width - segment_box(it).height)
  stretches.truncate(3)
  var places = List<PipeName>()
  for gap in [6, 20, 34] {
    for stretch in stretches {
      (from, to) = (stretch.from, stretch.to)
      for eighths in [4, 3, 5, 2, 6] {
        x = from.x * unit + (to.x - from.x) * unit * eighths / 8
        y = from.y * unit + (to.y - from.y) * unit * eighths / 8
        places.append(places_at(pipe.name, width, x, y, stretch.is_level(), gap))
      }
    }
  }

  places
}

fn area_covered(name: PipeName, taken: [Frame]) -> Int {
  taken.sum(box => shared_area(box, name.box) + shared_area(box, name.leader))
}

// Each name takes the first place that's clear and inside the diagram's frame. Failing that, it
// takes one that covers the least.
pub fn place(plant: Plant) -> List<PipeName> {
  frame = drawing.frame(plant)
  var taken = plant.vessels.flat_map(vessel => vessel_boxes(vessel))
    + plant.valves.flat_map(valve => valve_boxes(plant, valve))
    + plant.pipes.flat_map(pipe => layout.segments(pipe).map(segment_box))
  var names = List<PipeName>()
  for pipe in plant.pipes {
    places = places_for(pipe)
    reach = drawing.around(places.map(it => it.box))
    near = taken.filter(box => shared_area(box, reach) > 0)
    best = places.min_by(it => (area_covered(it, near), drawing.around([frame, it.box]) != frame))
      else panic("a pipe has a stretch")
    taken.extend([best.box, best.leader])
    names.push(best)
  }

  names
}

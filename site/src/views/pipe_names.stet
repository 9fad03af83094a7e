// Finds room on a diagram for each pipe's name.
import unicode
import ../rules/layout { Segment }
import ../rules/plant { Pipe, Plant, Point, Valve, Vessel }
import ./drawing { Frame, unit }

// `box` has the name in it, and `leader` is the line that joins it to its pipe.
pub data PipeName { text: Text, box: Frame, leader: Frame }

const name_height = 16

// Half the width of a pipe, and a little more.
const pipe_edge = 7

fn box_at(at: Point, left: Int, top: Int, width: Int, height: Int) -> Frame {
  Frame { left: at.x * unit + left, top: at.y * unit + top, width, height }
}

fn label_at(at: Point, text: Str, baseline: Int) -> Frame {
  width = drawing.letter_width * text.char_count()
  box_at(at, -width / 2, baseline - 15, width, 20)
}

// These follow what symbols.stet and diagram.stet draw.
fn vessel_boxes(vessel: Vessel) -> List<Frame> {
  match vessel.role {
    :drain => [box_at(vessel.at, -15, -10, 30, 25), label_at(vessel.at, vessel.name, 31)]
    :filler => [box_at(vessel.at, -18, -27, 36, 54), label_at(vessel.at, vessel.name, 44)]
    else => [box_at(vessel.at, -25, -29, 50, 56), label_at(vessel.at, vessel.name, -35)]
  }
}

fn valve_boxes(plant: Plant, valve: Valve) -> List<Frame> {
  rise = if valve.kind is :pasteurizer { 52 } else { 0 }
  tag_width = 11 * valve.tag.size
  ring_and_tick = [
    box_at(valve.at, -22, -22 - rise, 44, 44),
    box_at(valve.at, -26, 8 - rise, 18, 18),
  ]
  beside = box_at(valve.at, 24, -10 - rise, tag_width, 21)
  if valve.kind is :pasteurizer {
    return ring_and_tick
      + [beside, box_at(valve.at, -34, -30, 68, 54), box_at(valve.at, -58, 25, 116, 20)]
  }

  above = box_at(valve.at, -tag_width / 2, -41, tag_width, 21)
  ring_and_tick + [if drawing.is_level(plant, valve) { above } else { beside }]
}

fn segment_box(segment: Segment) -> Frame {
  (from, to) = (segment.from, segment.to)
  box_at(
    Point { x: min(from.x, to.x), y: min(from.y, to.y) },
    -pipe_edge,
    -pipe_edge,
    (to.x - from.x).abs() * unit + 2 * pipe_edge,
    (to.y - from.y).abs() * unit + 2 * pipe_edge,
  )
}

fn shared_area(a: Frame, b: Frame) -> Int {
  width = min(a.left + a.width, b.left + b.width) - max(a.left, b.left)
  height = min(a.top + a.height, b.top + b.height) - max(a.top, b.top)
  max(width, 0) * max(height, 0)
}

// The places on either side of the point `x`, `y` of a pipe, at this distance from its edge.
fn places_at(text: Str, width: Int, x: Int, y: Int, is_level: Bool, gap: Int) -> List<PipeName> {
  var places = List<PipeName>()
  box = Frame { left: x - width / 2, top: y - name_height / 2, width, height: name_height }
  if is_level {
    for shift in [0, width / 2 - 8, 8 - width / 2] {
      leader = Frame { left: x - 1, top: y + pipe_edge, width: 2, height: gap }
      above = Frame { ..leader, top: y - pipe_edge - gap }
      left = box.left + shift
      places.push(PipeName {
        text,
        box: Frame { ..box, left, top: above.top - name_height },
        leader: above,
      })

      places.push(PipeName { text, box: Frame { ..box, left, top: leader.top + gap }, leader })
    }
  } else {
    leader = Frame { left: x + pipe_edge, top: y - 1, width: gap, height: 2 }
    before = Frame { ..leader, left: x - pipe_edge - gap }
    places.push(PipeName { text, box: Frame { ..box, left: leader.left + gap }, leader })
    places.push(PipeName { text, box: Frame { ..box, left: before.left - width }, leader: before })
  }

  places
}

// The places along a pipe's longest stretches, with the closest and the most central first.
fn places_for(pipe: Pipe) -> List<PipeName> {
  width =
    7 * unicode.display_width(pipe.name) + 3 * pipe.name.bytes.count(byte => byte is 'A'..='Z')
  var stretches =
    layout.segments(pipe).sorted_by(it => -segment_box(it).width - segment_box(it).height)
  stretches.truncate(3)
  var places = List<PipeName>()
  for gap in [6, 20, 34] {
    for stretch in stretches {
      (from, to) = (stretch.from, stretch.to)
      for eighths in [4, 3, 5, 2, 6] {
        x = from.x * unit + (to.x - from.x) * unit * eighths / 8
        y = from.y * unit + (to.y - from.y) * unit * eighths / 8
        places.append(places_at(pipe.name, width, x, y, stretch.is_level(), gap))
      }
    }
  }

  places
}

fn area_covered(name: PipeName, taken: [Frame]) -> Int {
  taken.sum(box => shared_area(box, name.box) + shared_area(box, name.leader))
}

// Each name takes the first place that's clear and inside the diagram's frame. Failing that, it
// takes one that covers the least.
pub fn place(plant: Plant) -> List<PipeName> {
  frame = drawing.frame(plant)
  var taken = plant.vessels.flat_map(vessel => vessel_boxes(vessel))
    + plant.valves.flat_map(valve => valve_boxes(plant, valve))
    + plant.pipes.flat_map(pipe => layout.segments(pipe).map(segment_box))
  var names = List<PipeName>()
  for pipe in plant.pipes {
    places = places_for(pipe)
    reach = drawing.around(places.map(it => it.box))
    near = taken.filter(box => shared_area(box, reach) > 0)
    best = places.min_by(it => (area_covered(it, near), drawing.around([frame, it.box]) != frame))
      else panic("a pipe has a stretch")
    taken.extend([best.box, best.leader])
    names.push(best)
  }

  names
}

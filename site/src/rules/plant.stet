// A plant: its pipes, the valves that join them, and the vessels at their ends.
import json { Json }

pub table Fluid | label: Str {
  raw           | "raw milk"
  pasteurized   | "pasteurized milk"
  cleaning      | "cleaning fluid"
}

pub type State = closed | open
pub State is Json

pub fn State.opposite(self) -> State {
  if self is :open { :closed } else { :open }
}

// A point on the diagram's grid.
pub data Point { x: Int, y: Int }

// A length of pipe with no valve in it, so that what reaches one part reaches all of it. Each run
// is a line through two or more points.
pub data Pipe { name: Text, runs: List<List<Point>> }

// A pasteurizer is always open to liquid. The valve that the step tables name is on its hot water.
pub type ValveKind = shutoff | pasteurizer

// `inlet` and `outlet` are positions in the plant's pipes. Only a pasteurizer cares which is which.
pub data Valve { tag: Text, purpose: Text, kind: ValveKind, inlet: Size, outlet: Size, at: Point }

// A rinse tank has clean water, which counts as cleaning fluid, but leaves nothing behind.
pub table Role | holds: Fluid? | is_finished: Bool {
  raw          | :raw          | false
  cleaning     | :cleaning     | false
  rinse        | :cleaning     | false
  product      | :pasteurized  | true
  filler       | :pasteurized  | true
  drain        | none          | false
}

pub data Vessel { name: Text, role: Role, pipe: Size, at: Point }

pub data Plant { pipes: List<Pipe>, valves: List<Valve>, vessels: List<Vessel> }

// One row of a step table. It has a state for each of the plant's valves, in the plant's order.
pub data Step { number: Text, name: Text, states: List<State> }
pub Step is Json

pub spec fn have_distinct_numbers(steps: [Step]) -> Bool {
  every later in 0..steps.size {
    every earlier in 0..later { steps[earlier].number != steps[later].number }
  }
}

// The numbers from 0 up to a list's size.
pub fn positions(size: Size) -> List<Size> { List.filled_by(size, at => Size(at)) }

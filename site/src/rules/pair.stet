// A written step and the programmed one that does its job. Either may be missing, but not both.
import json { Json }
import ./danger
import ./flow { Spot }
import ./plant { Plant, State, Step, positions }
import ./verdict { Verdict }

pub table Side | label: Str   | document: Str {
  written      | "Written"    | "written procedure"
  programmed   | "Programmed" | "controller program"
}

pub Side is Json

pub fn Side.other(self) -> Side {
  if self is :written { :programmed } else { :written }
}

pub data Pair { written: Step?, programmed: Step? }
  where written is not none or programmed is not none

pub Pair is Json

pub fn Pair.step(self, side: Side) -> read Step? {
  if side is :written { @written } else { @programmed }
}

// The step that gives the pair its name, which is the written one if there is one.
pub fn Pair.lead(self) -> Step { @written else @programmed else panic("a pair has a step") }

pub fn Pair.has_both(self) -> Bool { @written is not none and @programmed is not none }

// The table that an unpaired step is in.
pub fn Pair.only_side(self) -> Side? {
  if @programmed is none { :written } else if @written is none { :programmed } else { none }
}

pub fn Pair.shares_a_step(self, other: Pair) -> Bool {
  (@written is not none and @written == other.written)
    or (@programmed is not none and @programmed == other.programmed)
}

// Each of its steps is in one of the rows.
pub fn Pair.has_steps_in(self, rows: [Pair]) -> Bool {
  (@written is none or rows.any(row => row.written == @written))
    and (@programmed is none or rows.any(row => row.programmed == @programmed))
}

pub fn Pair.fits(self, plant: Plant) -> Bool {
  (if @written is some(step) { step.states.size == plant.valves.size } else { true })
    and (if @programmed is some(step) { step.states.size == plant.valves.size } else { true })
}

// A valve's state, unless the two steps disagree about it.
pub fn Pair.agreed(self, valve: Size) -> State? {
  state = @lead().states[valve]
  if @programmed is some(step) and step.states[valve] != state { none } else { state }
}

pub fn Pair.disputed(self) -> List<Size> {
  positions(@lead().states.size).filter(valve => @agreed(valve) is none)
}

pub fn Pair.verdict(self, plant: Plant) -> Verdict {
  require @fits(plant)
  claim if @written is some(a) and @programmed is some(b) {
    result == verdict.judge(plant, a.states, b.states)
  }

  claim if result is :harmless | :same {
    @written is some(a)
      and @programmed is some(b)
      and verdict.flows_alike(plant, a.states, b.states)
      and verdict.heats_alike(plant, a.states, b.states)
      and verdict.flushes_alike(plant, a.states, b.states)
  }

  claim (result is :dangerous)
    == ((@written is some(a) and danger.is_dangerous(plant, a.states))
      or (@programmed is some(b) and danger.is_dangerous(plant, b.states)))

  if @written is some(written) and @programmed is some(programmed) {
    return verdict.judge(plant, written.states, programmed.states)
  }

  if danger.is_safe(plant, @lead().states) { :unpaired } else { :dangerous }
}

// What only this side's flushes clear, if that's all that keeps the pair from being harmless.
pub fn Pair.only_flushed(self, plant: Plant, side: Side) -> List<Spot> {
  (some(ours), some(theirs)) = (@step(side), @step(side.other())) else return []
  if @verdict(plant) is not :different
      or not verdict.have_same_flow(plant, ours.states, theirs.states) {
    return []
  }

  verdict.extra_clearing(plant, ours.states, theirs.states)
}

// Each of the pair's steps by itself.
pub fn Pair.halves(self) -> List<Pair> {
  if not @has_both() { return [self] }
  [Pair { written: @written, programmed: none }, Pair { written: none, programmed: @programmed }]
}

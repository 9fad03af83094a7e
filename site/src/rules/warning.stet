// What needs a look in a step, though it doesn't stop the step from being settled.
import ./danger
import ./leftovers { Course }
import ./pair { Pair, Side }
import ./plant { Plant, Step }

// A cell in an unused column, and the valves that it names though its row leaves them closed. It
// may be a note or an order, and the page can't tell which. `step` is the row's step number.
pub data Mention { step: Text, column: Size, title: Text, cell: Text, valves: List<Size> }

// These aren't part of a Step, so that a decision on a step outlasts a change to its notes.
pub data Mentions { written: List<Mention> = [], programmed: List<Mention> = [] }

pub fn Mentions.on(self, pair: Pair, side: Side) -> List<Mention> {
  claim every mention: Mention {
    result.has(mention) == match side {
      :written => @written.has(mention) and pair.written?.number == mention.step
      :programmed => @programmed.has(mention) and pair.programmed?.number == mention.step
    }
  }

  step = pair.step(side) else return []
  (if side is :written { @written } else { @programmed }).filter(it => it.step == step.number)
}

// What a step's own valves don't show: the notes beside it, and what its table leaves in the pipes.
pub data Concerns {
  mentions: Mentions = Mentions {},
  written: Course = Course {},
  programmed: Course = Course {},
}

pub fn Concerns.course(self, side: Side) -> read Course {
  if side is :written { @written } else { @programmed }
}

// One of its table's mentions is about this step, it has a carry-over in that table, or cleaning
// fluid could reach a raw silo in it.
spec fn is_doubtful(plant: Plant, mentions: [Mention], course: Course, step: Step) -> Bool {
  (any mention in mentions { mention.step == step.number })
    or course.has_carry_over(step)
    or danger.reaches_raw_milk(plant, step.states)
}

pub spec fn is_warned_of(plant: Plant, concerns: Concerns, pair: Pair) -> Bool {
  (pair.written is some(step)
      and is_doubtful(plant, concerns.mentions.written, concerns.written, step))
    or (pair.programmed is some(step)
      and is_doubtful(plant, concerns.mentions.programmed, concerns.programmed, step))
}

// Whether either of the pair's steps has any kind of warning.
pub fn has_warning(plant: Plant, concerns: Concerns, pair: Pair) -> Bool {
  require pair.fits(plant)
  claim result == is_warned_of(plant, concerns, pair)

  Side.all.any(side => {
    step = pair.step(side) else return false
    not concerns.mentions.on(pair, side).is_empty()
      or concerns.course(side).has_carry_over(step)
      or not danger.raw_milk_leaks(plant, step.states).is_empty()
  })
}

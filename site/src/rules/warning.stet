// What needs a look in a step, though it doesn't stop the step from being settled.
import ./pair { Pair, Side }

// A cell in an unused column, and the valves that it names though its row leaves them closed. It
// may be a note or an order, and the page can't tell which. `step` is the row's step number.
pub data Mention { step: Text, column: Size, title: Text, cell: Text, valves: List<Size> }

// These aren't part of a Step, so that a decision on a step outlasts a change to its notes.
pub data Mentions { written: List<Mention> = [], programmed: List<Mention> = [] }

pub fn Mentions.on(self, pair: Pair, side: Side) -> List<Mention> {
  step = pair.step(side) else return []
  (if side is :written { @written } else { @programmed }).filter(it => it.step == step.number)
}

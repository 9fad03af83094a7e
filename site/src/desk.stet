// The comparison that's open, and the step that's being looked at.
import ./files/study
import ./rules/pair { Side }
import ./rules/pairing
import ./rules/plant { State }
import ./rules/review { Review, Ruling }

pub live documents = study.sample
live loaded = study.read(@documents) catch _ { panic("the sample can be read") }
pub live plant = @loaded.plant
live pairs = pairing.pair_steps(@plant, @loaded.written, @loaded.programmed)
pub live verdicts = @pairs.map(pair => pair.verdict(@plant))
var rulings = List<Ruling>()
pub live review = Review(@plant, @pairs, earlier: @rulings)

var picked: Size = @verdicts.find(:dangerous) else 0
pub live row = Size(min(@picked, @pairs.size - 1))
pub live ruling = @review.rulings[@row]

pub fn select(chosen: Size) { @picked = chosen }

pub fn select_next_open() { select(@review.next_open(@row) else return) }

// A change that the review refuses leaves everything as it was.
fn revise(change: fn(edit Review) fails review.Refusal) {
  var revised = copy @review
  change(edit revised) catch _ { return }
  @rulings = revised.rulings
}

pub fn choose(valve: Size, state: State) { revise(it => it.choose(@row, valve, state)) }
pub fn follow(side: Side) { revise(it => it.follow(@row, side)) }
pub fn settle() { revise(it => it.settle(@row)) }
pub fn leave_out() { revise(it => it.leave_out(@row)) }
pub fn reopen() { revise(it => it.reopen(@row)) }
pub fn set_note(note: Str) { revise(it => it.set_note(@row, note)) }

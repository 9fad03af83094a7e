// The comparison that's open, and the step that's being looked at.
import ./files/study
import ./rules/pairing
import ./rules/review { Review }

pub live documents = study.sample
live loaded = study.read(@documents) catch _ { panic("the sample can be read") }
pub live plant = @loaded.plant
live pairs = pairing.pair_steps(@plant, @loaded.written, @loaded.programmed)
pub live verdicts = @pairs.map(pair => pair.verdict(@plant))
pub live review = Review(@plant, @pairs)

var picked: Size = @verdicts.find(:dangerous) else 0
pub live row = Size(min(@picked, @pairs.size - 1))
pub live ruling = @review.rulings[@row]

pub fn select(chosen: Size) { @picked = chosen }

import ./files/study { Document }
import ./rules/pairing
import ./rules/review { Review }
import ./rules/warning { Concerns }

// The sample, with its matching steps settled and a reason given for one.
fn begun() -> Work {
  loaded = study.read(study.sample)
  pairs = pairing.pair_steps(loaded.plant, loaded.written, loaded.programmed)
  var review = Review(loaded.plant, pairs)
  review.settle_routine_rows(Concerns { mentions: loaded.mentions })
  review.set_note(1, "As it should be")
  Work { documents: study.sample, kept_apart: [pairs[0]], rulings: review.rulings }
}

fn with_diagram(text: Str) -> Work {
  begun().with_documents(Documents { ..study.sample, diagram: Document { name: "Revised", text } })
}

test "a diagram that's only renamed keeps every decision" {
  expect with_diagram(study.sample.diagram.text).rulings == begun().rulings
}

test "a changed diagram opens every step, but keeps the choices and the reasons" {
  rulings = with_diagram(study.sample.diagram.text.replace("drain,Divert", "filler,Divert")).rulings
  expect rulings == begun().rulings.map(ruling => Ruling { ..ruling, status: :open })
}

// A choice is kept by its valve's position, so it would now be taken for the other valve's.
test "two valves that swap tags clear the decisions" {
  swapped = study.sample.diagram.text
    .replace("valve,V6,11:1", "valve,V7,11:1")
    .replace("valve,V7,19:1", "valve,V6,19:1")
  changed = with_diagram(swapped)
  expect changed.rulings.is_empty() and changed.kept_apart.is_empty()
}

test "saved work reads back" { expect json.decode<Work>(json.encode(begun())) == begun() }

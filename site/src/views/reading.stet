// What the page can make of the documents while they're being edited.
import ../files/diagram
import ../files/sheet { Problem }
import ../files/step_table
import ../rules/plant { Plant }
import ./wording

pub type Reading = good(summary: Text, warnings: List<Text>) | bad(List<Problem>) | waiting

pub fn read_diagram(text: Str) -> (Plant?, Reading) {
  plant = diagram.read(text) catch e { return (none, :bad(e.problems)) }
  counts = [
    plant.valves.size.with_noun("valve", "valves"),
    plant.pipes.size.with_noun("pipe", "pipes"),
    plant.vessels.size.with_noun("vessel", "vessels"),
  ]

  (plant, :good("{wording.listed(counts)}.", rinse_advice(plant)))
}

fn rinse_advice(plant: Plant) -> List<Text> {
  roles = plant.vessels.map(vessel => vessel.role)
  if not roles.has(:cleaning) or roles.has(:rinse) { return [] }
  [
    "There's no rinse tank, so nothing clears cleaning fluid from the pipes. If a tank holds clean water, change its kind from “cleaning” to “rinse”.",
  ]
}

// A table can't be checked until the diagram says which valves there are.
pub fn read_table(plant: Plant?, text: Str) -> Reading {
  known = plant else return :waiting
  found = step_table.read(known, text) catch e { return :bad(e.problems) }
  steps = found.steps.size.with_noun("step", "steps")
  warnings =
    found.mentions.map(it => "Warning in step {it.step}: {wording.mention_sentence(known, it)}")
  if found.ignored.is_empty() { return :good("{steps}.", warnings) }
  :good("{steps}. Not used: {wording.listed(found.ignored)}.", warnings)
}

// A step's leaks and warnings, in words. Compare and the record both take them from here.
import ../rules/danger
import ../rules/leftovers { Course }
import ../rules/pair { Pair, Side }
import ../rules/plant { Plant, State, Step }
import ../rules/warning { Concerns }
import ./wording

// `leaks` make a step dangerous, and the rest are warnings.
pub data Findings {
  leaks: List<Text>,
  silo_leaks: List<Text>,
  carry_overs: List<Text> = [],
  mentions: List<Text> = [],
}

pub fn silo_leaks(plant: Plant, states: [State]) -> List<Text> {
  wording.leak_sentences(plant, states, danger.raw_milk_leaks(plant, states))
}

// What the step's own valves show.
pub fn Findings.new(plant: Plant, states: [State]) -> Findings {
  leaks = wording.leak_sentences(plant, states, danger.leaks(plant, states))
  Findings { leaks, silo_leaks: silo_leaks(plant, states) }
}

// With what comes of the steps before it.
pub fn Findings.in_course(self, plant: Plant, course: Course, step: Step) -> Findings {
  Findings { ..self, carry_overs: wording.carry_over_sentences(plant, course, step) }
}

// All that's found in `step`, which is the pair's on this side, as its own table has it.
pub fn in_table(plant: Plant, concerns: Concerns, pair: Pair, side: Side, step: Step) -> Findings {
  found = Findings(plant, step.states).in_course(plant, concerns.course(side), step)
  mentions = concerns.mentions.on(pair, side).map(it => wording.mention_sentence(plant, it))
  Findings { ..found, mentions }
}

// A step that has a leak gets no remarks, since it wets far more pipes than it should.
pub view FindingList(found: Findings, remarks: List<Text>) {
  <ul class="findings">
    for i, sentence in found.leaks key i { <li class="alarm">{sentence}</li> }
    for i, sentence in found.carry_overs + found.silo_leaks + found.mentions key i {
      <li class="caution">{sentence}</li>
    }
    if found.leaks.is_empty() {
      for i, remark in remarks key i { <li>{remark}</li> }
      if remarks.is_empty() and found.carry_overs.is_empty() {
        <li>"No raw milk or cleaning fluid could reach finished product."</li>
      }
    }
  </ul>
}

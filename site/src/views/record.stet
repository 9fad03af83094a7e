// For the reviewers: what was found in each step that needed a decision, and what was decided.
import ../desk
import ../rules/pair { Side }
import ../rules/plant { Plant, positions }
import ../rules/ruling { Ruling }
import ../rules/verdict { Verdict }
import ./diagram { Diagram }
import ./findings
import ./step_list { HandMark, VerdictBadge }
import ./wording

// A step that both tables had right needs no entry, unless it has a reason, a mark or a warning.
fn needs_entry(row: Size) -> Bool {
  ruling = desk.review.rulings[row]
  if ruling.status() is :open { return false }
  pair = ruling.pair() else return true
  desk.verdicts[row] != Verdict.same
    or desk.is_by_hand(pair)
    or not ruling.reason().is_blank()
    or positions(desk.plant.valves.size).any(valve => ruling.overrules(valve))
    or desk.are_warned_of[row]
}

fn outcome(plant: Plant, ruling: Ruling) -> Text {
  if ruling.status() is :left_out { return "Left out." }
  states = ruling.states()
  if ruling.is_added() { return "Settled with {wording.setting(plant, states)}." }
  followed = Side.all.filter(side => ruling.step(side) is some(step) and step.states == states)
  if not followed.is_empty() {
    return "Settled as {wording.listed(followed.map(side => side.name))}."
  }

  decided = positions(states.size).filter(valve => ruling.agreed(valve) != states[valve])
  "Settled with {wording.listed(decided.map(valve => "{plant.valves[valve].tag} {states[valve].name}"))}."
}

pub view Record() {
  live entries = positions(desk.review.rulings.size)
    .filter(row => needs_entry(row))
    .map(row => (desk.review.rulings[row], desk.verdicts[row]))

  if @entries.is_empty() { return }
  <section>
    <h3>"Record of decisions"</h3>
    <ol class="record">
      for i, entry in @entries key i { <Entry ruling={entry.0} found={entry.1}/> }
    </ol>
  </section>
}

view Entry(ruling: Ruling, found: Verdict?) {
  <li>
    <div class="entry">
      <div class="row">
        <h4>{ruling.name()}</h4>
        <VerdictBadge ruling={ruling} found={found}/>
        <HandMark ruling={ruling}/>
      </div>
      <p>{wording.summary(desk.plant, ruling.pair(), found)}</p>
      for side in Side.all { <TableFindings ruling={ruling} side={side}/> }
      <p><strong>{outcome(desk.plant, ruling)}</strong></p>
      if ruling.status() is :settled {
        for i, sentence in findings.silo_leaks(desk.plant, ruling.states()) key i {
          <p><mark>"Warning: {sentence}"</mark></p>
        }
      }
      if not ruling.reason().is_blank() { <blockquote>{ruling.reason()}</blockquote> }
    </div>
    if ruling.status() is :settled {
      <Diagram label="Settled {ruling.name()}" plant={desk.plant} choices={ruling.choices()}/>
    }
  </li>
}

view TableFindings(ruling: Ruling, side: Side) {
  pair = ruling.pair() else return
  step = pair.step(side) else return
  found = findings.in_table(desk.plant, desk.concerns, pair, side, step)

  // If it was settled as this table has it, its leaks to a silo are given once, after the outcome.
  is_followed = ruling.status() is :settled and ruling.states() == step.states
  warnings = (if is_followed { [] } else { found.silo_leaks }) + found.carry_overs + found.mentions

  for i, sentence in found.leaks key i {
    <p class="was-dangerous">"As {side.name}: {sentence}"</p>
  }
  for i, sentence in warnings key i {
    <p><mark>"Warning, as {side.name}: {sentence}"</mark></p>
  }
}

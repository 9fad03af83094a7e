// For the reviewers: what was found in each step that needed a decision, and what was decided.
import ../desk
import ../rules/danger
import ../rules/pair { Side }
import ../rules/plant { Plant, positions }
import ../rules/ruling { Ruling }
import ../rules/warning { Concerns, has_warning }
import ./diagram { Diagram }
import ./step_list { HandMark, VerdictBadge }
import ./wording

// A step that both tables had right needs no entry, unless it has a reason, a mark or a warning.
fn needs_entry(plant: Plant, concerns: Concerns, ruling: Ruling) -> Bool {
  if ruling.status() is :open { return false }
  pair = ruling.pair() else return true
  pair.verdict(plant) is not :same
    or desk.is_by_hand(pair)
    or not ruling.reason().is_blank()
    or not overruled(ruling).is_empty()
    or has_warning(plant, concerns, pair)
    or not danger.raw_milk_leaks(plant, ruling.states()).is_empty()
}

fn overruled(ruling: Ruling) -> List<Size> {
  positions(ruling.choices().size).filter(valve => ruling.overrules(valve))
}

fn outcome(plant: Plant, ruling: Ruling) -> Text {
  if ruling.status() is :left_out { return "Left out." }
  states = ruling.states()
  if ruling.is_added() { return "Settled with {wording.setting(plant, states)}." }
  followed = Side.all.filter(side => ruling.step(side) is some(step) and step.states == states)
  if not followed.is_empty() {
    return "Settled as {wording.listed(followed.map(side => side.name))}."
  }

  decided = positions(states.size).filter(valve => ruling.agreed(valve) != states[valve])
  "Settled with {wording.listed(decided.map(valve => "{plant.valves[valve].tag} {states[valve].name}"))}."
}

// If a step was settled as this table has it, its leaks are given once, after the outcome.
fn table_warnings(plant: Plant, concerns: Concerns, ruling: Ruling, side: Side) -> List<Text> {
  (some(pair), some(step)) = (ruling.pair(), ruling.step(side)) else return []
  noted = wording.carry_over_sentences(plant, concerns.course(side), step)
    + concerns.mentions.on(pair, side).map(it => wording.mention_sentence(plant, it))
  if ruling.status() is :settled and ruling.states() == step.states { return noted }
  wording.leak_sentences(plant, step.states, danger.raw_milk_leaks(plant, step.states)) + noted
}

pub view Record() {
  live rulings =
    desk.review.rulings.filter(ruling => needs_entry(desk.plant, desk.concerns, ruling))

  if @rulings.is_empty() { return }
  <section>
    <h3>"Record of decisions"</h3>
    <ol class="record">
      for i, ruling in @rulings key i { <Entry ruling={ruling}/> }
    </ol>
  </section>
}

view Entry(ruling: Ruling) {
  plant = desk.plant
  pair = ruling.pair()
  found = pair?.verdict(plant)

  <li>
    <div class="entry">
      <div class="row">
        <h4>{ruling.name()}</h4>
        <VerdictBadge ruling={ruling} found={found}/>
        <HandMark ruling={ruling}/>
      </div>
      <p>{wording.summary(plant, pair, found)}</p>
      for side in Side.all {
        step = ruling.step(side) else continue
        leaks = danger.leaks(plant, step.states)
        for i, sentence in wording.leak_sentences(plant, step.states, leaks) key i {
          <p class="was-dangerous">"As {side.name}: {sentence}"</p>
        }
        for i, sentence in table_warnings(plant, desk.concerns, ruling, side) key i {
          <p><mark>"Warning, as {side.name}: {sentence}"</mark></p>
        }
      }
      <p><strong>{outcome(plant, ruling)}</strong></p>
      if ruling.status() is :settled {
        warnings = danger.raw_milk_leaks(plant, ruling.states())
        for i, sentence in wording.leak_sentences(plant, ruling.states(), warnings) key i {
          <p><mark>"Warning: {sentence}"</mark></p>
        }
      }
      if not ruling.reason().is_blank() { <blockquote>{ruling.reason()}</blockquote> }
    </div>
    if ruling.status() is :settled {
      <Diagram label="Settled {ruling.name()}" plant={plant} choices={ruling.choices()}/>
    }
  </li>
}

// The written and the programmed step, side by side on the same diagram.
import ../desk
import ../rules/danger
import ../rules/flow { Flow }
import ../rules/pair { Pair, Side }
import ../rules/pairing
import ../rules/plant { State, Step }
import ../rules/ruling { Ruling }
import ../rules/verdict
import ../rules/warning { Mention }
import ./diagram { Diagram, Ring }
import ./viewport { Viewport }
import ./wording

pub view Twins() {
  // An added step is in neither table, so it has only the proposed diagram.
  pair = desk.ruling.pair() else return

  for side in Side.all {
    if pair.step(side) is some(step) {
      <Twin pair={pair} side={side} step={step}/>
    } else {
      <Absent pair={pair} side={side}/>
    }
  }
}

view Absent(pair: Pair, side: Side) {
  <section class="sheet absent" data-side={side}>
    <header><h3>{side.label}</h3></header>
    <p>
      "No step of the {side.document} is paired with this one."
      if pairing.stray_twin(desk.plant, desk.pairs, pair.lead(), side) is some(step) {
        " Its step {step.number}, {step.name}, has the same flow, so check whether the order has changed."
      }
    </p>
  </section>
}

view Twin(pair: Pair, side: Side, step: Step) {
  live choices = step.states.map(state => some(state))
  live ours = Flow(desk.plant, step.states)
  live theirs = Flow(desk.plant, (pair.step(side.other()) else step).states)
  live flushed = Set.of(pair.only_flushed(desk.plant, side).map(spot => spot.pipe)).keys()

  <section class="sheet" data-side={side} aria-label="{side.label} step">
    <header>
      <h3>{side.label}</h3>
      <p>"Step {step.number}, {step.name}"</p>
      <button
        class="small"
        disabled={desk.ruling.choices() == @choices}
        on.click={desk.follow(side)}
      >
        "Use {side.name}"
      </button>
    </header>
    <Viewport label={side.label}>
      <Diagram
        label={side.label}
        plant={desk.plant}
        choices={@choices}
        held={desk.concerns.course(side).held_at(step)}
        names={viewport.names}
        rings={rings(desk.ruling, step)}
        on.pick={desk.choose(value, step.states[value])}
        marked={verdict.extra_pipes(@ours, @theirs) + @flushed}
      />
    </Viewport>
    <Findings
      states={step.states}
      mentions={desk.concerns.mentions.on(pair, side)}
      carry_overs={wording.carry_over_sentences(desk.plant, desk.concerns.course(side), step)}
      remarks={wording.extra_reach(desk.plant, @ours, @theirs)}
    />
  </section>
}

fn rings(ruling: Ruling, step: Step) -> List<Ring> {
  List.filled_by(step.states.size, valve => match ruling.choice(valve) {
    none => Ring.disputed
    some(state) if state != step.states[valve] => :passed_over
    else => if ruling.agreed(valve) is none { :taken } else { :plain }
  })
}

// A step that has a leak gets no remarks, since it wets far more pipes than it should.
pub view Findings(
  states: List<State>,
  remarks: List<Text>,
  carry_overs: List<Text> = [],
  mentions: List<Mention> = [],
) {
  live leaks = danger.leaks(desk.plant, states)
  live warnings = danger.raw_milk_leaks(desk.plant, states)

  <ul class="findings">
    for i, sentence in wording.leak_sentences(desk.plant, states, @leaks) key i {
      <li class="alarm">{sentence}</li>
    }
    for i, sentence in carry_overs key i { <li class="caution">{sentence}</li> }
    for i, sentence in wording.leak_sentences(desk.plant, states, @warnings) key i {
      <li class="caution">{sentence}</li>
    }
    for i, mention in mentions key i {
      <li class="caution">{wording.mention_sentence(desk.plant, mention)}</li>
    }
    if @leaks.is_empty() {
      for i, remark in remarks key i { <li>{remark}</li> }
      if remarks.is_empty() and carry_overs.is_empty() {
        <li>"No raw milk or cleaning fluid could reach finished product."</li>
      }
    }
  </ul>
}

// The written and the programmed step, side by side on the same diagram.
import ../desk
import ../rules/flow { Flow }
import ../rules/pair { Pair, Side }
import ../rules/pairing
import ../rules/plant { Step }
import ../rules/ruling { Ruling }
import ../rules/verdict
import ./diagram { Diagram, Ring }
import ./findings { FindingList }
import ./viewport { Viewport }
import ./wording

pub view Twins() {
  // An added step is in neither table, so it has only the proposed diagram.
  pair = desk.ruling.pair() else return

  for side in Side.all {
    if pair.step(side) is some(step) {
      <Twin pair={pair} side={side} step={step}/>
    } else {
      <Absent pair={pair} side={side}/>
    }
  }
}

view Absent(pair: Pair, side: Side) {
  <section class="sheet absent" data-side={side}>
    <header><h3>{side.label}</h3></header>
    <p>
      "No step of the {side.document} is paired with this one."
      if pairing.stray_twin(desk.plant, desk.pairs, pair.lead(), side) is some(step) {
        " Its step {step.number}, {step.name}, has the same flow, so check whether the order has changed."
      }
    </p>
  </section>
}

view Twin(pair: Pair, side: Side, step: Step) {
  live choices = step.states.map(state => some(state))
  live ours = Flow(desk.plant, step.states)
  live theirs = Flow(desk.plant, (pair.step(side.other()) else step).states)
  live flushed = Set.of(pair.only_flushed(desk.plant, side).map(spot => spot.pipe)).keys()
  live found = findings.in_table(desk.plant, desk.concerns, pair, side, step)

  <section class="sheet" data-side={side} aria-label="{side.label} step">
    <header>
      <h3>{side.label}</h3>
      <p>"Step {step.number}, {step.name}"</p>
      <button
        class="small"
        disabled={desk.ruling.choices() == @choices}
        on.click={desk.follow(side)}
      >
        "Use {side.name}"
      </button>
    </header>
    <Viewport label={side.label}>
      <Diagram
        label={side.label}
        plant={desk.plant}
        choices={@choices}
        held={desk.concerns.course(side).held_at(step)}
        names={viewport.names}
        rings={rings(desk.ruling, step)}
        on.pick={desk.choose(value, step.states[value])}
        marked={verdict.extra_pipes(@ours, @theirs) + @flushed}
      />
    </Viewport>
    <FindingList found={@found} remarks={wording.extra_reach(desk.plant, @ours, @theirs)}/>
  </section>
}

fn rings(ruling: Ruling, step: Step) -> List<Ring> {
  List.filled_by(step.states.size, valve => match ruling.choice(valve) {
    none => Ring.disputed
    some(state) if state != step.states[valve] => :passed_over
    else => if ruling.agreed(valve) is none { :taken } else { :plain }
  })
}

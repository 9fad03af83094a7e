// The screen on which steps are compared and settled.
import icons { Icon }
import widgets/menus
import ../desk
import ../rules/pair { Pair, Side }
import ../rules/plant { Fluid, State }
import ../rules/regrouping
import ../rules/review { max_added }
import ../rules/ruling { Ruling }
import ../rules/verdict { Verdict }
import ./decision { Decision, Proposed }
import ./step_list { HandMark, StepList, VerdictBadge }
import ./symbols { ValveSymbol }
import ./twins { Twins }
import ./viewport { NamesSwitch }
import ./wording

pub view Compare() {
  <div class="compare">
    <StepList/>
    <article class="bench">
      <Heading ruling={desk.ruling} found={desk.verdicts[desk.row]}/>
      <Twins/>
      <Proposed/>
      <Decision/>
    </article>
  </div>
}

view Heading(ruling: Ruling, found: Verdict?) {
  <header>
    <div class="row">
      <h2>{ruling.name()}</h2>
      <VerdictBadge ruling={ruling} found={found}/>
      <HandMark ruling={ruling}/>
      <AddButton/>
    </div>
    <Legend/>
    <div class="row">
      <p class="summary">{wording.summary(desk.plant, ruling.pair(), found)}</p>
      if ruling.pair() is some(pair) { <Pairing pair={pair}/> }
      <NamesSwitch/>
    </div>
  </header>
}

view Pairing(pair: Pair) {
  if pair.has_both() {
    <button class="link pairing" on.click={desk.unpair()}>"Not the same step? Unpair"</button>
  } else {
    if desk.former_pair is some(former) {
      <button class="link pairing" on.click={desk.join(former)}>"Pair these steps again"</button>
    }
    <PairWith key={desk.row} alone={pair}/>
  }
}

view PairWith(alone: Pair) {
  live offers = regrouping.offers(desk.pairs, alone)
  live side = if alone.written is none { Side.written } else { :programmed }

  <menus.Menu
    class="link pairing"
    popup_class="offers"
    popup_label="Unpaired steps of the {@side.document}"
    disabled={@offers.is_empty()}
  >
    view label() { "Pair with…" }
    for i, offer in @offers key i {
      step = offer.step(@side) else continue
      can_join = desk.can_join(offer)
      <menus.MenuItem disabled={not can_join} on.click={desk.join(offer)}>
        <span><b>{step.number}</b>" {step.name}"</span>
        if not can_join { <small>"Out of order: another pair is in between"</small> }
      </menus.MenuItem>
    }
  </menus.Menu>
}

view AddButton() {
  <button
    class="small add-step"
    disabled={not desk.can_add}
    data-tip="Puts a new step straight after this one"
    on.click={
      desk.add_step()
      Window.focus("step-name")
    }
  >
    if desk.can_add {
      <Icon name={icons.plus}/> "Add a step"
    } else {
      "No more than {max_added} can be added"
    }
  </button>
}

view Legend() {
  <ul class="legend" aria-label="Key">
    for fluid in Fluid.all {
      <li><i data-fluid={fluid}></i>{wording.capitalized(fluid.label)}</li>
    }
    for state in [State.open, :closed] {
      <li>
        <svg viewBox="-16 -16 32 32" aria-hidden="true"><ValveSymbol state={state}/></svg>
        {wording.capitalized(state.name)}
      </li>
    }
    <li><i class="differs"></i>"Only on this side"</li>
    for fluid in [Fluid.raw, :cleaning] {
      <li>
        <svg class="pipe" viewBox="0 -14 36 28" aria-hidden="true">
          <path class="leftover" data-held={fluid} d="M0 0H36"/>
          <path class="wall" d="M0 0H36"/>
          <path class="bore" d="M0 0H36"/>
        </svg>
        "Leftover {fluid.label}"
      </li>
    }
  </ul>
}

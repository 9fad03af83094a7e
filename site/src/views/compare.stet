// The screen on which steps are compared and settled.
import ../desk
import ../rules/plant { Fluid, State }
import ./decision { Decision, Proposed }
import ./step_list { StepList, VerdictBadge }
import ./symbols { ValveSymbol }
import ./twins { Twins }
import ./wording

pub view Compare() {
  (pair, found) = (desk.ruling.pair, desk.verdicts[desk.row])

  <div class="compare">
    <StepList/>
    <article class="bench">
      <header>
        <div class="row"><h2>{pair.lead().name}</h2><VerdictBadge pair={pair} found={found}/></div>
        <p class="summary">{wording.summary(desk.plant, pair, found)}</p>
        <Legend/>
        if pair.has_both() {
          <button class="link pairing" on.click={desk.unpair()}>"Not the same step? Unpair"</button>
        } else if desk.former_pair is not none {
          <button class="link pairing" on.click={desk.pair_again()}>
            "Pair these steps again"
          </button>
        }
      </header>
      <Twins/>
      <Proposed/>
      <Decision/>
    </article>
  </div>
}

view Legend() {
  <ul class="legend" aria-label="Key">
    for fluid in Fluid.all {
      <li><i data-fluid={fluid}></i>{wording.capitalized(fluid.label)}</li>
    }
    for state in [State.open, :closed] {
      <li>
        <svg viewBox="-16 -16 32 32" aria-hidden="true"><ValveSymbol state={state}/></svg>
        {wording.capitalized(state.name)}
      </li>
    }
    <li><i class="differs"></i>"Only on this side"</li>
  </ul>
}

// The step that's being proposed, and the controls that settle it.
import icons { Icon }
import ../desk
import ../rules/danger
import ../rules/flow
import ../rules/pair { Side }
import ../rules/plant { Plant, State, positions }
import ../rules/ruling { Ruling }
import ../screens
import ./diagram { Diagram, Ring }
import ./findings { FindingList, Findings }
import ./viewport { Viewport }
import ./wording

pub view Proposed() {
  // The leaks are found again only when a valve changes, and not as she types.
  live states = desk.ruling.states()
  live found = Findings(desk.plant, @states)

  (ruling, step) = (desk.ruling, desk.proposed_steps[desk.row])

  <section
    class="sheet proposed"
    class.left-out={ruling.status() is :left_out}
    aria-label="Proposed step"
  >
    <header>
      <h3>"Proposed"</h3>
      <p>
        if step is some(it) { "Step {it.number}. " }
        if ruling.is_chosen() {
          "Click a valve to switch it"
        } else {
          "A “?” counts as closed until you choose"
        }
      </p>
    </header>
    <Viewport label="Proposed">
      <Diagram
        label="Proposed"
        plant={desk.plant}
        choices={ruling.choices()}
        held={step.map(it => desk.proposed.held_at(it)) else []}
        names={viewport.names}
        rings={List.filled_by(desk.plant.valves.size, valve => if ruling.overrules(valve) {
          Ring.taken
        } else {
          :plain
        })}
        on.pick={desk.choose(value, desk.ruling.states()[value].opposite())}
      />
    </Viewport>
    <FindingList
      found={
        if step is some(it) { @found.in_course(desk.plant, desk.proposed, it) } else { @found }
      }
      remarks={barrier_remarks(desk.plant, ruling)}
    />
  </section>
}

fn barrier_remarks(plant: Plant, ruling: Ruling) -> List<Text> {
  if not ruling.is_chosen() { return ["No dangerous path so far."] }
  barriers = danger.last_barriers(plant, ruling.states())
  if barriers.is_empty() { return [] }
  ["No dangerous path. Switching {wording.tags(plant, barriers, "or")} alone would open one."]
}

// The valves that the tables disagree on, and those that the engineer has overruled. If neither
// table offers a safe step, the valves along the leak are there to choose from too. An added
// step has all of its valves there.
fn valves_to_settle(plant: Plant, ruling: Ruling) -> List<Size> {
  pair = ruling.pair() else return positions(plant.valves.size)
  steps = Side.all.filter_map(side => pair.step(side))
  states = pair.lead().states
  is_stuck = steps.all(step => not danger.is_safe(plant, step.states))
  leaking =
    danger.leaks(plant, states).flat_map(leak => flow.valves_along(plant, states, leak.path))
  positions(states.size).filter(valve => {
    pair.agreed(valve) is none or ruling.overrules(valve) or (is_stuck and leaking.has(valve))
  })
}

pub view Decision() {
  live valves = valves_to_settle(desk.plant, desk.ruling)

  <section class="sheet decision" aria-label="Decision">
    <header>
      <h3>"Your decision"</h3>
      <p>
        if desk.ruling.status() is :open and not @valves.is_empty() {
          "Choose here, or click a valve on {if desk.ruling.is_added() { "the diagram" } else { "either side" }}"
        }
      </p>
      if desk.ruling.status() is not :open {
        <button class="small" on.click={desk.reopen()}>"Reopen"</button>
      }
      if desk.ruling.is_added() {
        // With the key, a double click can't remove the added step before this one too.
        <button class="small" key={desk.row} on.click={desk.remove_step()}>"Remove step"</button>
      }
    </header>
    if desk.ruling is :added(addition) {
      <input
        id="step-name"
        aria-label="Step name"
        placeholder="A name for this step"
        value={addition.name}
        on.input={desk.rename(value)}
      />
    }
    <ul class="valve-choices">
      for valve in @valves { <ValveChoice valve={valve}/> }
      if @valves.is_empty() { <li class="muted">"There's no valve to choose between."</li> }
    </ul>
    <input
      aria-label="Reason"
      placeholder="Your reason, for the reviewers (optional)"
      maxlength="400"
      value={desk.ruling.reason()}
      on.input={desk.set_reason(value)}
    />
    <Outcome/>
  </section>
}

view ValveChoice(valve: Size) {
  (tag, purpose) = (desk.plant.valves[valve].tag, desk.plant.valves[valve].purpose)

  <li>
    <span><b>{tag}</b>" {purpose}"</span>
    for state in [State.open, :closed] {
      <button
        aria-label="Set {tag} {state.name}"
        aria-pressed={desk.ruling.choice(valve) == state}
        on.click={desk.choose(valve, state)}
      >
        {wording.capitalized(state.name)}
        if not desk.ruling.is_added() { <small>{backers(desk.ruling, valve, state)}</small> }
      </button>
    }
  </li>
}

fn backers(ruling: Ruling, valve: Size, state: State) -> Text {
  match Side.all.filter(side => ruling.step(side) is some(step) and step.states[valve] == state) {
    [] => "a change"
    [side] => "as {side.name}"
    else => "as in both"
  }
}

// Why the step can't be settled yet, if it can't.
fn obstacle(plant: Plant, ruling: Ruling) -> Text? {
  unchosen = positions(plant.valves.size).filter(valve => ruling.choice(valve) is none)
  if not unchosen.is_empty() { return "Choose a state for {wording.tags(plant, unchosen)}." }
  if danger.is_safe(plant, ruling.states()) { return none }
  "This can't be settled while a dangerous path is open."
}

// Settling stays on the step, so that a double click can't settle the next one unseen.
view Outcome() {
  live problem = obstacle(desk.plant, desk.ruling)

  <footer data-status={desk.ruling.status()}>
    <p role="status">
      match desk.ruling.status() {
        :open => "{@problem else "Ready to settle."}"
        :settled => { <Icon name={icons.circle_check}/> "Settled." }
        :left_out => {
          <Icon name={icons.circle_minus}/> "Left out of the proposal."
        }
      }
    </p>
    if desk.ruling.status() is :open {
      if desk.ruling.can_be_left_out() {
        <button on.click={desk.leave_out()}>"Leave out"</button>
      }
      <button class="primary" disabled={@problem is not none} on.click={desk.settle()}>
        "Settle step"
      </button>
    } else if desk.review.next_open(desk.row) is not none {
      <button class="primary" on.click={desk.select_next_open()}>"Next open step"</button>
    } else {
      <button class="primary" on.click={screens.show(:proposal)}>"See the proposal"</button>
    }
  </footer>
}

// The review's rows in order, whether paired, unpaired or added, each with its marks and outcome.
import icons { Icon }
import ../desk
import ../rules/pair { Side }
import ../rules/ruling { Ruling }
import ../rules/verdict { Verdict }
import ./wording

pub view StepList() {
  task keep_in_view {
    restart on desk.row

    Window.scroll_into_view("row-{desk.row}")
  }

  <section class="steps" aria-label="Steps">
    <Progress/>
    <div class="step-columns" aria-hidden="true">
      <span>"Written"</span><span>"Programmed"</span>
    </div>
    <ol>
      for row, ruling in desk.review.rulings key row {
        <li><StepButton row={row} ruling={ruling}/></li>
      }
    </ol>
  </section>
}

view Progress() {
  live total = desk.review.rulings.size
  live routine = desk.review.routine_rows(desk.concerns).size

  <div class="progress">
    <p>"{@total - desk.open_count} of {@total.with_noun("step", "steps")} decided"</p>
    <progress aria-label="Steps decided" max={@total} value={@total - desk.open_count}></progress>
    <button class="small" disabled={@routine == 0} on.click={desk.settle_routine_rows()}>
      if @routine == 0 {
        "No matching steps to settle"
      } else {
        "Settle {@routine.with_noun("matching step", "matching steps")}"
      }
    </button>
    <label class="repeats-switch">
      <input
        type="checkbox"
        role="switch"
        checked={desk.repeats}
        on.change={desk.set_repeats(checked)}
      />
      "Sequence repeats"
    </label>
  </div>
}

view StepButton(row: Size, ruling: Ruling) {
  <button
    id="row-{row}"
    class="plain step"
    aria-current={if row == desk.row { "step" } else { "false" }}
    on.click={desk.select(row)}
  >
    if ruling.is_added() { <span class="step-name own">{ruling.name()}</span> }
    for side in Side.all if not ruling.is_added() {
      if ruling.step(side) is some(step) {
        <span class="step-name" data-side={side}><b>{step.number}</b>" {step.name}"</span>
      } else {
        <span class="step-name muted" data-side={side}>"No step"</span>
      }
    }
    <span class="marks">
      <VerdictBadge ruling={ruling} found={desk.verdicts[row]}/>
      <HandMark ruling={ruling}/>
      if desk.are_warned_of[row] {
        <span class="warning-mark"><Icon name={icons.triangle_alert}/>"Warning"</span>
      }
      if desk.have_carry_overs[row] {
        <span class="carry-over-mark"><Icon name={icons.droplets}/>"Carry-over"</span>
      }
    </span>
    match ruling.status() {
      :open => {}
      :settled => <span class="outcome settled"><Icon name={icons.circle_check}/>"Settled"</span>
      :left_out => <span class="outcome"><Icon name={icons.circle_minus}/>"Left out"</span>
    }
  </button>
}

pub view HandMark(ruling: Ruling) {
  if ruling.pair() is some(pair) and desk.is_by_hand(pair) {
    <span class="hand-mark"><Icon name={icons.link}/>"Paired by hand"</span>
  }
}

pub view VerdictBadge(ruling: Ruling, found: Verdict?) {
  <span class="verdict" data-verdict={found}>
    match found {
      some(:dangerous) => <Icon name={icons.octagon_alert}/>
      some(:different) => <Icon name={icons.split}/>
      some(:heat_differs) => <Icon name={icons.thermometer}/>
      some(:unpaired) => <Icon name={icons.unlink}/>
      some(:harmless) => <Icon name={icons.equal_approximately}/>
      some(:same) => <Icon name={icons.equal}/>
      none => <Icon name={icons.plus}/>
    }
    {wording.verdict_label(ruling.pair(), found)}
  </span>
}

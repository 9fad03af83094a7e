// The proposal, laid out as a document for formal review.
import browser
import icons { Icon }
import ../desk
import ../files/step_table
import ../rules/pair { Side }
import ../rules/plant { positions }
import ../rules/proposal
import ../screens
import ./record { Record }
import ./sequence_table { SequenceTables }
import ./wording

pub view Report() {
  <article class="sheet report">
    <Heading/>
    <section>
      <h3>"The sequence"</h3>
      <p class="repeats">
        if desk.repeats {
          "“Sequence repeats” is on: the first step follows the last, any number of times."
        } else {
          "“Sequence repeats” is off: this was checked for a single run, starting with clean pipes."
        }
      </p>
      <SequenceTables/>
      <p class="muted">
        "A hollow valve is open, and a solid one is closed. A highlighted one was decided in this "
        "review. “Was” gives the written and the programmed step's numbers."
      </p>
    </section>
    <div class="columns">
      for side in Side.all { <Changes side={side}/> }
    </div>
    <Record/>
    <SignOff/>
  </article>
}

view SignOff() {
  <section class="sign-off">
    <h3>"What's left for the reviewers"</h3>
    <p>
      "Each step was checked for open paths on this diagram, and for raw milk and cleaning fluid "
      "left by earlier steps. That takes the pipes to start clean, and every flush to clear each "
      "pipe on its route completely, with any branch that has no valve. It leaves out whether a "
      "flush is long and strong enough, rinse water left in the pipes, leftovers that reach a raw "
      "silo, timing, temperatures, pressures, leaking valves, and the moments between steps. It's a "
      "proposal, and not an approval."
    </p>
    <div class="signatures">
      for role in ["Prepared by", "Reviewed by", "Date"] { <span>{role}</span> }
    </div>
  </section>
}

view Heading() {
  live steps = proposal.sequence(desk.review, desk.repeats)
  live is_ready = @steps is some(found) and not found.is_empty()

  fn download() {
    sequence = @steps else return
    text = "\u{feff}{step_table.write(desk.plant, sequence)}"
    Files.download(File([text], "proposed-sequence.csv"))
  }

  <div class="report-heading">
    <hgroup>
      <h2>"Proposed valve sequence"</h2>
      <p>
        "{desk.documents.diagram.title()}. It reconciles {desk.documents.written.title()} with {desk.documents.programmed.title()}."
      </p>
    </hgroup>
    <button disabled={not @is_ready} on.click={Window.print()}>
      <Icon name={icons.printer}/>"Print"
    </button>
    <button class="primary" disabled={not @is_ready} on.click={download()}>
      <Icon name={icons.download}/>"Download CSV"
    </button>
  </div>
  if desk.review.rulings.find_where(ruling => ruling.status() is :open) is some(row) {
    <div class="standing">
      <p>"Draft, with {desk.open_count.with_noun("step", "steps")} still to decide."</p>
      <button class="link" on.click={screens.show_row(row)}>"Go to the first"</button>
    </div>
  }
  <CarryOvers/>
  if @is_ready {
    <div class="standing ready">
      <p>
        "Ready for formal review. On this diagram, no step lets raw milk or cleaning fluid reach finished product, from a tank or from what an earlier step leaves."
      </p>
    </div>
  }
}

view CarryOvers() {
  live rows = positions(desk.have_carry_overs.size).filter(row => desk.have_carry_overs[row])

  if @rows.is_empty() { return }
  <div class="standing carry-overs">
    <p>"Draft, with a carry-over in {@rows.size.with_noun("step", "steps")}."</p>
    for row in @rows {
      step = desk.proposed_steps[row] else continue
      <button class="link" on.click={screens.show_row(row)}>
        {wording.capitalized(wording.step_label(step))}
      </button>
    }
  </div>
}

view Changes(side: Side) {
  live changes = proposal.changes(desk.review, side)

  <section class="changes" data-side={side}>
    <h3>"Changes to the {side.document}"</h3>
    <ul>
      for i, change in @changes key i { <li>{wording.change_sentence(desk.plant, change)}</li> }
    </ul>
    if @changes.is_empty() {
      <p class="muted">
        if desk.open_count > 0 { "None so far." } else { "None." }
      </p>
    }
  </section>
}

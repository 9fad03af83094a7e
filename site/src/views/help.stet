// Says what the page does, and what its words mean.
import widgets/dialog
import widgets/shortcuts
import ../commands

pub view Help() {
  <dialog.Dialog class="help" aria-label="How it works" on.close={commands.close_help()}>
    <header>
      <h2>"How it works"</h2>
      <button class="ghost" on.click={commands.close_help()}>"Close"</button>
    </header>
    <p>
      "A dairy's written procedure and its controller should open the same valves. This page pairs "
      "their steps by where liquid could flow, so you can see which differences matter. Settle each "
      "step, and it writes up a sequence for formal review."
    </p>
    <dl class="meanings">
      <dt>"Dangerous"</dt>
      <dd>
        "Cleaning fluid, or milk that hasn't been through a hot pasteurizer, could reach finished product. No step can be settled like that."
      </dd>
      <dt>"Flow differs"</dt>
      <dd>
        "Neither step is dangerous, but some vessel's liquid could reach a pipe, or a flush clears one, in only one of them."
      </dd>
      <dt>"Heat differs"</dt>
      <dd>
        "The flow is the same, but a pasteurizer that liquid could reach is hot in only one of them."
      </dd>
      <dt>"Harmless"</dt>
      <dd>
        "Some valves differ, but every vessel's liquid could reach exactly the same pipes, with the same heat and flushes."
      </dd>
      <dt>"Carry-over"</dt>
      <dd>
        "Raw milk or cleaning fluid that an earlier step left in the pipes could reach finished product. The step can be settled, but the proposal stays a draft until a flush clears it."
      </dd>
      <dt>"Warning"</dt>
      <dd>
        "In either table, the step has a carry-over, cleaning fluid could reach a raw silo, or an unused column names a closed valve. The step has to be settled by itself."
      </dd>
    </dl>
    <p>
      "Liquid is taken to go either way through an open valve, whatever the pumps are doing. A striped pipe is one that several liquids could reach."
    </p>
    <shortcuts.Sheet commands={commands.available}/>
  </dialog.Dialog>
}

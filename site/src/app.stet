// Compares a dairy's written valve sequence with its programmed one, by where liquid could flow.
import icons { Icon }
import widgets/tooltips
import ./desk
import ./views/compare { Compare }

view Page() {
  <div class="app">
    <header class="top-bar">
      <Icon name={icons.milk}/>
      <hgroup><h1>"Valve Sequences Compared"</h1><p>{desk.documents.diagram.name}</p></hgroup>
      <div class="tools">
        <button
          class="ghost icon"
          aria-label="Undo"
          data-tip="Undo"
          disabled={not desk.can_undo}
          on.click={desk.go(:back)}
        >
          <Icon name={icons.undo_2}/>
        </button>
        <button
          class="ghost icon"
          aria-label="Redo"
          data-tip="Redo"
          disabled={not desk.can_redo}
          on.click={desk.go(:forward)}
        >
          <Icon name={icons.redo_2}/>
        </button>
      </div>
    </header>
    if desk.is_unreadable {
      <p class="alert warning" role="alert">
        "The work saved in this browser couldn't be read, so this is the sample."
      </p>
    }
    <main><Compare/></main>
    <tooltips.Tooltips/>
  </div>
}

// Compares a dairy's written valve sequence with its programmed one, by where liquid could flow.
import icons { Icon }
import widgets/dialog
import widgets/tabs
import widgets/toasts
import widgets/tooltips
import ./desk
import ./screens { Screen }
import ./views/compare { Compare }
import ./views/loader { Loader }
import ./views/report { Report }

view Page() {
  <div class="app">
    <header class="top-bar">
      <Icon name={icons.milk}/>
      <hgroup><h1>"Valve Sequences Compared"</h1><p>{desk.documents.diagram.name}</p></hgroup>
      <tabs.Tabs
        id="screens"
        aria-label="Screens"
        items={Screen.all}
        selected={screens.current}
        on.select={screens.show(value)}
      >
        view label(screen) {
          {screen.label}
          if screen is :files and loader.has_edits { <span class="badge">"Edited"</span> }
        }
      </tabs.Tabs>
      <div class="tools">
        <button
          class="ghost icon"
          aria-label="Undo"
          data-tip="Undo"
          disabled={not desk.can_undo}
          on.click={desk.go(:back)}
        >
          <Icon name={icons.undo_2}/>
        </button>
        <button
          class="ghost icon"
          aria-label="Redo"
          data-tip="Redo"
          disabled={not desk.can_redo}
          on.click={desk.go(:forward)}
        >
          <Icon name={icons.redo_2}/>
        </button>
      </div>
    </header>
    if desk.is_unreadable {
      <p class="alert warning" role="alert">
        "The work saved in this browser couldn't be read, so this is the sample."
      </p>
    }
    <main>
      <tabs.Panel id="screens">
        match screens.current {
          :compare => <Compare/>
          :proposal => <Report/>
          :files => <Loader/>
        }
      </tabs.Panel>
    </main>
    <dialog.ConfirmDialog/>
    <toasts.ToastList/>
    <tooltips.Tooltips/>
  </div>
}

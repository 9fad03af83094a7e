// Compares a dairy's written valve sequence with its programmed one, by where liquid could flow.
import widgets/dialog
import widgets/shortcuts
import widgets/tabs
import widgets/toasts
import widgets/tooltips
import ./commands
import ./desk
import ./screens
import ./views/compare { Compare }
import ./views/help { Help }
import ./views/loader { Loader }
import ./views/report { Report }
import ./views/top_bar { TopBar }

view Page() {
  var listener = shortcuts.Listener()

  <div
    class="app"
    on.keydown={
      if @listener.press(event, commands.available) is some(chosen) { commands.run(chosen) }
    }
  >
    <TopBar/>
    if desk.is_unreadable {
      <p class="alert warning" role="alert">
        "The work saved in this browser couldn't be read, so this is the sample."
      </p>
    } else if desk.needs_mending {
      <p class="alert warning" role="alert">
        "A saved file has a problem that wasn't noticed before. Mend it to go on with your work."
      </p>
    }
    <main>
      <tabs.Panel id="screens">
        match screens.current {
          :compare => <Compare/>
          :proposal => <Report/>
          :files => <Loader/>
        }
      </tabs.Panel>
    </main>
    if commands.shows_help { <Help/> }
    <dialog.ConfirmDialog/>
    <toasts.ToastList/>
    <tooltips.Tooltips/>
  </div>
}

// The page's name, its screens, and the buttons that apply to the whole review.
import icons { Icon }
import widgets/tabs
import ../commands
import ../desk
import ../screens
import ./loader

pub view TopBar() {
  <header class="top-bar">
    <Icon name={icons.milk}/>
    <hgroup><h1>"Valve Sequences Compared"</h1><p>{desk.documents.diagram.title()}</p></hgroup>
    <tabs.Tabs
      id="screens"
      aria-label="Screens"
      items={screens.offered}
      selected={screens.current}
      on.select={screens.show(value)}
    >
      view label(screen) {
        {screen.label}
        if screen is :files and loader.has_edits { <span class="badge">"Edited"</span> }
      }
    </tabs.Tabs>
    <div class="tools">
      <Tool label="Undo" disabled={not desk.can_undo} on.click={commands.run(:undo)}>
        <Icon name={icons.undo_2}/>
      </Tool>
      <Tool label="Redo" disabled={not desk.can_redo} on.click={commands.run(:redo)}>
        <Icon name={icons.redo_2}/>
      </Tool>
      <Tool label="Start over" disabled={not desk.has_begun} on.click={commands.start_over()}>
        <Icon name={icons.eraser}/>
      </Tool>
      <button class="ghost" aria-label="How it works" on.click={commands.run(:help)}>
        <Icon name={icons.info}/><span class="wide-only">"How it works"</span>
      </button>
    </div>
  </header>
}

view Tool(label: Str, children: view(), ...button) {
  <button class="ghost icon" aria-label={label} data-tip={label} ...>children()</button>
}

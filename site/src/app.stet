// Compares a dairy's written valve sequence with its programmed one, by where liquid could flow.
import icons { Icon }
import ./desk
import ./views/compare { Compare }

view Page() {
  <div class="app">
    <header class="top-bar">
      <Icon name={icons.milk}/>
      <hgroup><h1>"Valve Sequences Compared"</h1><p>{desk.documents.diagram.name}</p></hgroup>
    </header>
    <main><Compare/></main>
  </div>
}

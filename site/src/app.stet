// Compares a dairy's written valve sequence with its programmed one, by where liquid could flow.
import ./files/study
import ./views/diagram { Diagram }

live sample = study.read(study.sample) catch _ { panic("the sample can be read") }

view Page() {
  <main class="flow">
    <h1>"Valve Sequences Compared"</h1>
    <Diagram
      label="Programmed"
      plant={@sample.plant}
      choices={@sample.programmed[2].states.map(it => some(it))}
    />
  </main>
}

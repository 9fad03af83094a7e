// The screen on which the step tables and the diagram are loaded. They're edited as drafts, and
// take effect together, since a new diagram seldom fits the old tables.
import storage
import widgets/dialog
import widgets/toasts
import ../desk
import ../files/study { Documents }
import ../loading { Cost }
import ../rules/plant { State }
import ../screens
import ./diagram { Diagram }
import ./document_card { DocumentCard }
import ./reading
import ./wording

// The drafts are the same in every tab, and outlast them all.
live kept =
  storage.slot<Documents?>("valve-drafts", none, on.outside_change: @drafts = kept_drafts())

var drafts = kept_drafts()
var started_from = desk.documents
pub live has_edits = @drafts != desk.documents

fn kept_drafts() -> Documents { @kept.value else desk.documents }

// Undo or another tab may change the documents. Each draft follows, unless it's been edited.
task follow_documents {
  restart on desk.documents

  (was, now) = (copy @started_from, desk.documents)
  if @drafts.diagram == was.diagram { @drafts.diagram = now.diagram }
  if @drafts.written == was.written { @drafts.written = now.written }
  if @drafts.programmed == was.programmed { @drafts.programmed = now.programmed }
  @started_from = now
}

// What another tab has saved isn't saved again, since more may have been typed there by now.
task keep_drafts {
  restart on @drafts, @has_edits

  edited: Documents? = if @has_edits { @drafts } else { none }
  if edited != @kept.value { @kept.set(edited) }
}

action replace_drafts(documents: Documents) {
  skip if running

  if @has_edits
      and not await dialog.confirm("Discard your edits?", accept: "Discard", is_destructive: true) {
    return
  }

  @drafts = documents
}

fn explanation(cost: Cost) -> Text {
  var words = "A step has to be decided again if it or the diagram has changed, and its reason may be cleared."
  if not cost.out_of_sight.is_empty() {
    words += " That includes your earlier work on {wording.pairs_listed(cost.out_of_sight)}, which pairing or unpairing has put out of sight."
  }

  if not cost.removed.is_empty() {
    words += " An added step goes if the row that it follows is gone, so this removes {wording.listed(cost.removed)}."
  }

  if not cost.unpaired.is_empty() {
    words += " This unpairs {wording.pairs_listed(cost.unpaired)}, which you paired by hand."
  }

  words
}

action compare() {
  skip if running

  chosen = copy @drafts
  cost = desk.cost_of_loading(chosen) catch _ { return }
  if cost.steps > 0
      and not await dialog.confirm(
        "Lose your work on {cost.steps.with_noun("step", "steps")}?",
        detail: explanation(cost),
        accept: "Load anyway",
        is_destructive: true,
      ) {
    return
  }

  desk.load(chosen) catch _ { return }
  screens.show(:compare)
  decided = desk.review.rulings.size - desk.open_count
  toasts.show(
    if decided == 0 {
      "Loaded."
    } else {
      "Loaded, and kept {decided.with_noun("decision", "decisions")}."
    }
  )
}

pub view Loader() {
  live diagram_text = @drafts.diagram.text
  live diagram = reading.read_diagram(@diagram_text)
  live written = reading.read_table(@diagram.0, @drafts.written.text)
  live programmed = reading.read_table(@diagram.0, @drafts.programmed.text)
  live is_readable = @written is :good(_, _) and @programmed is :good(_, _)

  <div class="loader">
    <header>
      <hgroup>
        <h2>"Load your own dairy"</h2>
        <p>"Open or drop CSV files, or paste from a spreadsheet. Nothing leaves this browser."</p>
      </hgroup>
      <button
        class="ghost"
        disabled={@drafts == study.sample}
        on.click={replace_drafts(study.sample)}
      >
        "Use the sample"
      </button>
      <button class="ghost" disabled={not @has_edits} on.click={replace_drafts(desk.documents)}>
        "Discard edits"
      </button>
      <button class="primary" disabled={not @has_edits or not @is_readable} on.click={compare()}>
        "Compare these"
      </button>
    </header>
    <DocumentCard
      title="Written procedure"
      document={edit @drafts.written}
      loaded={desk.documents.written.text}
      reading={@written}
    >
      "A row for each step, with its "
      <code>"Step"</code>
      " number and "
      <code>"Name"</code>
      ". An "
      <code>"Open"</code> " column lists the open valves, and the rest are closed."
    </DocumentCard>
    <DocumentCard
      title="Controller program"
      document={edit @drafts.programmed}
      loaded={desk.documents.programmed.text}
      reading={@programmed}
    >
      "Or give each valve a column, with 1 or open, and 0 or closed. Either table can be in either form."
    </DocumentCard>
    <DocumentCard
      title="Pipe diagram"
      document={edit @drafts.diagram}
      loaded={desk.documents.diagram.text}
      reading={@diagram.1}
    >
      <DiagramFormat/>
    </DocumentCard>
    <section class="sheet preview">
      <header><h3>"Preview"</h3><p>"With every valve closed"</p></header>
      if @diagram.0 is some(plant) {
        <Diagram
          label="Preview"
          plant={plant}
          choices={plant.valves.map(_ => some(State.closed))}
          shows_grid={true}
        />
      } else {
        <p>"The diagram will be drawn here once it can be read."</p>
      }
    </section>
  </div>
}

view DiagramFormat() {
  <p>
    "A place is "
    <code>"across:down"</code>
    ". A "
    <code>"pipe"</code>
    " runs straight from point to point, "
    "and more rows with its name are its branches. A "
    <code>"valve"</code>
    " goes where two pipes end. So does a "
    <code>"pasteurizer"</code>
    ", which faces the way they're drawn and is named for its hot water valve."
  </p>
  <p>
    "The vessels are "
    <code>"raw"</code> ", "
    <code>"cleaning"</code> ", "
    <code>"rinse"</code> " for clean water, "
    <code>"drain"</code>
    ", and "
    <code>"product"</code> " and " <code>"filler"</code> ", which count as finished product."
  </p>
  <p>
    "A pipe can't come within one square, diagonals included, of a vessel or pasteurizer that "
    "isn't on it, or it would look joined when it isn't."
  </p>
}

import json
import test_tabs { BrowserTab, css, open_tab, role, wait }
import ./files/study { Document }
import ./views/clicks { show }
import ./views/helpers { open_with, outcomes, rows, status, two_slips }
import ./views/stored { reload_with, stored_text, stored_work, tamper }

with test_tabs

fn settle_as_written(tab: BrowserTab) {
  tab.click("Use written")
  tab.click("Settle step")
}

test "after a reload the work is there, and the worst open step is shown" {
  tab = open_tab("/")
  tab.type("Reason", "No bypass in production")
  settle_as_written(tab)
  tab.reload()
  expect tab.texts(css("h2")) == ["TOP_UP"]
  show(tab, 2)
  expect status(tab) == "Settled." and tab.value("Reason") == "No bypass in production"
}

test "Undo goes back to the step that it changes, and Redo brings the change back" {
  tab = open_tab("/")
  expect tab.is_disabled("Undo")
  settle_as_written(tab)
  tab.click("Next open step")
  tab.click("Undo")
  expect tab.texts(css("h2")) == ["Forward flow to tank"] and status(tab) == "Ready to settle."
  tab.click("Redo")
  expect status(tab) == "Settled." and tab.is_disabled("Redo")
}

test "a click that changes nothing isn't a step to undo, and a burst of typing is just one" {
  tab = open_tab("/")
  tab.click("Written V1, open")
  expect tab.is_disabled("Undo")
  tab.type("Reason", "No")
  tab.type("Reason", "No bypass")
  tab.click("Undo")
  expect tab.value("Reason") == "" and tab.is_disabled("Undo")
}

test "two tabs share the work, and neither can undo the other's" {
  (first, second) = (open_tab("/"), open_tab("/"))
  first.click("Set V6 closed")
  wait(1s)
  second.click("Set V7 closed")
  wait(1s)
  expect status(first) == "Ready to settle." and first.is_disabled("Undo")
}

test "a dangerous step that was marked as settled in storage is open" {
  tab = open_tab("/")
  tab.click("Use programmed")
  tamper(tab, `"status":"open"`, `"status":"settled"`)
  expect status(tab) == "This can't be settled while a dangerous path is open."
}

test "saved work that can't be read is reported" {
  tab = open_tab("/")
  tab.click("Use written")
  reload_with(tab, stored_text(tab).first_bytes(500))
  expect tab.is_visible("The work saved in this browser couldn't be read, so this is the sample.")
}

test "a saved table that's no longer accepted is there to be mended" {
  refused = "Step,Open,Name\n1,V1,V2"
  mine = Documents { ..study.sample, written: Document { name: "Mine", text: refused } }
  tab = open_with(mine)
  expect tab.has_text(css(".app > [role=alert]"), "Mend it to go on with your work.")
  expect tab.texts(css("[role=tab]")) == ["Load files"]
  expect tab.value("Written procedure text") == refused
}

test "whichever saved file is no longer accepted, mending it brings back the work" {
  set_time_limit(120s)
  (title, text, good, bad) = each(
    ("Written procedure", study.sample.written.text, "Step,Name,Open", "Stap,Name,Open"),
    ("Controller program", study.sample.programmed.text, "Step,Name,V1", "Stap,Name,V1"),
    ("Pipe diagram", study.sample.diagram.text, "Kind,", "Oops,"),
    ("Pipe diagram", study.sample.diagram.text, "Silo outlet", "Silo outlet, north"),
    ("Pipe diagram", study.sample.diagram.text, "19:1 22:1", "19:1 30:1 30:5 30:1 22:1"),
  )

  tab = open_tab("/")
  tab.type("Reason", "No bypass in production")
  settle_as_written(tab)
  tamper(tab, good, bad)

  // Nothing that's pressed in the meantime saves over it.
  for key in ["p", "n", "w", "s"] { tab.press(key) }
  tab.click("Load files")
  expect tab.value("{title} text") == text.replace(good, bad)
  clicks.load(tab, title, text)

  // What was settled on a diagram that had been misread has to be settled again.
  if title == "Pipe diagram" { tab.click("Load anyway") }
  show(tab, 2)
  expect tab.value("Reason") == "No bypass in production"
  expect status(tab) == if title == "Pipe diagram" { "Ready to settle." } else { "Settled." }
}

test "a saved table whose numbers don't rise keeps its decisions until it's sorted" {
  set_time_limit(120s)
  tab = open_tab("/")
  tab.click("Settle 3 matching steps")
  tamper(tab, "1,Standby", "11,Standby")
  expect tab.texts(css(".reading .bad")) == [
    "Line 3: Step 2 comes after step 11, but the numbers have to rise. Sort the rows by step number.",
  ]
  moved = study.sample.written.text.replace("1,Standby,V12\n", "") + "11,Standby,V12\n"
  tab.type("Written procedure text", moved)
  tab.click("Compare these")
  expect tab.is_visible("Loaded, and kept 3 decisions.")
}

test "with storage full, the work goes on and the page says that it isn't saved" {
  tab = open_tab("/")
  tab.set_storage_full(true)
  settle_as_written(tab)
  expect status(tab) == "Settled."
  expect tab.screen().contains("saved")
}

// Work as the page once wrote it, with an added step for each kind of tie. W1, W2, P1 and P2 stand
// for the steps, and WARM and SHUT for valve states.
const saved_earlier = `
  {"documents": DOCUMENTS, "kept_apart": [], "pairs_around": [], "repeats": false,
   "by_hand": [{"written": W1, "programmed": P1}, {"written": W2, "programmed": P2}],
   "rulings": [
    {"pair": {"written": W1, "programmed": P1}, "choices": WARM, "status": "settled",
     "note": "Hot", "own_name": "", "tie": "pair"},
    {"pair": {"written": W1}, "choices": WARM, "status": "left_out",
     "note": "Spare", "own_name": "", "tie": "pair"}],
   "additions": [
    {"after": {"written": W1, "programmed": P1}, "tie": {"step": "written"},
     "name": "A", "states": SHUT, "is_settled": true, "note": ""},
    {"after": {"written": W1, "programmed": P1},
     "tie": {"half": ["programmed", {"written": W2, "programmed": P1}]},
     "name": "B", "states": SHUT, "is_settled": true, "note": "Missed"},
    {"after": {"written": W2, "programmed": P2}, "tie": "pair",
     "name": "C", "states": WARM, "is_settled": false, "note": ""}]}
  `

test "work that was saved earlier opens as it was, with what's out of sight" {
  set_time_limit(120s)
  tab = two_slips()
  files = stored_work(tab).documents
  steps = study.read(files)
  text = saved_earlier
    .replace("W1", json.encode(steps.written[0]))
    .replace("W2", json.encode(steps.written[1]))
    .replace("P1", json.encode(steps.programmed[0]))
    .replace("P2", json.encode(steps.programmed[1]))
    .replace("WARM", json.encode(steps.written[0].states))
    .replace("SHUT", json.encode(List.filled(15, State.closed)))
  reload_with(tab, text.replace("DOCUMENTS", json.encode(files)))
  expect rows(tab) == ["1/10", "A", "B", "2/20", "C"] and not tab.is_checked("Sequence repeats")
  expect outcomes(tab) == ["Settled", "Settled", "Settled", "Open", "Open"]
  for (row, reason) in [(0, "Hot"), (2, "Missed")] {
    show(tab, row)
    expect tab.value("Reason") == reason
  }

  for row in [3, 0] { clicks.unpair(tab, row) }
  expect rows(tab) == ["1/-", "A", "2/-", "-/10", "B", "-/20", "C"]
  expect outcomes(tab) == ["Left out", "Settled", "Open", "Open", "Settled", "Open", "Open"]
  expect tab.value("Reason") == "Spare"
}

import random
import test_tabs { BrowserTab, css, open_tab, role, wait }
import ../files/helpers as made_up { with_tags_swapped }
import ./clicks { drop, load, show_files }
import ./stored { stored_work }

with test_tabs

fn said_of(tab: BrowserTab, title: Str) -> List<Text> {
  tab.texts(css("[aria-label='{title}'] .reading li"))
}

fn at_loader() -> BrowserTab {
  tab = open_tab("/")
  tab.click("Settle 3 matching steps")
  tab.click("Load files")
  tab
}

test "a dropped table is compared, and rulings on its unchanged steps are kept" {
  tab = at_loader()
  expect tab.is_disabled("Compare these")
  mended = study.sample.programmed.text
    .replace("30,FWD_FLOW,1,1,0,1,1,1,1", "30,FWD_FLOW,1,1,0,1,1,0,0")
    .replace("50,FLUSH,0", "50,FLUSH,1")
  drop(tab, "Controller program", mended.replace("\n", "\r\n"), name: "mended.csv")
  expect tab.value("Controller program name") == "mended.csv"
  expect said_of(tab, "Controller program") == ["10 steps."]
  tab.click("Compare these")
  tab.click("Load anyway")
  expect tab.is_visible("Loaded, and kept 2 decisions.")
  expect tab.texts(css("#row-2 .verdict, #row-5 .verdict")) == ["Same", "Flow differs"]
  tab.click("Undo")
  expect tab.texts(css("#row-2 .verdict")) == ["Dangerous"]
  tab.click("Load files")
  expect tab.value("Controller program name") == "PLC 2 export"
}

test "a table that gives a valve two states can't be compared" {
  tab = at_loader()
  tab.type("Written procedure text", "Step,Open,V1,Minutes\n1,V1,0,5")
  expect said_of(tab, "Written procedure") == ["Line 2: V1 is both open and closed in this step."]
  expect tab.is_disabled("Compare these")
  tab.type("Written procedure text", "Step,Open,V1,Minutes\n1,V1,1,5")
  expect said_of(tab, "Written procedure") == ["1 step. Not used: Minutes."]
  expect tab.is_enabled("Compare these")
}

test "a file that isn't a table is turned away, and the draft stays" {
  tab = at_loader()
  tab.add_file("steps.xlsx", "application/zip", [0x50, 0x4b, 0xff, 0xfe])
  tab.drop_files(role(:group, "Written procedure"), ["steps.xlsx"])
  expect tab.is_visible("steps.xlsx wasn't opened. Save it from your spreadsheet as “CSV UTF-8”.")
  drop(tab, "Written procedure", "x".repeat(200_001), name: "huge.csv")
  expect tab.is_visible("huge.csv is over 200 KB, so it wasn't opened.")
  tab.drop_files(role(:group, "Written procedure"), ["huge.csv", "steps.xlsx"])
  expect tab.is_visible("Choose one file at a time.")
  expect tab.value("Written procedure text") == study.sample.written.text
}

test "a half-made draft outlasts a reload, and is discarded only on a yes" {
  tab = at_loader()
  tab.type("Pipe diagram text", "Kind,Name,Place\npipe,Half")
  tab.reload()
  tab.click(css("[role=tab]:has(.badge)"))
  expect said_of(tab, "Pipe diagram") == ["Line 2: A row needs a kind, a name and a place."]
  expect said_of(tab, "Written procedure") == ["This will be checked once the diagram can be read."]
  tab.click("Discard edits")
  tab.press("escape")
  expect tab.value("Pipe diagram text").ends_with("Half")
  tab.click("Discard edits")
  tab.click("Discard")
  expect said_of(tab, "Pipe diagram") == ["15 valves, 14 pipes and 8 vessels."]
}

test "a half-made draft outlasts its tab" {
  tab = at_loader()
  tab.type("Pipe diagram text", "Kind,Name,Place\npipe,Half")
  tab.close()
  again = open_tab("/")
  show_files(again)
  expect again.value("Pipe diagram text") == "Kind,Name,Place\npipe,Half"
}

test "a file that's dropped on a half-made draft replaces it only on a yes" {
  tab = at_loader()
  tab.type("Pipe diagram text", "Half")
  drop(tab, "Pipe diagram", "Other")
  tab.press("escape")
  expect tab.value("Pipe diagram text") == "Half"
  drop(tab, "Pipe diagram", "Other")
  tab.click("Replace")
  expect tab.value("Pipe diagram text") == "Other"
}

test "a draft in one tab doesn't put back the diagram that another has replaced" {
  (first, second) = (at_loader(), open_tab("/"))
  first.type("Written procedure name", "Rev D")
  wait(1s)
  show_files(second)
  second.type("Pipe diagram name", "New")
  second.click("Compare these")
  wait(1s)
  expect first.value("Pipe diagram name") == "New"
}

const titles = ["Written procedure", "Controller program", "Pipe diagram"]

fn loaded_names(tab: BrowserTab) -> List<Text> {
  saved = stored_work(tab).documents
  [saved.written.name, saved.programmed.name, saved.diagram.name]
}

test "in any tab, each file is as it was last edited, or else as it's loaded" {
  set_time_limit(120s)
  var rng = random.new(each(0..4))
  var tabs: List<BrowserTab> = [at_loader(), open_tab("/")]
  var edits: List<Text?> = [none, none, none]
  for turn in 0..16 {
    (at, file) = (rng.below(2), rng.below(3))
    show_files(tabs[at])
    for i, name in loaded_names(tabs[at]) {
      expect tabs[at].value("{titles[i]} name") == (edits[i] else name)
    }

    match rng.below(5) {
      0 if edits.any(it => it is not none) => {
        tabs[at].click("Compare these")
        for i, name in loaded_names(tabs[at]) { expect name == (edits[i] else name) }
        edits.fill(none)
      }
      1 if tabs[at].is_enabled("Undo") and tabs[at].is_disabled("Redo") => tabs[at].click("Undo")
      2 => {
        tabs[at].close()
        tabs[at] = open_tab("/")
      }
      else => {
        tabs[at].type("{titles[file]} name", "N{turn}")
        edits[file] = "N{turn}"
      }
    }

    wait(1s)
  }
}

test "a change to the diagram opens every step again" {
  tab = at_loader()
  changed = study.sample.diagram.text.replace("drain,Divert", "filler,Divert")
  load(tab, "Pipe diagram", changed)
  tab.click("Load anyway")
  expect tab.is_visible("0 of 11 steps decided")
  expect tab.texts(css("#row-1 .verdict, #row-5 .verdict")) == ["Same", "Dangerous"]
}

test "a diagram with its valves in another order clears the reasons only on a yes" {
  tab = open_tab("/")
  tab.type("Reason", "No bypass")
  row = "valve,V1,5:6,Silo outlet\n"
  load(tab, "Pipe diagram", study.sample.diagram.text.replace(row, "") + row)
  tab.press("escape")
  tab.click("Compare")
  expect tab.value("Reason") == "No bypass"
}

test "loading asks first just when it would cost a decision or a reason, and says how many" {
  set_time_limit(120s)
  (written, programmed, diagram) =
    (study.sample.written.text, study.sample.programmed.text, study.sample.diagram.text)

  // Written steps 2, 5 and 10 are settled, and step 3 has a reason.
  (title, text, cost) = each<(Str, Text, Int)>(
    ("Written procedure", written.replace("Standby,V12", "Standby,"), 0),
    ("Written procedure", written.replace("Forward flow", "Flow"), 1),
    ("Controller program", programmed.replace("50,", "55,").replace("90,", "95,"), 2),
    ("Pipe diagram", diagram.replace("Silo outlet", "Silo"), 3),
    ("Pipe diagram", with_tags_swapped(), 4),
  )

  tab = open_tab("/")
  tab.type("Reason", "No bypass")
  tab.click("Settle 3 matching steps")
  load(tab, title, text)
  if cost > 0 {
    expect tab.is_visible("Lose your work on {cost.with_noun("step", "steps")}?")
    expect not loaded_names(tab).has("new.csv")
    tab.click("Load anyway")
  }

  expect loaded_names(tab).has("new.csv")
}

test "another dairy altogether, and back to the sample" {
  tab = at_loader()
  tab.type(
    "Pipe diagram text",
    "Kind,Name,Place\ncleaning,Acid,0:0\npipe,A,0:0 4:0\nvalve,XV-1,4:0\npipe,B,4:0 8:0\nproduct,Vat,8:0",
  )
  expect said_of(tab, "Written procedure").size == 6 and tab.is_visible("And 5 more.")
  tab.type("Written procedure text", "Step,Open\n1,XV-1")
  tab.type("Controller program text", "Step,XV-1\n1,1")
  tab.click("Compare these")
  tab.click("Load anyway")
  expect tab.texts(css(".summary"))
    == ["The tables agree on every valve, and both open a path to finished product."]
  expect tab.is_disabled("Settle step") and tab.is_disabled("No matching steps to settle")
  tab.click("Load files")
  tab.click("Use the sample")
  tab.click("Compare these")
  expect tab.is_visible("0 of 11 steps decided")
}

test "long names at the edges of a diagram aren't cut off" {
  tab = at_loader()
  tab.type(
    "Pipe diagram text",
    "Kind,Name,Place\nraw,Morning tanker reception,0:0\npipe,A,0:0 9:0\npasteurizer,TCV-2041,9:0\npipe,B,9:0 18:0 18:3\nvalve,XV-100234,18:3\npipe,C,18:3 18:6\nfiller,Line,18:6",
  )
  frame = tab.bounding_box(css(".preview .diagram"))
  labels = tab.bounding_boxes(css(".preview :is(.vessel, .valve, .pasteurizer) text"))
  expect labels.size == 5
  for box in labels {
    expect box.x >= frame.x and box.x + box.width <= frame.x + frame.width
    expect box.y >= frame.y and box.y + box.height <= frame.y + frame.height
  }
}

// Loads the sample under another name, which brings up the message.
fn just_loaded(tab: BrowserTab, width: Int, height: Int) {
  tab.resize(width, height)
  tab.click("Load files")
  tab.type("Written procedure name", "Rev D")
  tab.click("Compare these")
  wait(1s)
}

test "the message that the files are loaded doesn't cover Settle step" {
  tab = open_tab("/")
  just_loaded(tab, 1280, 800)
  expect tab.is_visible("Loaded.")
  expect not tab.bounding_box(css(".toast")).overlaps(tab.bounding_box("Settle step"))
}

test "nor does it cover any other control, on a large screen or a small one" {
  (width, height) = each((1280, 800), (1920, 1080), (1100, 700), (768, 1024), (360, 740))
  tab = open_tab("/")
  tab.click("Settle 3 matching steps")
  just_loaded(tab, width, height)
  expect tab.is_visible("Loaded, and kept 3 decisions.")
  message = tab.bounding_box(css(".toast"))
  expect message.x >= 0.0 and message.x + message.width <= F64(width) and message.y >= 0.0
  controls = tab.bounding_boxes(css(":is(.top-bar, main) :is(button, input, [role=button])"))
  expect controls.size > 50 and controls.filter(box => box.overlaps(message)) == []
}

test "a diagram with a cleaning tank and no rinse tank is told how to mark one" {
  advice = "There's no rinse tank, so nothing clears cleaning fluid from the pipes. If a tank holds clean water, change its kind from “cleaning” to “rinse”."
  (water, caustic, said) = each<(Str, Str, List<Text>)>(
    ("rinse", "cleaning", []),
    ("cleaning", "cleaning", [advice]),
    ("raw", "raw", []),
  )

  text = study.sample.diagram.text.replace("cleaning,", "{caustic},").replace("rinse,", "{water},")
  tab = at_loader()
  drop(tab, "Pipe diagram", text)
  expect tab.texts(css(".reading .caution")) == said and tab.is_enabled("Compare these")
}

test "Load files gives the rule on gaps, and a diagram that breaks it can't be compared" {
  tab = at_loader()
  expect tab.has_text(css("[aria-label='Pipe diagram'] .format"), "can't come within one square")
  text = study.sample.diagram.text + "pipe,Transfer line,22:1 30:1 30:5"
  drop(tab, "Pipe diagram", text)
  expect said_of(tab, "Pipe diagram") == [
    "Line 49: Transfer line comes within one square of Product tank, but isn't joined to it. Join them, or leave a gap.",
  ]
  expect tab.is_disabled("Compare these")
}

test "a table with a quote that isn't closed is refused" {
  tab = at_loader()
  drop(tab, "Written procedure", "Step,Name,Open\n1,\"Standby,V12")
  expect said_of(tab, "Written procedure")
    == ["Line 2: This line isn't valid CSV: a quote isn't closed."]
}

test "a diagram may have a titled column after Purpose" {
  tab = at_loader()
  sample = study.sample.diagram.text
  sized = sample.replace("Purpose", "Purpose,Size").replace("Silo outlet", "Silo outlet,DN50")
  load(tab, "Pipe diagram", sized)
  expect tab.is_visible("Loaded, and kept 3 decisions.")
  show_files(tab)
  expect said_of(tab, "Pipe diagram") == ["15 valves, 14 pipes and 8 vessels."]
}

import test_tabs { css, open_blank_tab, open_tab }
import ./files/study { Document, Documents }
import ./rules/addition { Addition }
import ./rules/pair { Pair }
import ./rules/plant { positions }
import ./work { Work }
import ./views/clicks { decide, show }
import ./views/helpers { changes, open_with, rows, standing, status }
import ./views/stored { open_work }

with test_tabs

test "README's example runs as shown" {
  set_time_limit(120s)
  tab = open_tab("/")
  tab.click("Load files")
  tab.type(
    "Written procedure text",
    "Step,Name,Open\n1,Standby,V12\n2,Warm up,V1 V2 V3 V12\n3,Forward,V1 V2 V4 V5 V12",
  )
  tab.type(
    "Controller program text",
    "Step,Name,Open\n10,IDLE,V12 V14\n20,HEAT,V1 V2 V3 V12\n30,FWD,V1 V2 V4 V5 V6 V7 V12",
  )
  tab.click("Compare these")
  expect rows(tab) == ["1/10", "2/20", "3/30"]
  expect tab.texts(css(".step .verdict")) == ["Harmless", "Same", "Dangerous"]
  expect tab.texts(css(".alarm"))
    == ["Raw milk from Raw silo could reach Product tank through V1, V6, V7 and V5."]
  for label in ["Use written", "Settle step", "Next open step"] { tab.click(label) }
  expect tab.texts(css("h2")) == ["Standby"]
  for label in ["Use written", "Settle step", "Settle 1 matching step", "See the proposal"] {
    tab.click(label)
  }

  expect standing(tab) == "Ready" and changes(tab, "written") == []
  expect changes(tab, "programmed")
    == ["In step 10, IDLE: close V14.", "In step 30, FWD: close V6 and V7."]
}

// Eight lines of ten valves each, from a silo to a tank, with a pasteurizer as each one's fifth.
fn largest_diagram() -> Text {
  var rows: List<Text> = ["Kind,Name,Place"]
  for line in 0..8 {
    y = 5 * line
    rows.push("raw,Silo {line},0:{y}\nproduct,Tank {line},55:{y}")
    for i in 0..=10 {
      rows.push("pipe,Pipe {line}-{i},{5 * i}:{y} {5 * i + 5}:{y}")
    }

    for i in 1..=10 {
      rows.push("{if i == 5 { "pasteurizer" } else { "valve" }},V{10 * line + i},{5 * i}:{y}")
    }
  }

  rows.join("\n")
}

fn lines_run_by(step: Int) -> List<Int> { [step % 8, (step / 8 + step + 1) % 8] }

// Each step runs two of the lines. The step at `cold_step` has its first line's hot water off.
// Unless an idle line `stays_hot`, the raw milk that's left in it gets past its pasteurizer.
fn longest_table(cold_step: Int, stays_hot: Bool = true) -> Text {
  rows = List.filled_by(200, step => {
    valves = lines_run_by(step).flat_map(line => List.filled_by(10, i => 10 * line + i + 1))
      + if stays_hot { List.filled_by(8, line => 10 * line + 5) } else { [] }
    open = valves.filter(valve => step != cold_step or valve != valves[4])
    "{step + 1},{open.map(valve => "V{valve}").join(" ")}"
  })

  "Step,Open\n{rows.join("\n")}"
}

test "the largest plant and the longest tables can be worked through" {
  set_time_limit(8m)
  documents = Documents {
    diagram: Document { name: "Large", text: largest_diagram() },
    written: Document { name: "Written", text: longest_table(-1) },
    programmed: Document { name: "Programmed", text: longest_table(150) },
  }

  tab = open_with(documents)
  expect tab.texts(css("h2")) == ["Step 151"]

  // Nothing drains the line that the cold step spoils, so each other step that runs it is warned
  // of.
  warned = positions(200).filter(step => step != 150 and lines_run_by(step).has(6))
  expect warned.size == 46 and tab.count(css(".warning-mark")) == 46
  tab.click("Settle 153 matching steps")
  for row in warned {
    show(tab, row)
    tab.press("s")
  }

  expect tab.is_visible("199 of 200 steps decided")
  show(tab, 150)
  tab.click("Set V65 open")
  expect status(tab) == "Ready to settle."
  tab.type("Reason", "It has to be hot")
  expect tab.value("Reason") == "It has to be hot"
  tab.click("Settle step")
  expect tab.is_visible("200 of 200 steps decided")

  // The valves go on over several tables, and none is left off.
  tab.click("See the proposal")
  expect tab.texts(css("thead th:nth-child(n + 4)")) == List.filled_by(80, i => "V{i + 1}")
  expect tab.texts(css(".changes li")) == ["In step 151, Step 151: open V65."]
  expect tab.is_enabled("Download CSV")
}

test "every step of the longest tables can have a carry-over" {
  set_time_limit(120s)
  table = Document { name: "Table", text: longest_table(-1, stays_hot: false) }
  diagram = Document { name: "Large", text: largest_diagram() }
  tab = open_with(Documents { diagram, written: table, programmed: table })
  expect tab.count(css(".warning-mark")) == 200 and tab.count(css(".carry-over-mark")) == 200
  tab.click("Proposal")
  expect tab.count(css(".carry-overs .link")) == 200
}

test "the longest tables can have fifty steps added, which are all in the download" {
  set_time_limit(120s)
  table = Document { name: "Table", text: longest_table(-1) }
  documents = Documents {
    diagram: Document { name: "Large", text: largest_diagram() },
    written: table,
    programmed: table,
  }

  steps = study.read(documents).written
  additions = List.filled_by(50, i => {
    step = steps[4 * i]
    after = Pair { written: step, programmed: step }
    Addition { after, name: "Again", states: step.states, is_settled: true, reason: "" }
  })

  tab = open_work(Work { documents, additions })
  expect tab.is_disabled("No more than 50 can be added")
  for label in ["Settle 200 matching steps", "Proposal", "Download CSV"] { tab.click(label) }
  lines = tab.downloads()[0].text().lines()
  expect lines.size == 251 and lines[247].starts_with("247,Again,")
  expect tab.count(css(".changes li")) == 100
}

test "the longest tables can be paired by hand from end to end, and loaded again" {
  set_time_limit(8m)
  documents = Documents {
    diagram: Document { name: "Large", text: largest_diagram() },
    written: Document { name: "Written", text: longest_table(-1) },
    programmed: Document {
      name: "Programmed",
      text: "Step,Open\n" + List.filled_by(200, i => "{i + 1},").join("\n"),
    },
  }

  loaded = study.read(documents)
  by_hand =
    List.filled_by(199, i => Pair { written: loaded.written[i], programmed: loaded.programmed[i] })
  tab = open_work(Work { documents, by_hand })
  decide(tab, 199, "Pair with…")
  tab.click("200 Step 200")
  expect tab.count(css(".step")) == 200 and tab.count(css(".step .hand-mark")) == 200
  tab.click("Load files")
  tab.type("Controller program text", documents.programmed.text.replace("\n7,", "\n7,V1"))
  tab.click("Compare these")
  expect tab.has_text(css("dialog"), "This unpairs 7 / 7, which")
  tab.click("Load anyway")
  expect tab.count(css(".step .hand-mark")) == 199
  tab.click("Load files")
  tab.type("Controller program text", "Step,Open\n1,")
  tab.click("Compare these")
  expect tab.is_visible("Lose your work on 198 steps?")
  expect tab.has_text(css("dialog"), "11 / 11, 12 / 12 and 188 more, which you paired by hand.")
}

test "the longest table can be full of notes, and the largest plant can have its pipes named" {
  set_time_limit(120s)
  note = List.filled_by(80, i => "pulse V{i + 1}").join(" ")
  rows = longest_table(-1).lines()[1..].map(row => "{row},{note}")
  tab = open_with(Documents {
    diagram: Document { name: "Large", text: largest_diagram() },
    written: Document { name: "Written", text: "Step,Open,Notes\n{rows.join("\n")}" },
    programmed: Document { name: "Programmed", text: longest_table(-1) },
  })

  expect tab.count(css(".warning-mark")) == 200 and tab.is_disabled("No matching steps to settle")
  tab.click("Pipe names")
  expect tab.count(css(".pipe-name")) == 3 * 88
  tab.click("Load files")
  expect tab.count(css(".reading .caution")) == 200
}

// One open valve between this many silos and as many tanks, so that each could spoil each.
fn crowded(count: Int) -> Documents {
  var rows: List<Text> = ["Kind,Name,Place", "valve,V1,100:5"]
  for (kind, y) in [("raw", 0), ("product", 10)] {
    points = List.filled_by(count, x => "{x}:{y}")
    rows.push("pipe,{kind} line,{points.join(" ")} 100:{y} 100:5")
    for x, point in points { rows.push("{kind},{kind} {x},{point}") }
  }

  table = Document { name: "Table", text: "Step,Open\n1,V1" }
  Documents {
    diagram: Document { name: "Crowded", text: rows.join("\n") },
    written: table,
    programmed: table,
  }
}

test "a step with ten thousand dangerous paths can be mended" {
  set_time_limit(120s)
  tab = open_with(crowded(100))
  expect tab.count(css(".leak, .alarm")) < 100
  tab.click("Set V1 closed")
  tab.click("Settle step")
  expect status(tab) == "Settled."
}

test "however many paths are open, ten are shown, the rest are counted, and each tank is marked" {
  set_time_limit(120s)
  (count, more) = each<(Int, List<Text>)>(
    (3, []),
    (4, ["And 6 more like these."]),
    (12, ["And 134 more like these."]),
  )
  (tab, shown) = (open_with(crowded(count)), min(count * count, 10))
  for sheet in [".sheet[data-side=written]", ".sheet[data-side=programmed]", ".proposed"] {
    expect tab.count(css("{sheet} .leak")) == shown and tab.count(css("{sheet} .at-risk")) == count
    expect tab.texts(css("{sheet} .alarm"))[shown..] == more
  }

  for label in ["Set V1 closed", "Settle step", "Proposal"] { tab.click(label) }
  expect tab.count(css(".was-dangerous")) == 2 * (shown + more.size)
}

test "every screen fits a phone" {
  tab = open_tab("/")
  tab.resize(360, 740)
  tab.click("Settle 3 matching steps")
  for screen in ["Compare", "Proposal", "Load files"] {
    tab.click(screen)
    expect not tab.overflows_horizontally(css("html"))
  }
}

test "clicking about at random never panics, or settles a step that has a leak" {
  set_time_limit(120s)
  tab = open_tab("/")
  for _ in 0..30 {
    tab.run_random_steps(4)
    expect tab.count(css(".bench:has(.proposed .leak) [data-status=settled], .record .leak")) == 0
  }
}

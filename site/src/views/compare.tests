import test_tabs { BrowserTab, css, open_tab }
import ../files/study { Document, Documents }
import ./clicks { decide, show }
import ./helpers { both_with, numbered, open_with, status, tables }

with test_tabs

fn wet_pipes(tab: BrowserTab, side: Str, fluid: Str) -> List<Text> {
  names = study.read(study.sample).plant.pipes.map(pipe => pipe.name)
  names.filter(
    name => tab.count(css("[data-side='{side}'] [data-name='{name}'] [data-fluid='{fluid}']")) > 0
  )
}

test "each pair of steps is listed with its verdict" {
  tab = open_tab("/")
  expect tab.texts(css(`.step [data-side="programmed"]`)) == [
    "10 IDLE", "20 HEAT_DIVERT", "30 FWD_FLOW", "40 RUN_FILL", "45 TOP_UP", "50 FLUSH",
    "60 CIP_PRE", "70 CIP_CAUSTIC", "No step", "80 CIP_LINE", "90 CIP_FINAL",
  ]
  expect tab.texts(css(`.step [data-side="written"]`))[3..6]
    == ["4 Run and fill cartons", "No step", "5 Flush to divert"]
  expect tab.texts(css(".step .verdict")) == [
    "Harmless", "Same", "Dangerous", "Flow differs", "Dangerous", "Same", "Harmless",
    "Flow differs", "Only written", "Dangerous", "Same",
  ]
}

test "the page opens at the first danger, and traces it on the side that has it" {
  tab = open_tab("/")
  expect tab.texts(css(".summary")) == [
    "The tables disagree on V6 and V7, and the programmed step opens a path to finished product.",
  ]
  expect tab.texts(css(`[data-side="programmed"] .findings li`))
    == ["Raw milk from Raw silo could reach Product tank through V1, V6, V7 and V5."]
  expect tab.texts(css(`[data-side="programmed"] .at-risk`)) == ["Product tank"]
  expect tab.attribute(css(`[data-side="programmed"] .drops`), "d")
    == "M48 144L120 144L192 144L192 24L264 24L456 24L528 24L528 144L600 144L648 144L720 144"
  expect tab.count(css(`[data-side="written"] .leak`)) == 0
}

test "each diagram is colored from its own table" {
  tab = open_tab("/")
  show(tab, 3)
  expect wet_pipes(tab, "written", "raw") == ["Silo line", "Raw feed"]
  expect wet_pipes(tab, "programmed", "raw") == ["Silo line", "Raw feed", "Bypass"]
  expect wet_pipes(tab, "written", "pasteurized")
    == ["Bypass", "Holding tube", "Transfer line", "Tank line", "Filler line"]
  expect wet_pipes(tab, "written", "cleaning") == ["Water line", "Caustic line"]
  expect tab.texts(css(`[data-side="programmed"] .valve:not(:has(.closed)) .tag`))
    == ["V1", "V2", "V4", "V5", "V6", "V12", "V15"]
  expect tab.attribute(css(`[data-side="written"] .highlight`), "data-name") == "Bypass"
  expect tab.texts(css(`[data-side] .findings li`)) == [
    "Cleaning fluid that left Caustic tank in step 8 (Wash the bypass) could reach Product tank. It waited in Bypass. That takes until run 2.",
    "Cleaning fluid that left Caustic tank in step 8 (Wash the bypass) could reach Carton filler. It waited in Bypass. That takes until run 2.",
    "Only here, pasteurized milk from Raw silo, Product tank and Carton filler could reach Bypass.",
    "Raw milk that left Raw silo in step 30 (FWD_FLOW) could reach Product tank. It waited in Transfer line.",
    "Raw milk that left Raw silo in step 30 (FWD_FLOW) could reach Carton filler. It waited in Transfer line.",
    "Only here, raw milk from Raw silo could reach Bypass.",
  ]
}

test "a color is laid along its own pipe, in stripes if it's shared, and the key names it" {
  tab = open_tab("/")
  pipe = "[data-side=programmed] [data-name='Holding tube']"
  show(tab, 3)
  expect tab.attribute(css("{pipe} .liquid"), "d") == "M288 144L456 144M384 144L384 192"
  show(tab, 2)
  expect tab.attribute(css("{pipe} [data-fluid=raw]"), "stroke-dasharray") == "none"
  expect tab.attribute(css("{pipe} [data-fluid=pasteurized]"), "stroke-dasharray") == "12 12"
  expect tab.texts(css(".legend li:has([data-fluid=raw])")) == ["Raw milk"]
  expect tab.texts(css(".legend li:has([data-fluid=pasteurized])")) == ["Pasteurized milk"]
  expect tab.texts(css(".legend li:has([data-fluid=cleaning])")) == ["Cleaning fluid"]
}

test "each part is drawn at its own point, and a pasteurizer faces the way that it treats milk" {
  tab = open_tab("/")
  expect tab.texts(css(".proposed [transform='translate(384 192)'] .tag")) == ["V3"]
  expect tab.texts(css(".proposed .vessel[transform='translate(720 336)']")) == ["Carton filler"]
  expect tab.attribute(css(".proposed .plates"), "transform") == "scale(1 1)"
  tab.click("Load files")
  tab.type(
    "Pipe diagram text",
    "Kind,Name,Place\nraw,Silo,8:0\npipe,In,8:0 4:0\npasteurizer,V1,4:0\npipe,Out,4:0 0:0\nproduct,Tank,0:0",
  )
  expect tab.attribute(css(".preview .plates"), "transform") == "scale(-1 1)"
}

test "only the side that wets a pipe has it highlighted" {
  tab = open_tab("/")
  tab.click("Load files")
  tab.type("Written procedure text", "Step,Open\n1,V1 V2 V3")
  tab.type("Controller program text", "Step,Open\n1,V1 V2")
  tab.click("Compare these")
  expect tab.attribute(css(`[data-side="written"] .highlight`), "data-name") == "Divert line"
  expect tab.count(css(".highlight")) == 1
}

test "a harmless difference marks no pipe" {
  tab = open_tab("/")
  show(tab, 0)
  expect tab.texts(css(".summary"))
    == ["The tables disagree on V14, but each liquid could reach exactly the same pipes."]
  expect tab.count(css(".highlight")) == 0
}

test "a hot wash and a cold one differ, and either can be settled" {
  (hot, cold) = ("Step,Open\n1,V2 V4 V9 V10 V12 V14", "Step,Open\n1,V4 V9 V10 V12 V14")
  (documents, sides) = each(
    (tables(hot, cold), "written table, and closed in the programmed"),
    (tables(cold, hot), "programmed table, and closed in the written"),
  )

  tab = open_with(documents)
  said = "The tables disagree on V2, which changes the heat. The hot water valve V2 is open in the {sides} one."
  expect tab.texts(css(".step .verdict")) == ["Heat differs"]
    and tab.texts(css(".summary")) == [said]
  tab.click(each("Set V2 open", "Set V2 closed"))
  tab.click("Settle step")
  expect status(tab) == "Settled."
  tab.click("Proposal")
  expect tab.texts(css(".entry .verdict")) == ["Heat differs"] and tab.is_visible(said)
}

test "a pipe that only one side flushes is named and highlighted, though both wet it" {
  (through, dead_end) =
    ("Step,Open\n1,V4 V6 V7 V8 V10 V12 V14", "Step,Open\n1,V4 V6 V8 V10 V12 V14")
  (documents, side) =
    each((tables(through, dead_end), "written"), (tables(dead_end, through), "programmed"))
  tab = open_with(documents)
  expect tab.texts(css(".step .verdict")) == ["Flow differs"]
  expect tab.texts(css(".summary")) == [
    "The tables disagree on V7, which changes what's flushed. Only the {side} step flushes Bypass.",
  ]
  expect tab.attribute(css("[data-side={side}] .highlight"), "data-name") == "Bypass"
  expect tab.count(css(".highlight")) == 1
}

test "the fluid is named if only one is flushed, and a difference in heat still comes first" {
  both_tanks = "Step,Open\n1,V4 V6 V8 V9 V10 V14"
  (programmed, said) = each(
    (
      "V7",
      "V7, which changes what's flushed. Only the programmed step flushes raw milk from Bypass.",
    ),
    ("V2 V7", "V2 and V7, which changes the heat."),
  )

  tab = open_with(tables(both_tanks, "{both_tanks} {programmed}"))
  expect tab.texts(css(".summary"))[0].starts_with("The tables disagree on {said}")
}

test "hot water to a dry pasteurizer is harmless" {
  tab = open_with(tables("Step,Open\n1,V2 V12", "Step,Open\n1,V12"))
  expect tab.texts(css(".step .verdict")) == ["Harmless"]
}

test "the page opens at a difference in heat or in flow, whichever comes first" {
  heat = ("V2 V4 V9 V10 V14", "V4 V9 V10 V14", "Heat differs")
  flow = ("V1 V2 V3", "V1 V2", "Flow differs")
  (first, second) = each((heat, flow), (flow, heat))
  tab = open_with(
    tables("Step,Open\n1,V8 V11\n2,{first.0}\n3,{second.0}", "Step,Open\n2,{first.1}\n3,{second.1}")
  )
  expect tab.texts(css(".step .verdict")) == ["Only written", first.2, second.2]
  expect tab.texts(css("h2")) == ["Step 2"]
}

test "the written procedure can be the one at fault" {
  tab = open_tab("/")
  show(tab, 9)
  expect tab.texts(css(".summary"))
    == ["The tables disagree on V5, and the written step opens a path to finished product."]
  expect tab.texts(css(`[data-side="written"] .findings li`))
    == ["Cleaning fluid from Caustic tank could reach Product tank through V9, V11, V13 and V5."]
}

test "a step that only the controller has, with the pasteurizer cold" {
  tab = open_tab("/")
  show(tab, 4)
  expect tab.is_visible("No step of the written procedure is paired with this one.")
  expect tab.texts(css(`[data-side="programmed"] .pasteurizer`)) == ["Cold pasteurizer"]
  expect tab.texts(css(`[data-side="programmed"] .findings li`)) == [
    "Raw milk from Raw silo could reach Product tank through V1, the cold pasteurizer, V4 and V5.",
  ]
}

test "only the steps that match are settled together" {
  tab = open_tab("/")
  expect tab.is_visible("0 of 11 steps decided")
  tab.click("Settle 3 matching steps")
  expect tab.texts(css(".step:has(.settled) [data-side='written'] b")) == ["2", "5", "10"]
  expect tab.is_visible("3 of 11 steps decided") and tab.is_disabled("No matching steps to settle")
  decide(tab, 4, "Leave out")
  expect tab.texts(css("#row-4 .outcome")) == ["Left out"]
    and tab.is_visible("4 of 11 steps decided")
}

test "a pair can be taken apart, and put back from either half" {
  tab = open_tab("/")
  tab.click("Not the same step? Unpair")
  expect tab.texts(css(".step .verdict"))[2..4] == ["Only written", "Dangerous"]
  expect tab.is_visible("0 of 12 steps decided")
  decide(tab, 3, "Pair these steps again")
  expect tab.texts(css("h2")) == ["Forward flow to tank"]
    and tab.is_visible("0 of 11 steps decided")
}

test "a pair's reason is still there when it's put back, whatever was done in between" {
  tab = open_tab("/")
  tab.type("Reason", "No bypass")
  tab.click("Not the same step? Unpair")
  tab.click("Settle step")
  tab.click("Pair these steps again")
  expect tab.value("Reason") == "No bypass"
}

test "a step that has been moved is pointed out" {
  tab = open_tab("/")
  tab.click("Load files")
  tab.type("Written procedure text", "Step,Name,Open\n1,Run,V1 V2 V3\n2,Rinse,V8 V11")
  tab.type("Controller program text", "Step,Name,Open\n10,RINSE,V8 V11\n20,RUN,V1 V2 V3")
  tab.click("Compare these")
  expect tab.texts(css(".step .verdict")) == ["Only written", "Same", "Only programmed"]
  expect tab.texts(css(".absent > p")) == [
    "No step of the controller program is paired with this one. Its step 20, RUN, has the same flow, so check whether the order has changed.",
  ]
}

test "a filler is full, even on standby" {
  tab = open_tab("/")
  show(tab, 0)
  expect wet_pipes(tab, each("written", "programmed"), "pasteurized")
    == ["Tank line", "Filler line"]
}

test "opening the filler to a floor drain isn't harmless" {
  text = study.sample.diagram.text
    + "pipe,Filler line,30:12 33:12\nvalve,V16,33:12,Filler drain\n"
    + "pipe,Filler drain,33:12 36:12\ndrain,Floor,36:12"
  steps = tables("Step,Open\n1,V1 V2 V3 V12", "Step,Open\n10,V1 V2 V3 V12 V16")
  tab = open_with(Documents { ..steps, diagram: Document { name: "Drained", text } })
  expect tab.texts(css(".step .verdict")) == ["Flow differs"]
  expect tab.texts(css("[data-side=programmed] .findings li"))
    == ["Only here, pasteurized milk from Carton filler could reach Filler drain."]
  expect tab.attribute(css("[data-side=programmed] .highlight"), "data-name") == "Filler drain"
  expect tab.count(css(".highlight")) == 1
}

test "a dangerous path says whether the pasteurizer is cold" {
  tab = open_with(tables(numbered(["V2 V4 V5 V9 V10 V12"]), numbered(["V4 V5 V9 V10 V12"])))
  said = "Cleaning fluid from Caustic tank could reach Product tank through V9, V10, the pasteurizer, V4 and V5."
  expect tab.texts(css("[data-side=written] .alarm")) == [said]
  expect tab.texts(css("[data-side=programmed] .alarm"))
    == [said.replace("the pasteurizer", "the cold pasteurizer")]
}

test "a tank that shares a pipe with cleaning fluid is in danger whatever is chosen" {
  text = """
    Kind,Name,Place
    cleaning,Acid,0:0
    pipe,A,0:0 4:0 8:0
    product,Vat,4:0
    valve,XV-1,8:0
    pipe,B,8:0 12:0
    drain,Floor,12:0
    """
  tab = open_with(Documents { ..both_with(["XV-1"]), diagram: Document { name: "Shared", text } })
  expect tab.texts(css(".step .verdict")) == ["Dangerous"] and tab.is_disabled("Settle step")
  said = "Cleaning fluid from Acid could reach Vat with no valve between them."
  expect tab.texts(css(".alarm")) == [said, said, said]
  expect tab.is_visible("There's no valve to choose between.")
}

import ../rules/helpers { plant_of }

fn three_valves() -> Plant {
  plant_of(2, [(:shutoff, 0, 1), (:shutoff, 0, 1), (:shutoff, 0, 1)], [])
}

fn problems_in(text: Str) -> List<Text> {
  _ = read(three_valves(), text) catch e { return e.problems.map(it => "{it.line}: {it.message}") }
  []
}

const rinse = Step { number: "10", name: "Rinse", states: [:open, :closed, :open] }

test "a column for each valve, in any order, case or spelling" {
  expect read(three_valves(), "Step,Name,V0,V1,V2\n10,Rinse,1,0,1").steps == [rinse]
  expect read(
    three_valves(),
    "\u{feff}v2; v1 ;name;V0;STEP\r\nOpen;shut; Rinse ;O;10\r\n;;;;\r\n",
  ).steps == [rinse]
  expect read(three_valves(), "Step\tName\tV0\tV1\tV2\n10\tRinse\tTRUE\tFALSE\ton").steps == [rinse]
}

test "a list of the open valves closes the rest" {
  expect read(three_valves(), "Step,Name,Open\n10,Rinse,V0 v2").steps == [rinse]
  expect read(three_valves(), "Step,Name,Open,Closed\n10,Rinse,\"V0, V2\",V1").steps == [rinse]
  expect read(three_valves(), "Step,Open\n1,").steps
    == [Step { number: "1", name: "Step 1", states: [:closed, :closed, :closed] }]
}

test "a valve can't have two states in a step" {
  expect problems_in("Step,Open,Closed\n1,V0 V1,V1 V2")
    == ["2: V1 is both open and closed in this step."]
  expect problems_in("Step,Open,V1\n1,V1,0") == ["2: V1 is both open and closed in this step."]
  expect problems_in("Step,V0,V1,V2,v1\n1,0,0,0,1") == ["1: There are two columns for v1."]
  expect problems_in("Step,Open\n1,V0\n1,V1") == ["3: There's already a step 1."]
}

test "a valve can't have no state in a step" {
  expect problems_in("Step,V0,V1,V2\n1,1,,0") == ["2: V1 has no state in this step."]
  expect problems_in("Step,Open,Closed\n1,V0,V1") == ["2: V2 has no state in this step."]
  expect problems_in("Step,V1\n1,1") == ["1: There's no column for V0, V2."]
  expect problems_in("Step,V0,V1,V2\n1,X,0,0") == ["2: V0 is “X”. Write open or closed, or 1 or 0."]
}

test "a valve that isn't on the diagram is never passed over" {
  expect problems_in("Step,Open\n1,V0 V9") == ["2: V9 isn't a valve on the diagram."]
  expect problems_in("Step,Open,V9\n1,V0,1")
    == ["1: V9 isn't a valve on the diagram. Add it there, or remove its column."]
  expect problems_in("Step,Open\n1,V0,V1") == ["2: This row has 3 cells, but the first row has 2."]
}

test "a list of valves that spills into the next column is refused, but a note may name one" {
  spilled: List<Text> = [
    "2: “V1” is in a column that isn't read. Keep a list of valves in one cell.",
  ]
  expect problems_in("Step,Open,Notes\n1,V0,V1") == spilled
  expect problems_in("Step,Open,\n1,V0,V1") == spilled
  expect problems_in("Step,Open,Notes\n1,V0,Check V1 first") == []
}

test "other columns are reported" {
  expect read(three_valves(), "Step,Minutes,Open,\n1,5,V0,").ignored == ["Minutes"]
}

test "every bad row is listed by its line" {
  expect problems_in("Step,Open\n\n,V0\n2,V1\n3")
    == ["3: This step has no number.", "5: This row has 1 cell, but the first row has 2."]
}

test "what isn't a table" {
  expect problems_in(" \n") == ["1: There's nothing here yet."]
  expect problems_in("Step,Open") == ["1: There are no steps below this row."]
  expect problems_in("Open\nV1") == ["1: The first row needs a column called Step."]
  expect problems_in("Step,Open\n1,\"V1").size == 1
  expect problems_in("x".repeat(200_001)) == ["1: This is over 200 KB, which is too large."]
}

test "the longest table" {
  longest = "Step,Open\n" + List.filled_by(200, i => "{i},V0\n").join("")
  expect problems_in(longest) == []
  expect problems_in(longest + "last,V1") == ["202: A table can have 200 steps at most."]
}

test "what's written reads back" (states: [State; 3], name: Text) {
  trimmed = unicode.trim(name)
  steps = [
    Step { number: "1", name: if trimmed.is_empty() { "=A1, \"hot\"" } else { trimmed }, states },
  ]
  expect read(three_valves(), write(three_valves(), steps)).steps == steps
}

test "semicolons on several lines of a name aren't taken for the separator" {
  steps = [Step { ..rinse, name: ";\n;\n;" }]
  expect read(three_valves(), write(three_valves(), steps)).steps == steps
}

test "no text makes the reader panic" (text: Text) {
  _ = problems_in(text)
  _ = problems_in("Step,Open,V1\n{text}")
}

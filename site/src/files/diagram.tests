const plain = """
  Kind,Name,Place,Purpose
  raw,Silo,0:0
  pipe,Out,4:0 8:0
  pipe,In,0:0 4:0
  pasteurizer,V1,4:0,Hot water
  product,Tank,8:0
  """

fn problems_in(text: Str) -> List<Text> {
  _ = read(text) catch e { return e.problems.map(it => "{it.line}: {it.message}") }
  []
}

fn problems_adding(rows: Str) -> List<Text> { problems_in("{plain}\n{rows}") }

test "what's joined to what comes from where things are" {
  plant = read(plain)
  expect plant.valves == [
    Valve {
      tag: "V1",
      purpose: "Hot water",
      kind: :pasteurizer,
      inlet: 1,
      outlet: 0,
      at: Point { x: 4, y: 0 },
    },
  ]
  expect plant.vessels.map(vessel => plant.pipes[vessel.pipe].name) == ["In", "Out"]
}

test "a pasteurizer faces the way that its pipes are drawn" {
  backward = read(plain.replace("4:0 8:0", "8:0 4:0").replace("0:0 4:0", "4:0 0:0"))
  expect backward.pipes[backward.valves[0].inlet].name == "Out"
  expect problems_in(plain.replace("4:0 8:0", "8:0 4:0"))
    == ["5: A pasteurizer needs a level pipe that finishes at it, and another that starts from it."]
}

test "a branch has to join its own pipe" {
  expect problems_adding("pipe,In,2:0 2:3") == []
  expect problems_adding("pipe,In,2:1 2:3") == ["7: This branch has no point on the rest of In."]
}

test "pipes may cross, but not touch without a valve" {
  expect problems_adding("pipe,In,2:0 2:3\npipe,Other,1:2 3:2") == []
  expect problems_adding("pipe,In,2:0 2:3 6:3 6:0")
    == ["7: In touches Out at 6:0. Put a valve there, or give them one name."]
}

test "a valve has to cut a pipe in two" {
  expect problems_adding("valve,V2,2:0") == ["7: In runs through V2. A pipe has to end there."]
  expect problems_adding("valve,V2,9:9") == ["7: V2 has to be where just two pipes end."]
}

test "a vessel is at a pipe's end or on a bend" {
  expect problems_adding("pipe,Out,6:0 6:3 8:3\ndrain,Drain,6:3") == []
  expect problems_adding("drain,Drain,9:9") == ["7: Drain has to be on one of a pipe's points."]
}

test "no two valves share a tag or a place" {
  expect problems_adding("valve,v1,9:9") == ["7: There's already a V1."]
  expect problems_adding("valve,V2,4:0") == ["7: V2 is on top of V1."]
}

test "every row that can't be read is listed" {
  expect problems_adding(
    "pump,P1,1:1\npipe,A,1:1 2:2\npipe,B,1:101 1:2\nvalve,Open,1:1\nvalve,V2\ndrain,,1:1\ndrain,D,"
  )
    == [
      "7: “pump” isn't a kind of part. Use pipe, valve, pasteurizer, raw, cleaning, product, filler or drain.",
      "8: A pipe needs two or more points, each straight across from, above or below the last.",
      "9: “1:101” isn't a point such as 4:2, with each number from 0 to 100.",
      "10: “Open” isn't a tag such as V1 or XV-101.",
      "11: A row needs a kind, a name and a place.",
      "12: This part has no name.",
      "13: D needs just one point.",
    ]
}

test "a diagram on which nothing could go wrong is refused" {
  expect problems_in(plain.replace("product", "drain"))
    == ["1: A diagram needs a product tank or a filler."]
  expect problems_in(plain.replace("raw", "drain"))
    == ["1: A diagram needs a source of raw milk or cleaning fluid."]
  expect problems_in("Kind,Name,Place") == ["1: A diagram needs from 1 to 80 valves."]
  expect problems_in("Step,Open\n1,V1")
    == ["1: The first row has to be Kind, Name, Place, Purpose."]
}

type Near = Int where 0 <= it <= 8
type Word = pipe | valve | pasteurizer | drain

test "no jumble of parts makes the reader panic" (rows: List<(Word, Near, List<(Near, Near)>)>) {
  lines = rows.map(
    ((
      word,
      number,
      points,
    )) => "{word.name},V{number},{points.map(it => "{it.0}:{it.1}").join(" ")}"
  )
  _ = problems_adding(lines.join("\n"))
}

import ../rules/helpers { plant_of }

fn tags_named(cell: Str) -> List<Text> {
  tags: List<Text> = ["V1", "V1.2", "V10", "XV-1", "XV-1-A", "7"]
  var plant = plant_of(2, List.filled(tags.size, (:shutoff, 0, 1)), [])
  for i, tag in tags { plant.valves[i].tag = tag }
  valves_named(plant, cell).map(valve => tags[valve])
}

test "a tag is found once, in either case, whatever the punctuation round it" {
  expect tags_named("") == []
  expect tags_named("Pulse v10, then V1. V1!") == ["V1", "V10"]
  expect tags_named("“V1”–V10\n(xv-1)") == ["V1", "V10", "XV-1"]
  expect tags_named("V1-V10") == ["V1", "V10"]
  expect tags_named("PULSE_V1¹") == ["V1"]
}

test "part of a longer word isn't a tag" {
  expect tags_named("V100 XV1 V1a āV1 V1ā XV-10 V7 17") == []
  expect tags_named("V100 or V1") == ["V1"]
}

test "nor is part of a longer tag" {
  expect tags_named("V1.2 and XV-1-A") == ["V1.2", "XV-1-A"]
  expect tags_named("V1.2 and V1.") == ["V1", "V1.2"]
}

test "a tag is found whatever else the cell says" (before: Text, after: Text) {
  expect tags_named("{before} V10 {after}").has("V10")
}

import ./helpers { opening, plant_of, small_dairy }

fn routes(found: [Leak]) -> List<Text> {
  found.map(leak => "{leak.fluid.name}: {leak.path.map(spot => "{spot.pipe}").join(" ")}")
}

fn leaks_with(open: [Int]) -> List<Text> { routes(leaks(small_dairy(), opening(open))) }

test "milk that goes through the hot pasteurizer may go to the product" {
  expect leaks_with([0, 1, 2]) == []
}

test "a cold pasteurizer is no treatment" { expect leaks_with([0, 2]) == ["raw: 0 1 2 3"] }

test "a bypass is dangerous only when it's open at both ends" {
  expect leaks_with([0, 1, 2, 3]) == []
  expect leaks_with([0, 1, 2, 4]) == []
  expect leaks_with([0, 1, 2, 3, 4]) == ["raw: 0 1 5 2 3"]
}

test "cleaning fluid has to be shut off from the product, hot or cold" {
  expect leaks_with([5, 1]) == []
  expect leaks_with([5, 1, 2]) == ["cleaning: 4 1 2 3"]
  expect leaks_with([5, 6, 2]) == ["cleaning: 4 1 2 3", "cleaning: 6 1 2 3"]
}

test "raw milk that goes backward through a hot pasteurizer is still raw" {
  backward = plant_of(2, [(:pasteurizer, 1, 0)], [(:raw, 0), (:product, 1)])
  expect routes(leaks(backward, [:open])) == ["raw: 0 1"]
}

test "a filler is finished product, and a drain isn't" {
  expect not is_safe(plant_of(1, [], [(:cleaning, 0), (:filler, 0)]), [])
  expect is_safe(plant_of(1, [], [(:cleaning, 0), (:drain, 0)]), [])
}

test "cleaning fluid in the raw milk is only a warning" {
  expect leaks_with([0, 5]) == []
  expect routes(raw_milk_leaks(small_dairy(), opening([0, 5]))) == ["cleaning: 4 1 0"]
  expect raw_milk_leaks(small_dairy(), opening([0, 1, 2])).is_empty()
}

test "the last barriers include the hot water, and the closed end of a bypass" {
  expect last_barriers(small_dairy(), opening([0, 1, 2, 3])) == [1, 4, 5, 6]
  expect last_barriers(small_dairy(), opening([])) == []
  expect last_barriers(small_dairy(), opening([0, 2])) == []
}

test "rinse water is cleaning fluid, in the product or in a silo" {
  expect routes(leaks(plant_of(1, [], [(:rinse, 0), (:product, 0)]), [])) == ["cleaning: 0"]
  expect routes(raw_milk_leaks(plant_of(1, [], [(:rinse, 0), (:raw, 0)]), [])) == ["cleaning: 0"]
}

import random
import ./helpers { on_some_route }
import ./plant { positions }

fn covered(links: [(Size, Size)], starts: [Size], ends: [Size]) -> List<Size> {
  pipes_on_routes(links, starts, ends).keys().sorted()
}

test "a route misses a dead end, and a loop that hangs from one pipe" {
  expect covered([(0, 1), (1, 2), (1, 3)], [0], [2]) == [0, 1, 2]
  expect covered([(0, 1), (1, 2), (1, 3), (3, 4), (4, 1)], [0], [2]) == [0, 1, 2]
}

test "both ways round a loop are routes, and so is a way across it" {
  expect covered([(0, 1), (1, 3), (0, 2), (2, 3), (1, 4), (4, 2)], [0], [3]) == [0, 1, 2, 3, 4]
}

test "a route may be one pipe long, and may pass one end on its way to another" {
  expect covered([(0, 1)], [0], [0]) == [0]
  expect covered([(0, 1), (1, 2)], [0], [1, 2]) == [0, 1, 2]
  expect covered([(0, 1)], [0], []) == [] and covered([(0, 1)], [0], [2]) == []
}

test "every way of linking five pipes gives what trying all the routes does" {
  possible = positions(5).flat_map(b => positions(b).map(a => (a, b)))
  (starts, ends) =
    each<(List<Size>, List<Size>)>(([0], [4]), ([0, 1], [4]), ([2], [0, 4]), ([0, 3], [3, 4]))
  for bits in 0..1024 {
    links = positions(10).filter(at => (bits >> at) & 1 == 1).map(at => possible[at])
    expect covered(links, starts, ends) == on_some_route(links, starts, ends).keys().sorted()
  }
}

test "so do larger tangles" (seed: u32) {
  var rng = random.new(seed), links = List<(Size, Size)>()
  for _ in 0..rng.between(8, 18) { links.push((Size(rng.below(12)), Size(rng.below(12)))) }
  (starts, ends) = (rng.sample(positions(12), 2)[..rng.between(1, 2)], rng.sample(positions(12), 2))
  expect covered(links, starts, ends) == on_some_route(links, starts, ends).keys().sorted()
}

test "a mesh with billions of routes is covered at once" {
  across = positions(100).filter(at => at % 10 < 9).map(at => (at, Size(at + 1)))
  down = positions(90).map(at => (at, Size(at + 10)))
  expect covered(across + down + [(55, 100)], [0], [99]) == positions(100)
}

// Finds the pipes that lie on some route from a start to an end that uses no pipe twice. A plant
// with loops has far too many routes to try, so each new one is a detour from those already found.

// A link goes both ways.
pub spec fn is_route(links: [(Size, Size)], starts: [Size], ends: [Size], route: [Size]) -> Bool {
  route.size > 0
    and starts.has(route[0])
    and ends.has(route[route.size - 1])
    and (every i in 1..route.size {
      links.has((route[i - 1], route[i])) or links.has((route[i], route[i - 1]))
    })
    and every later in 0..route.size {
      every earlier in 0..later { route[earlier] != route[later] }
    }
}

pub spec fn is_on_a_route(links: [(Size, Size)], starts: [Size], ends: [Size], pipe: Size) -> Bool {
  any route: List<Size> { is_route(links, starts, ends, route) and route.has(pipe) }
}

// The search isn't proved. It gives evidence for each pipe, which is checked on every call.
pub fn pipes_on_routes(links: [(Size, Size)], starts: [Size], ends: [Size]) -> Set<Size> {
  claim every pipe: Size { result.has(pipe) == is_on_a_route(links, starts, ends, pipe) }

  if starts.is_empty() or ends.is_empty() { return Set() }
  (found, gates) = explore(links, starts, ends)
  pipes = Set.of(found.flat_map(route => route))
  if not found.all(route => is_real(links, starts, ends, route))
      or not are_dead_ends(links, starts, ends, pipes, gates) {
    panic("the search for routes went wrong")
  }

  prove every route: List<Size> {
    if is_route(links, starts, ends, route) {
      every pipe in route { pipes.has(pipe) }
    }
  } by {
    misses_dead_ends(links, starts, ends, pipes, gates, route)
  }

  pipes
}

fn is_real(links: [(Size, Size)], starts: [Size], ends: [Size], route: [Size]) -> Bool {
  claim result == is_route(links, starts, ends, route)

  if route.is_empty() or not starts.has(route[0]) or not ends.has(route[route.size - 1]) {
    return false
  }

  for i in 1..route.size {
    (from, to) = (route[i - 1], route[i])
    if route[..i].has(to) or not (links.has((from, to)) or links.has((to, from))) { return false }
  }

  true
}

// One stop comes before all the starts, and one after all the ends.
type Stop = source | pipe(Size) | sink

// For a pipe that's on no route, the one stop by which it's joined to those that are.
type Gates = Map<Size, Stop>

fn is_behind(pipes: Set<Size>, gates: Gates, pipe: Size, neighbor: Size) -> Bool {
  pipes.has(pipe)
    or gates.get(pipe)
      == if pipes.has(neighbor) { some(Stop.pipe(neighbor)) } else { gates.get(neighbor) }
}

// Whatever isn't among the `pipes` can be entered and left only by its gate.
fn are_dead_ends(
  links: [(Size, Size)],
  starts: [Size],
  ends: [Size],
  pipes: Set<Size>,
  gates: Gates,
) -> Bool {
  links.all(((a, b)) => is_behind(pipes, gates, a, b) and is_behind(pipes, gates, b, a))
    and starts.all(pipe => pipes.has(pipe) or gates.get(pipe) == Stop.source)
    and ends.all(pipe => pipes.has(pipe) or gates.get(pipe) == Stop.sink)
}

// A route through a dead end would have its gate both before and after it.
proof fn misses_dead_ends(
  links: [(Size, Size)],
  starts: [Size],
  ends: [Size],
  pipes: Set<Size>,
  gates: Gates,
  route: [Size],
) {
  require are_dead_ends(links, starts, ends, pipes, gates) and is_route(links, starts, ends, route)
  claim every pipe in route { pipes.has(pipe) }

  prove every i in 1..route.size {
    is_behind(pipes, gates, route[i], route[i - 1])
      and is_behind(pipes, gates, route[i - 1], route[i])
  }

  // Going forward, it came in by the gate.
  prove every i in 0..route.size {
    pipes.has(route[i])
      or gates.get(route[i]) == Stop.source
      or any earlier in 0..i { gates.get(route[i]) == Stop.pipe(route[earlier]) }
  }

  // Going backward, it has to leave by the gate.
  prove every back in 0..route.size {
    i = route.size - 1 - back
    pipes.has(route[i])
      or gates.get(route[i]) == Stop.sink
      or any later in i + 1..route.size { gates.get(route[i]) == Stop.pipe(route[later]) }
  }
}

// The stops that are on a route are kept in an order that every route follows. Detours leave from
// the earliest stop that still has one, so each rejoins at a later stop, and no route crosses
// itself.
fn explore(links: [(Size, Size)], starts: [Size], ends: [Size]) -> (List<List<Size>>, Gates) {
  neighbors = neighbors_of(links, starts, ends)
  var found = List<List<Size>>(), gates = Gates()
  var through = Map<Stop, List<Stop>>(), waiting: List<Stop> = [:sink, :source]
  for stop in waiting { through[stop] = [stop] }
  while waiting.pop() is some(from) {
    var seen = Set<Stop>()
    (detour, to) = detour_from(from, neighbors, through, edit seen) else {
      for pipe in pipes_among(seen.keys()) { gates[pipe] = from }
      continue
    }

    (before, after) = (through[from], through[to])
    route = before[..=position(before, from)] + detour + after[position(after, to)..]
    for stop in reverse detour {
      through[stop] = route
      waiting.push(stop)
    }

    waiting.push(from)
    found.push(pipes_among(route))
  }

  (found, gates)
}

fn pipes_among(stops: [Stop]) -> List<Size> {
  stops.filter_map(stop => if stop is :pipe(pipe) { pipe } else { none })
}

fn position(route: [Stop], stop: Stop) -> Int {
  route.find(stop) else panic("a stop is on its own route")
}

fn neighbors_of(links: [(Size, Size)], starts: [Size], ends: [Size]) -> Map<Stop, List<Stop>> {
  joins = links.map(((a, b)) => (Stop.pipe(a), Stop.pipe(b)))
    + starts.map(pipe => (Stop.source, Stop.pipe(pipe)))
    + ends.map(pipe => (Stop.pipe(pipe), Stop.sink))
  var neighbors = Map<Stop, List<Stop>>()
  for (a, b) in joins {
    neighbors.get_or_insert(a, []).push(b)
    neighbors.get_or_insert(b, []).push(a)
  }

  neighbors
}

// One or more stops that are on no route yet, and the other known stop that they lead to. If there
// are none, all that it has `seen` hangs from this stop alone.
fn detour_from(
  from: Stop,
  neighbors: Map<Stop, List<Stop>>,
  known: Map<Stop, List<Stop>>,
  edit seen: Set<Stop>,
) -> (List<Stop>, Stop)? {
  var ways: List<List<Stop>> = [[]]
  while ways.pop() is some(way) {
    for next in neighbors[way.last() else from] {
      if not known.has(next) {
        if seen.add(next) { ways.push(way + [next]) }
      } else if next != from and not way.is_empty() {
        return (way, next)
      }
    }
  }

  none
}

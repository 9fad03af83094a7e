// Finds the pipes that lie on some route from a start to an end that uses no pipe twice. A plant
// with loops has far too many routes to try, so each new one is a detour from those already found.

// A link goes both ways.
pub spec fn is_route(links: [(Size, Size)], starts: [Size], ends: [Size], route: [Size]) -> Bool {
  route.size > 0
    and starts.has(route[0])
    and ends.has(route[route.size - 1])
    and (every i in 1..route.size {
      links.has((route[i - 1], route[i])) or links.has((route[i], route[i - 1]))
    })
    and every later in 0..route.size {
      every earlier in 0..later { route[earlier] != route[later] }
    }
}

// Every pipe that's on a route is on one of these. Only that they're all real is proved.
pub fn covering(links: [(Size, Size)], starts: [Size], ends: [Size]) -> List<List<Size>> {
  claim every route in result { is_route(links, starts, ends, route) }

  candidates(links, starts, ends).filter(route => is_real(links, starts, ends, route))
}

fn is_real(links: [(Size, Size)], starts: [Size], ends: [Size], route: [Size]) -> Bool {
  claim result == is_route(links, starts, ends, route)

  if route.is_empty() or not starts.has(route[0]) or not ends.has(route[route.size - 1]) {
    return false
  }

  for i in 1..route.size {
    (from, to) = (route[i - 1], route[i])
    if route[..i].has(to) or not (links.has((from, to)) or links.has((to, from))) { return false }
  }

  true
}

// One stop comes before all the starts, and one after all the ends.
type Stop = source | pipe(Size) | sink

// The stops that are on a route are kept in an order that every route follows. Detours leave from
// the earliest stop that still has one, so each rejoins at a later stop, and no route crosses
// itself.
fn candidates(links: [(Size, Size)], starts: [Size], ends: [Size]) -> List<List<Size>> {
  var found = List<List<Size>>()
  if starts.is_empty() or ends.is_empty() { return found }

  neighbors = neighbors_of(links, starts, ends)
  var through = Map<Stop, List<Stop>>(), waiting: List<Stop> = [:source]
  through[:source] = [:source]
  through[:sink] = [:sink]
  while waiting.pop() is some(from) {
    (detour, to) = detour_from(from, neighbors, through) else continue
    (before, after) = (through[from], through[to])
    route = before[..=position(before, from)] + detour + after[position(after, to)..]
    for stop in reverse detour {
      through[stop] = route
      waiting.push(stop)
    }

    waiting.push(from)
    found.push(route.filter_map(stop => if stop is :pipe(pipe) { pipe } else { none }))
  }

  found
}

fn position(route: [Stop], stop: Stop) -> Int {
  route.find(stop) else panic("a stop is on its own route")
}

fn neighbors_of(links: [(Size, Size)], starts: [Size], ends: [Size]) -> Map<Stop, List<Stop>> {
  joins = links.map(((a, b)) => (Stop.pipe(a), Stop.pipe(b)))
    + starts.map(pipe => (Stop.source, Stop.pipe(pipe)))
    + ends.map(pipe => (Stop.pipe(pipe), Stop.sink))
  var neighbors = Map<Stop, List<Stop>>()
  for (a, b) in joins {
    neighbors.get_or_insert(a, []).push(b)
    neighbors.get_or_insert(b, []).push(a)
  }

  neighbors
}

// One or more stops that are on no route yet, and the other known stop that they lead to.
fn detour_from(
  from: Stop,
  neighbors: Map<Stop, List<Stop>>,
  known: Map<Stop, List<Stop>>,
) -> (List<Stop>, Stop)? {
  var seen = Set<Stop>(), ways: List<List<Stop>> = [[]]
  while ways.pop() is some(way) {
    for next in neighbors[way.last() else from] {
      if not known.has(next) {
        if seen.add(next) { ways.push(way + [next]) }
      } else if next != from and not way.is_empty() {
        return (way, next)
      }
    }
  }

  none
}

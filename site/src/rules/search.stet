// Finds everywhere that can be reached by a list of one-way moves, and a way to get to each place.

// Whether `path` goes from `start` to `end`, and makes only the given moves.
pub spec fn leads<T: Key + Copy>(moves: [(T, T)], path: [T], start: T, end: T) -> Bool {
  path.size > 0
    and path[0] == start
    and path[path.size - 1] == end
    and every i in 1..path.size { moves.has((path[i - 1], path[i])) }
}

// No move leaves these places.
pub spec fn is_closed<T: Key + Copy, V>(moves: [(T, T)], places: Map<T, V>) -> Bool {
  every move in moves {
    if places.has(move.0) { places.has(move.1) }
  }
}

// Maps each place that can be reached to a path with the fewest moves.
pub fn paths_from<T: Key + Copy + Owned>(start: T, moves: [(T, T)]) -> Map<T, List<T>> {
  // Each path that's given is a real one, and no place that a path leads to is missed.
  claim every end, path in result { leads(moves, path, start, end) }
  claim every path: List<T> {
    every end: T {
      if leads(moves, path, start, end) { result.has(end) }
    }
  }

  claim result.has(start) and is_closed(moves, result)

  var paths = Map<T, List<T>>()
  var queue: List<T> = [start]
  var done: Size = 0
  paths[start] = [start]
  while done < queue.size {
    invariant is_frontier(moves, paths, queue, done) and paths.has(start)

    here = queue[done]
    for at, (from, to) in moves {
      invariant is_frontier(moves, paths, queue, done) and paths.has(start)
      invariant done < queue.size and queue[done] == here
      invariant every move in moves[..at] {
        if move.0 == here { paths.has(move.1) }
      }

      if from == here and not paths.has(to) {
        paths[to] = paths[here] + [to]
        queue.push(to)
      }
    }

    done += 1
  }

  // No move leaves the places that were found, so no path does.
  prove every move in moves {
    if paths.has(move.0) { paths.has(move.1) }
  }

  prove every path: List<T> {
    every end: T {
      if leads(moves, path, start, end) {
        every i in 0..path.size { paths.has(path[i]) }
      }
    }
  }

  paths
}

// The queue lists the places that were found, and every move from its first `done` has been tried.
spec fn is_frontier<T: Key + Copy + Owned>(
  moves: [(T, T)],
  paths: Map<T, List<T>>,
  queue: [T],
  done: Int,
) -> Bool {
  done <= queue.size
    and (every place, _ in paths { queue.has(place) })
    and (every place in queue { paths.has(place) })
    and every i in 0..done {
      every move in moves {
        if move.0 == queue[i] { paths.has(move.1) }
      }
    }
}

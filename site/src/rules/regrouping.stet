// The engineer's changes to the pairs that the page has found: those that she keeps apart, and
// those that she makes by hand.
import ./pair { Pair }
import ./plant { Step }

// The rows of the pair's written and programmed steps. It's none unless each stands alone, with no
// pair between them, which would come first in one table and last in the other.
fn places(rows: [Pair], pair: Pair) -> (Int, Int)? {
  if not pair.has_both() { return none }
  w = try rows.find_where(row => row.written == pair.written)
  p = try rows.find_where(row => row.programmed == pair.programmed)
  if rows[min(w, p)..=max(w, p)].any(row => row.has_both()) { none } else { (w, p) }
}

pub fn can_join(rows: [Pair], pair: Pair) -> Bool { places(rows, pair) is not none }

// Makes two rows one, if it can. Each step between them goes to the side that its table has it on.
fn join(edit rows: List<Pair>, pair: Pair) {
  (w, p) = places(rows, pair) else return
  (first, last) = (min(w, p), max(w, p))
  written = rows[first + 1..last].filter(row => row.written is not none)
  programmed = rows[first + 1..last].filter(row => row.programmed is not none)
  joined = if w < p { programmed + [pair] + written } else { written + [pair] + programmed }
  rows.replace_range(first, last + 1, joined)
}

// Splits each pair in `kept_apart`, and then makes each one in `by_hand` that can be made.
pub fn regroup(found: [Pair], kept_apart: [Pair], by_hand: [Pair]) -> List<Pair> {
  // Every step of each table is still there just once, in its order.
  claim result.filter_map(pair => pair.written) == found.filter_map(pair => pair.written)
  claim result.filter_map(pair => pair.programmed) == found.filter_map(pair => pair.programmed)

  var rows = List<Pair>()
  for pair in found {
    rows.append(if kept_apart.has(pair) { pair.halves() } else { [pair] })
  }

  for pair in by_hand { join(edit rows, pair) }
  rows
}

// The pairs whose steps are both in these tables. Of two that would now cross, the first stays.
pub fn surviving(by_hand: [Pair], written: [Step], programmed: [Step]) -> List<Pair> {
  alone = written.map(step => Pair { written: step, programmed: none })
    + programmed.map(step => Pair { written: none, programmed: step })
  rows = regroup(alone, [], by_hand)
  by_hand.filter(pair => rows.has(pair))
}

// The pair that an unpaired step would make with each of the other table's.
pub fn offers(rows: [Pair], alone: Pair) -> List<Pair> {
  if alone.has_both() { return [] }
  rows.filter_map(row => match (alone.written, row.written, row.programmed) {
    (some(written), none, some(programmed)) => some(Pair { written, programmed })
    (none, some(written), none) => some(Pair { written, programmed: alone.programmed })
    else => none
  })
}

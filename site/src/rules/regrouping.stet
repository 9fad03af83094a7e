// The engineer's changes to the pairs that the page has found: those that she keeps apart, and
// those that she makes by hand.
import ./pair { Pair }
import ./plant { Step }

// The rows of the pair's written and programmed steps. It's none unless each stands alone, with no
// pair between them, which would come first in one table and last in the other.
fn places(rows: [Pair], pair: Pair) -> (Int, Int)? {
  claim if result is some((w, p)) {
    pair.has_both()
      and 0 <= w < rows.size
      and 0 <= p < rows.size
      and rows[w] == Pair { written: pair.written, programmed: none }
      and rows[p] == Pair { written: none, programmed: pair.programmed }
      and every row in rows[min(w, p) + 1..max(w, p)] { not row.has_both() }
  }

  if not pair.has_both() { return none }
  w = try rows.find_where(row => row.written == pair.written)
  p = try rows.find_where(row => row.programmed == pair.programmed)
  if rows[min(w, p)..=max(w, p)].any(row => row.has_both()) { none } else { (w, p) }
}

pub fn can_join(rows: [Pair], pair: Pair) -> Bool { places(rows, pair) is not none }

// Every step of each table is there as often, and in the same order.
spec fn has_same_tables(rows: [Pair], others: [Pair]) -> Bool {
  rows.filter_map(row => row.written) == others.filter_map(row => row.written)
    and rows.filter_map(row => row.programmed) == others.filter_map(row => row.programmed)
}

spec fn is_half(row: Pair, pair: Pair) -> Bool {
  (row.written == pair.written and row.programmed is none)
    or (row.written is none and row.programmed == pair.programmed)
}

// The pair has taken the place of its halves. No other row has come or gone, and both tables keep
// their order.
spec fn is_joined(rows: [Pair], before: [Pair], pair: Pair) -> Bool {
  has_same_tables(rows, before)
    and rows.has(pair)
    and (every row in rows { row == pair or before.has(row) })
    and every row in before { rows.has(row) or is_half(row, pair) }
}

// Makes two rows one, if it can. Each step between them goes to the side that its table has it on.
fn join(edit rows: List<Pair>, pair: Pair) {
  claim if can_join(old rows, pair) { is_joined(rows, old rows, pair) } else { rows == old rows }

  (w, p) = places(rows, pair) else return
  (first, last) = (min(w, p), max(w, p))
  between = rows[first + 1..last]
  written = between.filter(row => row.written is not none)
  programmed = between.filter(row => row.programmed is not none)
  joined = if w < p { programmed + [pair] + written } else { written + [pair] + programmed }
  spec (head, tail) = (rows[..first], rows[last + 1..])
  spec span = [rows[first]] + between + [rows[last]]
  proof joins_the_ends(rows[w], rows[p], between, pair)
  prove rows == head + span + tail
  prove is_joined(joined, span, pair)
  proof joins_in_place(head, joined, span, tail, pair)

  rows.replace_range(first, last + 1, joined)
}

// Splits each pair in `kept_apart`, and then makes each one in `by_hand` that can be made.
pub fn regroup(found: [Pair], kept_apart: [Pair], by_hand: [Pair]) -> List<Pair> {
  claim has_same_tables(result, found)

  // Pairing by hand breaks up none of the page's pairs, and makes none that wasn't asked for.
  claim every pair in found {
    if pair.has_both() and not kept_apart.has(pair) { result.has(pair) }
  }

  claim every pair in result {
    if pair.has_both() {
      by_hand.has(pair) or (found.has(pair) and not kept_apart.has(pair))
    }
  }

  var rows = List<Pair>()
  for pair in found {
    rows.append(if kept_apart.has(pair) { pair.halves() } else { [pair] })
  }

  for pair in by_hand { join(edit rows, pair) }
  rows
}

// A row for each step by itself.
pub fn all_alone(written: [Step], programmed: [Step]) -> List<Pair> {
  written.map(step => Pair { written: step, programmed: none })
    + programmed.map(step => Pair { written: none, programmed: step })
}

// The pairs whose steps are both in these tables. Of two that would now cross, the first stays.
pub fn surviving(by_hand: [Pair], written: [Step], programmed: [Step]) -> List<Pair> {
  rows = regroup(all_alone(written, programmed), [], by_hand)
  by_hand.filter(pair => rows.has(pair))
}

// The pair that an unpaired step would make with each of the other table's.
pub fn offers(rows: [Pair], alone: Pair) -> List<Pair> {
  claim every pair: Pair {
    result.has(pair)
      == (pair.has_both()
        and is_half(alone, pair)
        and any row in rows { is_half(row, pair) and row != alone })
  }

  if alone.has_both() { return [] }
  rows.filter_map(row => match (alone.written, row.written, row.programmed) {
    (some(written), none, some(programmed)) => some(Pair { written, programmed })
    (none, some(written), none) => some(Pair { written, programmed: alone.programmed })
    else => none
  })
}

// The rest of this file is the proof for `join`.

proof fn joins_the_ends(w: Pair, p: Pair, between: [Pair], pair: Pair) {
  require w.written == pair.written and w.programmed is none
  require p.programmed == pair.programmed and p.written is none
  require every row in between { not row.has_both() }

  spec written = between.filter(row => row.written is not none)
  spec programmed = between.filter(row => row.programmed is not none)
  claim has_same_tables(programmed + [pair] + written, [w] + between + [p])
  claim has_same_tables(written + [pair] + programmed, [p] + between + [w])

  parts_by_table(between)
  in_three_parts(programmed, [pair], written)
  in_three_parts([w], between, [p])
  in_three_parts(written, [pair], programmed)
  in_three_parts([p], between, [w])
}

proof fn in_three_parts(a: [Pair], b: [Pair], c: [Pair]) {
  claim (a + b + c).filter_map(row => row.written)
    == a.filter_map(row => row.written)
      + b.filter_map(row => row.written)
      + c.filter_map(row => row.written)
  claim (a + b + c).filter_map(row => row.programmed)
    == a.filter_map(row => row.programmed)
      + b.filter_map(row => row.programmed)
      + c.filter_map(row => row.programmed)
}

proof fn joins_in_place(head: [Pair], joined: [Pair], span: [Pair], tail: [Pair], pair: Pair) {
  require is_joined(joined, span, pair)
  claim is_joined(head + joined + tail, head + span + tail, pair)
}

// Among rows that each have one step, a table's steps are all in its own rows.
proof fn parts_by_table(rows: [Pair]) {
  require every row in rows { not row.has_both() }

  spec written = rows.filter(row => row.written is not none)
  spec programmed = rows.filter(row => row.programmed is not none)
  claim written.filter_map(row => row.written) == rows.filter_map(row => row.written)
  claim programmed.filter_map(row => row.programmed) == rows.filter_map(row => row.programmed)
  claim written.filter_map(row => row.programmed).is_empty()
  claim programmed.filter_map(row => row.written).is_empty()

  if rows.size > 0 { parts_by_table(rows[..rows.size - 1]) }
}

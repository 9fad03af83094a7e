import random { Rng }
import ./helpers { outline, step_opening }

// Reads rows such as "1/- -/a 2/b".
fn rows_of(text: Str) -> List<Pair> {
  text.words().list().map(word => {
    steps =
      word.split('/').list().map(it => if it == "-" { none } else { some(step_opening(it, [])) })
    Pair { written: steps[0], programmed: steps[1] }
  })
}

fn regrouped(found: Str, kept_apart: Str = "", by_hand: Str = "") -> Text {
  outline(regroup(rows_of(found), rows_of(kept_apart), rows_of(by_hand)))
}

test "a pair can be kept apart" {
  expect regrouped("1/a 2/b", kept_apart: "1/a") == "1/- -/a 2/b"
}

test "two steps that stand alone are made one row, whichever comes first" {
  expect regrouped("1/a 2/- -/b 3/c", by_hand: "2/b") == "1/a 2/b 3/c"
  expect regrouped("1/a -/b 2/- 3/c", by_hand: "2/b") == "1/a 2/b 3/c"
}

test "the steps between them keep the order of their own tables" {
  expect regrouped("1/- 2/- -/a -/b", by_hand: "1/b") == "-/a 1/b 2/-"
  expect regrouped("1/a 2/b 3/-", kept_apart: "1/a 2/b", by_hand: "3/a") == "1/- 2/- 3/a -/b"
}

test "a pair isn't made across another, of a step that's taken, or of one that isn't there" {
  expect regrouped("1/- 2/a -/b", by_hand: each("1/b", "1/a", "2/b", "2/a", "3/b", "1/-"))
    == "1/- 2/a -/b"
  expect regrouped("1/- 2/- -/a -/b", by_hand: "1/b 2/a") == "-/a 1/b 2/-"
}

test "an unpaired step is offered the other table's, and a paired one nothing" {
  rows = rows_of("1/- -/a 2/b 3/- -/c")
  expect rows.map(row => outline(offers(rows, row)))
    == ["1/a 1/c", "1/a 3/a", "", "3/a 3/c", "1/c 3/c"]
}

// Both tables number their steps from 0.
fn some_rows(edit rng: Rng) -> List<Pair> {
  var words = List<Text>(), w = 0, p = 0
  for _ in 0..rng.below(12) {
    kind = rng.below(5)
    words.push("{if kind < 3 { "{w}" } else { "-" }}/{if kind > 1 { "{p}" } else { "-" }}")
    if kind < 3 { w += 1 }
    if kind > 1 { p += 1 }
  }

  rows_of(words.join(" "))
}

fn numbers(pair: Pair) -> (Int, Int)? {
  (try (try pair.written).number.to_int(), try (try pair.programmed).number.to_int())
}

test "an offer can be taken just when both tables put each other pair on the same side of it" (
  seed: u32,
) {
  var rng = random.new(seed)
  found = some_rows(edit rng)
  var by_hand = List<Pair>()
  for _ in 0..found.size {
    rows = regroup(found, [], by_hand)
    for pair in offers(rows, rows[rng.below(rows.size)]) {
      (w, p) = numbers(pair) else panic("an offer has two steps")
      is_in_order = rows.filter_map(numbers).all(other => (other.0 < w) == (other.1 < p))
      expect can_join(rows, pair) == is_in_order
      if not is_in_order or rng.chance(0.5) { continue }

      by_hand.push(pair)
      after = regroup(found, [], by_hand)
      expect after.filter(row => not rows.has(row)) == [pair]
      expect rows.filter(row => not after.has(row)).all(row => pair.halves().has(row))
      expect after.filter_map(row => row.written) == found.filter_map(row => row.written)
      expect after.filter_map(row => row.programmed) == found.filter_map(row => row.programmed)
      break
    }
  }
}

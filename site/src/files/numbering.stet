// The order of a table's step numbers.

spec fn are_whole(numbers: [Text]) -> Bool {
  every number in numbers {
    number.size > 0 and every byte in number.bytes { '0' <= byte <= '9' }
  }
}

spec fn value(digits: [u8]) -> Int { value_of_digits(digits, 10) }

// Whole numbers rise by their values. If any number is of another kind, any order will do.
pub spec fn are_in_order(numbers: [Text]) -> Bool {
  not are_whole(numbers) or every i in 1..numbers.size { value(numbers[i - 1]) < value(numbers[i]) }
}

fn is_whole(number: Str) -> Bool {
  not number.is_empty() and number.bytes.all(byte => byte.is_digit())
}

// The digit that's `place` from the right, where the units are at 1.
fn digit_at(digits: [u8], place: Int) -> u8 {
  if place <= digits.size { digits[digits.size - place] } else { '0' }
}

// This goes digit by digit, since a number may be too long for an Int.
fn is_less(first: Str, second: Str) -> Bool {
  require is_whole(first) and is_whole(second)
  claim result == (value(first) < value(second))

  var order = 0
  for place in reverse 1..=max(first.size, second.size) {
    spec ours = value(first.bytes[..max(first.size - place, 0)])
    spec theirs = value(second.bytes[..max(second.size - place, 0)])

    invariant (order < 0) == (ours < theirs) and (order > 0) == (ours > theirs)

    if order == 0 {
      order = Int(digit_at(first, place)) - digit_at(second, place)
    }
  }

  order < 0
}

// The position of the first number that should be greater than the one before it, and isn't.
pub fn first_out_of_order(numbers: [Text]) -> Size? {
  claim (result is none) == are_in_order(numbers)
  claim if result is some(at) {
    1 <= at < numbers.size
      and value(numbers[at - 1]) >= value(numbers[at])
      and are_in_order(numbers[..at])
  }

  if not numbers.all(number => is_whole(number)) { return none }
  for at in 1..numbers.size {
    if not is_less(numbers[at - 1], numbers[at]) { return Size(at) }
  }

  none
}

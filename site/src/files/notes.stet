// Finds the valves that a cell of free text names.
import unicode
import ../rules/plant { Plant, positions }

fn starts_with_word(text: Str, word: Str) -> Bool {
  var rest = text.strip_prefix(word) else return false
  not (rest.next_char() is some(next) and unicode.is_word_char(next))
}

// The valves whose tags are in the cell as whole words, in either case. Anything but a letter or a
// digit ends a word, so V6-V7 names two. But if V1.2 is a tag, it doesn't name V1 as well.
pub fn valves_named(plant: Plant, cell: Str) -> List<Size> {
  claim every valve in result { valve < plant.valves.size }

  text = cell.lower_ascii()
  tags = plant.valves.map(valve => valve.tag.lower_ascii())
  candidates = positions(tags.size).filter(valve => text.contains(tags[valve]))
  var named = Set<Size>(), read_to = 0, is_in_word = false
  for (at, char) in unicode.char_indices(text) {
    if at >= read_to and not is_in_word {
      here = candidates.filter(valve => starts_with_word(text[at..], tags[valve]))
      if here.max_by(valve => tags[valve].size) is some(longest) {
        named.add(longest)
        read_to = at + tags[longest].size
      }
    }

    is_in_word = unicode.is_word_char(char)
  }

  candidates.filter(valve => named.has(valve))
}

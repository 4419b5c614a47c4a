// The search for names, against a plain one that tries every name at every word.

import headline { Conflict, Names, Style }
import ./generated { Writing, pick, write }

// With so few words, names often overlap, tie and start with each other.
const words: List<Text> = ["ab", "cd", "abc", "ef"]

data Word { choice: u8, writing: Writing }
type Name = List<Word> where it.size <= 3
type Heading = List<Word> where it.size <= 10

fn spell(name: [Word]) -> List<Text> {
  name.map(word => write(pick(words, word.choice), word.writing))
}

fn is_same_name(a: Str, b: Str) -> Bool { a.lower_ascii() == b.lower_ascii() }

// Returns how the longest name that covers the word at `at` spells it, or of those the earliest.
fn plain_search(list: [List<Text>], heading: [Text], at: Size) -> Text {
  var best = heading[at], best_size = 0
  for first in 0..=at {
    for name in list {
      covers = at < first + name.size <= heading.size
        and is_same_name(name.join(" "), heading[first..first + name.size].join(" "))
      if covers and name.join(" ").size > best_size {
        best = name[at - first]
        best_size = name.join(" ").size
      }
    }
  }

  best
}

test "names are found as a plain search finds them" (names: List<Name>, heading: Heading) {
  var list = List<List<Text>>()
  for name in names.map(name => spell(name)) {
    if not list.any(known => is_same_name(known.join(" "), name.join(" "))) { list.push(name) }
  }

  written = heading.map(word => pick(words, word.choice))
  wanted = List.filled_by(written.size, at => plain_search(list, written, at))
  entries = list.map(name => name.join(" "))
  listed = Names.of(entries)
  space = each(" ", " \u{a0}\n")
  recased = headline.recase("see {written.join(space)}", Style { case: :sentence }, listed)
  expect recased.text == "See {wanted.join(space)}"
}

test "a list of names is refused just if two entries differ only in case" (names: List<Name>) {
  list = names.map(name => spell(name).join(" "))
  if list.any(a => list.any(b => a != b and is_same_name(a, b))) {
    expect Names.of(list) fails Conflict { .. }
  } else {
    expect Names.of(list) succeeds
  }
}

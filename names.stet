// Names with fixed spellings, and where they appear in a heading.

import unicode
import ./letters
import ./tokens { Token }

// A trie of plain characters, so that the time to search a heading doesn't depend on how many names
// there are. Nodes are numbered, and the root is 0.
pub type Names { children: Map<(Size, Char), Size>, spellings: Map<Size, Spelling> }

// `chars` has one space between its words.
type Spelling { listed: Text, chars: List<Char> }

// Two entries are the same name with different capitals, so they can't both be honored.
pub data Conflict { first: Text, second: Text }

Conflict is Shown {
  fn text(self) -> Text { "the names {@first} and {@second} differ only in case" }
}

pub fn Names.empty() -> Names { Names { children: Map(), spellings: Map() } }

// Blank entries, repeats and the space around a name are ignored.
pub fn Names.of(list: [Str]) -> Names fails Conflict {
  var names = Names.empty()
  for listed in list {
    // An accent can be part of its letter or follow it, and a heading may have either.
    for form in [copy listed, unicode.nfc(listed), unicode.nfd(listed)] { names.add(listed, form) }
  }

  names
}

fn Names.add(edit self, listed: Str, form: Str) {
  chars = unicode.words(form).list().join(" ").char_list().map(c => tokens.standard(c))
  if chars.is_empty() { return }

  var node = 0
  for c in chars {
    unused = @children.size + 1
    node = @children.get_or_insert((node, letters.plain(c)), unused)
  }

  known = @spellings.get_or_insert(node, Spelling { listed, chars })
  if known.chars != chars { fail Conflict { first: known.listed, second: listed } }
}

// Returns, for each token that's part of a name, how the name spells it. A name has to cover whole
// tokens. Where names overlap, the longest decides, and then the earliest.
pub fn spellings(names: Names, all: [Token]) -> List<List<Char>?> {
  var found: List<List<Char>?> = List.filled(all.size, none)
  var name_sizes = List.filled(all.size, 0)
  for first in 0..all.size {
    (count, name) = longest_name(names, all[first..]) else continue
    var offset = 0
    for at in first..first + count {
      size = if all[at].kind is :space { 1 } else { all[at].end - all[at].start }
      if name.size > name_sizes[at] {
        found[at] = copy name[offset..offset + size]
        name_sizes[at] = name.size
      }

      offset += size
    }
  }

  found
}

// Returns the longest name that `ahead` starts with, and how many tokens it covers.
fn longest_name(names: Names, ahead: [Token]) -> (Size, List<Char>)? {
  var node = 0, longest: (Size, List<Char>)? = none
  for at, token in ahead {
    text: Str = if token.kind is :space { " " } else { token.text }
    for c in text.chars { node = names.children.get((node, c)) else return longest }
    if names.spellings.get(node) is some(spelling) { longest = (at + 1, spelling.chars) }
  }

  longest
}

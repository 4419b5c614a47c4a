// Names with fixed spellings, and where they appear in a heading.

part proofs/trie

import unicode
import ./letters
import ./tokens { Token }

// A trie of keys (see key_of), so that the time to search a heading doesn't depend on how many
// names there are. Nodes are numbered, and the root is 0.
pub type Names { children: Edges, spellings: Map<Size, Spelling> }
  claim is_tree(@children)
  claim every node, spelling in @spellings { walk(@children, folded(spelling.chars)) == node }

type Edges = Map<(Size, Char), Size>

// `chars` is `listed` in its standard form.
type Spelling { listed: Text, chars: List<Char> }

// Two entries are the same name with different capitals, so they can't both be honored.
pub data Conflict { first: Text, second: Text }

Conflict is Shown {
  fn text(self) -> Text { "the names {@first} and {@second} differ only in case" }
}

// `name` is one of these names, in its standard form.
pub spec fn Names.has(self, name: [Char]) -> Bool {
  any _, spelling in @spellings { spelling.chars == name }
}

pub spec fn folded(name: [Char]) -> [Char] { name.map(c => letters.plain(c)) }

pub fn Names.empty() -> Names { Names { children: Map(), spellings: Map() } }

// Blank entries, repeats and the space around a name are ignored.
pub fn Names.of(list: [Str]) -> Names fails Conflict {
  // No entry is lost, and no name is made up.
  claim if succeeds {
    every listed in list {
      standard_form(listed).is_empty() or result.has(standard_form(listed))
    }
  }

  claim if succeeds {
    every name: List<Char> {
      if result.has(name) {
        any listed in list { standard_form(listed) == name }
      }
    }
  }

  // A list is only refused for two entries that differ in nothing but case.
  claim if fails {
    any a in list {
      any b in list { clash(standard_form(a), standard_form(b)) }
    }
  }

  var names = Names.empty()
  for at, listed in list {
    invariant every done in list[..at] {
      standard_form(done).is_empty() or names.has(standard_form(done))
    }

    invariant every name: List<Char> {
      if names.has(name) {
        any done in list[..at] { standard_form(done) == name }
      }
    }

    chars = standard_form(listed)
    if not chars.is_empty() { names.add(listed, chars) }
  }

  names
}

// Returns a name with one space between its words, and each accent after its letter.
pub fn standard_form(listed: Str) -> List<Char> {
  unicode.words(unicode.nfd(listed)).join(" ").char_list().map(c => tokens.standard(c))
}

// Returns what a name has to have in a token's place, apart from case. An accent can be part of its
// letter or follow it, and one heading may have both kinds.
pub fn key_of(token: Token) -> List<Char> {
  if token.kind is :space { return [' '] }
  if token.text.is_ascii() {
    token.text.char_list()
  } else {
    letters.plain_chars(unicode.nfd(token.text))
  }
}

spec fn clash(a: [Char], b: [Char]) -> Bool { a != b and folded(a) == folded(b) }

fn Names.add(edit self, listed: Str, chars: [Char]) {
  claim if succeeds { @has(chars) }
  claim if succeeds {
    every name: List<Char> { @has(name) == (name == chars or (old self).has(name)) }
  }

  claim if fails {
    any _, known in (old self).spellings { clash(known.chars, chars) }
  }

  spec before = @children
  node = add_path(edit @children, chars)
  prove every at, spelling in @spellings { walk(@children, folded(spelling.chars)) == at } by {
    paths_stay(before, @children, folded(spelling.chars))
  }

  known = @spellings.get_or_insert(node, Spelling { listed, chars })
  proof one_path_to_a_node(@children, folded(known.chars), folded(chars))
  if known.chars != chars { fail Conflict { first: known.listed, second: listed } }
}

// Returns the node for a name, and adds any that are missing on the way to it.
fn add_path(edit children: Edges, name: [Char]) -> Size {
  proved require is_tree(children)
  claim is_tree(children) and grew(old children, children)
  claim walk(children, folded(name)) == result

  var node = 0
  for at, c in name {
    invariant is_tree(children) and grew(old children, children)
    invariant walk(children, folded(name[..at])) == node

    spec before = children
    unused = children.size + 1
    node = children.get_or_insert((node, letters.plain(c)), unused)
    proof paths_stay(before, children, folded(name[..at]))
    prove folded(name[..at + 1]) == folded(name[..at]) + [letters.plain(c)]
  }

  node
}

// Returns, for each token that's part of a name, how the name spells it. A name has to cover whole
// tokens. Where names overlap, the longest decides, and then the earliest.
pub fn spellings(names: Names, all: [Token]) -> List<List<Char>?> {
  keys = all.map(token => key_of(token))
  var found: List<List<Char>?> = List.filled(all.size, none)
  var name_sizes = List.filled(all.size, 0)
  for first in 0..all.size {
    (count, name) = longest_name(names, keys[first..]) else continue
    var offset = 0
    for at in first..first + count {
      size = keys[at].size
      if name.size > name_sizes[at] {
        found[at] = fit(name[offset..offset + size], all[at])
        name_sizes[at] = name.size
      }

      offset += size
    }
  }

  found
}

// Returns the longest name that `ahead` starts with, and how many tokens it covers.
fn longest_name(names: Names, ahead: [List<Char>]) -> (Size, List<Char>)? {
  var node = 0, longest: (Size, List<Char>)? = none
  for at, key in ahead {
    for c in key { node = names.children.get((node, c)) else return longest }
    if names.spellings.get(node) is some(spelling) { longest = (at + 1, spelling.chars) }
  }

  longest
}

// Returns a token's part of a name, with its accents encoded as the token's are.
fn fit(part: [Char], token: Token) -> List<Char> {
  if token.kind is :space or part.size == token.end - token.start { return copy part }

  var fitted = List<Char>(), offset = 0
  for c in token.text.chars {
    size = unicode.nfd("{c}").char_count()
    listed = part[offset]
    fitted.push(
      if size == 1 { listed } else if letters.is_capital(listed) { letters.capital(c) } else { c }
    )
    offset += size
  }

  fitted
}

// The list of names with fixed spellings, and the two ways to look one up in it.

part proofs/trie

import unicode
import ./letters
import ./tokens { Token, visible_chars }

// A trie of keys (see key_of), so that the time to search a heading doesn't depend on how many
// names there are. Nodes are numbered, and the root is 0.
pub type Names { children: Edges, spellings: Map<Size, Spelling> }
  claim is_tree(@children)
  claim every node, spelling in @spellings {
    spelling.chars.size > 0 and walk(@children, folded(spelling.chars)) == node
  }

type Edges = Map<(Size, Char), Size>

// `chars` is `listed` in its standard form.
type Spelling { listed: Text, chars: List<Char> }

// Two entries are the same name with different capitals, so they can't both be honored.
pub data Conflict { first: Text, second: Text }

Conflict is Shown {
  fn text(self) -> Text { "the names {@first} and {@second} differ only in case" }
}

// `name` is one of these names, in its standard form.
pub spec fn Names.has(self, name: [Char]) -> Bool {
  any _, spelling in @spellings { spelling.chars == name }
}

pub spec fn folded(name: [Char]) -> [Char] { name.map(c => letters.plain(c)) }

pub fn Names.empty() -> Names { Names { children: Map(), spellings: Map() } }

// Blank entries, repeats and the space around a name are ignored.
pub fn Names.of(list: [Str]) -> Names fails Conflict {
  // No entry is lost, and no name is made up.
  claim if succeeds {
    every listed in list {
      standard_form(listed).is_empty() or result.has(standard_form(listed))
    }
  }

  claim if succeeds {
    every name: List<Char> {
      if result.has(name) {
        any listed in list { standard_form(listed) == name }
      }
    }
  }

  // A list is only refused for two entries that differ in nothing but case.
  claim if fails {
    any a in list {
      any b in list { clash(standard_form(a), standard_form(b)) }
    }
  }

  var names = Names.empty()
  for at, listed in list {
    invariant every name: List<Char> {
      if names.has(name) {
        any done in list[..at] { standard_form(done) == name }
      }
    }

    chars = standard_form(listed)
    if not chars.is_empty() { names.add(listed, chars) }
  }

  names
}

// Returns a name with one space between its words, and each accent after its letter.
pub fn standard_form(listed: Str) -> List<Char> {
  unicode.words(unicode.nfd(tokens.visible(listed)))
    .join(" ")
    .char_list()
    .map(c => tokens.standard(c))
}

spec fn clash(a: [Char], b: [Char]) -> Bool { a != b and folded(a) == folded(b) }

fn Names.add(edit self, listed: Str, chars: [Char]) {
  proved require chars.size > 0
  claim if succeeds { @has(chars) }
  claim if succeeds {
    every name: List<Char> { @has(name) == (name == chars or (old self).has(name)) }
  }

  claim if fails {
    any _, known in (old self).spellings { clash(known.chars, chars) }
  }

  spec before = @children
  node = add_path(edit @children, chars)
  prove every at, spelling in @spellings { walk(@children, folded(spelling.chars)) == at } by {
    paths_stay(before, @children, folded(spelling.chars))
  }

  known = @spellings.get_or_insert(node, Spelling { listed, chars })
  proof one_path_to_a_node(@children, folded(known.chars), folded(chars))
  if known.chars != chars { fail Conflict { first: known.listed, second: listed } }
}

// Returns the node for a name, and adds any that are missing on the way to it.
fn add_path(edit children: Edges, name: [Char]) -> Size {
  proved require is_tree(children)
  claim is_tree(children) and grew(old children, children)
  claim walk(children, folded(name)) == result

  var node = 0
  for at, c in name {
    invariant walk(children, folded(name[..at])) == node

    spec before = children
    unused = children.size + 1
    node = children.get_or_insert((node, letters.plain(c)), unused)
    proof paths_stay(before, children, folded(name[..at]))
    prove folded(name[..at + 1]) == folded(name[..at]) + [letters.plain(c)]
  }

  node
}

// Returns what a name has to have in a token's place, apart from case. An accent can be part of its
// letter or follow it, and one heading may have both kinds.
pub fn key_of(token: Token) -> List<Char> {
  claim if token.kind is :space {
    result == [' ']
  } else if tokens.visible(token.text).is_ascii() {
    result == visible_chars(token.text.char_list())
  }

  if token.kind is :space { return [' '] }
  text = tokens.visible(token.text)
  if text.is_ascii() { return text.char_list() }

  // A stand-in has to stay a capital, so that it matches no name.
  if text.chars.has(letters.stand_in) { return text.char_list() }
  letters.plain_chars(unicode.nfd(text))
}

// Returns the name that `key` spells, apart from case.
pub fn look_up(names: Names, key: [Char]) -> [Char]? {
  from names
  claim if result is some(name) { names.has(name) and folded(name) == key }
  claim every name: List<Char> {
    if names.has(name) and folded(name) == key { result is some(found) and found == name }
  }

  node = try follow(names.children, 0, key)
  spelling = try names.spellings.get(node)
  proof one_path_to_a_node(names.children, folded(spelling.chars), key)
  spelling.chars[..]
}

// The keys from `first` to just before `end`, as one list.
pub spec fn joined(keys: [List<Char>], first: Int, end: Int) -> [Char] {
  if first < end and 0 < end <= keys.size {
    joined(keys, first, end - 1) + keys[end - 1]
  } else {
    []
  }
}

// Apart from case, the tokens from `first` to just before `end` spell `name`.
pub spec fn appears(name: [Char], keys: [List<Char>], first: Int, end: Int) -> Bool {
  0 <= first < end <= keys.size and folded(name) == joined(keys, first, end)
}

// Returns the end of the longest name that starts at the token `first`, and that name.
pub fn longest_name(names: Names, keys: [List<Char>], first: Size) -> (Size, [Char])? {
  from names
  claim if result is some((end, name)) {
    names.has(name) and appears(name, keys, first, end) and name.size > 0
  }

  claim every name: List<Char> {
    every end in 0..=keys.size {
      if names.has(name) and appears(name, keys, first, end) {
        result is some((last, longest)) and end <= last and name.size <= longest.size
      }
    }
  }

  var node = 0, longest: (Size, [Char])? = none
  for at in first..keys.size {
    invariant walk(names.children, joined(keys, first, at)) == node
    invariant if longest is some((end, name)) {
      names.has(name)
        and appears(name, keys, first, end)
        and end <= at
        and name.size <= joined(keys, first, at).size
    }

    invariant every name: List<Char> {
      every end in 0..=at {
        if names.has(name) and appears(name, keys, first, end) {
          longest is some((last, best)) and end <= last and name.size <= best.size
        }
      }
    }

    next = follow(names.children, node, keys[at])
    proof walks_on(names.children, joined(keys, first, at), keys[at])
    prove if next is none {
      every end in at + 1..=keys.size { walk(names.children, joined(keys, first, end)) is none }
    } by {
      dead_end(names.children, keys, first, at + 1)
    }

    node = next else break
    if names.spellings.get(node) is some(spelling) {
      proof one_path_to_a_node(names.children, folded(spelling.chars), joined(keys, first, at + 1))
      longest = (at + 1, spelling.chars[..])
    }
  }

  longest
}

fn follow(children: Edges, start: Size, key: [Char]) -> Size? {
  claim result == walk_from(children, start, key)

  var node = start
  for at, c in key {
    invariant walk_from(children, start, key[..at]) == node

    node = try children.get((node, c))
  }

  node
}

// Finds the listed names in a heading.

import ./fitting
import ./names { Names, appears, joined, key_of, longest_name, part_of_joined }
import ./tokens { Token, visible_chars }

// A name that's on the tokens from `first` to just before `end`. One of those tokens has the part
// of it that starts at `offset`.
pub data Match { name: [Char], first: Size, end: Size, offset: Size }

// `found` is a listed name that really appears in a run of tokens with the one at `at`.
pub spec fn is_real(found: Match, names: Names, keys: [List<Char>], at: Int) -> Bool {
  names.has(found.name)
    and appears(found.name, keys, found.first, found.end)
    and found.first <= at < found.end
    and found.offset == joined(keys, found.first, at).size
}

// `found` is longer than a name of this size that starts at `first`, or as long and no later.
pub spec fn beats(found: Match?, size: Int, first: Int) -> Bool {
  found is some(best)
    and (best.name.size > size or (best.name.size == size and best.first <= first))
}

// Returns, for each token that's part of a name, how the name spells it.
pub fn spellings(names: Names, all: [Token]) -> List<List<Char>?> {
  spec winners = matches(names, all.map(token => key_of(token)))

  claim never panics except [fitting.fit_accents]
  claim result.size == all.size
  claim every at, spelling in result { (spelling is none) == (winners[at] is none) }
  claim every at, token in all {
    if winners[at] is some(best)
        and key_of(token).size == visible_chars(token.text.char_list()).size {
      result[at] is some(spelling)
        and fitting.is_spelled(spelling, token.text.char_list(), best.name, best.offset)
    }
  }

  keys = all.map(token => key_of(token))
  found = matches(names, keys)
  List.filled_by(all.size, at => {
    best = try found[at]
    proof part_of_joined(keys, best.first, at, best.end)
    fitting.fit(best.name[best.offset..best.offset + keys[at].size], all[at])
  })
}

// Returns the name that each token is part of. A name has to cover whole tokens. Where names
// overlap, the longest decides, and then the earliest.
pub fn matches(names: Names, keys: [List<Char>]) -> List<Match?> {
  claim never panics
  claim result.size == keys.size
  claim every at, found in result {
    if found is some(best) { is_real(best, names, keys, at) }
  }

  // No name is missed.
  claim every name: List<Char> {
    every first in 0..keys.size {
      every end in 0..=keys.size {
        if names.has(name) and appears(name, keys, first, end) {
          every at in first..end { beats(result[at], name.size, first) }
        }
      }
    }
  }

  var found: List<Match?> = List.filled(keys.size, none)
  for first in 0..keys.size {
    invariant every at, known in found {
      if known is some(best) { is_real(best, names, keys, at) and best.first < first }
    }

    (end, name) = longest_name(names, keys, first) else continue
    spec before = found
    var offset = 0
    for at in first..end {
      invariant found.size == keys.size and offset == joined(keys, first, at).size
      invariant every i in 0..keys.size {
        if first <= i < at and name.size > (before[i]?.name.size else 0) {
          found[i] is some(best)
            and best.name == name
            and best.first == first
            and best.end == end
            and best.offset == joined(keys, first, i).size
        } else {
          found[i] == before[i]
        }
      }

      if name.size > (found[at]?.name.size else 0) {
        found[at] = Match { name, first, end, offset }
      }

      proof part_of_joined(keys, first, at, end)
      offset += keys[at].size
    }
  }

  found
}

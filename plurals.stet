// The plurals of listed names.
//
// This asks Unicode what a letter is, so that the claims don't lean on letters.is_letter. The two
// only differ on ℹ, which is never in a word.

import unicode
import ./fitting
import ./letters
import ./names { Names, folded, key_of, look_up }
import ./tokens { Token, visible_chars }

// What comes before the s of a plural, as the name spells it.
pub type Stem = List<Char> where it.size > 0

// Apart from case, `key` is `name` and then an s, and that name is one that has a plural.
pub spec fn is_plural_of(key: [Char], name: [Char]) -> Bool {
  key == folded(name) + ['s']
    and (every c in folded(name) { unicode.is_letter(c) or letters.is_accent(c) })
    and folded(name).count(c => unicode.is_letter(c)) >= 2
    and folded(name).last() != 's'
}

// `stem` is how `name` spells what's before the s that is the last visible one of `chars`.
pub spec fn is_stem(stem: [Char], chars: [Char], name: [Char]) -> Bool {
  chars.get(stem.size) == 's'
    and (every at in stem.size + 1..chars.size { letters.is_invisible(chars[at]) })
    and every at in 0..stem.size {
      letters.is_invisible(chars[at]) or name.get(visible_chars(chars[..at]).size) == stem[at]
    }
}

// Returns the stem of a word that's a listed name and then an s, if that name has a plural.
pub fn stem_of(names: Names, word: Token) -> Stem? {
  claim never panics except [fitting.fit_accents]
  claim if result is not none {
    any name: List<Char> { names.has(name) and is_plural_of(key_of(word), name) }
  }

  claim every name: List<Char> {
    if names.has(name)
        and is_plural_of(key_of(word), name)
        and key_of(word) == visible_chars(word.text.char_list()) {
      result is some(stem) and is_stem(stem, word.text.char_list(), name)
    }
  }

  key = key_of(word)
  if key.last() != 's' { return none }
  singular = key[..key.size - 1]
  name = try look_up(names, singular)
  if not has_plural(singular) { return none }

  spelling = fitting.fit(name + ['s'], word)
  chars = word.text.char_list()
  ending = try chars.find_last_where(c => not letters.is_invisible(c))
  proof last_visible(chars, ending)
  Stem.of(copy spelling[..ending])
}

fn has_plural(key: [Char]) -> Bool {
  key.all(c => unicode.is_letter(c) or letters.is_accent(c))
    and key.count(c => unicode.is_letter(c)) >= 2
    and key.last() != 's'
}

proof fn last_visible(chars: [Char], at: Int) {
  require 0 <= at < chars.size, not letters.is_invisible(chars[at])
  require every after in at + 1..chars.size { letters.is_invisible(chars[after]) }
  claim visible_chars(chars) == visible_chars(chars[..at]) + [chars[at]]
  claim every before in 0..at {
    letters.is_invisible(chars[before])
      or visible_chars(chars[..before]).size < visible_chars(chars[..at]).size
  }

  if at + 1 < chars.size { last_visible(chars[..chars.size - 1], at) }
}

// Fits a name's spelling to a token, which keeps its own accents and invisible characters.

import unicode
import ./letters
import ./tokens { Token, visible_chars }

// `spelling` has a character for each of `chars`. For the visible ones, it has the characters of
// `name` from `offset` on, in order.
pub spec fn is_spelled(spelling: [Char], chars: [Char], name: [Char], offset: Int) -> Bool {
  spelling.size == chars.size and every at, c in chars {
    letters.is_invisible(c) or name.get(offset + visible_chars(chars[..at]).size) == spelling[at]
  }
}

// Returns a token's part of a name, with its accents and invisible characters as the token has
// them.
pub fn fit(part: [Char], token: Token) -> List<Char> {
  claim if part.size == visible_chars(token.text.char_list()).size {
    is_spelled(result, token.text.char_list(), part, 0)
  }

  chars = token.text.char_list()
  visible = chars.filter(c => not letters.is_invisible(c))
  if part.size == visible.size { return with_invisible(part, chars) }
  if token.kind is :space { copy part } else { with_invisible(fit_accents(part, visible), chars) }
}

// Returns `chars` with each visible one replaced by the next of `part`.
fn with_invisible(part: [Char], chars: [Char]) -> List<Char> {
  proved require part.size == visible_chars(chars).size
  claim never panics
  claim is_spelled(result, chars, part, 0)

  var spelling = List<Char>(), offset = 0
  for at, c in chars {
    invariant spelling.size == at and offset == visible_chars(chars[..at]).size

    if letters.is_invisible(c) {
      spelling.push(c)
    } else {
      spelling.push(part[offset])
      offset += 1
    }
  }

  spelling
}

// Returns `part` with its accents encoded as those of `chars` are.
fn fit_accents(part: [Char], chars: [Char]) -> List<Char> {
  claim result.size == chars.size

  var fitted = List<Char>(), offset = 0
  for c in chars {
    size = unicode.nfd("{c}").char_count()
    listed = part[offset]
    fitted.push(
      if size == 1 { listed } else if letters.is_capital(listed) { letters.capital(c) } else { c }
    )
    offset += size
  }

  fitted
}

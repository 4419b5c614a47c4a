// Carries out a plan. This is the only module that changes a heading's letters.

import ./letters

pub type LetterCase = capital | small | as_written

// `fixed` gives the case of the first character, and that of the rest. `listed` gives a name's
// own spelling of the piece.
pub type Rule = fixed(LetterCase, LetterCase) | listed(List<Char>)

// A stretch of a heading, counted in characters.
pub data Piece { start: Size, end: Size, rule: Rule }

pub fn apply(pieces: [Piece], chars: [Char]) -> List<Char> {
  var recased = List<Char>()
  for piece in pieces {
    recased.append(recase_piece(piece.rule, chars[piece.start..piece.end]))
  }

  recased
}

fn recase_piece(rule: Rule, chars: [Char]) -> List<Char> {
  List.filled_by(chars.size, at => recase_char(rule, chars[at], at, chars.size))
}

// `c` is at position `at` in a piece of `size` characters.
fn recase_char(rule: Rule, c: Char, at: Int, size: Int) -> Char {
  match rule {
    :fixed(first, rest) => in_case(if at == 0 { first } else { rest }, c, at > 0 and at == size - 1)
    :listed(spelling) => {
      // The heading keeps its own kind of apostrophe, hyphen or space.
      if spelling.get(at) is some(listed) and letters.plain(listed) == letters.plain(c) {
        listed
      } else {
        c
      }
    }
  }
}

fn in_case(case: LetterCase, c: Char, ends_word: Bool) -> Char {
  match case {
    :capital => letters.capital(c)
    :small => letters.small(c, ends_word)
    :as_written => c
  }
}

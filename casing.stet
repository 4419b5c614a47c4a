// Carries out a plan. This is the only module that changes a heading's letters.

import ./letters
import ./plan { LetterCase, Piece, Rule, Word, covers }
import ./shouting { Verdict }

pub fn apply(pieces: [Piece], verdicts: [Verdict], chars: [Char]) -> List<Char> {
  proved require covers(pieces, chars.size), verdicts.size == pieces.size
  claim never panics
  claim letters.same_letters(result, chars)
  claim every at, piece in pieces { follows_rule(piece, verdicts[at], chars, result) }

  var recased = List<Char>()
  for at, piece in pieces {
    invariant recased.size == (if at == 0 { 0 } else { pieces[at - 1].end })

    written = chars[piece.start..piece.end]
    recased.append(recase_piece(piece.rule, verdicts[at], written))
  }

  recased
}

// Within `piece`, `after` is what its rule makes of `before`.
pub spec fn follows_rule(piece: Piece, verdict: Verdict, before: [Char], after: [Char]) -> Bool {
  piece.end <= before.size and piece.end <= after.size and every at in piece.start..piece.end {
    after[at]
      == recase_char(piece.rule, verdict, before[at], at - piece.start, piece.end - piece.start)
  }
}

fn recase_piece(rule: Rule, verdict: Verdict, chars: [Char]) -> List<Char> {
  claim letters.same_letters(result, chars)

  List.filled_by(chars.size, at => recase_char(rule, verdict, chars[at], at, chars.size))
}

// `c` is at position `at` in a piece of `size` characters.
pub fn recase_char(rule: Rule, verdict: Verdict, c: Char, at: Int, size: Int) -> Char {
  claim letters.plain(result) == letters.plain(c)

  case = match rule {
    :listed(spelling) => return as_listed(spelling.get(at), c)
    :fixed(first, rest) => if at == 0 { first } else { rest }
    :word(word) if verdict.is_plural and word.stem is some(stem) => {
      if at < stem.size { return as_listed(stem[at], c) }
      LetterCase.lowercase
    }
    :word(word) => case_in_word(word, verdict.keeps_capitals, at == 0)
  }

  match case {
    :capital => letters.capital(c)
    :lowercase => letters.lowercase(c, ends_word: at > 0 and at == size - 1)
    :as_written | :unsure => c
  }
}

fn case_in_word(word: Word, keeps_capitals: Bool, is_first: Bool) -> LetterCase {
  if is_first and word.opens { return :capital }
  if keeps_capitals { :as_written } else if is_first { word.first } else { :lowercase }
}

// The heading keeps its own kind of apostrophe, hyphen or space.
fn as_listed(listed: Char?, c: Char) -> Char {
  if listed is some(wanted) and letters.plain(wanted) == letters.plain(c) { wanted } else { c }
}

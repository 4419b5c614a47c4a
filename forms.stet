// Tells ordinary words from those that have rules of their own.

import unicode
import ./letters
import ./vocabulary

pub type Form =
  | ordinary
  | letter
  | initials            // u.s, q&a
  | lowercase_initials  // e.g
  | ordinal             // 21st, 1990s
  | code                // mp3, max_size, ph.d, or a word in a script that has no capitals

const joiners = ascii_set(".&")

// `word` is a token's text.
pub fn of(word: Str) -> Form {
  if word.chars.any(c => unicode.is_digit(c)) {
    return if is_ordinal(word) { :ordinal } else { :code }
  }

  if word.find_in(joiners) is not none {
    if vocabulary.lowercase_initials.has(word) { return :lowercase_initials }
    return if word.split_in(joiners).all(part => letter_count(part) == 1) {
      :initials
    } else {
      :code
    }
  }

  if word.has('_') or not word.chars.any(c => letters.is_small(c)) { return :code }
  if letter_count(word) == 1 { :letter } else { :ordinary }
}

pub fn letter_count(word: Str) -> Int { word.chars.filter(c => unicode.is_letter(c)).size }

fn is_ordinal(word: Str) -> Bool {
  (digits, ending) = unicode.split_prefix_where(word, c => unicode.is_digit(c))
  if not vocabulary.number_endings.has(ending) { return false }

  // "5S" is more likely to be a model than a decade.
  if ending == "s" { digits.ends_with("0") } else { not digits.is_empty() }
}

// Tells ordinary words from those that have rules of their own.

import unicode
import ./letters
import ./vocabulary

pub type Form =
  | ordinary
  | letter
  | label               // The A of n/a, which only its place shows (see plan.form_of)
  | initials            // u.s, q&a
  | lowercase_initials  // e.g
  | time_of_day         // a.m, p.m
  | ordinal             // 21st, 1990s
  | code                // mp3, max_size, ph.d, or a word in a script that has no capitals

// What an ordinary word's spelling suggests that it is, if it's found in capitals.
pub type Look =
  | common           // very
  | acronym          // nato, bbc, xiv
  | unpronounceable  // fbi
  | twin             // who, which is also an acronym
  | short            // Nothing is known of it, but it's short enough for an acronym.
  | long

// Longer acronyms are rare enough to be listed.
const longest_likely_acronym = 5

const vowels = ascii_set("aeiouy")
const joiners = ascii_set(".&")

// `word` is a token's text.
pub fn of(word: Str) -> Form {
  if word.chars.any(c => unicode.is_digit(c)) {
    return if is_ordinal(word) { :ordinal } else { :code }
  }

  if word.find_in(joiners) is not none {
    if vocabulary.lowercase_initials.has(word) { return :lowercase_initials }
    if vocabulary.times_of_day.has(word) { return :time_of_day }
    return if word.split_in(joiners).all(part => letter_count(part) == 1) {
      :initials
    } else {
      :code
    }
  }

  if word.has('_') or not word.chars.any(c => letters.is_lowercase(c)) { return :code }
  if letter_count(word) == 1 { :letter } else { :ordinary }
}

pub fn look(word: Str, is_small_word: Bool) -> Look {
  if vocabulary.acronym_twins.has(word) { return :twin }
  if is_small_word or vocabulary.common_words.has(word) or word.ends_with("n't") { return :common }
  if vocabulary.acronyms.has(word) or is_numeral(word) { return :acronym }
  if is_common_plural(word) { return :common }

  is_english = word.bytes.all(byte => byte.is_letter())
  first_vowel = word.find_in(vowels)
  if is_english and first_vowel is none { return :acronym }
  if letter_count(word) > longest_likely_acronym { return :long }

  if is_english and first_vowel is some(at) and at > 1 and not vocabulary.onsets.has(word[..at]) {
    :unpronounceable
  } else {
    :short
  }
}

// A stem of two letters would make "ISS" the plural of "is".
fn is_common_plural(word: Str) -> Bool {
  word.strip_suffix("s") is some(stem) and stem.size > 2 and vocabulary.common_words.has(stem)
}

// Roman numerals from L up are left out, since they spell words such as "mix".
pub fn is_numeral(word: Str) -> Bool {
  units = word[word.skip(0, "x")..]
  ["", "i", "ii", "iii", "iv", "v", "vi", "vii", "viii", "ix"].any(known => units == known)
}

fn letter_count(word: Str) -> Int { word.chars.filter(c => letters.is_letter(c)).size }

fn is_ordinal(word: Str) -> Bool {
  (digits, ending) = unicode.split_prefix_where(word, c => unicode.is_digit(c))
  if not vocabulary.number_endings.has(ending) { return false }

  // "5S" is more likely to be a model than a decade.
  if ending == "s" { digits.ends_with("0") } else { not digits.is_empty() }
}

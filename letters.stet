// The case and the kind of single characters.
//
// A letter has a case here only if changing it can be undone. That leaves out ß, whose capital is
// two letters, and the likes of µ and the Turkish ı, which would come back as other letters.

import unicode

// Returns `c` with its case taken away. Two characters have the same plain form exactly when they
// are the same letter.
pub fn plain(c: Char) -> Char {
  claim result == c or result == unicode.lower_char(c) or (c == 'ς' and result == 'σ')

  if c == 'ς' { return 'σ' }
  lower = unicode.lower_char(c)
  is_pair = unicode.title_char(lower) == c and unicode.lower_char(lower) == lower
  if is_pair and lower != 'ς' { lower } else { c }
}

// Among plain characters, this takes the place of a whole piece of code or a placeholder. It's a
// letter, so it joins a word or an address, and it's a capital, so no heading's text can give it.
pub const stand_in: Char = 'X'

pub fn is_capital(c: Char) -> Bool { plain(c) != c and c != 'ς' }

// Returns true if `c` isn't a capital, but has one.
pub fn is_lowercase(c: Char) -> Bool { capital(c) != c }

// Returns the capital of `c`, or `c` itself if it has none.
pub fn capital(c: Char) -> Char {
  claim plain(result) == plain(c)
  claim if c is 'a'..='z' | 'A'..='Z' { result is 'A'..='Z' }

  if is_capital(c) { return c }
  upper = unicode.title_char(c)
  if is_capital(upper) and plain(upper) == plain(c) { upper } else { c }
}

// Returns `c` in lowercase. Greek has a second lowercase sigma, for the end of a word.
pub fn lowercase(c: Char, ends_word: Bool = false) -> Char {
  claim plain(result) == plain(c) and not is_capital(result)
  claim if c is 'a'..='z' | 'A'..='Z' { result is 'a'..='z' }

  if not is_capital(c) { c } else if c == 'Σ' and ends_word { 'ς' } else { plain(c) }
}

// Returns true if `c` is a mark that combines with the letter before it.
pub fn is_accent(c: Char) -> Bool {
  unicode.category(c) is :nonspacing_mark | :spacing_mark | :enclosing_mark
}

// Returns true if `c` is a soft hyphen or a joiner, which a reader doesn't see.
pub fn is_invisible(c: Char) -> Bool { c is '\u{ad}' | '\u{200c}' | '\u{200d}' | '\u{2060}' }

pub fn is_quote(mark: Char) -> Bool {
  mark is '"' | '\'' | '“' | '”' | '„' | '‘' | '‚' | '«' | '»' | '‹' | '›'
}

// Unicode counts one emoji, ℹ, as a letter.
pub fn is_letter(c: Char) -> Bool { unicode.is_letter(c) and c != '\u{2139}' }

pub fn starts_word(c: Char) -> Bool { is_letter(c) or unicode.is_digit(c) }

// Accents, soft hyphens and invisible joiners don't end a word.
pub fn continues_word(c: Char) -> Bool { starts_word(c) or is_invisible(c) or is_accent(c) }

pub fn plain_chars(text: Str) -> List<Char> { text.char_list().map(c => plain(c)) }

// The two lists differ in nothing but case.
pub spec fn same_letters(a: [Char], b: [Char]) -> Bool {
  a.size == b.size and every at in 0..a.size { plain(a[at]) == plain(b[at]) }
}

// Finds a heading's subtitles, quotations and compounds, and so where each word stands.

import unicode
import ./letters
import ./tokens { Token }
import ./vocabulary

// The heading, a subtitle and reported speech have a `certain` start. Another quotation has a
// `possible` one, since it may be the name of a work or only a phrase. So does the word after a
// leading "2.1", which may number a section or be an amount.
pub type Start = no | possible | certain

pub data Place {
  start: Start = :no,

  // The word ends the heading, a subtitle or a quotation.
  is_last: Bool = false,

  // A hyphen ties the word to what's before it, or to what's after it.
  follows_hyphen: Bool = false,
  precedes_hyphen: Bool = false,

  // The word has lost its first letters, as in "rock 'n' roll".
  is_clipped: Bool = false,

  // A lone letter here may be a label or an initial, as in "Plan A" and "A. Smith".
  suits_label: Bool = false,
}

// What a token means for the words around it.
type Sign = nothing | divider | dash | opening_quote(Start) | closing_quote

// Returns a place for each token. Only those of words mean anything. `is_named` says which tokens
// are parts of listed names, whose punctuation divides nothing, as in "Yahoo! and the Web".
pub fn places(tokens: [Token], is_named: [Bool]) -> List<Place> {
  claim result.size == tokens.size

  // The heading's first word is always found.
  claim if tokens.find_where(token => token.kind is :word | :address) is some(first) {
    result[first].start is :certain
  }

  var found = List.filled(tokens.size, Place {})
  var next_start: Start = :certain, last_word: Size? = none
  for at, sign in signs(tokens, is_named) {
    invariant if tokens.find_where(token => token.kind is :word | :address) is some(first) {
      if at <= first { next_start is :certain } else { found[first].start is :certain }
    }

    if tokens[at].kind is :word | :address {
      found[at] = Place {
        start: next_start,
        follows_hyphen: is_hyphen(tokens, at - 1),
        precedes_hyphen: is_hyphen(tokens, at + 1),
        is_clipped: is_clipped(tokens, at),
        suits_label: suits_label(tokens, at),
      }

      is_numbering = is_leading_number(tokens, at) and tokens[at].text.has('.')
      next_start = if is_numbering and is_space(tokens, at + 1) { :possible } else { :no }
      last_word = at
    }

    if sign is :divider { next_start = :certain }
    if sign is :opening_quote(start) and next_start is not :certain { next_start = start }
    if sign is :divider | :closing_quote and last_word is some(word) { found[word].is_last = true }
  }

  if last_word is some(word) { found[word].is_last = true }
  found
}

fn signs(tokens: [Token], is_named: [Bool]) -> List<Sign> {
  var found =
    List.filled_by(tokens.size, at => if is_named[at] { Sign.nothing } else { sign_at(tokens, at) })

  // A lone dash starts a subtitle, but two between the same dividers set off an aside.
  var dashes = List<Size>()
  for at in 0..=found.size {
    if at == found.size or found[at] is :divider {
      if dashes.size == 1 { found[dashes[0]] = :divider }
      dashes.clear()
    } else if found[at] is :dash {
      dashes.push(at)
    }
  }

  found
}

fn sign_at(tokens: [Token], at: Size) -> Sign {
  :mark(mark) = tokens[at].kind else return :nothing
  if is_quote(mark) { return quote_sign(tokens, at) }

  divides = match mark {
    ':' => not is_between_numbers(tokens, at)
    '|' => true
    '?' | '!' => tokens.get(at + 1)?.kind is some(:space | :word)
    '.' => ends_sentence(tokens, at)
    ')' => is_leading_number(tokens, at - 1)  // This is a number as in "1) Setup".
    else => false
  }

  if divides { :divider } else if is_dash(tokens, at) { :dash } else { :nothing }
}

fn ends_sentence(tokens: [Token], period: Size) -> Bool {
  if period == 0 or mark_at(tokens, period - 1) == '.' { return false }
  if is_abbreviation(tokens[period - 1]) { return false }

  is_quoted = mark_at(tokens, period + 1) is some(mark) and is_quote(mark)
  is_space(tokens, if is_quoted { period + 2 } else { period + 1 })
}

fn is_abbreviation(token: Token) -> Bool {
  if token.kind is not :word or starts_with_digit(token) { return false }
  is_one_letter = token.text.chars.filter(c => not letters.is_accent(c)).size == 1
  is_one_letter or token.text.has('.') or vocabulary.abbreviations.has(token.text)
}

// A dash of several marks, such as "--", is found at its last one.
fn is_dash(tokens: [Token], at: Size) -> Bool {
  mark = mark_at(tokens, at)
  if mark == mark_at(tokens, at + 1) or is_between_numbers(tokens, at) { return false }

  is_spaced = is_space(tokens, at - 1) and is_space(tokens, at + 1)
  match mark else ' ' {
    '—' | '―' => true
    '–' => is_spaced
    '-' => is_spaced or is_double_hyphen(tokens, at)
    else => false
  }
}

// Nothing has to follow a hyphen, as in "pre- and post-war".
fn is_hyphen(tokens: [Token], at: Int) -> Bool {
  mark_at(tokens, at) == '-'
    and not is_first(tokens, at)
    and not is_space(tokens, at - 1)
    and mark_at(tokens, at - 1) != '-'
    and mark_at(tokens, at + 1) != '-'
}

// At the start, or with a space on one side only, "--" starts an option such as "--help".
fn is_double_hyphen(tokens: [Token], second: Size) -> Bool {
  mark_at(tokens, second - 1) == '-'
    and not is_first(tokens, second - 1)
    and is_space(tokens, second - 2) == is_space(tokens, second + 1)
}

// This is true of a time, a score or a range, as in "10:30" and "1914 – 1918".
fn is_between_numbers(tokens: [Token], at: Size) -> Bool {
  is_spaced = is_space(tokens, at - 1) and is_space(tokens, at + 1)
  distance = if is_spaced { 2 } else { 1 }
  before = tokens.get(at - distance) else return false
  after = tokens.get(at + distance) else return false
  starts_with_digit(before) and starts_with_digit(after)
}

// Languages and keyboards disagree on which quote opens, so this goes by what's beside it.
fn quote_sign(tokens: [Token], at: Size) -> Sign {
  is_after_gap = is_first(tokens, at)
    or is_space(tokens, at - 1)
    or mark_at(tokens, at - 1) is some('(' | '[' | ':' | '—' | '–' | '-' | '"' | '“')
  if not is_after_gap { return :closing_quote }
  if is_space(tokens, at + 1) or is_clipped(tokens, at + 1) { return :nothing }

  is_speech = is_space(tokens, at - 1)
    and mark_at(tokens, at - 2) == ','
    and not follows_quote(tokens, at - 2)
  :opening_quote(if is_speech { :certain } else { :possible })
}

// A comma after a quotation is more likely to be in a list of them than to introduce speech.
fn follows_quote(tokens: [Token], comma: Int) -> Bool {
  mark_at(tokens, comma - 1) is some(mark) and is_quote(mark)
}

fn is_clipped(tokens: [Token], at: Size) -> Bool {
  word = tokens.get(at) else return false
  mark_at(tokens, at - 1) is some('\'' | '‘') and vocabulary.clipped_words.has(word.text)
}

fn suits_label(tokens: [Token], at: Size) -> Bool {
  if mark_at(tokens, at + 1) is some('.' | ',' | ':' | ')' | '+' | '/') { return true }
  noun = tokens.get(at - 2) else return false
  is_space(tokens, at - 1) and vocabulary.labeled_nouns.has(noun.text)
}

fn is_quote(mark: Char) -> Bool {
  mark is '"' | '\'' | '“' | '”' | '„' | '‘' | '‚' | '«' | '»' | '‹' | '›'
}

fn is_leading_number(tokens: [Token], at: Int) -> Bool {
  is_first(tokens, at) and starts_with_digit(tokens[at])
}

fn starts_with_digit(token: Token) -> Bool {
  token.text.chars.first() is some(c) and unicode.is_digit(c)
}

// The space around a heading means nothing, so these two ignore it.
fn is_first(tokens: [Token], at: Int) -> Bool {
  at == (if tokens.first()?.kind is some(:space) { 1 } else { 0 })
}

fn is_space(tokens: [Token], at: Int) -> Bool {
  0 < at < tokens.size - 1 and tokens[at].kind is :space
}

fn mark_at(tokens: [Token], at: Int) -> Char? {
  if tokens.get(at)?.kind is some(:mark(mark)) { mark } else { none }
}

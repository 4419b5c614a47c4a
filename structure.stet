// Finds a heading's subtitles, quotations and compounds, and so where each word stands.

part proofs/subtitle_marks

import unicode
import ./addresses
import ./forms
import ./letters { is_quote }
import ./tokens { Token, visible }
import ./vocabulary

// The heading, a subtitle and reported speech have a `certain` start. Another quotation has a
// `possible` one, since it may be the name of a work or only a phrase. So does the word after a
// leading "2.1" or "E.", which may number a section, or be an amount or an initial.
pub type Start = no | possible | certain

pub data Place {
  start: Start = :no,

  // The word ends the heading, a subtitle or a quotation.
  is_last: Bool = false,

  // A hyphen ties the word to what's before it, or to what's after it.
  follows_hyphen: Bool = false,
  precedes_hyphen: Bool = false,

  // The word has lost its first letters, as in "rock 'n' roll".
  is_clipped: Bool = false,

  // A lone letter here may be a label or an initial, as in "Plan A" and "A. Smith".
  suits_label: Bool = false,

  // A slash, an en dash or a plus sign joins the word to another, as in "N/A".
  is_joined: Bool = false,

  // All that suggests a start is a lone letter's period, as in "Part I. The" and "John F. Kennedy".
  follows_initial: Bool = false,

  // The word before it starts with a digit.
  follows_number: Bool = false,
}

// What a token means for the words around it.
type Sign = nothing | divider | dash | opening_quote(Start) | closing_quote

// Returns a place for each token. Only those of words mean anything. `is_named` says which tokens
// are parts of listed names, whose punctuation divides nothing, as in "Yahoo! and the Web".
pub fn places(tokens: [Token], is_named: [Bool]) -> List<Place> {
  proved require is_named.size == tokens.size
  claim never panics
  claim result.size == tokens.size

  // The first word of the heading, and of each subtitle, is always found.
  claim every word in 0..tokens.size {
    if is_first_word(tokens, is_named, word) { result[word].start is :certain }
  }

  // No other word is taken for one, except at the start of a quotation.
  claim every word in 0..tokens.size {
    if result[word].start is :certain {
      is_first_word(tokens, is_named, word) or follows_a_quote(tokens, word)
    }
  }

  var found = List.filled(tokens.size, Place {})
  var next_start: Start = :certain, last_word: Size? = none
  spec var last = -1
  for at, sign in signs(tokens, is_named) {
    invariant found.size == tokens.size and -1 <= last < at
    invariant last == -1 or tokens[last].kind is :word | :address
    invariant every between in last + 1..at { tokens[between].kind is not :word | :address }
    invariant if last == -1 { next_start is :certain }
    invariant every mark in last + 1..at {
      if starts_subtitle(tokens, is_named, mark) { next_start is :certain }
    }

    invariant if next_start is :certain and last >= 0 {
      any mark in last + 1..at {
        starts_subtitle(tokens, is_named, mark) or has_quote(tokens, mark)
      }
    }

    if tokens[at].kind is :word | :address {
      found[at] = Place {
        start: next_start,
        follows_hyphen: is_hyphen(tokens, at - 1),
        precedes_hyphen: is_hyphen(tokens, after_endings(tokens, at)),
        is_clipped: is_clipped(tokens, at),
        suits_label: suits_label(tokens, at),
        is_joined: is_joining_mark(tokens, at - 1) or is_joining_mark(tokens, at + 1),
        follows_initial: next_start is :no and follows_initial(tokens, is_named, at),
        follows_number: last_word is some(word) and is_number(tokens[word]),
      }

      next_start = if may_number_heading(tokens, at) { :possible } else { :no }
      last_word = at
      spec last = at
    }

    if sign is :divider { next_start = :certain }
    if sign is :opening_quote(start) and next_start is not :certain { next_start = start }
    if sign is :divider | :closing_quote and last_word is some(word) { found[word].is_last = true }
  }

  if last_word is some(word) { found[word].is_last = true }
  found
}

fn signs(tokens: [Token], is_named: [Bool]) -> List<Sign> {
  proved require is_named.size == tokens.size
  claim result.size == tokens.size
  claim every at, sign in result { (sign is :divider) == starts_subtitle(tokens, is_named, at) }
  claim every at, sign in result {
    if sign is :opening_quote(_) { has_quote(tokens, at) }
  }

  claim every at, sign in result {
    if sign is not :nothing { tokens[at].kind is :mark(_) }
  }

  var found =
    List.filled_by(tokens.size, at => if is_named[at] { Sign.nothing } else { sign_at(tokens, at) })

  // A lone dash starts a subtitle, but two between the same dividers set off an aside.
  var dashes = List<Size>()
  spec marks = found
  spec var start = 0
  for at in 0..found.size + 1 {
    invariant start == 0 or start == tokens.size + 1 or is_free_stop(tokens, is_named, start - 1)
    invariant if at == tokens.size + 1 { start == at }
    invariant every i in start..at { not is_free_stop(tokens, is_named, i) }
    invariant every dash in dashes { start <= dash < at and is_free_dash(tokens, is_named, dash) }
    invariant every i in start..at {
      if is_free_dash(tokens, is_named, i) { dashes.has(i) }
    }

    invariant dashes.size < 2 or dashes[0] < dashes[1]
    invariant every i in 0..tokens.size {
      found[i]
        == if i < start and is_lone_dash(tokens, is_named, i) { Sign.divider } else { marks[i] }
    }

    if at == found.size or found[at] is :divider {
      // `dashes` has each dash since the last divider, so one is alone just if it's the only one.
      prove every i in start..at {
        is_lone_dash(tokens, is_named, i) == (dashes.size == 1 and dashes[0] == i)
      }

      if dashes.size == 1 { found[dashes[0]] = :divider }
      dashes.clear()
      spec start = at + 1
    } else if found[at] is :dash {
      dashes.push(at)
    }
  }

  found
}

fn sign_at(tokens: [Token], at: Size) -> Sign {
  claim (result is :divider) == has_stop(tokens, at)
  claim (result is :dash) == has_dash(tokens, at)
  claim if result is :opening_quote(_) { has_quote(tokens, at) }
  claim result is :nothing or tokens[at].kind is :mark(_)

  :mark(mark) = tokens[at].kind else return :nothing
  if is_quote(mark) { return quote_sign(tokens, at) }

  divides = match mark {
    ':' => not is_between_numbers(tokens, at)
    '|' => true
    '?' | '!' => is_space(tokens, at + 1) or tokens.get(at + 1)?.kind is some(:word)
    '.' => ends_sentence(tokens, at)
    ')' => is_leading_number(tokens, at - 1)  // This is a number as in "1) Setup".
    else => false
  }

  if divides { :divider } else if is_dash(tokens, at) { :dash } else { :nothing }
}

fn ends_sentence(tokens: [Token], period: Size) -> Bool {
  if period == 0 or mark_at(tokens, period - 1) == '.' { return false }
  if is_abbreviation(tokens[period - 1]) { return false }

  // An ellipsis may have spaces in it, as in ". . .".
  if is_space(tokens, period - 1) and mark_at(tokens, period - 2) == '.' { return false }
  if is_space(tokens, period + 1)
      and mark_at(tokens, period + 2) == '.'
      and is_space(tokens, period + 3) {
    return false
  }

  is_quoted = mark_at(tokens, period + 1) is some(mark) and is_quote(mark)
  is_space(tokens, if is_quoted { period + 2 } else { period + 1 })
}

fn is_abbreviation(token: Token) -> Bool {
  if token.kind is not :word or is_number(token) { return false }
  is_one_letter(token) or token.text.has('.') or vocabulary.abbreviations.has(token.text)
}

// A dash of several marks, such as "--", is found at its last one.
fn is_dash(tokens: [Token], at: Size) -> Bool {
  mark = mark_at(tokens, at)
  if mark == mark_at(tokens, at + 1) or is_between_numbers(tokens, at) { return false }

  is_spaced = is_space(tokens, at - 1) and is_space(tokens, at + 1)
  match mark else ' ' {
    '—' | '―' => true
    '–' => is_spaced
    '-' => is_spaced or is_double_hyphen(tokens, at)
    else => false
  }
}

// Nothing has to follow a hyphen, as in "pre- and post-war".
fn is_hyphen(tokens: [Token], at: Int) -> Bool {
  mark_at(tokens, at) == '-'
    and not is_first(tokens, at)
    and not is_space(tokens, at - 1)
    and mark_at(tokens, at - 1) != '-'
    and mark_at(tokens, at + 1) != '-'
}

// Returns the position of what follows a word and any ending that it has, such as 's.
fn after_endings(tokens: [Token], word: Size) -> Int {
  var next = word + 1
  while next < tokens.size and tokens[next].kind is :ending { next += 1 }
  next
}

// At the start, or with a space on one side only, "--" starts an option such as "--help".
fn is_double_hyphen(tokens: [Token], second: Size) -> Bool {
  mark_at(tokens, second - 1) == '-'
    and not is_first(tokens, second - 1)
    and is_space(tokens, second - 2) == is_space(tokens, second + 1)
}

// This is true of a time, a score or a range, as in "10:30" and "1914 – 1918".
fn is_between_numbers(tokens: [Token], at: Size) -> Bool {
  is_spaced = is_space(tokens, at - 1) and is_space(tokens, at + 1)
  distance = if is_spaced { 2 } else { 1 }
  before = tokens.get(at - distance) else return false
  after = tokens.get(at + distance) else return false
  is_number(before) and is_number(after)
}

// Languages and keyboards disagree on which quote opens, so this goes by what's beside it.
// Quotes that are side by side, even with the stars of emphasis, open or close together, and the
// first of them has the sign.
fn quote_sign(tokens: [Token], at: Size) -> Sign {
  proved require at < tokens.size

  before = tokens[..at].find_last_where(token => not is_emphasis(token)) else -1
  if has_quote_at(tokens, before) { return :nothing }
  may_open = is_first(tokens, before + 1)
    or is_space(tokens, before)
    or mark_at(tokens, before) is some('(' | '[' | ':' | '—' | '–' | '-')
  if not may_open { return :closing_quote }

  var after = at + 1
  while after < tokens.size and (is_emphasis(tokens[after]) or has_quote_at(tokens, after)) {
    after += 1
  }

  if is_space(tokens, after)
      or mark_at(tokens, after) is some(',' | ';' | ')')
      or is_clipped(tokens, at + 1) {
    return :nothing
  }

  // A comma after a quotation is more likely to be in a list of them than to introduce speech.
  is_speech = is_space(tokens, before)
    and mark_at(tokens, before - 1) == ','
    and not has_quote_at(tokens, before - 2)
  :opening_quote(if is_speech { :certain } else { :possible })
}

fn has_quote_at(tokens: [Token], at: Int) -> Bool {
  mark_at(tokens, at) is some(mark) and is_quote(mark)
}

fn is_emphasis(token: Token) -> Bool { token.kind is :mark('*' | '_') }

fn is_clipped(tokens: [Token], at: Size) -> Bool {
  word = tokens.get(at) else return false
  mark_at(tokens, at - 1) is some('\'' | '‘') and vocabulary.clipped_words.has(word.text)
}

// An article has a space after it, or a hyphen, as in "Rent-a-Car".
fn suits_label(tokens: [Token], at: Size) -> Bool {
  proved require at < tokens.size

  is_before_punctuation = tokens.get(at + 1)?.kind is some(:mark(_) | :ending)
  if is_before_punctuation and not is_hyphen(tokens, at + 1) { return true }
  if not is_one_letter(tokens[at]) { return false }

  next = at + 2
  if is_space(tokens, at + 1)
      and is_among(tokens, next, vocabulary.never_after_article)
      and not is_hyphen(tokens, next + 1) {
    return true
  }

  is_space(tokens, at - 1)
    and (is_among(tokens, at - 2, vocabulary.before_label) or follows_paired_letter(tokens, at))
}

fn is_joining_mark(tokens: [Token], at: Int) -> Bool {
  mark_at(tokens, at) is some('/' | '–' | '+')
    and tokens.get(at - 1)?.kind is some(:word | :address | :ending)
    and tokens.get(at + 1)?.kind is some(:word | :address)
}

// The word may have marks of its own before it, as in "Plan B. (The Sequel)".
fn follows_initial(tokens: [Token], is_named: [Bool], at: Size) -> Bool {
  proved require at < tokens.size, is_named.size == tokens.size

  space = tokens[..at].find_last_where(token => token.kind is not :mark(_)) else return false
  letter = tokens.get(space - 2) else return false
  is_space(tokens, space)
    and mark_at(tokens, space - 1) == '.'
    and is_one_letter(letter)
    and not is_named[space - 1]
}

// This is true of the A in "Q and A" and "B vs. A", but not in "You and I and a Dog".
fn follows_paired_letter(tokens: [Token], at: Size) -> Bool {
  link = if mark_at(tokens, at - 2) == '.' { at - 3 } else { at - 2 }
  partner = tokens.get(link - 2) else return false
  is_among(tokens, link, vocabulary.letter_links) and is_one_letter(partner) and partner.text != "i"
}

fn is_among(tokens: [Token], at: Int, words: Set<Text>) -> Bool {
  tokens.get(at) is some(token) and words.has(visible(token.text))
}

fn is_one_letter(token: Token) -> Bool {
  token.kind is :word
    and not is_number(token)
    and token.text.char_list().count(c => not letters.is_accent(c)) == 1
}

// This is true of a leading "2.1", "A.1", "I." or "(a)", but not of the Q in "Q. and A.".
fn may_number_heading(tokens: [Token], at: Size) -> Bool {
  proved require at < tokens.size

  is_bracketed = is_first(tokens, at - 1) and mark_at(tokens, at - 1) is some('(' | '[')
  if not is_first(tokens, at) and not is_bracketed { return false }

  label = tokens[at]
  is_section = is_section_number(label)
  if is_space(tokens, at + 1) { return is_section and not is_bracketed }

  (is_section or is_number(label) or is_one_letter(label) or forms.is_numeral(label.text))
    and mark_at(tokens, at + 1) is some('.' | ')' | ']')
    and is_space(tokens, at + 2)
    and not is_among(tokens, at + 3, vocabulary.letter_links)
}

// This is true of "2.1" and "A.1".
fn is_section_number(token: Token) -> Bool {
  (head, tail) = token.text.cut('.')
  rest = tail else return false
  is_lettered = head.size == 1 and not head[0].is_digit()
  is_number(token) or (is_lettered and rest.chars.any(c => unicode.is_digit(c)))
}

fn is_leading_number(tokens: [Token], at: Int) -> Bool {
  is_first(tokens, at) and is_number(tokens[at])
}

// An address such as "192.0.2.1/admin" starts with a digit too, but has to be read as one at a
// domain is. As a number, it would be taken for a section's, or for part of a range or a time.
fn is_number(token: Token) -> Bool {
  token.text.chars.first() is some(c)
    and unicode.is_digit(c)
    and not addresses.is_at_ip_number(token.text)
}

// The space around a heading means nothing, so these two ignore it.
fn is_first(tokens: [Token], at: Int) -> Bool {
  at == (if tokens.first()?.kind is some(:space) { 1 } else { 0 })
}

fn is_space(tokens: [Token], at: Int) -> Bool {
  0 < at < tokens.size - 1 and tokens[at].kind is :space
}

fn mark_at(tokens: [Token], at: Int) -> Char? {
  if tokens.get(at)?.kind is some(:mark(mark)) { mark } else { none }
}

// Cuts a heading into words and what lies between them. It's given plain characters (see
// letters.plain), so the cuts can't depend on how the heading was capitalized.

import unicode
import ./addresses
import ./letters { continues_word, starts_word }

// An `ending` is the 's of a possessive or the like, and a `mark` is any other single character. A
// word with code or a placeholder in it is an `address`.
pub type Kind = word | address | ending | space | mark(Char)

// `start` and `end` count characters. In `text`, every apostrophe is the straight one.
pub data Token { kind: Kind, start: Size, end: Size, text: Text }

// The 't of "don't" isn't here, since "don" isn't a word of its own.
const endings: List<Text> = ["'s", "'d", "'m", "'ll", "'re", "'ve", "(s)", "(es)"]
const longest_ending = 4

// The tokens follow each other, with no gaps, from 0 to `size`.
pub spec fn covers(all: [Token], size: Int) -> Bool {
  size == (if all.size == 0 { 0 } else { all[all.size - 1].end }) and every at, token in all {
    token.start == (if at == 0 { 0 } else { all[at - 1].end }) and token.start <= token.end <= size
  }
}

// A token isn't empty, and its text is its own stretch of the heading.
pub spec fn is_cut_from(token: Token, plain: [Char]) -> Bool {
  token.start < token.end <= plain.size
    and token.text.char_list() == plain[token.start..token.end].map(c => standard(c))
}

pub fn split(plain: [Char]) -> List<Token> {
  claim never panics
  claim terminates
  claim covers(result, plain.size)
  claim every token in result { is_cut_from(token, plain) }

  chars = plain.map(c => standard(c))
  var tokens = List<Token>(), finder = addresses.Finder.new(), start = 0
  while start < chars.size {
    decreases chars.size - start

    (kind, end) = match finder.at(chars, start) {
      :address(address_end) => (Kind.address, address_end)
      :dotted_name => (Kind.address, word_end(chars, start + 1))
      :no_address(limit) => next_token(chars[..limit], start)
    }

    tokens.push(Token { kind, start, end, text: Text.from_chars(chars[start..end]) })
    start = end
  }

  tokens
}

// The characters that a reader sees.
pub spec fn visible_chars(chars: [Char]) -> [Char] {
  chars.filter(c => not letters.is_invisible(c))
}

// Returns `text` without its soft hyphens and joiners, as a list of words would have it.
pub fn visible(text: Str) -> Text {
  claim result.char_list() == visible_chars(text.char_list())

  if text.is_ascii() { return text }
  Text.from_chars(text.char_list().filter(c => not letters.is_invisible(c)))
}

// Returns one character for all the ways to type an apostrophe, a hyphen or a space.
pub fn standard(c: Char) -> Char {
  match c {
    '’' | '‘' | 'ʼ' | '´' | '\u{1ffd}' | '′' => '\''
    '\u{2010}' | '\u{2011}' => '-'
    else => if c.is_space() { ' ' } else { c }
  }
}

fn next_token(chars: [Char], start: Size) -> (Kind, Size) {
  proved require start < chars.size
  claim never panics
  claim start < result.1 <= chars.size

  c = chars[start]
  if c == ' ' { return (:space, run_end(chars, start, next => next == ' ')) }

  // The search for names passes over these, which would take quadratic time if each were a token.
  if letters.is_invisible(c) {
    return (:mark(c), run_end(chars, start, letters.is_invisible))
  }

  // The likes of the Hawaiian ʻ have no case, so the letter after one takes the capital.
  is_modifier = unicode.category(c) is :modifier_letter
  if starts_word(c) and not is_modifier {
    end = word_end(chars, start)
    return (if chars[start..end].has(letters.stand_in) { :address } else { :word }, end)
  }

  if ending_end(chars, start) is some(end) { return (:ending, end) }
  (:mark(c), start + 1)
}

fn word_end(chars: [Char], start: Size) -> Size {
  proved require start < chars.size
  claim never panics
  claim start < result <= chars.size

  var end = run_end(chars, start, continues_word)
  while is_inside_word(chars, start, end) {
    decreases chars.size - end

    if chars[end] == '*' { end = run_end(chars, end, c => c == '*') - 1 }
    end = run_end(chars, end, continues_word)
  }

  end
}

// Returns true if the punctuation at `at` is inside the word that begins at `start`, as in
// "o'clock", "u.s", "max_size", "d**n" and "at&t", but not "rock&roll".
fn is_inside_word(chars: [Char], start: Size, at: Size) -> Bool {
  if at >= chars.size { return false }
  next = if chars[at] == '*' { run_end(chars, at, c => c == '*') } else { at + 1 }
  if next >= chars.size or not starts_word(chars[next]) { return false }
  match chars[at] {
    '\'' => ending_end(chars, at) is none
    '.' | '_' | '*' => true
    '&' => at - start <= 2
    else => false
  }
}

fn ending_end(chars: [Char], start: Size) -> Size? {
  if start == 0 or chars[start] is not '\'' | '(' { return none }

  ahead = Text.from_chars(chars[start..].first_items(longest_ending))
  ending = try endings.first_where(known => ahead.starts_with(known))
  end = start + ending.size
  if end < chars.size and continues_word(chars[end]) { return none }
  if follows_word(chars[..start]) { end } else { none }
}

// Marks may come between a word and its ending, as in "Yahoo!'s" and "“Jaws”'s".
fn follows_word(before: [Char]) -> Bool {
  before.last_where(c => continues_word(c) or parts_words(c)) is some(c) and continues_word(c)
}

fn parts_words(c: Char) -> Bool { c is ' ' | '(' | '[' | ',' | ';' | ':' | '-' | '–' | '—' }

// Returns the end of the run that has the character at `start`, and those after it that `belong`.
fn run_end(chars: [Char], start: Size, belong: fn(Char) -> Bool) -> Size {
  var end = start + 1
  while end < chars.size and belong(chars[end]) { end += 1 }
  end
}

// Where an address may start, and where a run, a link and an address end.

part of addresses

// Returns true if the marks that begin a handle, a tag or a path are at `at`.
fn has_lead(chars: [Char], at: Size) -> Bool {
  if starts_word(chars.get(at - 1) else ' ') { return false }
  if chars[at] is '@' | '#' { return true }
  if chars[at] == '/' and chars[..at].last_items(2) is [')' | ']', mark] and is_quote(mark) {
    return false
  }

  has_path_lead(chars[at..]) and not closes_phrase(chars, at - 1)
}

fn has_path_lead(chars: [Char]) -> Bool {
  chars is ['/' | '\\', ..] | ['~' | '.', '/', ..] | ['.', '.', '/', ..]
}

// The same quote may open or close, so this goes by what's before it.
fn closes_phrase(chars: [Char], at: Int) -> Bool {
  mark = chars.get(at) else return false
  if mark is not '"' | '“' | '«' | '»' | '`' { return mark is ')' | ']' | '”' }
  chars.get(at - 1) is some(before) and can_end_word(before)
}

fn can_end_word(c: Char) -> Bool {
  letters.continues_word(c) or c is '.' | '?' | '!' | '+' | '#' | '®' | '™'
}

// Returns true if the character at `at` is the period that begins a name such as ".env".
fn starts_dotted_name(chars: [Char], at: Size) -> Bool {
  proved require at < chars.size
  claim never panics
  claim if result { at + 1 < chars.size }

  if chars[at] != '.' or not letters.is_letter(chars.get(at + 1) else ' ') { return false }
  before = chars[..at]
  match before.last() else ' ' {
    ' ' => not awaits_last_period(before)
    '(' | '[' | '{' | '<' => true
    else => ends_with_opening_quote(before)
  }
}

// This is true of ". . ", but not of the end of a sentence, or of a "... " that's already whole.
fn awaits_last_period(chars: [Char]) -> Bool {
  second = chars.find_last_where(c => c != ' ') else return false
  chars[second] == '.'
    and chars[..second].last_where(c => c != ' ') == '.'
    and chars[..second].last_items(2) != ['.', '.']
}

// Quotes that are side by side, even with the stars of emphasis, open or close together.
fn ends_with_opening_quote(chars: [Char]) -> Bool {
  if not is_quote(chars.last() else ' ') { return false }
  before = chars.last_where(c => not is_quote(c) and c is not '*' | '_') else ' '
  before is ' ' | '(' | '[' | '{' | '<' | ':' | ',' | ';' | '=' | '/' | '|' | '-' | '–' | '—' | '―'
}

fn is_quote(c: Char) -> Bool { letters.is_quote(c) or c == '`' }

// Returns true if a run stops before the character at `at`.
fn ends_run(chars: [Char], at: Size) -> Bool {
  proved require at < chars.size

  match chars[at] {
    ',' | ';' | '(' | ')' | '[' | ']' | '…' | '–' => true
    '-' => chars.get(at + 1) == '-' and not chars[..at].ends_with(['x', 'n'])  // Punycode
    ':' => colon_ends_run(chars, at)
    else => ends_link(chars[at])
  }
}

// A colon is part of a run before a port or a backslash, and in a scheme.
fn colon_ends_run(chars: [Char], at: Size) -> Bool {
  proved require at < chars.size

  match chars.get(at + 1) else ' ' {
    '/' => chars.get(at + 2) != '/'  // A path follows, and not the rest of a URL.
    '\\' | '0'..='9' => false
    next => next != letters.stand_in and not chars[..at + 1].ends_with(mailto)
  }
}

fn ends_link(c: Char) -> Bool {
  c is ' ' | '"' | '“' | '”' | '«' | '»' | '<' | '>' | '|' | '`' | '—'
}

// Returns where a link ends, if it has come as far as `at`.
fn link_end(chars: [Char], at: Size) -> Size {
  proved require at <= chars.size
  claim at <= result <= chars.size

  at + (chars[at..].find_where(ends_link) else chars.size - at)
}

fn trimmed(chars: [Char]) -> Text { Text.from_chars(chars[..trimmed_size(chars)]) }

// Leaves out the punctuation and the possessive that belong to the sentence, but never the first
// character.
fn trimmed_size(chars: [Char]) -> Size {
  claim min(1, chars.size) <= result <= chars.size

  var size = chars.size
  while size > 1 and not starts_word(chars[size - 1]) and chars[size - 1] != '/' { size -= 1 }
  if size > 2 and chars[size - 2] == '\'' and chars[size - 1] == 's' { size - 2 } else { size }
}

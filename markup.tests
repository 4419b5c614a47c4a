// Finding markup, against a slow model that searches afresh from each opener.

import random

const fragments: List<Text> = """
  `|`|``|\{|}|\{#|(|)|[|]|](|][|<|>|<a |<b|</|/|<br|<code>|</code>|<var |</var|=|="|"|= '|'| |&
  &#|&#x|;|amp|a|1|-|!|![|\\|é
  """.split_in(ascii_set("|\n"))
  .map(fragment => copy fragment)

fn is_letter(c: Char) -> Bool { c is 'a'..='z' }

// Returns where the run of characters that `belong` ends.
fn skip(chars: [Char], start: Int, belong: fn(Char) -> Bool) -> Int {
  var at = start
  while at < chars.size and belong(chars[at]) { at += 1 }
  at
}

fn slow_pair(chars: [Char], start: Int, close: Char) -> Int? {
  var depth = 0
  for at in start..chars.size {
    if chars[at] == chars[start] { depth += 1 }
    if chars[at] == close { depth -= 1 }
    if depth == 0 { return at + 1 }
  }

  none
}

fn slow_backticks(chars: [Char], start: Int) -> Int? {
  if chars.get(start - 1) == '`' { return none }
  open_end = skip(chars, start, c => c == '`')
  for at in open_end..chars.size {
    end = skip(chars, at, c => c == '`')
    if chars[at - 1] != '`' and end - at == open_end - start { return end }
  }

  none
}

// Returns the tag's name, with a slash before it if it's a closing tag, and its end.
fn slow_tag(chars: [Char], start: Int) -> (Text, Int)? {
  first = if chars.get(start + 1) == '/' { start + 2 } else { start + 1 }
  if chars[start] != '<' or not is_letter(try chars.get(first)) { return none }
  name_end = skip(chars, first, c => is_letter(c) or c.is_digit() or c == '-')
  if (try chars.get(name_end)) is not '>' | '/' | ' ' { return none }

  var at = name_end
  while (try chars.get(at)) != '>' {
    if chars[at] == '<' { return none }
    value = skip(chars, at + 1, c => c == ' ')
    if chars[at] == '=' and chars.get(value) is some('"' | '\'') {
      close = skip(chars, value + 1, c => c != chars[value])
      if close < chars.size { at = close }
    }

    at += 1
  }

  (Text.from_chars(chars[start + 1..name_end]), at + 1)
}

fn slow_entity(chars: [Char], start: Int) -> Int? {
  end = skip(chars, start, c => c != ';')
  if end == chars.size { return none }
  body = Text.from_chars(chars[start + 1..end])
  is_named = body.size >= 2 and body.chars.all(c => is_letter(c) or c.is_digit())
  is_decimal = body.size >= 2 and body.starts_with("#") and body[1..].chars.all(c => c.is_digit())
  is_hex = body.size >= 3
    and body.starts_with("#x")
    and body[2..].chars.all(c => c is '0'..='9' | 'a'..='f')
  if is_named or is_decimal or is_hex { end + 1 } else { none }
}

fn slow_markup(chars: [Char], start: Int, follows_bracket: Bool) -> (Kind?, Int)? {
  match chars[start] {
    '`' => (:code, try slow_backticks(chars, start))
    '{' if chars.get(start + 1) == '#' => (none, try slow_pair(chars, start, '}'))
    '{' => (:code, try slow_pair(chars, start, '}'))
    '(' if follows_bracket => (none, try slow_pair(chars, start, ')'))
    '[' if follows_bracket => (none, start + (try chars[start..].find(']')) + 1)
    '&' => (:entity, try slow_entity(chars, start))
    else => {
      (name, end) = try slow_tag(chars, start)
      if name is "code" | "kbd" | "samp" | "var" {
        for at in end..chars.size {
          if slow_tag(chars, at) is some((other, last)) and other == "/{name}" {
            return (:code, last)
          }
        }
      }

      (if name is "br" | "/br" { :line_break } else { none }, end)
    }
  }
}

// Returns the position of the [ that matches the ] that `units` end with, unless it's an image's.
fn slow_link_start(chars: [Char], units: [Unit]) -> Int? {
  var depth = 0
  for unit in reverse units {
    if unit.kind is not :text { continue }
    if chars[unit.start] == ']' { depth += 1 }
    if chars[unit.start] == '[' { depth -= 1 }
    if depth == 0 {
      return if chars.get(unit.start - 1) == '!' { none } else { unit.start }
    }
  }

  none
}

fn slow_split(chars: [Char]) -> List<Unit> {
  var units = List<Unit>(), link_brackets = List<Int>(), start = 0
  while start < chars.size {
    follows_bracket = units.last() == Unit { kind: :text, start: max(start - 1, 0), end: start }
      and chars[start - 1] == ']'
    (kind, end) = slow_markup(chars, start, follows_bracket) else (Kind.text, start + 1)
    if kind is some(known) { units.push(Unit { kind: known, start, end }) }
    is_target = kind is none and chars[start] is '(' | '['
    if is_target and slow_link_start(chars, units) is some(open) {
      link_brackets.extend([open, start - 1])
    }

    start = end
  }

  units.filter(unit => not link_brackets.has(unit.start))
}

fn check_against_model(choices: [Int]) {
  chars = choices.map(choice => fragments[choice % fragments.size]).join("").char_list()
  expect split(chars) == slow_split(chars)
}

test "markup is found where the model finds it" (choices: List<u8>) {
  check_against_model(choices.map(choice => Int(choice)))
}

// Markup takes several fragments in a row, which few generated lists have.
test "markup is found where the model finds it, in headings that are dense with it" {
  set_time_limit(120s)
  var rng = random.new(16)
  for _ in 0..20_000 {
    few = List.filled_by(2 + rng.below(8), _ => rng.below(fragments.size))
    check_against_model(List.filled_by(rng.below(24), _ => few[rng.below(few.size)]))
  }
}

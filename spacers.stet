// Finds spacers. A spacer is any row of `...`, `?`, `!` and emoji, which a writer may use in place
// of a space. It's given plain characters (see letters.plain).

import unicode
import ./letters

// The digits, # and * are left out, since they're only emoji on a keycap. Ⓜ has a lowercase ⓜ.
const emoji: Set<Char> = plain_emoji()

// This ends a keycap. Unicode counts it as an accent.
pub const keycap = '\u{20e3}'

// Returns the end of the spacer that begins at `start`, or `start` itself if none does.
pub fn end_of(chars: [Char], start: Size) -> Size {
  proved require start <= chars.size
  claim start <= result <= chars.size

  var end = start
  while end < chars.size {
    if not starts_at(chars, end) and not (end > start and continues_at(chars, end)) { break }
    end += 1
  }

  end
}

pub fn starts_at(chars: [Char], at: Size) -> Bool {
  proved require at < chars.size

  match chars[at] {
    '?' | '!' => true
    '.' => chars[at..].starts_with(['.', '.', '.'])
    '0'..='9' | '#' | '*' =>
      chars[at + 1..].starts_with([keycap]) or chars[at + 1..].starts_with(['\u{fe0f}', keycap])
    else => Int(chars[at]) > 127 and emoji.has(chars[at])
  }
}

// This is true of the rest of an ellipsis, and of what shapes an emoji or ties it to the next.
fn continues_at(chars: [Char], at: Size) -> Bool {
  proved require 0 < at < chars.size

  c = chars[at]
  (c == '.' and chars[at - 1] == '.') or c == keycap or unicode.is_default_ignorable(c)
}

fn plain_emoji() -> Set<Char> {
  ranges = unicode.property_ranges("Emoji") else panic("Unicode has no such property")
  var found = Set<Char>()
  for range in ranges.chunks(2) {
    for code in range[0]..=range[1] {
      if code > 127 and Char.of(u32(code)) is some(c) { found.add(letters.plain(c)) }
    }
  }

  found
}

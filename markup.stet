// Finds a heading's markup. It's given plain characters (see letters.plain), so a heading and its
// result have their markup in the same places.

import ./entities
import ./tags { Tags }

// `text` is one character that isn't markup, and `code` may also be a placeholder.
pub type Kind = text | code | line_break | entity

// A stretch of a heading that's read as one character. `start` and `end` count characters.
pub data Unit { kind: Kind, start: Size, end: Size }

// The units are in order, and don't overlap. What lies between them is read as if it weren't there.
pub spec fn are_in_order(all: [Unit], size: Int) -> Bool {
  every at, unit in all {
    unit.start < unit.end <= size and every earlier in 0..at { all[earlier].end <= unit.start }
  }
}

// Returns the units of a heading that's taken to have no markup.
pub fn text_units(size: Size) -> List<Unit> {
  List.filled_by(size, at => Unit { kind: :text, start: at, end: at + 1 })
}

pub fn split(plain: [Char]) -> List<Unit> {
  claim never panics
  claim terminates
  claim are_in_order(result, plain.size)

  tags = Tags.of(plain)
  ends = opener_ends(plain)
  var units = List<Unit>(), targets = Set<Size>(), start = 0, follows_bracket = false
  while start < plain.size {
    decreases plain.size - start

    found: (Kind?, Size)? = match plain[start] {
      '{' if plain.get(start + 1) == '#' and ends[start] is some(end) => (none, end)  // An anchor
      '`' | '{' if ends[start] is some(end) => (:code, end)
      '(' | '[' if follows_bracket and ends[start] is some(end) => {
        targets.add(start)
        (none, end)
      }
      '&' if entities.end_of(plain, start) is some(end) => (:entity, end)
      '<' => tag_at(plain, start, tags)
      else => none
    }

    (kind, end) = found else (Kind.text, start + 1)
    if kind is some(known) { units.push(Unit { kind: known, start, end }) }
    follows_bracket = plain[start] == ']'  // The one that ends a target isn't at a start.
    start = end
  }

  if not targets.is_empty() { hide_link_brackets(edit units, plain, targets) }
  units
}

// Takes out the brackets around a link's text, so that a word can run across them. An image keeps
// its own. `targets` has the start of each link's or image's target.
fn hide_link_brackets(edit units: List<Unit>, plain: [Char], targets: Set<Size>) {
  proved require are_in_order(units, plain.size)
  claim are_in_order(units, plain.size)

  var openers = List<Size>(), hidden = Set<Size>()
  for unit in units {
    if plain[unit.start] == '[' { openers.push(unit.start) }
    if plain[unit.start] != ']' { continue }

    opener = openers.pop() else continue
    if targets.has(unit.end) and plain.get(opener - 1) != '!' {
      hidden.add(opener)
      hidden.add(unit.start)
    }
  }

  units.retain(unit => not hidden.has(unit.start))
}

// Returns what the tag at `start` is read as, if anything, and its end.
fn tag_at(plain: [Char], start: Size, tags: Tags) -> (Kind?, Size)? {
  proved require start < plain.size, plain.size == tags.size()

  tag = try tags.at(plain, start)
  if tags.code_end(tag) is some(end) { return (:code, end) }
  (if tag.name == "br" { :line_break } else { none }, tag.end)
}

// Returns, for each opener that's closed, where its closer ends. They're all found in one pass from
// the right, since searching from each opener would take quadratic time.
fn opener_ends(plain: [Char]) -> List<Size?> {
  claim result.size == plain.size
  claim every at, found in result {
    if found is some(end) { at < end <= plain.size }
  }

  var ends: List<Size?> = List.filled(plain.size, none)
  var braces = List<Size>(), parentheses = List<Size>(), bracket: Size? = none
  var backticks = Map<Size, Size>()  // The end of the next run of each length
  for at, c in reverse plain {
    invariant every end in braces { at < end <= plain.size }
    invariant every end in parentheses { at < end <= plain.size }
    invariant if bracket is some(end) { at < end <= plain.size }
    invariant every _, end in backticks { at < end <= plain.size }

    match c {
      '}' => braces.push(at + 1)
      '{' => ends[at] = braces.pop()
      ')' => parentheses.push(at + 1)
      '(' => ends[at] = parentheses.pop()
      ']' => bracket = at + 1
      '[' => ends[at] = bracket
      '`' if plain.get(at - 1) != '`' => {
        length = plain[at..].find_where(next => next != '`') else plain.size - at
        ends[at] = backticks.get(length)
        backticks[length] = at + length
      }
      else => {}
    }
  }

  ends
}

// Finds a heading's markup. It's given plain characters (see letters.plain), so a heading and its
// result have their markup in the same places.

import ./tags { Tags }

// `text` is one character that isn't markup.
pub type Kind = text | line_break

// A stretch of a heading that's read as one character. `start` and `end` count characters.
pub data Unit { kind: Kind, start: Size, end: Size }

// The units are in order, and don't overlap. What lies between them is read as if it weren't there.
pub spec fn are_in_order(all: [Unit], size: Int) -> Bool {
  every at, unit in all {
    unit.start < unit.end <= size and every earlier in 0..at { all[earlier].end <= unit.start }
  }
}

// Returns the units of a heading that's taken to have no markup.
pub fn text_units(size: Size) -> List<Unit> {
  List.filled_by(size, at => Unit { kind: :text, start: at, end: at + 1 })
}

pub fn split(plain: [Char]) -> List<Unit> {
  claim never panics
  claim terminates
  claim are_in_order(result, plain.size)

  tags = Tags.of(plain)
  var units = List<Unit>(), start = 0
  while start < plain.size {
    decreases plain.size - start

    (kind, end) = tag_at(plain, start, tags) else (Kind.text, start + 1)
    if kind is some(seen) { units.push(Unit { kind: seen, start, end }) }
    start = end
  }

  units
}

// Returns what the tag at `start` is read as, if anything, and its end.
fn tag_at(plain: [Char], start: Size, tags: Tags) -> (Kind?, Size)? {
  proved require start < plain.size, plain.size == tags.size()

  tag = try tags.at(plain, start)
  (if tag.name == "br" { :line_break } else { none }, tag.end)
}

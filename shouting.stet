// Judges whether a word's capitals are its own, as an acronym's are, or shouting.
//
// For a result to be stable, a word that keeps its capitals has to keep them a second time. So the
// evidence of shouting is only ever capitals after a word's first letter, which recasing may take
// away but never adds.

import ./forms { Look }
import ./letters
import ./markup { Unit }
import ./plan { Piece, Rule, covers }

// How a piece was written. A `quiet` word has no capital after its first letter.
pub type Shape = not_judged | quiet | mixed | all_capitals

pub data Verdict {
  shape: Shape,
  is_amid_shouting: Bool,
  keeps_capitals: Bool,

  // The word comes out as the plural of a listed name.
  is_plural: Bool,
}

// Returns a verdict for each piece. `units` says how each of `chars` was written.
pub fn judge(pieces: [Piece], chars: [Char], units: [Unit]) -> List<Verdict> {
  proved require covers(pieces, chars.size), units.size == chars.size
  claim never panics

  shapes = shapes_of(pieces, chars, units)
  is_amid_shouting = find_shouting(pieces, shapes)
  List.filled_by(pieces.size, at => {
    keeps = keeps_capitals(pieces[at].rule, shapes[at], is_amid_shouting[at])
    Verdict {
      shape: shapes[at],
      is_amid_shouting: is_amid_shouting[at],
      keeps_capitals: keeps,
      is_plural: comes_out_as_plural(pieces[at], keeps, chars, units),
    }
  })
}

pub fn comes_out_as_plural(
  piece: Piece,
  keeps_capitals: Bool,
  chars: [Char],
  units: [Unit],
) -> Bool {
  proved require piece.start <= piece.end <= chars.size, units.size == chars.size

  is_written_as_plural(piece.rule, chars[piece.start..piece.end])
    or (not keeps_capitals and is_lowered_to_plural(piece.rule, units[piece.start..piece.end]))
}

// The s has to be lowercase, since "HTTPS" isn't the plural of "HTTP".
fn is_written_as_plural(rule: Rule, chars: [Char]) -> Bool {
  rule is :word(word)
    and word.stem is some(stem)
    and chars.get(stem.size) is some(s)
    and not letters.is_capital(s)
}

// Shouting makes "Ceos" of "CEOS", and a second pass would make that "CEOs", so the first one does.
// An S that's written as an entity is never lowered.
fn is_lowered_to_plural(rule: Rule, units: [Unit]) -> Bool {
  rule is :word(word) and word.stem is some(stem) and units.get(stem.size)?.kind is some(:text)
}

pub fn shapes_of(pieces: [Piece], chars: [Char], units: [Unit]) -> List<Shape> {
  pieces.map(piece => {
    shape_of(piece.rule, chars[piece.start..piece.end], units[piece.start..piece.end])
  })
}

// Returns, for each piece, whether it's amid shouting.
pub fn find_shouting(pieces: [Piece], shapes: [Shape]) -> List<Bool> {
  proved require shapes.size == pieces.size
  claim never panics

  is_all_shouted = is_shouted(pieces, shapes)
  List.filled_by(pieces.size, at => is_all_shouted or is_beside_shouting(pieces, shapes, at))
}

pub fn keeps_capitals(rule: Rule, shape: Shape, is_amid_shouting: Bool) -> Bool {
  rule is :word(word) and has_own_capitals(shape, word.look, is_amid_shouting)
}

table has_own_capitals(shape: Shape, look: Look, is_amid_shouting: Bool) -> Bool {
  :not_judged or :quiet | _                            | _     => false
  _                     | :common                      | _     => false
  :mixed                | _                            | _     => true
  :all_capitals         | :acronym or :unpronounceable | _     => true
  :all_capitals         | :twin or :short              | false => true
  :all_capitals         | _                            | _     => false
}

pub fn shape_of(rule: Rule, chars: [Char], units: [Unit]) -> Shape {
  proved require units.size == chars.size

  :word(word) = rule else return :not_judged
  if is_written_as_plural(rule, chars) { return :not_judged }
  if chars.is_empty() or not chars[1..].any(c => letters.is_capital(c)) { return :quiet }

  // A first word is about to get a capital, so "iOS" is judged there as "IOS" would be.
  // So is a common word whose other capitals can't all be lowered, or "g&#79;" would only start to
  // shout once it had become "G&#79;".
  starts_lowercase = letters.is_lowercase(chars[0])
    and not word.opens
    and not (word.look is :common and has_lasting_capital(chars[1..], units[1..]))
  if starts_lowercase or chars[1..].any(c => letters.is_lowercase(c)) {
    :mixed
  } else {
    :all_capitals
  }
}

// Returns true if one of `chars` is a capital that's written as markup, and so is never lowered.
fn has_lasting_capital(chars: [Char], units: [Unit]) -> Bool {
  proved require units.size == chars.size

  for at, c in chars {
    if letters.is_capital(c) and units[at].kind is not :text { return true }
  }

  false
}

// A heading is shouted if no word is quiet, and at least two in capitals aren't plainly acronyms.
fn is_shouted(pieces: [Piece], shapes: [Shape]) -> Bool {
  claim result
    == (every shape in shapes { shape is not :quiet } and any b in 0..shapes.size {
      is_loud(pieces, shapes, b) and any a in 0..b { is_loud(pieces, shapes, a) }
    })

  var loud_words = 0
  for at, shape in shapes {
    invariant (loud_words >= 1) == any a in 0..at { is_loud(pieces, shapes, a) }

    if shape is :quiet { return false }
    if shape is :all_capitals
        and pieces[at].rule is :word(word)
        and word.look is not :acronym | :unpronounceable {
      loud_words += 1
    }
  }

  loud_words >= 2
}

spec fn is_loud(pieces: [Piece], shapes: [Shape], at: Int) -> Bool {
  0 <= at < min(pieces.size, shapes.size)
    and shapes[at] is :all_capitals
    and pieces[at].rule is :word(word)
    and word.look is not :acronym | :unpronounceable
}

// Returns true if a word that's plainly shouted is one space or one mark from the piece at `at`.
// Anything more, such as the colon in "BREAKING: US wins", is where shouting tends to stop.
fn is_beside_shouting(pieces: [Piece], shapes: [Shape], at: Int) -> Bool {
  is_plainly_shouted(pieces, shapes, at - 2) or is_plainly_shouted(pieces, shapes, at + 2)
}

fn is_plainly_shouted(pieces: [Piece], shapes: [Shape], at: Int) -> Bool {
  0 <= at < pieces.size
    and shapes[at] is :all_capitals
    and pieces[at].rule is :word(word)
    and word.look is :common | :long
}

// The proofs of the rules in NOTES.md that span several modules. No caller imports this file.

import ./casing { follows_rule, recase_char }
import ./doubts { is_flagged, is_guess, is_unflagged }
import ./headline { Names, Style }
import ./letters
import ./markup { Unit }
import ./names as name_lists { appears, joined, key_of, matches, spellings, standard_form }
import ./plan { Piece, Rule, covers }
import ./reading
import ./shouting { Shape, Verdict, judge, judge_shapes, shape_of, shapes_of }
import ./structure { Place }
import ./tokens { Token, seen }

// Wherever whole tokens spell an entry of the list, each of them gets that entry's capitals, unless
// it's also in a longer name, or in an earlier one that's as long.
pub proof fn listed_name_gets_its_spelling(
  heading: Str,
  style: Style,
  list: [Str],
  names: Names,
  entry: Size,
  first: Size,
  end: Size,
  at: Size,
) {
  require Names.of(list) returns built and identical(built, names)
  require headline.recase(heading, style, names) returns _, entry < list.size

  spec written = heading.char_list()
  spec recased = headline.recase(heading, style, names).text.char_list()
  spec all = tokens.split(letters.plain_chars(heading))
  spec keys = all.map(token => key_of(token))
  spec name = standard_form(list[entry])

  require spellings(names, all) returns _  // recase makes this call itself.
  require appears(name, keys, first, end), first <= at < end
  require every other in list {
    is_no_rival(standard_form(other), keys, at, name.size, first)
  }

  // The token has no accent that's part of its letter.
  require keys[at] == seen(all[at].text.char_list())

  spec token = all[at]
  spec chars = token.text.char_list()
  spec offset = joined(keys, first, at).size

  // The heading keeps its own kind of apostrophe, hyphen or space, and its invisible characters.
  claim every i in token.start..token.end {
    if tokens.standard(letters.plain(written[i])) == letters.plain(written[i])
        and not letters.is_invisible(letters.plain(written[i])) {
      name.get(offset + seen(chars[..i - token.start]).size) == recased[i]
    }
  }

  prove tokens.is_cut_from(token, letters.plain_chars(heading))
  prove every i, c in chars {
    letters.is_invisible(c) or keys[at].get(seen(chars[..i]).size) == c
  } by {
    place_among_seen(chars, i)
  }

  // A token in which nothing can be seen has nothing to spell.
  if keys[at].is_empty() { return }

  findings_are_honored(heading, style, names)
  name_lists.part_of_joined(keys, first, at, end)

  prove name_lists.beats(matches(names, keys)[at], name.size, first)
  if matches(names, keys)[at] is some(best) {
    prove name_lists.is_real(best, names, keys, at)
    prove is_no_rival(best.name, keys, at, name.size, first)
    name_lists.same_place_same_name(names, keys, first, name, end, best.name, best.end)
  }

  prove chars.size == token.end - token.start
  prove offset + keys[at].size <= name.size
  prove every i in 0..keys[at].size { letters.plain(name[offset + i]) == keys[at][i] }

  spec spelling = spellings(names, all)[at] else []
  prove spellings(names, all)[at] == spelling
    and name_lists.is_spelled(spelling, chars, name, offset)
  prove every i, c in chars { letters.is_invisible(c) or letters.plain(spelling[i]) == c }
}

proof fn place_among_seen(chars: [Char], at: Int) {
  require 0 <= at < chars.size
  claim letters.is_invisible(chars[at]) or seen(chars).get(seen(chars[..at]).size) == chars[at]
}

// Wherever `other` covers the token at `at`, it's shorter than `size`, or as long and no earlier
// than `first`.
spec fn is_no_rival(other: [Char], keys: [List<Char>], at: Int, size: Int, first: Int) -> Bool {
  every start in 0..=at {
    every end in at + 1..=keys.size {
      if appears(other, keys, start, end) {
        other.size < size or (other.size == size and start >= first)
      }
    }
  }
}

// The first word of the heading, and the first after each mark that starts a subtitle, gets its
// capital under every style, unless it's part of a name.
pub proof fn first_word_is_capitalized(heading: Str, style: Style, names: Names, word: Size) {
  require headline.recase(heading, style, names) returns _

  spec written = heading.char_list()
  spec recased = headline.recase(heading, style, names).text.char_list()
  spec all = tokens.split(letters.plain_chars(heading))
  spec is_named = spellings(names, all).map(spelling => spelling is not none)

  require spellings(names, all) returns _            // recase makes this call itself.
  require structure.places(all, is_named) returns _  // And this one.
  require word < all.size, structure.is_first_word(all, is_named, word)
  require all[word].kind is :word, not is_named[word]

  claim recased[all[word].start] == letters.capital(written[all[word].start])

  findings_are_honored(heading, style, names)
}

// Whatever was found to be a name, a first word or an address comes out as one, and no other rule
// overrides that.
pub proof fn findings_are_honored(heading: Str, style: Style, names: Names) {
  require headline.recase(heading, style, names) returns _

  spec written = heading.char_list()
  spec recased = headline.recase(heading, style, names).text.char_list()
  spec all = tokens.split(letters.plain_chars(heading))
  spec listed = spellings(names, all)
  spec places = structure.places(all, listed.map(spelling => spelling is not none))

  claim every index, token in all {
    is_honored(token, listed[index], places[index], written, recased)
  }

  spec pieces = plan.pieces(letters.plain_chars(heading), style, names)
  spec verdicts = judge(pieces, written, reading.of(written, style.markup).units)
  prove recased == casing.apply(pieces, verdicts, written)
  prove every index, token in all {
    is_honored(token, listed[index], places[index], written, recased)
  } by {
    piece_is_honored(
      pieces[index],
      verdicts[index].keeps_capitals,
      token,
      listed[index],
      places[index],
      written,
      recased,
    )
  }
}

spec fn is_honored(
  token: Token,
  listed: List<Char>?,
  place: Place,
  written: [Char],
  recased: [Char],
) -> Bool {
  if token.end > written.size or token.end > recased.size { return false }
  every at in token.start..token.end {
    if listed is some(spelling) {
      // An apostrophe, a hyphen or a space may be of another kind than the name's.
      if spelling.get(at - token.start) is some(c)
          and letters.plain(c) == letters.plain(written[at]) {
        recased[at] == c
      }
    } else if token.kind is :address {
      recased[at] == written[at]
    } else {
      if token.kind is :word and place.start is :certain and at == token.start {
        recased[at] == letters.capital(written[at])
      }
    }
  }
}

proof fn piece_is_honored(
  piece: Piece,
  keeps_capitals: Bool,
  token: Token,
  listed: List<Char>?,
  place: Place,
  written: [Char],
  recased: [Char],
) {
  require plan.suits(piece, token, listed, place),
    follows_rule(piece, keeps_capitals, written, recased)
  claim is_honored(token, listed, place, written, recased)
}

// Each word in capitals that could be an acronym or shouting is among the result's doubts.
pub proof fn guess_is_flagged(heading: Str, style: Style, names: Names) {
  require headline.recase(heading, style, names) returns _

  spec recased = headline.recase(heading, style, names)
  spec text = reading.of(heading.char_list(), style.markup)
  spec pieces = plan.pieces(text.plain, style, names)
  spec verdicts = judge(pieces, text.chars, text.units)

  claim every at, piece in pieces {
    if is_guess(piece, verdicts[at]) {
      is_flagged(
        text.units[piece.start].start,
        text.units[piece.end - 1].end,
        recased.text.char_list(),
        recased.doubts,
      )
    }
  }
}

// No doubt covers any part of a listed name.
pub proof fn name_is_never_flagged(heading: Str, style: Style, names: Names, at: Size) {
  require headline.recase(heading, style, names) returns _

  spec recased = headline.recase(heading, style, names)
  spec all = tokens.split(letters.plain_chars(heading))

  require spellings(names, all) returns _  // recase makes this call itself.
  require at < all.size, spellings(names, all)[at] is not none

  claim is_unflagged(all[at].start, all[at].end, recased.text.char_list(), recased.doubts)

  spec pieces = plan.pieces(letters.plain_chars(heading), style, names)
  prove pieces[at].rule is :listed(_)
}

// Recases a heading twice, and reports whether the second time changed nothing.
pub fn result_is_stable(heading: Str, style: Style, names: Names) -> Bool {
  claim result

  once = headline.recase(heading, style, names).text
  twice = headline.recase(once, style, names).text

  spec written = heading.char_list()
  spec pieces = plan.pieces(letters.plain_chars(heading), style, names)
  spec units = reading.of(written, style.markup).units
  prove letters.plain_chars(once) == letters.plain_chars(heading)
  prove once.char_list() == casing.apply(pieces, judge(pieces, written, units), written)
  prove twice.char_list()
    == casing.apply(pieces, judge(pieces, once.char_list(), units), once.char_list())
  proof second_pass_changes_nothing(pieces, units, written, once.char_list(), twice.char_list())
  twice == once
}

proof fn second_pass_changes_nothing(
  pieces: [Piece],
  units: [Unit],
  written: [Char],
  once: [Char],
  twice: [Char],
) {
  require covers(pieces, written.size), once.size == written.size, twice.size == written.size
  require judge(pieces, written, units) returns _, judge(pieces, once, units) returns _
  require every at, piece in pieces {
    follows_rule(piece, judge(pieces, written, units)[at].keeps_capitals, written, once)
  }

  require every at, piece in pieces {
    follows_rule(piece, judge(pieces, once, units)[at].keeps_capitals, once, twice)
  }

  claim twice == once

  spec first = judge(pieces, written, units)
  spec before = shapes_of(pieces, written, units)
  spec after = shapes_of(pieces, once, units)
  prove every at, piece in pieces { after[at] == calmed(before[at], first[at].keeps_capitals) } by {
    shape_after_recasing(piece, first[at].keeps_capitals, units, written, once)
  }

  verdicts_stand(pieces, before, after)
  prove every at, piece in pieces {
    every i in piece.start..piece.end { twice[i] == once[i] }
  } by {
    piece_is_stable(piece, first[at].keeps_capitals, written, once, twice)
  }

  equal_in_every_piece(pieces, twice, once, pieces.size)
}

// A word's shape once it has been recased.
spec fn calmed(shape: Shape, keeps_capitals: Bool) -> Shape {
  if keeps_capitals or shape is :not_judged { shape } else { :quiet }
}

proof fn shape_after_recasing(
  piece: Piece,
  keeps_capitals: Bool,
  units: [Unit],
  before: [Char],
  after: [Char],
) {
  require piece.start <= piece.end, follows_rule(piece, keeps_capitals, before, after)
  claim shape_of(piece.rule, after[piece.start..piece.end], units[piece.start..piece.end])
    == calmed(
      shape_of(piece.rule, before[piece.start..piece.end], units[piece.start..piece.end]),
      keeps_capitals,
    )
}

// A second pass finds no more shouting than the first, so it lets the same words keep their
// capitals.
proof fn verdicts_stand(pieces: [Piece], before: [Shape], after: [Shape]) {
  require before.size == pieces.size, after.size == pieces.size
  require judge_shapes(pieces, before) returns _, judge_shapes(pieces, after) returns _
  require every at in 0..pieces.size {
    after[at] == calmed(before[at], judge_shapes(pieces, before)[at].keeps_capitals)
  }

  claim every at in 0..pieces.size {
    judge_shapes(pieces, after)[at].keeps_capitals
      == judge_shapes(pieces, before)[at].keeps_capitals
  }
}

proof fn piece_is_stable(
  piece: Piece,
  keeps_capitals: Bool,
  written: [Char],
  once: [Char],
  twice: [Char],
) {
  require follows_rule(piece, keeps_capitals, written, once),
    follows_rule(piece, keeps_capitals, once, twice)
  claim every at in piece.start..piece.end { twice[at] == once[at] }
}

proof fn equal_in_every_piece(pieces: [Piece], a: [Char], b: [Char], count: Int) {
  require covers(pieces, a.size), b.size == a.size, 0 <= count <= pieces.size
  require every piece in pieces {
    every at in piece.start..piece.end { a[at] == b[at] }
  }

  claim if count > 0 {
    every at in 0..pieces[count - 1].end { a[at] == b[at] }
  }

  if count > 0 { equal_in_every_piece(pieces, a, b, count - 1) }
}

// The proofs of the rules in NOTES.md that span several modules. No caller imports this file.
//
// `text` is what's read of a heading, which is all of it unless the style has `markup` on. Tokens
// and pieces count its characters, and its units say where each of those is in the heading.

import ./casing { follows_rule, recase_char }
import ./doubts { is_flagged, is_guess, is_unflagged }
import ./forms
import ./headline { Names, Style }
import ./letters
import ./markup { Unit, are_in_order }
import ./name_search { beats, is_real, matches, spellings }
import ./names as name_lists { appears, joined, key_of, standard_form }
import ./plan { Piece, Rule, covers }
import ./plurals { is_plural_of, is_stem, stem_of }
import ./reading { Reading }
import ./shouting { Shape, Verdict, find_shouting, judge, shape_of, shapes_of }
import ./structure { Place }
import ./style { small_word_set }
import ./tokens { Token, visible_chars }
import ./fitting

// Wherever whole tokens spell an entry of the list, each of them gets that entry's capitals, unless
// it's also in a longer name, or in an earlier one that's as long.
pub proof fn listed_name_gets_its_spelling(
  heading: Str,
  style: Style,
  list: [Str],
  names: Names,
  entry: Size,
  first: Size,
  end: Size,
  at: Size,
) {
  require Names.of(list) returns built and identical(built, names)
  require headline.recase(heading, style, names) returns _, entry < list.size

  spec text = reading.of(heading.char_list(), style.markup)
  spec recased = headline.recase(heading, style, names).text.char_list()
  spec all = tokens.split(text.plain)
  spec keys = all.map(token => key_of(token))
  spec name = standard_form(list[entry])

  require spellings(names, all) returns _  // recase makes this call itself.
  require appears(name, keys, first, end), first <= at < end
  require every other in list {
    is_no_rival(standard_form(other), keys, at, name.size, first)
  }

  // The token has no accent that's part of its letter.
  require keys[at] == visible_chars(all[at].text.char_list())

  spec token = all[at]
  spec chars = token.text.char_list()
  spec offset = joined(keys, first, at).size

  // The heading keeps its own kind of apostrophe, hyphen or space, its invisible characters and its
  // markup.
  claim every i in token.start..token.end {
    if text.units[i].kind is :text
        and tokens.standard(text.plain[i]) == text.plain[i]
        and not letters.is_invisible(text.plain[i]) {
      name.get(offset + visible_chars(chars[..i - token.start]).size)
        == recased[text.units[i].start]
    }
  }

  prove tokens.is_cut_from(token, text.plain)
  prove every i, c in chars {
    letters.is_invisible(c) or keys[at].get(visible_chars(chars[..i]).size) == c
  } by {
    place_among_visible(chars, i)
  }

  // A token in which nothing can be seen has nothing to spell.
  if keys[at].is_empty() { return }

  findings_are_honored(heading, style, names)
  name_lists.part_of_joined(keys, first, at, end)

  prove beats(matches(names, keys)[at], name.size, first)
  if matches(names, keys)[at] is some(best) {
    prove is_real(best, names, keys, at)
    prove is_no_rival(best.name, keys, at, name.size, first)
    name_lists.same_place_same_name(names, keys, first, name, end, best.name, best.end)
  }

  prove every i in 0..keys[at].size { letters.plain(name[offset + i]) == keys[at][i] }

  spec spelling = spellings(names, all)[at] else []
  prove spellings(names, all)[at] == spelling and fitting.is_spelled(spelling, chars, name, offset)
}

proof fn place_among_visible(chars: [Char], at: Int) {
  require 0 <= at < chars.size
  claim letters.is_invisible(chars[at])
    or visible_chars(chars).get(visible_chars(chars[..at]).size) == chars[at]
}

// Wherever `other` covers the token at `at`, it's shorter than `size`, or as long and no earlier
// than `first`.
spec fn is_no_rival(other: [Char], keys: [List<Char>], at: Int, size: Int, first: Int) -> Bool {
  every start in 0..=at {
    every end in at + 1..=keys.size {
      if appears(other, keys, start, end) {
        other.size < size or (other.size == size and start >= first)
      }
    }
  }
}

// An uncommon word that spells an entry of the list and then a lowercase s gets that entry's
// capitals and no flag, wherever it stands, unless it's part of a name itself. Its s is `ending`
// characters into it.
pub proof fn plural_gets_its_spelling(
  heading: Str,
  style: Style,
  list: [Str],
  names: Names,
  entry: Size,
  at: Size,
  ending: Size,
) {
  require Names.of(list) returns built and identical(built, names)
  require headline.recase(heading, style, names) returns _, entry < list.size

  spec text = reading.of(heading.char_list(), style.markup)
  spec recased = headline.recase(heading, style, names)
  spec output = recased.text.char_list()
  spec all = tokens.split(text.plain)
  spec name = standard_form(list[entry])

  require spellings(names, all) returns _  // recase makes this call itself.
  require at < all.size, spellings(names, all)[at] is none

  spec token = all[at]
  spec chars = token.text.char_list()

  require plan.may_be_plural(token, forms.of(token.text), small_word_set(style))
  require stem_of(names, token) returns _  // And this one.
  require is_plural_of(key_of(token), name)
  require chars.find_last_where(c => not letters.is_invisible(c)) == ending
  require text.chars.get(token.start + ending) == 's'

  // The token has no accent that's part of its letter.
  require key_of(token) == visible_chars(chars)

  claim every i in token.start..token.start + ending {
    if text.units[i].kind is :text
        and tokens.standard(text.plain[i]) == text.plain[i]
        and not letters.is_invisible(text.plain[i]) {
      name.get(visible_chars(chars[..i - token.start]).size) == output[text.units[i].start]
    }
  }

  spec s = text.units[token.start + ending]
  claim if s.kind is :text { output[s.start] == 's' }
  claim is_unflagged(
    text.units[token.start].start,
    text.units[token.end - 1].end,
    output,
    recased.doubts,
  )

  spec pieces = plan.pieces(text.plain, style, names)
  spec verdicts = judge(pieces, text.chars, text.units)
  spec honored = casing.apply(pieces, verdicts, text.chars)
  spec written_back = reading.write_back(text.units, honored, heading.char_list())
  spec found = doubts.find(pieces, verdicts, text, written_back, style.case)
  spec piece = pieces[at]
  spec stem = stem_of(names, token) else []
  prove tokens.is_cut_from(token, text.plain)
  prove names.has(name)
  prove stem.size == ending and is_stem(stem, chars, name)
  prove piece.start == token.start and piece.end == token.end
  prove piece.rule is :word(word) and word.stem == stem
  prove verdicts[at].is_plural and verdicts[at].shape is :not_judged
  prove output == written_back and recased.doubts == found
  prove is_unflagged(
    text.units[piece.start].start,
    text.units[piece.end - 1].end,
    written_back,
    found,
  )
  prove every i, c in chars {
    letters.is_invisible(c) or key_of(token).get(visible_chars(chars[..i]).size) == c
  } by {
    place_among_visible(chars, i)
  }

  prove every i in 0..ending {
    letters.is_invisible(chars[i]) or letters.plain(stem[i]) == chars[i]
  }

  stem_is_honored(piece, verdicts[at], stem, text.chars, honored)
  prove every i in token.start..token.start + ending {
    if text.units[i].kind is :text
        and tokens.standard(text.plain[i]) == text.plain[i]
        and not letters.is_invisible(text.plain[i]) {
      name.get(visible_chars(chars[..i - token.start]).size) == honored[i]
    }
  } by {
    prove chars[i - token.start] == text.plain[i]
    prove letters.plain(stem[i - token.start]) == letters.plain(text.chars[i])
    prove honored[i] == stem[i - token.start]
  }

  prove every i, unit in text.units {
    if unit.kind is :text { output[unit.start] == honored[i] }
  }
}

proof fn stem_is_honored(
  piece: Piece,
  verdict: Verdict,
  stem: [Char],
  written: [Char],
  recased: [Char],
) {
  require follows_rule(piece, verdict, written, recased), verdict.is_plural
  require piece.rule is :word(word) and word.stem is some(own) and own == stem
  require piece.start + stem.size < piece.end, written[piece.start + stem.size] == 's'
  claim recased[piece.start + stem.size] == 's'
  claim every at in piece.start..piece.start + stem.size {
    if letters.plain(stem[at - piece.start]) == letters.plain(written[at]) {
      recased[at] == stem[at - piece.start]
    }
  }
}

// No other word comes out as a plural: it's uncommon, it isn't part of a name, and it spells a name
// that has a plural, and then an s. If that's a capital, the word was judged to be shouting.
pub proof fn no_plural_is_made_up(heading: Str, style: Style, names: Names, at: Size) {
  require headline.recase(heading, style, names) returns _

  spec text = reading.of(heading.char_list(), style.markup)
  spec all = tokens.split(text.plain)
  spec pieces = plan.pieces(text.plain, style, names)
  spec verdicts = judge(pieces, text.chars, text.units)

  require spellings(names, all) returns _  // recase makes this call itself.
  require at < all.size, verdicts[at].is_plural
  require stem_of(names, all[at]) returns _  // And this one.

  claim spellings(names, all)[at] is none
  claim plan.may_be_plural(all[at], forms.of(all[at].text), small_word_set(style))
  claim any name: List<Char> { names.has(name) and is_plural_of(key_of(all[at]), name) }
  claim not verdicts[at].keeps_capitals

  prove plan.has_stem(pieces[at].rule)
}

// The first word of the heading, and the first after each mark that starts a subtitle, gets its
// capital under every style, unless it's a name's part or plural, or starts with an entity.
pub proof fn first_word_is_capitalized(heading: Str, style: Style, names: Names, word: Size) {
  require headline.recase(heading, style, names) returns _

  spec text = reading.of(heading.char_list(), style.markup)
  spec recased = headline.recase(heading, style, names).text.char_list()
  spec all = tokens.split(text.plain)
  spec is_named = spellings(names, all).map(spelling => spelling is not none)

  require spellings(names, all) returns _            // recase makes this call itself.
  require structure.places(all, is_named) returns _  // And this one.
  require word < all.size, structure.is_first_word(all, is_named, word)
  require all[word].kind is :word, not is_named[word]

  spec verdicts = judge(plan.pieces(text.plain, style, names), text.chars, text.units)
  spec first = text.units[all[word].start]
  claim if first.kind is :text and not verdicts[word].is_plural {
    recased[first.start] == letters.capital(heading.char_list()[first.start])
  }

  findings_are_honored(heading, style, names)
}

// Whatever was found to be a name, a first word or an address comes out as one, and no other rule
// overrides that.
pub proof fn findings_are_honored(heading: Str, style: Style, names: Names) {
  require headline.recase(heading, style, names) returns _

  spec text = reading.of(heading.char_list(), style.markup)
  spec recased = headline.recase(heading, style, names).text.char_list()
  spec all = tokens.split(text.plain)
  spec listed = spellings(names, all)
  spec places = structure.places(all, listed.map(spelling => spelling is not none))
  spec pieces = plan.pieces(text.plain, style, names)
  spec verdicts = judge(pieces, text.chars, text.units)
  spec honored = casing.apply(pieces, verdicts, text.chars)

  claim every index, token in all {
    is_honored(token, listed[index], places[index], verdicts[index], text.chars, honored)
  }

  // That's what goes into the result, wherever there's no markup.
  claim every at, unit in text.units {
    if unit.kind is :text { recased[unit.start] == honored[at] }
  }

  prove every index, token in all {
    is_honored(token, listed[index], places[index], verdicts[index], text.chars, honored)
  } by {
    piece_is_honored(
      pieces[index],
      verdicts[index],
      token,
      listed[index],
      places[index],
      text.chars,
      honored,
    )
  }
}

spec fn is_honored(
  token: Token,
  listed: List<Char>?,
  place: Place,
  verdict: Verdict,
  written: [Char],
  recased: [Char],
) -> Bool {
  if token.end > written.size or token.end > recased.size { return false }
  every at in token.start..token.end {
    if listed is some(spelling) {
      // An apostrophe, a hyphen or a space may be of another kind than the name's.
      if spelling.get(at - token.start) is some(c)
          and letters.plain(c) == letters.plain(written[at]) {
        recased[at] == c
      }
    } else if token.kind is :address {
      recased[at] == written[at]
    } else if not verdict.is_plural {
      if token.kind is :word and place.start is :certain and at == token.start {
        recased[at] == letters.capital(written[at])
      }
    }
  }
}

proof fn piece_is_honored(
  piece: Piece,
  verdict: Verdict,
  token: Token,
  listed: List<Char>?,
  place: Place,
  written: [Char],
  recased: [Char],
) {
  require plan.suits(piece, token, listed, place), follows_rule(piece, verdict, written, recased)
  claim is_honored(token, listed, place, verdict, written, recased)
}

// Each word in capitals that could be an acronym or shouting is among the result's doubts.
pub proof fn guess_is_flagged(heading: Str, style: Style, names: Names) {
  require headline.recase(heading, style, names) returns _

  spec recased = headline.recase(heading, style, names)
  spec text = reading.of(heading.char_list(), style.markup)
  spec pieces = plan.pieces(text.plain, style, names)
  spec verdicts = judge(pieces, text.chars, text.units)

  claim every at, piece in pieces {
    if is_guess(piece, verdicts[at]) {
      is_flagged(
        text.units[piece.start].start,
        text.units[piece.end - 1].end,
        recased.text.char_list(),
        recased.doubts,
      )
    }
  }
}

// No doubt covers any part of a listed name.
pub proof fn name_is_never_flagged(heading: Str, style: Style, names: Names, at: Size) {
  require headline.recase(heading, style, names) returns _

  spec recased = headline.recase(heading, style, names)
  spec text = reading.of(heading.char_list(), style.markup)
  spec all = tokens.split(text.plain)

  require spellings(names, all) returns _  // recase makes this call itself.
  require at < all.size, spellings(names, all)[at] is not none

  claim is_unflagged(
    text.units[all[at].start].start,
    text.units[all[at].end - 1].end,
    recased.text.char_list(),
    recased.doubts,
  )

  spec pieces = plan.pieces(text.plain, style, names)
  prove pieces[at].rule is :listed(_)

  // Without these steps, the proof needs a long search.
  spec verdicts = judge(pieces, text.chars, text.units)
  spec honored = casing.apply(pieces, verdicts, text.chars)
  spec output = reading.write_back(text.units, honored, heading.char_list())
  spec found = doubts.find(pieces, verdicts, text, output, style.case)
  spec piece = pieces[at]
  prove piece.start == all[at].start and piece.end == all[at].end
  prove is_unflagged(text.units[piece.start].start, text.units[piece.end - 1].end, output, found)
  prove recased.text.char_list() == output and recased.doubts == found
}

// Recases a heading twice, and reports whether the second time changed nothing.
pub fn result_is_stable(heading: Str, style: Style, names: Names) -> Bool {
  claim result

  once = headline.recase(heading, style, names).text
  twice = headline.recase(once, style, names).text

  spec before = reading.of(heading.char_list(), style.markup)
  spec after = reading.of(once.char_list(), style.markup)
  spec units = before.units
  spec pieces = plan.pieces(before.plain, style, names)
  spec first = casing.apply(pieces, judge(pieces, before.chars, units), before.chars)
  prove letters.plain_chars(once) == letters.plain_chars(heading)
  prove after.units == units
  prove once.char_list() == reading.write_back(units, first, heading.char_list())
  proof reading.reads_back(units, first, heading.char_list(), once.char_list())
  prove after.plain == before.plain

  spec second = casing.apply(pieces, judge(pieces, after.chars, units), after.chars)
  prove twice.char_list() == reading.write_back(units, second, once.char_list())
  proof second_pass_changes_nothing(pieces, units, before.chars, first, after.chars, second)
  twice == once
}

// `first` is what the rules make of `written`, and `once` is what's read of that when its markup is
// back. `second` is what the rules make of `once`.
proof fn second_pass_changes_nothing(
  pieces: [Piece],
  units: [Unit],
  written: [Char],
  first: [Char],
  once: [Char],
  second: [Char],
) {
  require covers(pieces, units.size), second.size == units.size
  require reading.is_read_back(units, first, written, once)
  require judge(pieces, written, units) returns _, judge(pieces, once, units) returns _
  require every at, piece in pieces {
    follows_rule(piece, judge(pieces, written, units)[at], written, first)
  }

  require every at, piece in pieces {
    follows_rule(piece, judge(pieces, once, units)[at], once, second)
  }

  claim every at, unit in units {
    if unit.kind is :text { second[at] == once[at] }
  }

  spec verdicts = judge(pieces, written, units)
  spec again = judge(pieces, once, units)
  spec before = shapes_of(pieces, written, units)
  spec after = shapes_of(pieces, once, units)
  prove every at, piece in pieces {
    is_no_louder(after[at], before[at], verdicts[at].keeps_capitals)
  } by {
    shape_after_recasing(piece, verdicts[at], units, written, first, once)
  }

  verdicts_stand(pieces, before, after)
  prove every at, piece in pieces {
    agree_on_text(units, second, once, piece.start, piece.end)
  } by {
    piece_is_stable(piece, verdicts[at], again[at], units, written, first, once, second)
  }

  equal_in_every_piece(pieces, units, second, once, pieces.size)
}

// How a word's shape may change when it's recased. One that loses its capitals is quiet, unless
// some of them are entities, or it has become a plural, which isn't judged.
spec fn is_no_louder(after: Shape, before: Shape, keeps_capitals: Bool) -> Bool {
  after == before
    or (not keeps_capitals and before is :mixed | :all_capitals and after is not :all_capitals)
}

proof fn shape_after_recasing(
  piece: Piece,
  verdict: Verdict,
  units: [Unit],
  written: [Char],
  first: [Char],
  once: [Char],
) {
  require piece.start <= piece.end, follows_rule(piece, verdict, written, first)
  require reading.is_read_back(units, first, written, once)

  spec own = units[piece.start..piece.end]
  spec before = shape_of(piece.rule, written[piece.start..piece.end], own)

  require verdict.is_plural
    == shouting.comes_out_as_plural(piece, verdict.keeps_capitals, written, units)
  require if before is :mixed and piece.rule is :word(word) {
    verdict.keeps_capitals or word.look is :common
  }

  claim is_no_louder(
    shape_of(piece.rule, once[piece.start..piece.end], own),
    before,
    verdict.keeps_capitals,
  )
}

// A second pass finds no more shouting than the first, so a word that kept its capitals does again.
proof fn verdicts_stand(pieces: [Piece], before: [Shape], after: [Shape]) {
  require before.size == pieces.size, after.size == pieces.size
  require find_shouting(pieces, before) returns _, find_shouting(pieces, after) returns _

  spec was_amid = find_shouting(pieces, before)
  spec is_amid = find_shouting(pieces, after)

  require every at, piece in pieces {
    is_no_louder(
      after[at],
      before[at],
      shouting.keeps_capitals(piece.rule, before[at], was_amid[at]),
    )
  }

  claim every at, piece in pieces {
    if shouting.keeps_capitals(piece.rule, before[at], was_amid[at]) {
      shouting.keeps_capitals(piece.rule, after[at], is_amid[at])
    }
  }
}

proof fn piece_is_stable(
  piece: Piece,
  verdict: Verdict,
  again: Verdict,
  units: [Unit],
  written: [Char],
  first: [Char],
  once: [Char],
  second: [Char],
) {
  require follows_rule(piece, verdict, written, first), follows_rule(piece, again, once, second)
  require reading.is_read_back(units, first, written, once)
  require again.keeps_capitals or not verdict.keeps_capitals
  require verdict.is_plural
    == shouting.comes_out_as_plural(piece, verdict.keeps_capitals, written, units)
  require again.is_plural == shouting.comes_out_as_plural(piece, again.keeps_capitals, once, units)
  claim agree_on_text(units, second, once, piece.start, piece.end)
}

// From `start` to just before `end`, `a` and `b` have the same characters, apart from markup.
spec fn agree_on_text(units: [Unit], a: [Char], b: [Char], start: Size, end: Size) -> Bool {
  end <= units.size and end <= a.size and end <= b.size and every at in start..end {
    if units[at].kind is :text { a[at] == b[at] }
  }
}

proof fn equal_in_every_piece(pieces: [Piece], units: [Unit], a: [Char], b: [Char], count: Int) {
  require covers(pieces, units.size), 0 <= count <= pieces.size
  require every piece in pieces { agree_on_text(units, a, b, piece.start, piece.end) }
  claim if count > 0 { agree_on_text(units, a, b, 0, pieces[count - 1].end) }

  if count > 0 { equal_in_every_piece(pieces, units, a, b, count - 1) }
}

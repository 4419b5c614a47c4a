// Chooses a rule for each piece of a heading.
//
// Nothing here sees the heading's capitals, so a heading and its result get the same plan. That's
// half of why recasing a result changes nothing, and shouting.stet has the other half.

import ./forms { Form, Look }
import ./name_search { spellings }
import ./names { Names }
import ./plurals { Stem, stem_of }
import ./structure { Place }
import ./style { Style, small_word_set }
import ./tokens { Token }

// An `unsure` letter would be lowercase, but may start a sentence, so it's left as written.
pub type LetterCase = capital | lowercase | as_written | unsure

pub type Rule =
  // The case of the first character, and that of the rest.
  | fixed(LetterCase, LetterCase)
  // A name's own spelling of the piece.
  | listed(List<Char>)
  // A word whose capitals, if it has any after its first letter, have to be judged.
  | word(Word)

pub data Word {
  look: Look,

  // The case of its first letter, if it turns out to be an ordinary word.
  first: LetterCase,

  // It's the first word of the heading or a subtitle.
  opens: Bool,

  // It has this if it spells a listed name and an s, and so may be that name's plural.
  stem: Stem?,
}

// A stretch of a heading, counted in characters. Only a word has a `form`.
pub data Piece { start: Size, end: Size, form: Form?, rule: Rule, follows_initial: Bool }

// The pieces follow each other, with no gaps, from 0 to `size`.
pub spec fn covers(all: [Piece], size: Int) -> Bool {
  size == (if all.size == 0 { 0 } else { all[all.size - 1].end }) and every at, piece in all {
    piece.start == (if at == 0 { 0 } else { all[at - 1].end }) and piece.start <= piece.end <= size
  }
}

// A name comes before every other rule. Otherwise an address is left alone, and a first word gets a
// capital.
pub spec fn suits(piece: Piece, token: Token, listed: List<Char>?, place: Place) -> Bool {
  if piece.start != token.start or piece.end != token.end { return false }
  if listed is some(spelling) { return piece.rule is :listed(own) and own == spelling }
  if token.kind is :address { return piece.rule is :fixed(:as_written, :as_written) }
  if token.kind is not :word or place.start is not :certain { return true }
  piece.rule is :fixed(:capital, _) or (piece.rule is :word(word) and word.opens)
}

pub spec fn has_stem(rule: Rule) -> Bool { rule is :word(word) and word.stem is not none }

// The token is an ordinary word that ends in s, and isn't common.
pub spec fn may_be_plural(token: Token, form: Form, small_words: Set<Text>) -> Bool {
  text = tokens.visible(token.text)
  token.kind is :word
    and form is :ordinary
    and text.ends_with("s")
    and forms.look(text, small_words.has(text)) is not :common
}

pub fn pieces(plain: [Char], style: Style, names: Names) -> List<Piece> {
  spec split = tokens.split(plain)
  spec named = spellings(names, split)
  spec placed = structure.places(split, named.map(spelling => spelling is not none))

  claim covers(result, plain.size)
  claim every piece in result { piece.start < piece.end }
  claim result.size == split.size
  claim every at, piece in result { suits(piece, split[at], named[at], placed[at]) }

  // Each word that may be a plural is looked up, unless it's part of a name, and no other is.
  claim every at, piece in result {
    if named[at] is none
        and may_be_plural(split[at], forms.of(split[at].text), small_word_set(style)) {
      piece.rule is :word(word) and word.stem == stem_of(names, split[at])
    } else {
      not has_stem(piece.rule)
    }
  }

  all = tokens.split(plain)
  listed = spellings(names, all)
  places = structure.places(all, listed.map(spelling => spelling is not none))
  small_words = small_word_set(style)

  var found = List<Piece>()
  for at, token in all {
    invariant found.size == at

    form: Form? = if token.kind is :word { form_of(token.text, places[at]) } else { none }
    rule: Rule = if listed[at] is some(spelling) {
      :listed(spelling)
    } else if form is some(known) {
      word_rule(token, known, places[at], style, small_words, names)
    } else if token.kind is :ending {
      :fixed(:lowercase, :lowercase)
    } else {
      :fixed(:as_written, :as_written)
    }

    follows_initial = form is not none and places[at].follows_initial
    found.push(Piece { start: token.start, end: token.end, form, rule, follows_initial })
  }

  found
}

// An A that's joined to another word is the letter, and never the article.
fn form_of(word: Str, place: Place) -> Form {
  claim (result is :ordinary) == (forms.of(word) is :ordinary)

  form = forms.of(word)
  if form is :letter and place.is_joined and tokens.visible(word) == "a" { :label } else { form }
}

fn word_rule(
  token: Token,
  form: Form,
  place: Place,
  style: Style,
  small_words: Set<Text>,
  names: Names,
) -> Rule {
  proved require token.kind is :word
  claim if may_be_plural(token, form, small_words) {
    result is :word(word) and word.stem == stem_of(names, token)
  } else {
    not has_stem(result)
  }

  text = tokens.visible(token.text)
  is_small_word = small_words.has(text)
  opens = place.start is :certain
  (first, rest): (LetterCase, LetterCase) = match form {
    :ordinary => {
      look = forms.look(text, is_small_word)
      usual = spared(first_letter(place, style, is_small_word), place)
      stem: Stem? = if text.ends_with("s") and look is not :common {
        stem_of(names, token)
      } else {
        none
      }

      return :word(Word { look, first: usual, opens, stem })
    }
    :letter => (lone_letter(text, place, style, is_small_word), :as_written)
    :label => (label_case(place, style), :as_written)
    :initials => (:capital, :capital)
    // A first word has no time before it, so "2020: P.M. Resigns" keeps both capitals.
    :time_of_day => if place.follows_number and not opens {
      (:lowercase, :lowercase)
    } else {
      (:capital, :capital)
    }
    :lowercase_initials | :ordinal => (:lowercase, :lowercase)
    :code => (:as_written, :as_written)
  }

  :fixed(if opens { :capital } else { spared(first, place) }, rest)
}

// Nothing tells an initial's period from the one in "Part I. The Basics", so the writer decides.
fn spared(first: LetterCase, place: Place) -> LetterCase {
  if first is :lowercase and place.follows_initial { :unsure } else { first }
}

// A letter's case often has a meaning, as in "Plan B" and "the x axis", so sentence case keeps it.
fn lone_letter(letter: Str, place: Place, style: Style, is_small_word: Bool) -> LetterCase {
  usual = first_letter(place, style, is_small_word)
  if letter == "i" or usual is :capital { return :capital }
  if place.is_clipped { return :lowercase }

  // A capital V is more often a numeral or an initial than it is "versus".
  may_be_word = letter == "a" or (is_small_word and letter != "v")
  is_word = may_be_word
    and not place.suits_label
    and not place.is_last
    and place.follows_hyphen == place.precedes_hyphen
  if is_word { usual } else { :as_written }
}

// A label may gain a capital, as any word may, but never loses one.
fn label_case(place: Place, style: Style) -> LetterCase {
  usual = first_letter(place, style, is_small_word: false)
  if usual is :capital { :capital } else { :as_written }
}

// Returns the case that an ordinary word starts with, unless it opens a heading or subtitle.
fn first_letter(place: Place, style: Style, is_small_word: Bool) -> LetterCase {
  if place.is_clipped { return :lowercase }
  if place.follows_hyphen and not style.capitalize_after_hyphen { return :lowercase }
  match style.case {
    :sentence => if place.start is :possible { :as_written } else { :lowercase }
    :title => if is_small_word and not lifts_small_word(place, style) {
      :lowercase
    } else {
      :capital
    }
  }
}

// Returns true if title case capitalizes even a small word in this place.
fn lifts_small_word(place: Place, style: Style) -> Bool {
  is_compound_edge = place.follows_hyphen != place.precedes_hyphen
  is_compound_edge or place.start is :possible or (place.is_last and style.capitalize_last_word)
}

// Small words and compounds, against a model. Each heading is built from its parts, so the model is
// told where the subtitles, quotations and hyphens are, and the package has to find them.

import headline { Case, Style }
import unicode
import ./generated { Writing, pick, write }

// These are common words, so any capitals inside them are shouting.
const words: List<Text> = ["of", "the", "and", "in", "with", "road", "dog's", "don't", "go"]

const hyphens: List<Text> = ["-", "\u{2010}", "\u{2011}"]
const separators: List<Text> = [" ", " ", " ", ", ", "; ", "\n", " / ", "... ", " & "]
const dividers: List<Text> = [": ", "? ", "! ", ". ", " | "]
const quotes: List<(Text, Text)> = [("\"", "\""), ("“", "”"), ("«", "»"), ("‘", "’")]

// In each of these, `mark` picks the punctuation that parts it from the one before.
data Word { choice: u8, writing: Writing, mark: u8 }
data Compound { words: Words, mark: u8 }
data Phrase { compounds: Compounds, quote: u8? }
data Title { phrases: Phrases, mark: u8 }

type Words = List<Word> where 1 <= it.size <= 4
type Compounds = List<Compound> where 1 <= it.size <= 3
type Phrases = List<Phrase> where 1 <= it.size <= 3
type Titles = List<Title> where it.size <= 3

// Where a word stands in its heading, subtitle, quotation and compound.
data Position {
  starts_title: Bool,
  starts_quotation: Bool,
  is_last: Bool,
  part: Size,
  part_count: Size,
}

data Example { written: Text = "", wanted: Text = "" }

fn Example.add(edit self, punctuation: Str) {
  @written.add(punctuation)
  @wanted.add(punctuation)
}

fn gets_capital(written: Str, position: Position, style: Style) -> Bool {
  if position.starts_title { return true }
  if position.part > 0 and not style.capitalize_after_hyphen { return false }
  if style.case is :sentence {
    return position.starts_quotation and unicode.is_upper(Char(written[0]))
  }

  is_small_word = style.small_words.has(written.lower_ascii().trim_suffix("'s"))
  is_compound_end =
    position.part_count > 1 and (position.part == 0 or position.part == position.part_count - 1)
  not is_small_word
    or is_compound_end
    or position.starts_quotation
    or (position.is_last and style.capitalize_last_word)
}

fn Example.add_phrase(edit self, phrase: Phrase, is_first: Bool, is_last: Bool, style: Style) {
  is_quoted = phrase.quote is not none
  for at, compound in phrase.compounds {
    if at > 0 { @add(pick(separators, compound.mark)) }
    for part, word in compound.words {
      if part > 0 { @add(pick(hyphens, word.mark)) }
      starts_phrase = at == 0 and part == 0
      ends_phrase = at == phrase.compounds.size - 1 and part == compound.words.size - 1
      position = Position {
        starts_title: starts_phrase and is_first,
        starts_quotation: starts_phrase and is_quoted,
        is_last: ends_phrase and (is_last or is_quoted),
        part,
        part_count: compound.words.size,
      }

      written = write(pick(words, word.choice), word.writing)
      @written.add(written)
      @wanted.add(
        write(written, if gets_capital(written, position, style) { :capitalized } else { :lower })
      )
    }
  }
}

fn example_of(titles: [Title], style: Style) -> Example {
  var example = Example {}
  for index, title in titles {
    if index > 0 { example.add(pick(dividers, title.mark)) }
    for at, phrase in title.phrases {
      if at > 0 { example.add(" ") }
      quote = phrase.quote.map(choice => quotes[Int(choice) % quotes.size])
      if quote is some((open, _)) { example.add(open) }
      example.add_phrase(phrase, at == 0, at == title.phrases.size - 1, style)
      if quote is some((_, close)) { example.add(close) }
    }
  }

  example
}

test "each word gets the case that its position and the style call for" (
  titles: Titles,
  small_choices: List<u8>,
) {
  own = small_choices.map(choice => pick(words, choice).replace("'s", ""))
  style = Style {
    case: each(Case.all),
    small_words: each(headline.usual_small_words, own),
    capitalize_last_word: each(true, false),
    capitalize_after_hyphen: each(true, false),
  }

  example = example_of(titles, style)
  expect headline.recase(example.written, style).text == example.wanted
}

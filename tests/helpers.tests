// Short ways to call the package, and the checks that several files share.

import headline { Case, Names, Recased, Style }
import unicode
import ./generated { name_list, names }

// Recases a heading, and checks what has to hold of any result: only case has changed, recasing it
// changes nothing, and each flag's offsets are those of its word.
pub fn checked(heading: Str, style: Style, listed: Names) -> Recased {
  once = headline.recase(heading, style, listed)
  expect unicode.fold_simple(once.text) == unicode.fold_simple(heading)
  expect headline.recase(once.text, style, listed).text == once.text
  for doubt in once.doubts { expect once.text[doubt.start..doubt.end] == doubt.word }
  once
}

pub fn styled(heading: Str, style: Style, list: [Text] = []) -> Text {
  checked(heading, style, name_list(list)).text
}

pub fn title(heading: Str, list: [Text] = []) -> Text {
  styled(heading, Style { case: :title }, list)
}

pub fn sentence(heading: Str, list: [Text] = []) -> Text {
  styled(heading, Style { case: :sentence }, list)
}

pub fn flags(heading: Str, case: Case = :title, list: [Text] = []) -> Text {
  flags_of(headline.recase(heading, Style { case }, name_list(list)))
}

// These three are the same, with the `markup` option on.
pub fn marked_title(heading: Str, list: [Text] = []) -> Text {
  styled(heading, Style { case: :title, markup: true }, list)
}

pub fn marked_sentence(heading: Str, list: [Text] = []) -> Text {
  styled(heading, Style { case: :sentence, markup: true }, list)
}

pub fn marked_flags(heading: Str, case: Case = :title, list: [Text] = []) -> Text {
  flags_of(headline.recase(heading, Style { case, markup: true }, name_list(list)))
}

// Returns each flagged word and its reason.
pub fn flags_of(recased: Recased) -> Text {
  recased.doubts.map(doubt => "{doubt.word} {doubt.reason.name}").join(", ")
}

// Recases `pattern` with `filler` in the place of each □, and returns the result and its flags with
// the □ put back. So two fillers have the same outcome if both are kept, and are read alike.
pub fn outcome(pattern: Str, filler: Str, style: Style) -> Text {
  recased = headline.recase(pattern.replace("□", filler), style, name_list(names))
  "{recased.text} [{flags_of(recased)}]".replace(filler, "□")
}

// This is for a test whose answer would change if a generated style made one of its words small.
pub fn with_usual_small_words(style: Style) -> Style {
  Style { ..style, small_words: headline.usual_small_words }
}

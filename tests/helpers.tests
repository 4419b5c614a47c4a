import headline { Case, Names, Style }

// Recases a heading, and also checks that recasing the result changes nothing.
pub fn styled(heading: Str, style: Style, list: [Text] = []) -> Text {
  names = Names.of(list) catch e { panic("{e}") }
  once = headline.recase(heading, style, names).text
  expect headline.recase(once, style, names).text == once
  once
}

pub fn title(heading: Str, names: [Text] = []) -> Text {
  styled(heading, Style { case: :title }, names)
}

pub fn sentence(heading: Str, names: [Text] = []) -> Text {
  styled(heading, Style { case: :sentence }, names)
}

// Returns each flagged word and its reason.
pub fn flags(heading: Str, case: Case = :title, list: [Text] = []) -> Text {
  styled_flags(heading, Style { case }, list)
}

// These three are the same, with the `markup` option on.
pub fn marked_title(heading: Str, names: [Text] = []) -> Text {
  styled(heading, Style { case: :title, markup: true }, names)
}

pub fn marked_sentence(heading: Str, names: [Text] = []) -> Text {
  styled(heading, Style { case: :sentence, markup: true }, names)
}

pub fn marked_flags(heading: Str, case: Case = :title, list: [Text] = []) -> Text {
  styled_flags(heading, Style { case, markup: true }, list)
}

fn styled_flags(heading: Str, style: Style, list: [Text]) -> Text {
  names = Names.of(list) catch e { panic("{e}") }
  doubts = headline.recase(heading, style, names).doubts
  doubts.map(doubt => "{doubt.word} {doubt.reason.name}").join(", ")
}

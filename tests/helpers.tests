import headline { Style }

// Recases a heading, and also checks that recasing the result changes nothing.
pub fn styled(heading: Str, style: Style) -> Text {
  once = headline.recase(heading, style).text
  expect headline.recase(once, style).text == once
  once
}

pub fn title(heading: Str) -> Text { styled(heading, Style { case: :title }) }
pub fn sentence(heading: Str) -> Text { styled(heading, Style { case: :sentence }) }

fn cut(text: Str) -> Text { split(text.char_list()).map(token => token.text).join("|") }

expect cut("") == ""
expect cut("war,  peace") == "war|,|  |peace"
expect cut("a\u{a0}b\tc") == "a| |b| |c"
expect cut("well-known") == "well|-|known"

// Apostrophes
expect cut("don’t o'clock") == "don't| |o'clock"
expect cut("o'dell's we'll") == "o'dell|'s| |we|'ll"
expect cut("yahoo!'s kids' 's'") == "yahoo|!|'s| |kids|'| |'|s|'"
expect cut("friend(s) (s)") == "friend|(s)| |(|s|)"
expect cut("donʼt c#'s (it)'s") == "don't| |c|#|'s| |(|it|)|'s"

// A number has no case to protect.
expect cut("#1 /2") == "#|1| |/|2"

expect cut("tom&jerry") == "tom|&|jerry"
expect cut("u.s. max_size at&t rock&roll") == "u.s|.| |max_size| |at&t| |rock|&|roll"

// A combining accent and a soft hyphen are parts of their word.
expect cut("re\u{301}su\u{ad}me") == "re\u{301}su\u{ad}me"

test "an invisible joiner is part of its word" {
  joiner = each('\u{200c}', '\u{200d}', '\u{2060}')
  expect cut("shelf{joiner}ful") == "shelf{joiner}ful"
}

// A path keeps its first marks.
expect cut("~/a ./b ../c \\d") == "~/a| |./b| |../c| |\\d"

test "the tokens cover the text, in order" (text: Text) {
  var reached = 0
  for token in split(text.char_list()) {
    expect token.start == reached and token.end > reached
    reached = token.end
  }

  expect reached == text.char_count()
}

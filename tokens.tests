fn cut(text: Str) -> Text { split(text.char_list()).map(token => token.text).join("|") }

expect cut("") == ""
expect cut("war,  peace") == "war|,|  |peace"
expect cut("a\u{a0}b\tc") == "a| |b| |c"
expect cut("well-known") == "well|-|known"

// Apostrophes
expect cut("don’t o'clock") == "don't| |o'clock"
expect cut("o'dell's we'll") == "o'dell|'s| |we|'ll"
expect cut("yahoo!'s kids' 's'") == "yahoo|!|'s| |kids|'| |'|s|'"
expect cut("friend(s) (s)") == "friend|(s)| |(|s|)"

expect cut("u.s. max_size at&t rock&roll") == "u.s|.| |max_size| |at&t| |rock|&|roll"

// A combining accent and a soft hyphen are parts of their word.
expect cut("re\u{301}su\u{ad}me") == "re\u{301}su\u{ad}me"

test "the tokens cover the text, in order" (text: Text) {
  var reached = 0
  for token in split(text.char_list()) {
    expect token.start == reached and token.end > reached
    reached = token.end
  }

  expect reached == text.char_count()
}

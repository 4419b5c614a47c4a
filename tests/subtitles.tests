import ./helpers { sentence, title }

test "the first word of a subtitle is capitalized, however small" {
  divider =
    each(": ", ":", "? ", "?", "! ", ". ", " | ", " - ", " – ", "—", " — ", "--", " -- ", ": (")
  expect title("the dune{divider}a review of it") == "The Dune{divider}A Review of It"
  expect sentence("The Dune{divider}a Long Review") == "The dune{divider}A long review"
}

expect title("what dreams are made of: a memoir") == "What Dreams Are Made Of: A Memoir"
expect sentence("1984: a novel") == "1984: A novel"
expect sentence("1. the start") == "1. The start"
expect sentence("1) the start") == "1) The start"
expect sentence("(the start)") == "(The start)"

// Punctuation that doesn't start a subtitle
expect title("war; a history, a warning") == "War; a History, a Warning"
expect title("mr. and mrs. smith vs. the world") == "Mr. and Mrs. Smith vs. the World"
expect sentence("wait... and see") == "Wait... and see"
expect sentence("the war—and the peace—that made us") == "The war—and the peace—that made us"
expect sentence("war, 1914 – 1918 – a history") == "War, 1914 – 1918 – A history"
expect sentence("using --help well") == "Using --help well"

test "title case treats a quotation as a title of its own" {
  (open, close) = each(("\"", "\""), ("“", "”"), ("'", "'"), ("‘", "’"), ("„", "“"), ("«", "»"))
  expect title("notes on {open}a life to live for{close} and more")
    == "Notes on {open}A Life to Live For{close} and More"
}

expect title(`"why me?" and other questions`) == `"Why Me?" and Other Questions`
expect title(`"we won." a look back`) == `"We Won." A Look Back`

// Sentence case capitalizes speech, and leaves the start of another quotation as it was written.
expect sentence(`mayor says, "we will win"`) == `Mayor says, "We will win"`
expect sentence(`why "fake news" spreads`) == `Why "fake news" spreads`
expect sentence(`Reading "The Road" Again`) == `Reading "The road" again`
expect sentence(`on "lo", "hi" and so on`) == `On "lo", "hi" and so on`

// An apostrophe isn't a quote.
expect title("rock 'N' roll in the kids' room") == "Rock 'n' Roll in the Kids' Room"
expect title("'tis the season") == "'Tis the Season"

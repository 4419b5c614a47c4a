import ./helpers { sentence, title }

test "title case treats a quotation as a title of its own" {
  (open, close) = each(
    ("\"", "\""),
    ("“", "”"),
    ("'", "'"),
    ("‘", "’"),
    ("„", "“"),
    ("«", "»"),
    ("‚", "‘"),
    ("‹", "›"),
    ("›", "‹"),
  )
  expect title("notes on {open}a life to live for{close} and more")
    == "Notes on {open}A Life to Live For{close} and More"
}

test "a quotation can open straight after a bracket, a dash or another quote" {
  before = each(" (", " [", "–", " -", " \"", " “")
  expect title("notes{before}'a life' here") == "Notes{before}'A Life' Here"
}

expect title(`notes:"a life" here`) == `Notes:"A Life" Here`
expect title(`what to look for "'a life' revisited"`) == `What to Look for "'A Life' Revisited"`
expect title("what to look for “'a life' revisited”") == "What to Look for “'A Life' Revisited”"
expect title(`at 10:"a life"`) == `At 10:"A Life"`
expect title(`notes ["a life"] here`) == `Notes ["A Life"] Here`
expect title(`notes—"a life"—and more`) == `Notes—"A Life"—and More`
expect title(`"why me?" and other questions`) == `"Why Me?" and Other Questions`
expect title(`"we won." a look back`) == `"We Won." A Look Back`

// Sentence case capitalizes speech, and leaves the start of another quotation as it was written.
expect sentence(`mayor says, "we will win"`) == `Mayor says, "We will win"`
expect sentence(`mayor (retired), "we will win"`) == `Mayor (retired), "We will win"`
expect sentence(`why "fake news" spreads`) == `Why "fake news" spreads`
expect sentence(`Reading "The Road" Again`) == `Reading "The road" again`
expect sentence(`on "lo", "hi" and so on`) == `On "lo", "hi" and so on`

// An apostrophe isn't a quote.
expect title("rock 'N' roll in the kids' room") == "Rock 'n' Roll in the Kids' Room"
expect title("rock ‘N’ roll") == "Rock ‘n’ Roll"
expect sentence("Go Get, 'Em Now") == "Go get, 'em now"
expect title("'tis the season") == "'Tis the Season"

// A quote with a space on both sides neither opens nor closes.
expect title(`the sign for " and its uses`) == `The Sign for " and Its Uses`

expect title("notes on ‘“the road” again’") == "Notes on ‘“The Road” Again’"
expect title(`on 'reading "dune"', and more`) == `On 'Reading "Dune"', and More`
expect title(`notes on *"the road"* again`) == `Notes on *"The Road"* Again`
expect title(`on "pre-", and more`) == `On "Pre-", and More`

test "marks around a quotation change no word's case" {
  (open, close) = each(("\"", "\""), ("“", "”"), ("'", "'"), ("‘", "’"), ("«", "»"))
  (left, right) = each(("\"", "\""), ("“", "”"), ("‘", "’"), ("«", "»"), ("**", "**"), ("_", "_"))
  after = each("", ",", ";")
  wanted = "Notes on {left}{open}The Way In{close}{right}{after} and More"
  expect title(wanted.lower_ascii()) == wanted
}

import ./helpers { sentence, title }

test "the first word of a subtitle is capitalized, however small" {
  divider =
    each(": ", ":", "? ", "?", "! ", ". ", " | ", " - ", " – ", "—", " — ", "--", " -- ", ": (")
  expect title("the dune{divider}a review of it") == "The Dune{divider}A Review of It"
  expect sentence("The Dune{divider}a Long Review") == "The dune{divider}A long review"
}

expect title("what dreams are made of: a memoir") == "What Dreams Are Made Of: A Memoir"
expect sentence("1984: a novel") == "1984: A novel"
expect sentence("1. the start") == "1. The start"
expect sentence("1) the start") == "1) The start"
expect sentence("  1) the start") == "  1) The start"
expect sentence("step 1) the start") == "Step 1) the start"
expect sentence("(the start)") == "(The start)"

// Punctuation that doesn't start a subtitle
expect title("war; a history, a warning") == "War; a History, a Warning"
expect title("mr. and mrs. smith vs. the world") == "Mr. and Mrs. Smith vs. the World"
expect sentence("wait... and see") == "Wait... and see"
expect sentence("the war—and the peace—that made us") == "The war—and the peace—that made us"
expect sentence("war, 1914 – 1918 – a history") == "War, 1914 – 1918 – A history"
expect title("war (see it.) and peace") == "War (See It.) and Peace"
expect title("war –and peace") == "War –and Peace"
expect title("war– and peace") == "War– and Peace"
expect sentence("using --help well") == "Using --help well"
expect sentence("--help — a guide") == "--Help — A guide"
expect sentence("  - dune - a review") == "  - Dune - A review"
expect sentence("on i-- and i++") == "On I-- and I++"

// Dashes only pair up within one subtitle.
expect title("war - a history: peace - a hope") == "War - A History: Peace - A Hope"
expect title("war - a lie - and peace: hope - a tale") == "War - a Lie - and Peace: Hope - A Tale"

// A short word isn't an abbreviation unless it's a known one.
expect title("let it go. a memoir") == "Let It Go. A Memoir"
expect title("plan B. the sequel") == "Plan B. the Sequel"
expect sentence("by É. de vries") == "By É. de vries"
expect sentence("by E\u{301}. de vries") == "By E\u{301}. de vries"
expect title("the u.s. and the rest") == "The U.S. and the Rest"

test "a colon or a dash divides unless there's a number on both sides" {
  mark = each(":", " : ", " - ", " – ", "—")
  expect title("what to look for{mark}10 tips") == "What to Look For{mark}10 Tips"
  expect title("the top 10{mark}a list") == "The Top 10{mark}A List"
  expect title("from 9{mark}10 - a diary") == "From 9{mark}10 - A Diary"
  expect title("a 9{mark}10 win - a lie - and more") == "A 9{mark}10 Win - a Lie - and More"
}

test "title case treats a quotation as a title of its own" {
  (open, close) = each(
    ("\"", "\""),
    ("“", "”"),
    ("'", "'"),
    ("‘", "’"),
    ("„", "“"),
    ("«", "»"),
    ("‚", "‘"),
    ("‹", "›"),
    ("›", "‹"),
  )
  expect title("notes on {open}a life to live for{close} and more")
    == "Notes on {open}A Life to Live For{close} and More"
}

test "a quotation can open straight after a bracket, a dash or another quote" {
  before = each(" (", " [", "–", " -", " \"", " “")
  expect title("notes{before}'a life' here") == "Notes{before}'A Life' Here"
}

expect title(`notes:"a life" here`) == `Notes:"A Life" Here`
expect title(`what to look for "'a life' revisited"`) == `What to Look for "'A Life' Revisited"`
expect title("what to look for “'a life' revisited”") == "What to Look for “'A Life' Revisited”"
expect title(`at 10:"a life"`) == `At 10:"A Life"`
expect title(`notes ["a life"] here`) == `Notes ["A Life"] Here`
expect title(`notes—"a life"—and more`) == `Notes—"A Life"—and More`
expect title(`"why me?" and other questions`) == `"Why Me?" and Other Questions`
expect title(`"we won." a look back`) == `"We Won." A Look Back`

// Sentence case capitalizes speech, and leaves the start of another quotation as it was written.
expect sentence(`mayor says, "we will win"`) == `Mayor says, "We will win"`
expect sentence(`mayor (retired), "we will win"`) == `Mayor (retired), "We will win"`
expect sentence(`why "fake news" spreads`) == `Why "fake news" spreads`
expect sentence(`Reading "The Road" Again`) == `Reading "The road" again`
expect sentence(`on "lo", "hi" and so on`) == `On "lo", "hi" and so on`

// An apostrophe isn't a quote.
expect title("rock 'N' roll in the kids' room") == "Rock 'n' Roll in the Kids' Room"
expect title("rock ‘N’ roll") == "Rock ‘n’ Roll"
expect sentence("Go Get, 'Em Now") == "Go get, 'em now"
expect title("'tis the season") == "'Tis the Season"

// A quote with a space on both sides neither opens nor closes.
expect title(`the sign for " and its uses`) == `The Sign for " and Its Uses`

test "a heading can start with any mark" {
  mark = each(".", ". ", "... ", ":", "? ", ") ", "--", "— ", "'", "\" ")
  first = if mark == "." { "and" } else { "And" }  // ".and" is an address.
  expect title("{mark}and so on") == "{mark}{first} So On"
}

// An ellipsis may have spaces in it.
expect title("wait . . . and see") == "Wait . . . and See"
expect sentence("wait. . . and see") == "Wait. . . and see"
expect sentence("the end. ...and more. .env too") == "The end. ...And more. .env too"

// A heading may be numbered with a letter, or in brackets.
expect title("I. The Beginning") == "I. The Beginning"
expect sentence("V. Results") == "V. Results"
expect title("(1) the start") == "(1) The Start"
expect sentence("E. coli is back") == "E. coli is back"
expect title("R. v. smith and Q. and more") == "R. v. Smith and Q. and More"
expect title("v2.1 of the app") == "V2.1 of the App"

test "however a heading is numbered, its text keeps its capital" {
  (open, close) = each(("", "."), ("", ")"), ("(", ")"), ("[", "]"))
  number = each("1", "12", "2.1", "I", "IV", "X", "A", "B", "A.1")
  label = each("{open}{number}{close}", "A.1", "2.1")
  expect title("{label} the start") == "{label} The Start"
  expect sentence("{label} The Start") == "{label} The start"
}

expect title("notes on ‘“the road” again’") == "Notes on ‘“The Road” Again’"
expect title(`on 'reading "dune"', and more`) == `On 'Reading "Dune"', and More`
expect title(`notes on *"the road"* again`) == `Notes on *"The Road"* Again`
expect title(`on "pre-", and more`) == `On "Pre-", and More`

test "marks around a quotation change no word's case" {
  (open, close) = each(("\"", "\""), ("“", "”"), ("'", "'"), ("‘", "’"), ("«", "»"))
  (left, right) = each(("\"", "\""), ("“", "”"), ("‘", "’"), ("«", "»"), ("**", "**"), ("_", "_"))
  after = each("", ",", ";")
  wanted = "Notes on {left}{open}The Way In{close}{right}{after} and More"
  expect title(wanted.lower_ascii()) == wanted
}

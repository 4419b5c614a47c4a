import ./helpers { sentence, title }

test "the first word of a subtitle is capitalized, however small" {
  divider =
    each(": ", ":", "? ", "?", "! ", ". ", " | ", " - ", " – ", "—", " — ", "--", " -- ", ": (")
  expect title("the dune{divider}a review of it") == "The Dune{divider}A Review of It"
  expect sentence("The Dune{divider}a Long Review") == "The dune{divider}A long review"
}

expect title("what dreams are made of: a memoir") == "What Dreams Are Made Of: A Memoir"
expect sentence("1984: a novel") == "1984: A novel"
expect sentence("1. the start") == "1. The start"
expect sentence("1) the start") == "1) The start"
expect sentence("  1) the start") == "  1) The start"
expect sentence("step 1) the start") == "Step 1) the start"
expect sentence("(the start)") == "(The start)"

// Punctuation that doesn't start a subtitle
expect title("war; a history, a warning") == "War; a History, a Warning"
expect title("mr. and mrs. smith vs. the world") == "Mr. and Mrs. Smith vs. the World"
expect sentence("wait... and see") == "Wait... and see"
expect sentence("the war—and the peace—that made us") == "The war—and the peace—that made us"
expect sentence("war, 1914 – 1918 – a history") == "War, 1914 – 1918 – A history"
expect title("war (see it.) and peace") == "War (See It.) and Peace"
expect title("war –and peace") == "War –and Peace"
expect title("war– and peace") == "War– and Peace"
expect sentence("using --help well") == "Using --help well"
expect sentence("--help — a guide") == "--Help — A guide"
expect sentence("  - dune - a review") == "  - Dune - A review"
expect sentence("on i-- and i++") == "On I-- and I++"

// Dashes only pair up within one subtitle.
expect title("war - a history: peace - a hope") == "War - A History: Peace - A Hope"
expect title("war - a lie - and peace: hope - a tale") == "War - a Lie - and Peace: Hope - A Tale"

// A short word isn't an abbreviation unless it's a known one.
expect title("let it go. a memoir") == "Let It Go. A Memoir"
expect title("plan B. the sequel") == "Plan B. the Sequel"
expect sentence("by É. de vries") == "By É. de vries"
expect sentence("by E\u{301}. de vries") == "By E\u{301}. de vries"
expect title("the u.s. and the rest") == "The U.S. and the Rest"

test "a colon or a dash divides unless there's a number on both sides" {
  mark = each(":", " : ", " - ", " – ", "—")
  expect title("what to look for{mark}10 tips") == "What to Look For{mark}10 Tips"
  expect title("the top 10{mark}a list") == "The Top 10{mark}A List"
  expect title("from 9{mark}10 - a diary") == "From 9{mark}10 - A Diary"
  expect title("a 9{mark}10 win - a lie - and more") == "A 9{mark}10 Win - a Lie - and More"
}

test "a heading can start with any mark" {
  mark = each(".", ". ", "... ", ":", "? ", ") ", "--", "— ", "'", "\" ")
  first = if mark == "." { "and" } else { "And" }  // ".and" is an address.
  expect title("{mark}and so on") == "{mark}{first} So On"
}

// An ellipsis may have spaces in it.
expect title("wait . . . and see") == "Wait . . . and See"
expect sentence("wait. . . and see") == "Wait. . . and see"
expect sentence("the end. ...and more. .env too") == "The end. ...And more. .env too"

// A heading may be numbered with a letter, or in brackets.
expect title("I. The Beginning") == "I. The Beginning"
expect sentence("V. Results") == "V. Results"
expect title("(1) the start") == "(1) The Start"
expect sentence("E. coli is back") == "E. coli is back"
expect title("R. v. smith and Q. and more") == "R. v. Smith and Q. and More"
expect title("v2.1 of the app") == "V2.1 of the App"

test "however a heading is numbered, its text keeps its capital" {
  (open, close) = each(("", "."), ("", ")"), ("(", ")"), ("[", "]"))
  number = each("1", "12", "2.1", "I", "IV", "X", "A", "B", "A.1")
  label = each("{open}{number}{close}", "A.1", "2.1")
  expect title("{label} the start") == "{label} The Start"
  expect sentence("{label} The Start") == "{label} The start"
}

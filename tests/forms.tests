import headline { Style }
import ./generated { Part, Writing, heading_of, write }
import ./helpers { flags, sentence, styled, title }

// Numbers and codes
expect title("the 21ST century and the 1990S") == "The 21st Century and the 1990s"
expect title("from mp3 to 4K on a 5S at 10:30") == "From mp3 to 4K on a 5S at 10:30"
expect sentence("mp3 Players Set max_Size") == "Mp3 players set max_Size"
expect title("set max_size to 東京ABC") == "Set max_size to 東京ABC"
expect sentence("10 Ways To Save") == "10 ways to save"
expect sentence("2.1 The Start") == "2.1 The start"
expect sentence("2.5 million people") == "2.5 million people"
expect title("2.5-in-1 tools") == "2.5-in-1 Tools"
expect title("2.1 the start") == "2.1 The Start"
expect title(" 2.1 the start") == " 2.1 The Start"

// Initials
expect title("the u.s. and the q&a") == "The U.S. and the Q&A"
expect sentence("Fruit, E.G. Pears, At 9 A.M. Daily") == "Fruit, e.g. pears, at 9 a.m. daily"
expect sentence("e.g. this") == "E.g. this"
expect sentence("A Ph.D. At AT&T") == "A Ph.D. at AT&T"
expect title("P.M. Resigns at 9 A.M.") == "P.M. Resigns at 9 a.m."
expect title("the p.m. resigns at 10:30 P.M.") == "The P.M. Resigns at 10:30 p.m."
expect flags("P.M. Resigns at 9 A.M.") == ""
expect flags("the p.m. resigns at 10:30 P.M.") == ""

test "a.m. and p.m. are lowercase after a number" (before: Part, writing: Writing, style: Style) {
  initials = each("a.m.", "p.m.")
  time = each("9 ", "10:30 ", "9.30\u{a0}", "9-", "9 (", "9ish ")
  heading = "{heading_of([before])} at {time}{write(initials, writing)}"
  expect styled(heading, style).ends_with(initials)
}

test "a.m. and p.m. are capitals, like other initials, where they aren't a time" (
  writing: Writing,
  style: Style,
) {
  initials = each("A.M.", "P.M.", "U.S.")
  lead =
    each("", "the ", "ex-", "mp3 ", "9 say ", "9 a.m. or ", "on “", "plan B. ", "2020: ", "1. ")
  expect styled("{lead}{write(initials, writing)} quits", style).contains("{initials} ")
}

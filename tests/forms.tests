import headline { Style }
import ./generated { Part, Writing, heading_of, write }
import ./helpers { flags, sentence, styled, title }

// Numbers and codes
expect title("the 21ST century and the 1990S") == "The 21st Century and the 1990s"
expect title("from mp3 to 4K on a 5S at 10:30") == "From mp3 to 4K on a 5S at 10:30"
expect sentence("mp3 Players Set max_Size") == "Mp3 players set max_Size"
expect title("set max_size to 東京ABC") == "Set max_size to 東京ABC"
expect sentence("10 Ways To Save") == "10 ways to save"
expect sentence("2.1 The Start") == "2.1 The start"
expect sentence("2.5 million people") == "2.5 million people"
expect title("2.5-in-1 tools") == "2.5-in-1 Tools"
expect title("2.1 the start") == "2.1 The Start"
expect title(" 2.1 the start") == " 2.1 The Start"

// Initials
expect title("the u.s. and the q&a") == "The U.S. and the Q&A"
expect sentence("Fruit, E.G. Pears, At 9 A.M. Daily") == "Fruit, e.g. pears, at 9 a.m. daily"
expect sentence("e.g. this") == "E.g. this"
expect sentence("A Ph.D. At AT&T") == "A Ph.D. at AT&T"
expect title("P.M. Resigns at 9 A.M.") == "P.M. Resigns at 9 a.m."
expect title("the p.m. resigns at 10:30 P.M.") == "The P.M. Resigns at 10:30 p.m."
expect flags("P.M. Resigns at 9 A.M.") == ""
expect flags("the p.m. resigns at 10:30 P.M.") == ""

test "a.m. and p.m. are lowercase after a number" (before: Part, writing: Writing, style: Style) {
  initials = each("a.m.", "p.m.")
  time = each("9 ", "10:30 ", "9.30\u{a0}", "9-", "9 (", "9ish ")
  heading = "{heading_of([before])} at {time}{write(initials, writing)}"
  expect styled(heading, style).ends_with(initials)
}

test "elsewhere they're capitals, like other initials" (writing: Writing, style: Style) {
  initials = each("A.M.", "P.M.", "U.S.")
  lead =
    each("", "the ", "ex-", "mp3 ", "9 say ", "9 a.m. or ", "on “", "plan B. ", "2020: ", "1. ")
  expect styled("{lead}{write(initials, writing)} quits", style).contains("{initials} ")
}

// Lone letters
expect sentence("What i Know And i'm Told") == "What I know and I'm told"
expect sentence("Plan B On The x Axis") == "Plan B on the x axis"
expect title("the e-mail of roe v. wade") == "The E-Mail of Roe v. Wade"
expect title("How To Build A Boat") == "How to Build a Boat"
expect title("Vitamin A For Kids") == "Vitamin A for Kids"
expect title("how to plan a trip") == "How to Plan a Trip"
expect sentence("The A-List Will Rent-A-Car") == "The A-list will rent-a-car"
expect sentence("Why She Got An A") == "Why she got an A"
expect title("poems by A. smith") == "Poems by A. Smith"
expect title("Henry V Returns") == "Henry V Returns"
expect styled("Ortega Y Gasset", Style { small_words: ["y"] }) == "Ortega y Gasset"

test "a capital A straight before punctuation is a label, and not the article" {
  after = each("'s", "’s", "(s)", ".", ",", ";", ")", "]", "+", "*", "/", "–", "…", "%")
  next = if after == "." { "And" } else { "and" }  // The period may end a sentence.
  expect title("We Got An A{after} And More") == "We Got an A{after} {next} More"
  expect sentence("We Got An A{after} And More") == "We got an A{after} {next} more"
}

expect title("An A—Not A B—Wins") == "An A—Not a B—Wins"
expect title("An A--Not A B--Wins") == "An A--Not a B--Wins"
expect title(`Take A "Break" Now`) == `Take a "Break" Now`
expect title("Their Plan—A Lie—Failed") == "Their Plan—a Lie—Failed"

// The article is lowered in sentence case, whatever the style's small words are.
expect styled("Build A Boat", Style { case: :sentence, small_words: [] }) == "Build a boat"

expect title("Getting From A To B") == "Getting From A to B"
expect title("A Q & A With Ann") == "A Q & A With Ann"
expect sentence("She Got An A In Math") == "She got an A in math"
expect title("Make A To-Do List") == "Make a To-Do List"
expect title("You And I And A Dog") == "You and I and a Dog"

test "a capital A stays, and is flagged, where no article could stand" (style: Style) {
  before = each("the", "an", "Q and", "M &", "B or", "B vs.", "see")
  after = if before == "see" {
    each("to Z", "and B", "& E", "vs. B", "is best", "in math")
  } else {
    "today"
  }

  recased = headline.recase("now {before} A {after}", style)
  expect recased.text.contains(" A ")
  if style.case is :sentence { expect recased.doubts.any(doubt => doubt.word == "A") }
}

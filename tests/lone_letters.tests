// A word of one letter, which may be a small word or a label.

import headline { Doubt, Recased, Style }
import unicode
import ./generated { Part, heading_of, name_list, names, pick, words, write }
import ./helpers {
  flags, marked_flags, marked_title, sentence, styled, title, with_usual_small_words,
}

expect sentence("What i Know And i'm Told") == "What I know and I'm told"
expect sentence("Plan B On The x Axis") == "Plan B on the x axis"
expect title("the e-mail of roe v. wade") == "The E-Mail of Roe v. Wade"
expect title("How To Build A Boat") == "How to Build a Boat"
expect title("Vitamin A For Kids") == "Vitamin A for Kids"
expect title("how to plan a trip") == "How to Plan a Trip"
expect sentence("The A-List Will Rent-A-Car") == "The A-list will rent-a-car"
expect sentence("Why She Got An A") == "Why she got an A"
expect title("poems by A. smith") == "Poems by A. Smith"
expect title("Henry V Returns") == "Henry V Returns"
expect styled("Ortega Y Gasset", Style { small_words: ["y"] }) == "Ortega y Gasset"

test "a capital A straight before punctuation is a label, and not the article" {
  after = each("'s", "’s", "(s)", ".", ",", ";", ")", "]", "+", "*", "/", "–", "…", "%")
  next = if after == "." { "And" } else { "and" }  // The period may end a sentence.
  expect title("We Got An A{after} And More") == "We Got an A{after} {next} More"
  expect sentence("We Got An A{after} And More") == "We got an A{after} {next} more"
}

expect title("An A—Not A B—Wins") == "An A—Not a B—Wins"
expect title("An A--Not A B--Wins") == "An A--Not a B--Wins"
expect title(`Take A "Break" Now`) == `Take a "Break" Now`
expect title("Their Plan—A Lie—Failed") == "Their Plan—a Lie—Failed"

// The article is lowered in sentence case, whatever the style's small words are.
expect styled("Build A Boat", Style { case: :sentence, small_words: [] }) == "Build a boat"

expect title("Getting From A To B") == "Getting From A to B"
expect title("A Q & A With Ann") == "A Q & A With Ann"
expect sentence("She Got An A In Math") == "She got an A in math"
expect title("Make A To-Do List") == "Make a To-Do List"
expect title("You And I And A Dog") == "You and I and a Dog"

test "a capital A stays, and is flagged, where no article could stand" (style: Style) {
  before = each("the", "an", "Q and", "M &", "B or", "B vs.", "see")
  after = if before == "see" {
    each("to Z", "and B", "& E", "vs. B", "is best", "in math")
  } else {
    "today"
  }

  recased = headline.recase("now {before} A {after}", style)
  expect recased.text.contains(" A ")
  if style.case is :sentence { expect recased.doubts.any(doubt => doubt.word == "A") }
}

test "a lone letter that can't be a small word keeps its capital" (
  before: List<Part>,
  after: List<Part>,
  style: Style,
) {
  usual = with_usual_small_words(style)
  label = each("B", "V", "É", "Plan A", "A's", "A;", "A*", "[A]", "A—", "A-")
  lead = "{heading_of(before)} the "
  recased = headline.recase("{lead}{label} {heading_of(after)}", usual, name_list(names)).text
  letter = label.char_list().find_last_where(c => unicode.is_upper(c)) else panic("no capital")
  expect unicode.is_upper(recased.char_list()[lead.char_count() + letter])
}

// A slash, an en dash or a plus sign may join an A to a word.
test "the A of N/A isn't the article" {
  (heading, recased) = each(
    ("tips for a/b tests with n/a values", "Tips for A/B Tests With N/A Values"),
    ("Ctrl+A Sorts Form 10-K/A in Z–A Order", "Ctrl+A Sorts Form 10-K/A in Z–A Order"),
  )
  expect title(heading) == recased
  expect flags(heading) == ""
  expect sentence("Handling N/A and n/a values") == "Handling N/A and n/a values"
  expect flags("Handling N/A and n/a values", :sentence) == ""
}

test "N/A keeps its capitals in a style that lowers last words and compounds" {
  style = Style { capitalize_last_word: false, capitalize_after_hyphen: false }
  recased = headline.recase("a well-known n/a value to look for", style)
  expect recased.text == "A Well-known N/A Value to Look for"
  expect recased.doubts.is_empty()
}

test "a slash that's an entity joins an A, and starts an IP number's path" {
  heading = "n&#47;a at 192.0.2.1&#47;admin"
  expect marked_title(heading) == "N&#47;A at 192.0.2.1&#47;admin"
  expect marked_flags(heading) == ""
}

expect title("Rent-A-Car or A Boat") == "Rent-a-Car or a Boat"
expect flags("Rent-A-Car or A Boat") == ""

// Returns `recased` with a B, in the same case, in the place of the character at `at`.
fn with_b_at(recased: Recased, at: Size) -> Recased {
  var chars = recased.text.char_list()
  chars[at] = if chars[at] is 'A'..='Z' { 'B' } else { 'b' }
  text = Text.from_chars(chars)
  doubts = recased.doubts.map(doubt => Doubt { ..doubt, word: text[doubt.start..doubt.end] })
  Recased { text, doubts }
}

test "a joined A gets the case and flags that a B would" (
  before: List<Part>,
  neighbor: Part,
  after: List<Part>,
  style: Style,
) {
  usual = with_usual_small_words(style)
  mark = each("/", "–", "+")
  word = write(pick(words + ["10", "cat(s)", "example.com"], neighbor.word), neighbor.writing)
  separator = pick([" ", " ", "-", ", ", ". "], neighbor.separator)
  (left, right) = each((" {word}{mark}", separator), (separator, "{mark}{word} "))
  (a, b) = each(("a", "b"), ("A", "B"))
  (lead, rest) = (heading_of(before) + left, right + heading_of(after))
  with_a = headline.recase(lead + a + rest, usual, name_list(names))
  with_b = headline.recase(lead + b + rest, usual, name_list(names))
  expect with_b_at(with_a, lead.char_count()) == with_b
}

expect marked_title("use `ctrl`+a or n/<b>a</b> now") == "Use `ctrl`+A or N/<b>A</b> Now"

test "a /, a – or a + joins an A to nothing if there's a space or no word beside it" {
  mark = each("/", "–", "+")
  expect title("cars{mark} A boat") == "Cars{mark} a Boat"
  expect title("(cars){mark}A boat") == "(Cars){mark}a Boat"
  expect flags("we got A{mark} grades") == "A possible_label"
}

// No other small word or letter is affected.
expect title("cats and/or dogs+the rest") == "Cats and/or Dogs+the Rest"
expect flags("The A/V Club", :sentence) == "V possible_label"

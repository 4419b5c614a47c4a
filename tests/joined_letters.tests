// A lone A that a slash, an en dash or a plus sign joins to a word.

import headline { Doubt, Recased, Style }
import ./generated { Part, heading_of, name_list, names, pick, words, write }
import ./helpers { flags, marked_flags, marked_title, sentence, title, with_usual_small_words }

test "the A of N/A isn't the article" {
  (heading, recased) = each(
    ("tips for a/b tests with n/a values", "Tips for A/B Tests With N/A Values"),
    ("Ctrl+A Sorts Form 10-K/A in Z–A Order", "Ctrl+A Sorts Form 10-K/A in Z–A Order"),
  )
  expect title(heading) == recased
  expect flags(heading) == ""
  expect sentence("Handling N/A and n/a values") == "Handling N/A and n/a values"
  expect flags("Handling N/A and n/a values", :sentence) == ""
}

test "N/A keeps its capitals in a style that lowers last words and compounds" {
  style = Style { capitalize_last_word: false, capitalize_after_hyphen: false }
  recased = headline.recase("a well-known n/a value to look for", style)
  expect recased.text == "A Well-known N/A Value to Look for"
  expect recased.doubts.is_empty()
}

test "a slash that's an entity joins an A, and starts an IP number's path" {
  heading = "n&#47;a at 192.0.2.1&#47;admin"
  expect marked_title(heading) == "N&#47;A at 192.0.2.1&#47;admin"
  expect marked_flags(heading) == ""
}

expect title("Rent-A-Car or A Boat") == "Rent-a-Car or a Boat"
expect flags("Rent-A-Car or A Boat") == ""

// Returns `recased` with a B, in the same case, in the place of the character at `at`.
fn with_b_at(recased: Recased, at: Size) -> Recased {
  var chars = recased.text.char_list()
  chars[at] = if chars[at] is 'A'..='Z' { 'B' } else { 'b' }
  text = Text.from_chars(chars)
  doubts = recased.doubts.map(doubt => Doubt { ..doubt, word: text[doubt.start..doubt.end] })
  Recased { text, doubts }
}

test "a joined A gets the case and flags that a B would" (
  before: List<Part>,
  neighbor: Part,
  after: List<Part>,
  style: Style,
) {
  usual = with_usual_small_words(style)
  mark = each("/", "–", "+")
  word = write(pick(words + ["10", "cat(s)", "example.com"], neighbor.word), neighbor.writing)
  gap = pick([" ", " ", "-", ", ", ". "], neighbor.gap)
  (left, right) = each((" {word}{mark}", gap), (gap, "{mark}{word} "))
  (a, b) = each(("a", "b"), ("A", "B"))
  (lead, rest) = (heading_of(before) + left, right + heading_of(after))
  with_a = headline.recase(lead + a + rest, usual, name_list(names))
  with_b = headline.recase(lead + b + rest, usual, name_list(names))
  expect with_b_at(with_a, lead.char_count()) == with_b
}

expect marked_title("use `ctrl`+a or n/<b>a</b> now") == "Use `ctrl`+A or N/<b>A</b> Now"

test "a mark joins nothing if there's a space or no word beside it" {
  mark = each("/", "–", "+")
  expect title("cars{mark} A boat") == "Cars{mark} a Boat"
  expect title("(cars){mark}A boat") == "(Cars){mark}a Boat"
  expect flags("we got A{mark} grades") == "A possible_label"
}

// No other small word or letter is affected.
expect title("cats and/or dogs+the rest") == "Cats and/or Dogs+the Rest"
expect flags("The A/V Club", :sentence) == "V possible_label"

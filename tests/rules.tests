// The rules in NOTES.md, tried on generated headings. Nothing here calls the package's internals.

import headline { Style }
import unicode
import ./generated { Part, Writing, heading_of, name_list, names, pick, words, write }
import ./helpers { checked, with_usual_small_words }

test "only case changes, and a result is stable" (parts: List<Part>, style: Style) {
  usual = with_usual_small_words(style)
  _ = checked(heading_of(parts), each(style, usual), name_list(names))
}

test "only case changes, and a result is stable, for any text and any name" (
  a: Text,
  name: Text,
  b: Text,
  style: Style,
) {
  _ = checked(a + unicode.upper(name) + b, style, name_list([name]))
}

test "a listed name gets its spelling" (
  before: List<Part>,
  name: Part,
  after: List<Part>,
  style: Style,
) {
  spelling = pick(names, name.word)
  lead = if before.is_empty() { "" } else { heading_of(before) + " " }
  heading = "{lead}{write(spelling, name.writing)} {heading_of(after)}"
  recased = headline.recase(heading, style, name_list(names)).text
  expect recased.char_list()[lead.char_count()..].starts_with(spelling.char_list())
}

test "a first word is capitalized" (
  before: List<Part>,
  first: Part,
  after: List<Part>,
  style: Style,
) {
  word = pick(words.filter(known => known != "nasa"), first.word)
  lead = if before.is_empty() { "" } else { heading_of(before) + ": " }
  heading = "{lead}{write(word, first.writing)} {heading_of(after)}"
  recased = headline.recase(heading, style, name_list(names)).text
  expect not unicode.is_lower(recased.char_list()[lead.char_count()])
}

test "the first word after each kind of subtitle's mark is capitalized" (
  before: List<Part>,
  first: Part,
  after: List<Part>,
  style: Style,
) {
  // The colons keep a dash from pairing up with one of the generated ones.
  mark =
    each(":", " | ", "|", "? ", "! ", "?! ", ". ", ".” ", " - ", " – ", "—", " ― ", "--", " -- ")
  opener = pick(["", "(", "“", "¿", "* "], first.separator)
  word = pick(words.filter(known => known != "nasa"), first.word)
  lead = "{heading_of(before)} news: the end{mark}{opener}"
  heading = "{lead}{write(word, first.writing)} : {heading_of(after)}"
  recased = headline.recase(heading, style, name_list(names)).text
  expect unicode.is_letter(recased.char_list()[lead.char_count()])
  expect not unicode.is_lower(recased.char_list()[lead.char_count()])
}

test "the space around a heading makes no difference" (parts: List<Part>, style: Style) {
  heading = each("", "1) ", "2.1 ", "- ", "-", "--", "'") + heading_of(parts).trim()
  bare = headline.recase(heading, style, name_list(names)).text
  expect headline.recase(" \t{heading} \n", style, name_list(names)).text == " \t{bare} \n"
}

test "an address is left alone" (
  before: List<Part>,
  writing: Writing,
  after: List<Part>,
  style: Style,
) {
  address = write(each("https://a.example/the-iphone?of=npm", "van.gogh@nasa.gov"), writing)
  heading = "{heading_of(before)} {address} {heading_of(after)}"
  expect headline.recase(heading, style, name_list(names)).text.contains(address)
}

test "an unknown short word in capitals is flagged" (
  before: List<Part>,
  after: List<Part>,
  style: Style,
) {
  heading = "{heading_of(before)} JAXA {heading_of(after)}"
  doubts = headline.recase(heading, style, name_list(names)).doubts

  // A style can make the word known.
  is_small_word =
    style.small_words.any(word => word.trim().trim_suffix(".").lower_ascii() == "jaxa")
  expect doubts.any(doubt => doubt.word.lower_ascii() == "jaxa") == not is_small_word
}

// Each of these would take minutes if a scan went back over the text for every character.
test "a very long heading is recased" {
  set_time_limit(120s)
  unit = each(
    "a",
    "#",
    "a-",
    "a.",
    "'s",
    "\"",
    "AB ",
    "van ",
    "s",
    "NPMS ",
    "a:",
    "-#",
    "=/",
    " \u{ad}",
    "-@",
    "*",
    "*\"",
    "-localhost:",
    "/a_localhost/",
    "\{.a",
    " .a",
    "1.",
    "_1.1.1.1/",
    "_1.1.1.1?",
    "-1.1.1.1:",
    "!",
    "!a",
    "...a.com",
    "👉a👉a.com",
    "!a!a.md",
  )
  _ = checked("a" + unit.repeat(100_000 / unit.size), Style {}, name_list(names))
}

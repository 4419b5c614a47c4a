// The period after a lone letter, which may be an initial's or may end a sentence.

import headline { Doubt, Style }
import unicode
import ./generated { Part, heading_of, name_list, names, pick, words, write }
import ./helpers { flags, sentence, title }

expect title("Appendix B. The Data") == "Appendix B. The Data"
expect sentence("Appendix B. The Data") == "Appendix B. The data"
expect title("appendix b. the data") == "Appendix B. the Data"

test "the word after a lone letter's period is the only one flagged" {
  (heading, style, word) = each(
    ("Appendix B. The Data", Style {}, "The"),
    ("Appendix B. The Data", Style { case: :sentence }, "The"),
    ("appendix b. the data", Style {}, "the"),
  )
  expect headline.recase(heading, style).doubts
    == [Doubt { word, start: 12, end: 15, reason: :possible_start }]
}

expect title("Part I. The Basics") == "Part I. The Basics"
expect flags("Part I. The Basics") == "The possible_start"
expect title("John F. Kennedy and the Moon") == "John F. Kennedy and the Moon"
expect flags("John F. Kennedy and the Moon") == ""
expect sentence("John F. Kennedy and the Moon") == "John F. Kennedy and the moon"
expect flags("John F. Kennedy and the Moon", :sentence) == "Kennedy possible_start"
expect title("Mr. And Mrs. Smith") == "Mr. and Mrs. Smith"

// A comma in the period's place shows how the word would otherwise come out.
test "after a lone letter's period, a word isn't lowered, and is flagged if it would be" (
  before: List<Part>,
  letter: u8,
  next: Part,
  style: Style,
) {
  lead = heading_of(before) + " see " + pick(["B", "v", "E\u{301}"], letter)
  separator = pick([" ", " ("], next.separator)
  word = write(each(words + names + ["21st", "x"]), next.writing)
  usual = headline.recase("{lead},{separator}{word} go", style, name_list(names))
  recased = headline.recase("{lead}.{separator}{word} go", style, name_list(names))

  at = lead.char_count() + 1 + separator.char_count()
  var wanted = usual.text.char_list()
  is_listed = names.any(name => name.lower_ascii() == word.lower_ascii())
  is_unsure = unicode.is_lower(wanted[at]) and not is_listed
  wanted[lead.char_count()] = '.'
  if is_unsure { wanted[at] = word.char_list()[0] }
  expect recased.text == Text.from_chars(wanted)

  // Any other doubt about the word stays, unless it was about the capital that's now kept.
  start = Text.from_chars(wanted[..at]).size
  other = usual.doubts.first_where(doubt => doubt.start == start)?.reason
  is_replaced = other is none
    or recased.text.char_list()[at] != usual.text.char_list()[at]
      and other is not some(:lowered_as_shouting)
  expect recased.doubts.first_where(doubt => doubt.start == start)?.reason
    == if is_unsure and is_replaced { :possible_start } else { other }
}

expect sentence("Roe v. Wade Is Back") == "Roe v. Wade is back"
expect flags("Roe v. The State") == "The possible_start"
expect flags("Plan B. A Sequel") == "A possible_start"
expect sentence("PART I. WHO CARES") == "Part I. Who cares"
expect flags("PART I. WHO CARES", :sentence) == "Who lowered_as_shouting"

// Names, addresses, a leading label and other periods have rules of their own.
expect title("Malcolm X. The Story", ["Malcolm X"]) == "Malcolm X. The Story"
expect title("Warren G. And The Band", ["Warren G."]) == "Warren G. and the Band"
expect flags("Warren G. And The Band", :title, ["Warren G."]) == ""
expect flags("Plan B. example.com Is Down") == ""
expect title("I. the basics") == "I. The Basics"
expect flags("I. the basics") == ""
expect flags("Q. And B. Again") == "And possible_start"
expect title("Made In The U.S. And Sold") == "Made in the U.S. and Sold"
expect title("Smith, J. & The Band") == "Smith, J. & the Band"

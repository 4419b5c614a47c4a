// The period after a lone letter, which may be an initial's or may end a sentence.

import headline { Doubt, Style }
import ./helpers { flags, sentence, title }

expect title("Appendix B. The Data") == "Appendix B. The Data"
expect sentence("Appendix B. The Data") == "Appendix B. The data"
expect title("appendix b. the data") == "Appendix B. the Data"

test "the word after the period is the only one flagged" {
  (heading, style, word) = each(
    ("Appendix B. The Data", Style {}, "The"),
    ("Appendix B. The Data", Style { case: :sentence }, "The"),
    ("appendix b. the data", Style {}, "the"),
  )
  expect headline.recase(heading, style).doubts
    == [Doubt { word, start: 12, end: 15, reason: :possible_start }]
}

expect title("Part I. The Basics") == "Part I. The Basics"
expect flags("Part I. The Basics") == "The possible_start"
expect title("John F. Kennedy and the Moon") == "John F. Kennedy and the Moon"
expect flags("John F. Kennedy and the Moon") == ""
expect sentence("John F. Kennedy and the Moon") == "John F. Kennedy and the moon"
expect flags("John F. Kennedy and the Moon", :sentence) == "Kennedy possible_start"
expect title("Mr. And Mrs. Smith") == "Mr. and Mrs. Smith"

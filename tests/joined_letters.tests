// A lone A that a slash, an en dash or a plus sign joins to a word.

import ./helpers { flags, sentence, title }

test "the A of N/A isn't the article" {
  (heading, recased) = each(
    ("tips for a/b tests with n/a values", "Tips for A/B Tests With N/A Values"),
    ("Ctrl+A Sorts Form 10-K/A in Z–A Order", "Ctrl+A Sorts Form 10-K/A in Z–A Order"),
  )
  expect title(heading) == recased
  expect flags(heading) == ""
  expect sentence("Handling N/A and n/a values") == "Handling N/A and n/a values"
  expect flags("Handling N/A and n/a values", :sentence) == ""
}

expect title("Rent-A-Car or A Boat") == "Rent-a-Car or a Boat"
expect flags("Rent-A-Car or A Boat") == ""

// An emoji is no word, and no part of one.

import ./helpers { flags, sentence, title }

test "the word after ℹ️ can be a first word" {
  heading = "ℹ️ the basics: ℹ️ a thing to look for ℹ️"
  expect title(heading) == "ℹ️ The Basics: ℹ️ A Thing to Look For ℹ️"
  expect flags(heading) == ""
  expect sentence("\u{2139} about the project") == "\u{2139} About the project"
  expect flags("\u{2139} about the project", :sentence) == ""
}

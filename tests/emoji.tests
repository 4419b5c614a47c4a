// An emoji is no word, and no part of one.

import headline { Style }
import unicode
import ./generated { Part, heading_from, words }
import ./helpers { flags, outcome, sentence, title }

test "the word after ℹ️ can be a first word" {
  heading = "ℹ️ the basics: ℹ️ a thing to look for ℹ️"
  expect title(heading) == "ℹ️ The Basics: ℹ️ A Thing to Look For ℹ️"
  expect flags(heading) == ""
  expect sentence("\u{2139} about the project") == "\u{2139} About the project"
  expect flags("\u{2139} about the project", :sentence) == ""
}

// Each □ stands where a letter would make a word, a handle, a path, a dotted name or a domain.
const places = "□ the□end: @□1-a #□1 /□,1 of .□ a□/ipad □.com □@□.1 □'s to □"

test "every emoji in Unicode is read as ⚠ is" {
  set_time_limit(120s)
  ranges = unicode.property_ranges("Emoji") else panic("no such property")
  wanted = outcome(places, "⚠", Style {})
  for range in ranges.chunks(2) {
    for code in range[0]..=range[1] {
      // The digits, # and * are only emoji on a keycap.
      emoji = Char.of(u32(code)) else continue
      if code > 127 { expect outcome(places, "{emoji}", Style {}) == wanted }
    }
  }
}

test "ℹ is read as ⚠ is, wherever it stands" (parts: List<Part>, style: Style) {
  patterns: List<Text> = ["□", "□\u{fe0f}", "a□", "□\u{fe0f}of", "#□", "□.com", "□1"]
  heading = heading_from(patterns + words, parts)
  expect outcome(heading, "\u{2139}", style) == outcome(heading, "⚠", style)
}

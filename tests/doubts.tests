import headline { Doubt, Style }
import ./generated { Part, Writing, heading_of, name_list, names, write }
import ./helpers { flags, title }

// Nothing is flagged when the rules leave no doubt.
expect flags("the FBI, NATO and the NGOs: a VERY long story at example.com") == ""
expect flags("SENATE PASSES THE BILL") == ""
expect flags("THE BEST BOOKS") == ""
expect flags("The Best Of Times", :sentence) == ""
expect flags("ISRO and iphone", :title, ["ISRO", "iPhone"]) == ""

expect flags("THe mp3 of tHE day") == ""
expect flags("tHE end") == ""
expect flags("2nd 4k film") == ""
expect flags(`"the road" again`, :sentence) == ""
expect flags("a trip to paris", :sentence) == ""
expect flags("the TVs") == ""
expect flags(`on "東京" now`, :sentence) == ""

// Nor is a word whose case is settled, even if it loses a capital.
expect title("On Van Gogh", ["van Gogh"]) == "On van Gogh"
expect flags("On Van Gogh", each(:title, :sentence), ["van Gogh"]) == ""
expect title("Meet at 9 A.M.") == "Meet at 9 a.m."
expect flags("Meet at 9 A.M.", each(:title, :sentence)) == ""

test "no part of a name, an address, initials or an ordinal is flagged" (
  before: List<Part>,
  writing: Writing,
  style: Style,
) {
  settled = each(names + ["a.example/b.md", ".env", "u.s.", "e.g.", "9 a.m.", "21st", "1990s"])
  lead = heading_of(before) + " see "
  recased = headline.recase(lead + write(settled, writing), style, name_list(names))
  expect recased.doubts.all(doubt => doubt.end <= recased.text.size - settled.size)
}

// Acronym or shouting
expect flags("WHO meets ISRO") == "WHO kept_as_acronym, ISRO kept_as_acronym"
expect flags("WHO MEETS ISRO") == "Who lowered_as_shouting, Isro lowered_as_shouting"
expect flags("US TO BAN IMPORTS") == "Us lowered_as_shouting"
expect flags("the US bans imports") == "US kept_as_acronym"
expect flags("the UNPROFOR years") == "Unprofor lowered_as_shouting"
expect flags("FBI MAKES ARRESTS") == "FBI kept_as_acronym"

// Names that aren't listed
expect flags("why YouTube won") == "YouTube possible_name"
expect flags("iPhone sales: iOS wins") == "IPhone possible_name, IOS possible_name"
expect flags("O'BRIEN WINS") == "O'brien possible_name"
expect flags("O’BRIEN WINS") == "O’brien possible_name"

expect flags("on DoD, McDonalds and pH")
  == "DoD possible_name, McDonalds possible_name, pH possible_name"

expect flags("x86 is back") == "X86 possible_name"
expect flags("Senator thanks Bill", :sentence) == "bill possible_name"
expect flags("A Trip to Paris", :sentence) == "paris lost_capital"
expect flags("A TRIP TO LONDON", :sentence) == "london lost_capital"

// A capital was meant if the writer left a word in lowercase that no title case would.
expect flags("Talks with Bill", :sentence) == ""
expect flags("Talks about Bill", :sentence) == "bill possible_name"
expect flags("An owl Bit Bill", :sentence) == "bit possible_name, bill possible_name"

// Title case is expected to lower a small word, however the rest was written.
expect flags("owls Of prey") == ""

// Words that were left as written
expect flags(`on "The road"`, :sentence) == "The possible_start"
expect flags(`on "the road"`) == ""
expect flags("How To Plan A Trip") == "A possible_label"
expect flags("Henry V Returns") == "V possible_label"
expect flags("the end.start of 2.5 days") == "end.start possible_address"

test "a doubt's offsets are in the result, even where a letter's size has changed" {
  recased = headline.recase("ⱥn ISRO day", Style {})
  expect recased.text == "Ⱥn ISRO Day"
  expect recased.doubts == [Doubt { word: "ISRO", start: 4, end: 8, reason: :kept_as_acronym }]
}

test "a style's small word may still be an acronym" {
  recased = headline.recase("the US and us all", Style { small_words: ["us"] })
  expect recased.text == "The US And us All"
  expect recased.doubts.map(doubt => doubt.word) == ["US"]
}

import headline { Conflict, Names }
import unicode
import ./helpers { sentence, title }

test "a listed name gets its spelling wherever it is, however it was written" {
  name = each(
    "iPhone",
    "van Gogh",
    "NASA",
    "C++",
    ".NET",
    "Yahoo!",
    "AT&T",
    "npm",
    "Amazon.com",
    "will.i.am",
    "Coca-Cola",
    "The Who",
    "O'Brien",
    "Web 2.0",
    "U.S. Steel",
    "@Home",
    "Οδός",
  )
  written = each(copy name, name.lower_ascii(), name.upper_ascii())
  expect title("{written} and the rest", [name]) == "{name} and the Rest"
  expect title("news: {written}'S year", [name]) == "News: {name}'s Year"
  expect sentence("All About “{written}”", [name]) == "All about “{name}”"
}

expect sentence("the anti-nato vote", ["NATO"]) == "The anti-NATO vote"
expect sentence("on c#/.net", ["C#", ".NET"]) == "On C#/.NET"
expect sentence("ΟΔΌΣ", ["Οδός"]) == "Οδός"

test "a name is found before each kind of ending" {
  ending = each("'s", "'d", "'m", "'ll", "'re", "'ve", "’d", "'d've", "(s)", "(es)")
  written = each(copy ending, ending.upper_ascii())
  expect title("ebay{written} be glad", ["eBay"]) == "eBay{ending} Be Glad"
}

// Only whole words match.
expect sentence("why pineapples don't grow", ["Apple", "Don"]) == "Why pineapples don't grow"
expect sentence("a new yorker", ["New York"]) == "A new yorker"
expect sentence("see github.com/GITHUB", ["GitHub"]) == "See github.com/GITHUB"

// The heading keeps its own spaces, apostrophes and accents.
expect sentence("in new \u{a0}york", ["New York"]) == "In New \u{a0}York"
expect sentence("at mcdonald’s", ["McDonald's"]) == "At McDonald’s"
expect sentence("on beyonce\u{301}", ["Beyoncé"]) == "On Beyonce\u{301}"
expect sentence("on beyoncé", ["Beyonce\u{301}"]) == "On Beyoncé"

expect sentence("on ce\u{301}cile corbé", ["Cécile Corbé"]) == "On Ce\u{301}cile Corbé"
expect sentence("on élisée\u{301}", ["ÉliSÉÉ"]) == "On ÉliSÉE\u{301}"
expect sentence("ON İZMIR AND I\u{307}ZMIR", ["İzmir"]) == "On İzmir and I\u{307}zmir"
expect sentence("on 한국kbs", ["한국KBS"]) == "On 한국KBS"

test "Vietnamese keyboards may compose one of a letter's accents and not the other" {
  ways: List<Text> = ["ệ", "ê\u{323}", "ẹ\u{302}", "e\u{323}\u{302}", "e\u{302}\u{323}"]
  (listed, written) = (each(ways), each(ways))
  expect sentence("in vi{written}t nam", ["Vi{listed}t Nam"]) == "In Vi{written}t Nam"
}

test "a name is found around any character that has two encodings" {
  set_time_limit(120s)

  // Hangul's syllables are all alike, and there are no such characters above these.
  for code in 0xa0..0x2fa20 {
    if 0xac40 <= code < 0xd7a0 { continue }
    c = Char.of(u32(code)) else continue
    apart = unicode.nfd("{c}")
    if apart == "{c}" or not unicode.is_letter(c) { continue }

    lower = unicode.lower_char(c)
    written = if unicode.title_char(lower) == c { lower } else { c }
    expect sentence("x{written}x{apart}x", ["x{apart}X{c}X"]) == "x{c}X{apart}X"
  }
}

test "overlapping names all apply, and the longest settles a disagreement" {
  list: List<Text> = ["New York", "York Times", "van Gogh", "Van Gogh Museum"]
  names = each(list, list.reversed())
  expect sentence("the new york times", names) == "The New York Times"
  expect sentence("van gogh at the van gogh museum", names) == "van Gogh at the Van Gogh Museum"
}

test "of two overlapping names that are equally long, the earlier in the heading wins" {
  list: List<Text> = ["AB CD", "cd ef"]
  expect title("ab cd ef", each(list, list.reversed())) == "AB CD ef"
}

expect title("ab cd efg", ["AB CD", "cd efg"]) == "AB cd efg"

// Blank entries and repeats are harmless, but two spellings of a name are refused.
expect title("the ebay way", ["", " ", " eBay\n", "eBay"]) == "The eBay Way"
expect Names.of(["eBay", "NASA", "Ebay"]) fails Conflict { first: "eBay", second: "Ebay" }

test "a list of names can come straight from the lines of a file" {
  names = Names.of("eBay\r\n\r\nvan Gogh\r\n".lines())
  expect headline.recase("van gogh on ebay", headline.Style {}, names).text == "van Gogh on eBay"
}

expect "{Conflict { first: "eBay", second: "Ebay" }}"
  == "the names eBay and Ebay differ only in case"

expect sentence("To Ams\u{ad}ter\u{ad}dam", ["Amsterdam"]) == "To Ams\u{ad}ter\u{ad}dam"
expect sentence("on be\u{ad}yoncé", ["BeYoncÉ"]) == "On Be\u{ad}YoncÉ"

test "a character that can't be seen hides no name, in the heading or in the list" {
  unseen = each("\u{ad}", "\u{200c}", "\u{200d}", "\u{2060}\u{ad}")
  name = each("iPhone", "van Gogh", "Coca-Cola", "McDonald's", "BeYoncÉ", "Ce\u{301}cile B")
  chars = name.char_list()
  at = each(1..chars.size - 1)
  marked = Text.from_chars(chars[..at]) + unseen + Text.from_chars(chars[at..])
  expect sentence("on {unicode.lower(marked)} now", [name]) == "On {marked} now"
  expect sentence("on {unicode.lower(name)} now", [marked]) == "On {name} now"
}

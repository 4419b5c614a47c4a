// Words that run up to a URL or a domain name, with marks but no space between them.

import headline { Doubt, Style }
import unicode
import ./generated { Part, heading_of, name_list, names, pick, words, write }
import ./helpers { flags, marked_title, outcome, sentence, title }

test "a word that's stuck to an address is recased" {
  (heading, recased) = each(
    ("wait...example.com is down", "Wait...example.com Is Down"),
    ("why?example.com is down", "Why?example.com Is Down"),
    ("BREAKING!https://example.com/a", "Breaking!https://example.com/a"),
    ("ask nasa👉https://example.com/a", "Ask NASA👉https://example.com/a"),
  )
  expect title(heading, ["NASA"]) == recased
  expect flags(heading, :title, ["NASA"]) == ""
}

test "a name of two words is found before an emoji and an IP number" {
  heading = "visit new york👉192.0.2.1/Map"
  expect sentence(heading, ["New York"]) == "Visit New York👉192.0.2.1/Map"
  expect flags(heading, :sentence, ["New York"]) == ""
}

test "a shouted plural before an emoji and a site is lowered and flagged" {
  recased = headline.recase("WHY CEOS👉example.com/Jobs", Style {}, name_list(["CEO"]))
  expect recased.text == "Why CEOs👉example.com/Jobs"
  expect recased.doubts == [Doubt { word: "CEOs", start: 4, end: 8, reason: :lowered_as_shouting }]
}

test "an ellipsis, a ? or a ! may be part of an address" {
  address = each("example.com/wait...more?next=https://example.org/b", "ann!bob@example.com")
  expect title("open {address} now") == "Open {address} Now"
  expect flags("open {address} now") == ""
}

// See spacers.stet.
const spacers: List<Text> = [
  "...",
  "....",
  "?",
  "!",
  "?!",
  "...?",
  "👉",
  "!👉🏽",
  "\u{2139}\u{fe0f}",
  "👩\u{200d}💻",
  "🇺🇸",
  "🏴\u{e0067}\u{e0062}\u{e0073}\u{e0063}\u{e0074}\u{e007f}",
]

const sites: List<Text> = [
  "example.com",
  "My-Site.co.uk/",
  "café.fr",
  "example.com:8000/of",
  "example.com?a=the,end",
  "https://ann@a.example/the...end!example.org",
  "git+ssh://host/of",
  "www.example.museum",
  "mailto:ann@example.com",
  "localhost:80/of",
  "192.0.2.1/index.html",
]

// Code is an address too, and where it starts is never in doubt.
test "the words before a site are recased as they would be before code, and the site is kept" (
  before: List<Part>,
  stuck: List<Part>,
  last: Part,
  style: Style,
) {
  lead = heading_of(before)
    + " "
    + (stuck + [last])
      .map(
        part => write(pick(words + names, part.word), part.writing) + pick(spacers, part.separator)
      )
      .join("")
  marked = Style { ..style, markup: true }
  expect outcome("{lead}□, go", each(sites), marked) == outcome("{lead}□, go", "`code`", marked)
}

test "every emoji in Unicode parts a word from a site" {
  set_time_limit(120s)
  site = each("example.com", "192.0.2.1/admin")
  ranges = unicode.property_ranges("Emoji") else panic("no such property")
  for range in ranges.chunks(2) {
    for code in range[0]..=range[1] {
      c = Char.of(u32(code)) else continue
      emoji = if code > 127 { "{c}" } else { "{c}\u{fe0f}\u{20e3}" }  // A keycap
      expect title("nasa{emoji}{site}", ["NASA"]) == "NASA{emoji}{site}"
    }
  }
}

test "an address among the words before a site is kept" {
  other = each("my-site.com", "read-me.md", ".env")
  spacer = each("...", "!", "👉")
  heading = "{other}{spacer}then{spacer}example.org"
  expect title(heading) == "{other}{spacer}Then{spacer}example.org"
  expect flags(heading) == ""
  expect title("go{spacer}my-site.com{spacer}example.org")
    == "Go{spacer}my-site.com{spacer}example.org"
}

test "no ellipsis, ?, ! or emoji ends an address that has begun" {
  start = each(
    "https://a.example/",
    "www.",
    "example.com/",
    "example.com?",
    "page.php?",
    "localhost/",
    "192.0.2.1?",
    "/",
    "c:\\",
    "#",
    "@",
    "ann@",
    "a=/",
    "a=192.0.2.1/",
    "a-#",
  )
  address = "{start}the{each(spacers)}end{each("!", "...")}example.org"
  expect title("see {address} now").ends_with("{address[1..]} Now")
}

test "no ellipsis, ?, ! or emoji parts a word from an e-mail address or a file's name" {
  end = each(
    "bob@example.com",
    "www.bob@example.com",
    "example.com!bob@example.org",
    "git@example.com:a/b",
    "notes.md",
    "docs/index.html",
  )
  address = "ann{each(spacers)}{end}"
  expect title("see {address} now") == "See {address} Now"
}

expect title("see ann!main.rs:12 now") == "See ann!main.rs:12 Now"

test "only an ellipsis, a ?, a ! or an emoji parts a word from a site" {
  mark = each(".", "..", "-", "+", "=", "/", "→", "!.", "*!", "!a=")
  expect title("see the{mark}example.com now") == "See the{mark}example.com Now"
}

expect title("the dog's/cat's...example.com") == "The Dog's/Cat's...example.com"
expect title("what to look for?example.com") == "What to Look for?example.com"
expect marked_title("see...[example.com](a) now") == "See...[example.com](a) Now"

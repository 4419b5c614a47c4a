import headline { Style }
import ./generated { Part, inner_marks, pick, words, write }
import ./helpers { flags, sentence, styled, title }

test "an address is left as it was written" {
  address = each(
    "https://Example.com/The-End?of=IT,a(b):c#x",
    "www.example.museum/a-b",
    "my-site.co.uk",
    "EXAMPLE.COM",
    "example.com/",
    "example.org:8080/of;The",
    "xn--bcher-kva.de",
    "café.fr",
    "cafe\u{301}.fr",
    "Ann.o'Neil+news@my-mail.example",
    "mailto:ann@example.com",
    "mailto:ann,bo?subject=the(end)x",
    "route66.com",
    "@the_Desk",
    "@ann-lee",
    "#metoo",
    "@a",
    "#2024vote",
    "/usr/Local/bin",
    "~/my-notes",
    "./configure",
    "../up",
    "\\\\my-server",
    "c:\\My-files",
    "src/read-me.md",
  )

  (open, close) = each(("", ""), ("(", ")"), ("“", "”"), ("'", "'"), ("", ","), ("", "'s"))
  written = "{open}{address}{close}"
  expect title("see {written} for more") == "See {written} for More"
  expect sentence("See {written} For More") == "See {written} for more"
  expect sentence("{written} Is Down") == "{written} is down"
}

test "a mark ends a file's name, even with no space after it" {
  mark = each(",", ";", "(", ")", "[", "]", "…", "–")
  expect title("notes{mark}read-me.md{mark}then go") == "Notes{mark}read-me.md{mark}Then Go"
}

test "a quote, an angle bracket, a bar or a dash ends even a URL" {
  mark = each("\"", "“", "”", "«", "»", "<", ">", "|", "`", "—")
  expect title("see https://a.example/b{mark}then go") == "See https://a.example/b{mark}Then Go"
}

// The punctuation around an address still does its work.
expect title("on example.com: a review") == "On example.com: A Review"

expect title("try https://example.com/a. the rest follows")
  == "Try https://example.com/a. The Rest Follows"

expect title("source:example.com—the facts") == "Source:example.com—The Facts"
expect title("source:/usr/local") == "Source:/usr/local"
expect title("see C:/users/ann") == "See C:/users/ann"
expect title("what to look for in example.com") == "What to Look for in example.com"

// These only look like addresses.
expect title("the #1 reason and/or cause @ home") == "The #1 Reason and/or Cause @ Home"
expect title("cats / dogs...net gains") == "Cats / Dogs...Net Gains"
expect title("node.js-based tools") == "Node.js-Based Tools"
expect title("friend(s)/family") == "Friend(s)/Family"
expect title("“friends”/family") == "“Friends”/Family"
expect title("top 10/best buys") == "Top 10/Best Buys"
expect sentence("@A'S Year") == "@A's year"

// An address doesn't stop at the punctuation inside it.
expect title("calling /users/:id/posts") == "Calling /users/:id/posts"
expect title("editing /app/[slug]/page now") == "Editing /app/[slug]/page Now"
expect title("the bug in src/main.rs:12") == "The Bug in src/main.rs:12"
expect title("see page.php?id=the now") == "See page.php?id=the Now"

test "every kind of address that can go on is left alone to its end" (
  rest: List<Part>,
  style: Style,
) {
  start = each(
    "https://a.example/b",
    "example.com/b",
    "/b",
    "/:b",
    "./[b",
    "../b",
    "~/b",
    "c:\\b",
    "docs/index.html#b",
    "page.php?b",
    "src/main.rs:12",
  )
  address = start
    + rest
      .map(part => pick(inner_marks, part.separator) + write(pick(words, part.word), part.writing))
      .join("")
    + "/end"
  expect styled("see {address}, now", style).contains(" {address}, ")
}

// An address can come straight after a word's punctuation.
expect title("the post-#metoo era") == "The Post-#metoo Era"
expect title("thanks to @ann/@bob") == "Thanks to @ann/@bob"
expect title("set prefix=/usr/local first") == "Set Prefix=/usr/local First"

test "a handle or a tag is left alone after any mark" (before: Part, style: Style) {
  mark = each("!\"$%&'()*+,-./:;<=>?[]^`|~–—…“”".char_list())
  address = each("@aNN-lee", "#meTOO-era")
  lead = each("", "@", "#") + write(pick(words, before.word), before.writing)
  expect styled("see {lead}{mark}{address} now", style).contains(address)
}

// A period that starts a word makes an address of it.
expect title("editing your .env and .gitignore files") == "Editing Your .env and .gitignore Files"
expect flags("editing your .env and .gitignore files") == ""
expect sentence(".env files explained") == ".env files explained"
expect title("wait . . .and see") == "Wait . . .and See"
expect title("moving .net-based apps to .net", [".NET"]) == "Moving .NET-Based Apps to .NET"
expect flags("moving .net-based apps to .net", :title, [".NET"]) == ""

const enclosures: List<Text> = [
  "()",
  "[]",
  "\{}",
  "<>",
  "\"\"",
  "''",
  "``",
  "“”",
  "„“",
  "””",
  "‘’",
  "‚‘",
  "«»",
  "»«",
  "‹›",
]

test "a period and a word are left alone wherever they start, and aren't flagged" (
  name: Part,
  style: Style,
) {
  address = "." + write(pick(words, name.word).trim_suffix("'s"), name.writing)
  pair = each(enclosures + ["  ", "\n\u{a0}"]).char_list()
  lead = each("", "go ", "go. ", "go... ", "go: (", "go=", "go—", "go “", "go *")
  recased = headline.recase("{lead}{pair[0]}{address}{pair[1]} go", style)
  expect recased.text.contains("{pair[0]}{address}{pair[1]}")
  expect recased.doubts.all(doubt => doubt.word.lower_ascii() == "go")
  expect styled("{address} go", style).starts_with(address)
}

test "a period starts no address after a closing quote or bracket" {
  pair = each(enclosures).char_list()
  word = each("Cats", "Cats?", "C++", "(Cats)", "'Cats'", "*Cats*", "50%")
  expect title("on {pair[0]}{word}{pair[1]}.dogs too").ends_with(".Dogs Too")
}

test "the last period of an ellipsis starts no address" {
  ellipsis =
    each("...", " ...", ". . .", " . . .", " . . . .", " .\u{a0}.\u{a0}.", " .  .  .", ".. .")
  expect title("wait{ellipsis}then see") == "Wait{ellipsis}Then See"
}

// The address is one word, unless a longer one starts after the period.
expect title("on .env.local's .env-based .5 ways") == "On .env.local's .env-Based .5 Ways"
expect title("on .example.com/the,end now") == "On .example.com/the,end Now"
expect title("on .github/my-jobs/ci.yml now") == "On .github/my-jobs/ci.yml Now"
expect title("on .iphone and .net core", ["iPhone", ".NET Core"]) == "On .iphone and .NET Core"

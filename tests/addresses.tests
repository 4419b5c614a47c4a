import headline { Style }
import ./generated { Part, Writing, heading_of, pick, words, write }
import ./helpers { flags, sentence, styled, title }

test "an address is left as it was written" {
  address = each(
    "https://Example.com/The-End?of=IT,a(b):c#x",
    "www.example.museum/a-b",
    "my-site.co.uk",
    "EXAMPLE.COM",
    "example.com/",
    "example.org:8080/of;The",
    "xn--bcher-kva.de",
    "café.fr",
    "cafe\u{301}.fr",
    "Ann.o'Neil+news@my-mail.example",
    "mailto:ann@example.com",
    "mailto:ann,bo?subject=the(end)x",
    "route66.com",
    "@the_Desk",
    "@ann-lee",
    "#metoo",
    "@a",
    "#2024vote",
    "/usr/Local/bin",
    "~/my-notes",
    "./configure",
    "../up",
    "\\\\my-server",
    "c:\\My-files",
    "src/read-me.md",
  )

  (open, close) = each(("", ""), ("(", ")"), ("“", "”"), ("'", "'"), ("", ","), ("", "'s"))
  written = "{open}{address}{close}"
  expect title("see {written} for more") == "See {written} for More"
  expect sentence("See {written} For More") == "See {written} for more"
  expect sentence("{written} Is Down") == "{written} is down"
}

test "a path is found straight after a quote, a bracket or a dash" {
  path = each("/etc", "./run", "../up", "~/notes", "\\share")
  before = each(" “", "[", "—", ",")
  expect title("see{before}{path} now") == "See{before}{path} Now"
}

test "a mark ends a file's name, even with no space after it" {
  mark = each(",", ";", "(", ")", "[", "]", "…", "–")
  expect title("notes{mark}read-me.md{mark}then go") == "Notes{mark}read-me.md{mark}Then Go"
}

test "a quote, an angle bracket, a bar or a dash ends even a URL" {
  mark = each("\"", "“", "”", "«", "»", "<", ">", "|", "`", "—")
  expect title("see https://a.example/b{mark}then go") == "See https://a.example/b{mark}Then Go"
}

// A path's first marks aren't the sentence's punctuation.
expect sentence("Run ./x Then ../y Now") == "Run ./x then ../y now"
expect title("copy ../a to ./b") == "Copy ../a to ./b"

// The punctuation around an address still does its work.
expect title("on example.com: a review") == "On example.com: A Review"

expect title("try https://example.com/a. the rest follows")
  == "Try https://example.com/a. The Rest Follows"

expect title("source:example.com—the facts") == "Source:example.com—The Facts"
expect title("source:/usr/local") == "Source:/usr/local"
expect title("see C:/users/ann") == "See C:/users/ann"
expect title("what to look for in example.com") == "What to Look for in example.com"

// These only look like addresses.
expect title("the #1 reason and/or cause @ home") == "The #1 Reason and/or Cause @ Home"
expect title("cats / dogs...net gains") == "Cats / Dogs...Net Gains"
expect title("node.js-based tools") == "Node.js-Based Tools"
expect title("friend(s)/family") == "Friend(s)/Family"
expect title("“friends”/family") == "“Friends”/Family"
expect title("top 10/best buys") == "Top 10/Best Buys"
expect sentence("@A'S Year") == "@A's year"

// An address doesn't stop at the punctuation inside it.
expect title("calling /users/:id/posts") == "Calling /users/:id/posts"
expect title("editing /app/[slug]/page now") == "Editing /app/[slug]/page Now"
expect title("the bug in src/main.rs:12") == "The Bug in src/main.rs:12"
expect title("see page.php?id=the now") == "See page.php?id=the Now"

// What can come between the words in the rest of an address.
const inner_marks: List<Text> = [
  "/", "/:", ":", ",", ";", "(", ")/", "/[", "]/", "--", "-", "?", "#", "=", "&", "!", "@", ".",
]

test "every kind of address that can go on is left alone to its end" (
  rest: List<Part>,
  style: Style,
) {
  start = each(
    "https://a.example/b",
    "example.com/b",
    "/b",
    "/:b",
    "./[b",
    "../b",
    "~/b",
    "c:\\b",
    "docs/index.html#b",
    "page.php?b",
    "src/main.rs:12",
  )
  address = start
    + rest
      .map(part => pick(inner_marks, part.gap) + write(pick(words, part.word), part.writing))
      .join("")
    + "/end"
  expect styled("see {address}, now", style).contains(" {address}, ")
}

// An address can come straight after a word's punctuation.
expect title("the post-#metoo era") == "The Post-#metoo Era"
expect title("thanks to @ann/@bob") == "Thanks to @ann/@bob"
expect title("set prefix=/usr/local first") == "Set Prefix=/usr/local First"

test "a handle or a tag is left alone after any mark" (before: Part, style: Style) {
  mark = each("!\"$%&'()*+,-./:;<=>?[]^`|~–—…“”".char_list())
  address = each("@aNN-lee", "#meTOO-era")
  lead = each("", "@", "#") + write(pick(words, before.word), before.writing)
  expect styled("see {lead}{mark}{address} now", style).contains(address)
}

test "a slash joins words after quotes or brackets, and starts a path inside them" {
  pair = each("()", "[]", "\"\"", "''", "``", "“”", "‘’", "„“", "‚‘", "«»", "»«", "‹›")
  (open, close) = (pair.char_list()[0], pair.char_list()[1])
  word = each("cats", "c++", "c#", "cafe\u{301}", "mp3")
    + each("", ".", "?", "!", "®", "™", "\u{ad}", "\u{200c}", "\u{200d}", "\u{2060}")
  expect title("on {open}{word}{close}/ipad apps", ["iPad"]).ends_with("/iPad Apps")
  expect title("on {open}/ipad{close} apps", ["iPad"]) == "On {open}/ipad{close} Apps"
}

test "a slash starts no path after a closing bracket and any quote, though other marks do" {
  quote = each("\"'`“”„‘’‚«»‹›".char_list())
  lead = "on cats {each("(2019)", "[2019]")}{quote}"
  expect title("{lead}/ipad apps", ["iPad"]).ends_with("/iPad Apps")
  expect title("{lead} /ipad apps", ["iPad"]).ends_with("/ipad Apps")

  path = each("./ipad", "~/ipad", "\\ipad")
  if quote != '”' {
    expect title("{lead}{path} apps", ["iPad"]).ends_with("{path} Apps")
  }
}

expect title(`"cats (2019)"/ipad`, ["iPad"]) == `"Cats (2019)"/iPad`
expect flags(`"cats (2019)"/ipad`, :title, ["iPad"]) == ""
expect title(`try ("/etc/hosts") first`) == `Try ("/etc/hosts") First`
expect flags(`try ("/etc/hosts") first`) == ""

test "a quote that can open or close does as a straight one does before a path" (
  before: List<Part>,
  word: Part,
  style: Style,
) {
  quote = each("“", "«", "»")
  lead = heading_of(before) + each("", write(pick(words, word.word), word.writing))
  path = each("/ipad", "./ipad", "~/ipad", "\\ipad")
  straight = styled("{lead}\"{path} apps", style, ["iPad"])
  expect styled("{lead}{quote}{path} apps", style, ["iPad"]).replace(quote, "\"") == straight
}

// What's after a host's colon or slash is part of its address.
expect title("why localhost:8080/api is down") == "Why localhost:8080/api Is Down"
expect title("mail ann@localhost about localhost") == "Mail ann@localhost About Localhost"
expect title("clone git@example.com:ann/tools today") == "Clone git@example.com:ann/tools Today"
expect sentence("clone git@example.com:ann/tools today") == "Clone git@example.com:ann/tools today"
expect title("calling example.com/:id/posts") == "Calling example.com/:id/posts"
expect flags("why localhost:8080/api is down") == ""
expect flags("mail ann@localhost about localhost") == ""
expect flags("clone git@example.com:ann/tools today", each(:title, :sentence)) == ""

test "whatever follows a host's colon or slash is left alone, and isn't flagged" (
  writing: Writing,
  rest: List<Part>,
  style: Style,
) {
  host = each(
    "localhost:",
    "localhost/",
    "app.localhost:",
    "ann@localhost:",
    "ann@localhost/",
    "git@example.com:",
    "ann.o'neil@my-host.example:",
    "example.com/",
  )
  lead = each("", "8080/", "/", "~/", ":", "[")
  path = rest.map(part => pick(words, part.word) + pick(inner_marks, part.gap)).join("")
  address = write("{host}{lead}{path}end", writing)
  recased = headline.recase("see {address}, go", style)
  expect recased.text.contains(" {address}, ")
  expect recased.doubts.all(doubt => doubt.word.lower_ascii() is "see" | "go")
}

test "an address at localhost is left alone after any mark" {
  mark = each(" !\"$%&'()*+,-./:;<=>?[]^_`|~–—…“„→".char_list())
  address = each("localhost:80/a,the", "localhost/the-api", "ann@localhost")
  expect title("see it{mark}{address} now").ends_with("{mark}{address} Now")
}

test "a host with only the sentence's punctuation after it doesn't run on" {
  after = each("", ":", "/", ":,", "/.", "'s")
  expect title("on localhost{after} go") == "On Localhost{after} Go"
  expect title("on ann@localhost{after} go") == "On ann@localhost{after} Go"
}

expect title("set url=localhost:80/api first") == "Set Url=localhost:80/api First"
expect title(`on localhost:"the end"`) == `On Localhost:"The End"`
expect title("mail ann@example.com: a guide") == "Mail ann@example.com: A Guide"
expect title("mail 'ann@example.com':a guide") == "Mail 'ann@example.com':A Guide"
expect title("ask @ann.lee:a guide") == "Ask @ann.lee:A Guide"
expect title("tickets 2@3.50:a guide") == "Tickets 2@3.50:A Guide"
expect title("on mylocalhost/api and ann@localhosts") == "On Mylocalhost/Api and Ann@Localhosts"

// A period that starts a word makes an address of it.
expect title("editing your .env and .gitignore files") == "Editing Your .env and .gitignore Files"
expect flags("editing your .env and .gitignore files") == ""
expect sentence(".env files explained") == ".env files explained"
expect title("wait . . .and see") == "Wait . . .and See"
expect title("moving .net-based apps to .net", [".NET"]) == "Moving .NET-Based Apps to .NET"
expect flags("moving .net-based apps to .net", :title, [".NET"]) == ""

const enclosures: List<Text> = [
  "()",
  "[]",
  "\{}",
  "<>",
  "\"\"",
  "''",
  "``",
  "“”",
  "„“",
  "””",
  "‘’",
  "‚‘",
  "«»",
  "»«",
  "‹›",
]

test "a period and a word are left alone wherever they start, and aren't flagged" (
  name: Part,
  style: Style,
) {
  address = "." + write(pick(words, name.word).trim_suffix("'s"), name.writing)
  pair = each(enclosures + ["  ", "\n\u{a0}"]).char_list()
  lead = each("", "go ", "go. ", "go... ", "go: (", "go=", "go—", "go “", "go *")
  recased = headline.recase("{lead}{pair[0]}{address}{pair[1]} go", style)
  expect recased.text.contains("{pair[0]}{address}{pair[1]}")
  expect recased.doubts.all(doubt => doubt.word.lower_ascii() == "go")
  expect styled("{address} go", style).starts_with(address)
}

test "a period starts no address after a closing quote or bracket" {
  pair = each(enclosures).char_list()
  word = each("Cats", "Cats?", "C++", "(Cats)", "'Cats'", "*Cats*", "50%")
  expect title("on {pair[0]}{word}{pair[1]}.dogs too").ends_with(".Dogs Too")
}

test "the last period of an ellipsis starts no address" {
  ellipsis =
    each("...", " ...", ". . .", " . . .", " . . . .", " .\u{a0}.\u{a0}.", " .  .  .", ".. .")
  expect title("wait{ellipsis}then see") == "Wait{ellipsis}Then See"
}

// The address is one word, unless a longer one starts after the period.
expect title("on .env.local's .env-based .5 ways") == "On .env.local's .env-Based .5 Ways"
expect title("on .example.com/the,end now") == "On .example.com/the,end Now"
expect title("on .github/my-jobs/ci.yml now") == "On .github/my-jobs/ci.yml Now"
expect title("on .iphone and .net core", ["iPhone", ".NET Core"]) == "On .iphone and .NET Core"

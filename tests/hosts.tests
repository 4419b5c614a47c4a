// Addresses that go on from a host: localhost, an e-mail address, a domain or an IP number.

import headline { Style }
import ./generated { Part, Writing, heading_from, heading_of, inner_marks, pick, words, write }
import ./helpers { flags, marked_title, outcome, sentence, title }

// What's after a host's colon or slash is part of its address.
expect title("why localhost:8080/api is down") == "Why localhost:8080/api Is Down"
expect title("mail ann@localhost about localhost") == "Mail ann@localhost About Localhost"
expect title("clone git@example.com:ann/tools today") == "Clone git@example.com:ann/tools Today"
expect sentence("clone git@example.com:ann/tools today") == "Clone git@example.com:ann/tools today"
expect title("calling example.com/:id/posts") == "Calling example.com/:id/posts"
expect flags("why localhost:8080/api is down") == ""
expect flags("mail ann@localhost about localhost") == ""
expect flags("clone git@example.com:ann/tools today", each(:title, :sentence)) == ""

test "whatever follows a host's colon or slash is left alone, and isn't flagged" (
  writing: Writing,
  rest: List<Part>,
  style: Style,
) {
  host = each(
    "localhost:",
    "localhost/",
    "app.localhost:",
    "ann@localhost:",
    "ann@localhost/",
    "git@example.com:",
    "ann.o'neil@my-host.example:",
    "example.com/",
  )
  lead = each("", "8080/", "/", "~/", ":", "[")
  path = rest.map(part => pick(words, part.word) + pick(inner_marks, part.separator)).join("")
  address = write("{host}{lead}{path}end", writing)
  recased = headline.recase("see {address}, go", style)
  expect recased.text.contains(" {address}, ")
  expect recased.doubts.all(doubt => doubt.word.lower_ascii() is "see" | "go")
}

test "an address at localhost is left alone after any mark" {
  mark = each(" !\"$%&'()*+,-./:;<=>?[]^_`|~–—…“„→".char_list())
  address = each("localhost:80/a,the", "localhost/the-api", "ann@localhost")
  expect title("see it{mark}{address} now").ends_with("{mark}{address} Now")
}

test "a host with only the sentence's punctuation after it doesn't run on" {
  after = each("", ":", "/", ":,", "/.", "'s")
  expect title("on localhost{after} go") == "On Localhost{after} Go"
  expect title("on ann@localhost{after} go") == "On ann@localhost{after} Go"
}

expect title("set url=localhost:80/api first") == "Set Url=localhost:80/api First"
expect title(`on localhost:"the end"`) == `On Localhost:"The End"`
expect title("mail ann@example.com: a guide") == "Mail ann@example.com: A Guide"
expect title("mail 'ann@example.com':a guide") == "Mail 'ann@example.com':A Guide"
expect title("ask @ann.lee:a guide") == "Ask @ann.lee:A Guide"
expect title("tickets 2@3.50:a guide") == "Tickets 2@3.50:A Guide"
expect title("on mylocalhost/api and ann@localhosts") == "On Mylocalhost/Api and Ann@Localhosts"

test "an address at an IP number comes back as it was written" {
  heading = "log in at 192.0.2.1/admin or 192.0.2.1?page=one now"
  expect title(heading) == "Log in at 192.0.2.1/admin or 192.0.2.1?page=one Now"
  expect flags(heading) == ""
  expect sentence("open 192.0.2.1:8000/Docs, then wait") == "Open 192.0.2.1:8000/Docs, then wait"
  expect flags("open 192.0.2.1:8000/Docs, then wait", :sentence) == ""
}

expect title("192.0.2.1: the version 1.2.3/beta") == "192.0.2.1: The Version 1.2.3/Beta"
expect flags("192.0.2.1: the version 1.2.3/beta") == ""

test "an IP number with more after it is read as a domain would be" (
  before: List<Part>,
  rest: List<Part>,
  style: Style,
) {
  host = each("192.0.2.1", "1.22.333.0")
  lead = each("", "(", "9 - ", heading_of(before) + " ")
  after = each("/", "/:", "/[", "/24", ":8000", ":8000/", "?", "?!")
    + "x"
    + heading_from(words + ["9", "a.m."], rest)
  expect outcome("{lead}□{after}", host, style) == outcome("{lead}□{after}", "example.org", style)
}

test "an address at an IP number starts no section, range or time" {
  after = each(" and more", ") and more", ". and more", " - 5 of them - a list", " p.m. news")
  style = Style { case: each(:title, :sentence) }
  expect outcome("□:80{after}", "1.1.1.1", style) == outcome("□:80{after}", "example.org", style)
}

test "an address at an IP number is left alone to its end after any mark" {
  mark = each(" !\"#$%&'()*+,-/:;<=>?@[]^_`|~–—…“„→".char_list())
  lead = each("it", "7", "10.0.0.1")
  address = "192.0.2.1" + each("/the-api", ":80,the", "?a;the", "/a.html,the")
  expect title("see {lead}{mark}{address} now").ends_with("{mark}{address} Now")
}

expect title("set url=192.0.2.1/admin first") == "Set Url=192.0.2.1/admin First"
expect title("see logs/192.0.2.1/out.txt first") == "See logs/192.0.2.1/out.txt First"
expect marked_title(`see 192.0.2.1:{port}/docs now`) == `See 192.0.2.1:{port}/docs Now`

test "a number that isn't an IP number starts no address" {
  number = each(
    "1.2.3",
    "1.2.3.4.5",
    "1234.2.3.4",
    "1.2.3.4567",
    "1.2..4",
    "1.2.3.",
    "1.2.3.4b",
    "v1.2.3.4",
    "v.1.2.3.4",
    "e\u{301}1.2.3.4",
  )
  expect title("on {number}/beta") == "On {number}/Beta"
}

test "an IP number starts no address without a path, a port or a query" {
  after = each(":", "#", "-", "/ ", "? ", "?(", "/. ")
  expect title("on 192.0.2.1{after}beta") == "On 192.0.2.1{after}Beta"
}

expect title("1.2.3.4 the basics") == "1.2.3.4 The Basics"

// Addresses whose host is an IP number.

import headline { Style }
import ./generated { Part, heading_from, heading_of, words }
import ./helpers { flags, marked_title, outcome, sentence, title }

test "an address at an IP number comes back as it was written" {
  heading = "log in at 192.0.2.1/admin or 192.0.2.1?page=one now"
  expect title(heading) == "Log in at 192.0.2.1/admin or 192.0.2.1?page=one Now"
  expect flags(heading) == ""
  expect sentence("open 192.0.2.1:8000/Docs, then wait") == "Open 192.0.2.1:8000/Docs, then wait"
  expect flags("open 192.0.2.1:8000/Docs, then wait", :sentence) == ""
}

expect title("192.0.2.1: the version 1.2.3/beta") == "192.0.2.1: The Version 1.2.3/Beta"
expect flags("192.0.2.1: the version 1.2.3/beta") == ""

test "an IP number with more after it is read as a domain would be" (
  before: List<Part>,
  rest: List<Part>,
  style: Style,
) {
  host = each("192.0.2.1", "1.22.333.0")
  lead = each("", "(", "9 - ", heading_of(before) + " ")
  after = each("/", "/:", "/[", "/24", ":8000", ":8000/", "?", "?!")
    + "x"
    + heading_from(words + ["9", "a.m."], rest)
  expect outcome("{lead}□{after}", host, style) == outcome("{lead}□{after}", "example.org", style)
}

test "it isn't a number that starts a section, a range or a time" {
  after = each(" and more", ") and more", ". and more", " - 5 of them - a list", " p.m. news")
  style = Style { case: each(:title, :sentence) }
  expect outcome("□:80{after}", "1.1.1.1", style) == outcome("□:80{after}", "example.org", style)
}

test "it's left alone to its end after any mark" {
  mark = each(" !\"#$%&'()*+,-/:;<=>?@[]^_`|~–—…“„→".char_list())
  lead = each("it", "7", "10.0.0.1")
  address = "192.0.2.1" + each("/the-api", ":80,the", "?a;the", "/a.html,the")
  expect title("see {lead}{mark}{address} now").ends_with("{mark}{address} Now")
}

expect title("set url=192.0.2.1/admin first") == "Set Url=192.0.2.1/admin First"
expect title("see logs/192.0.2.1/out.txt first") == "See logs/192.0.2.1/out.txt First"
expect marked_title(`see 192.0.2.1:{port}/docs now`) == `See 192.0.2.1:{port}/docs Now`

test "other numbers start no address" {
  number = each(
    "1.2.3",
    "1.2.3.4.5",
    "1234.2.3.4",
    "1.2.3.4567",
    "1.2..4",
    "1.2.3.",
    "1.2.3.4b",
    "v1.2.3.4",
    "v.1.2.3.4",
    "e\u{301}1.2.3.4",
  )
  expect title("on {number}/beta") == "On {number}/Beta"
}

test "nor does an IP number with no more than a domain would run on to" {
  after = each(":", "#", "-", "/ ", "? ", "?(", "/. ")
  expect title("on 192.0.2.1{after}beta") == "On 192.0.2.1{after}Beta"
}

expect title("1.2.3.4 the basics") == "1.2.3.4 The Basics"

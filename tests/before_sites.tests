// Words that run up to a URL or a domain name, with marks but no space between them.

import ./helpers { flags, title }

test "a word that's stuck to an address is recased" {
  (heading, recased) = each(
    ("wait...example.com is down", "Wait...example.com Is Down"),
    ("why?example.com is down", "Why?example.com Is Down"),
    ("BREAKING!https://example.com/a", "Breaking!https://example.com/a"),
    ("ask nasa👉https://example.com/a", "Ask NASA👉https://example.com/a"),
  )
  expect title(heading, ["NASA"]) == recased
  expect flags(heading, :title, ["NASA"]) == ""
}

test "the same marks may be part of an address" {
  address = each("example.com/wait...more?next=https://example.org/b", "ann!bob@example.com")
  expect title("open {address} now") == "Open {address} Now"
  expect flags("open {address} now") == ""
}

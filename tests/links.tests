// Link targets and anchors, with the `markup` option on.

import headline { Doubt, Style }
import ./helpers { marked_flags, marked_sentence, marked_title, title }

expect marked_title(`read [the guide](docs/setup_(old)) and [notes][ref] to go on {#go-on}`)
  == `Read [the Guide](docs/setup_(old)) and [Notes][ref] to Go On {#go-on}`

test "a link's target is read as if it weren't there" {
  target = each(`(a: WHO "b")`, "((a)(b))", "()", "[]", "[a [b]", "(a ` \{ <b)", "(iphone)")
  expect marked_title("[war]{target} of [and]{target}", ["iPhone"])
    == "[War]{target} of [And]{target}"
  expect marked_sentence("[War]{target}'S End") == "[War]{target}'s end"
  expect marked_flags("[war]{target} of [and]{target}") == ""
}

test "a link's target has to be closed, and to come straight after a bracket" {
  text = each("[a] (docs)", "[a] [docs]", "(a)(docs)", "[a](docs", "[a][docs", "[a](old (docs)")
  expect marked_title(text) == title(text)
}

expect marked_title("[a]<i>(docs)</i>") == "[A]<i>(Docs)</i>"

// A bracket that's inside markup starts no target.
expect marked_title("[one][ref][two][ref](three)") == "[One][ref][two][ref](Three)"
expect marked_title("`a]`(docs)") == "`a]`(Docs)"

test "a word or a name runs across a link" {
  (heading, recased) = each(
    (
      "why [ceo](a)s like [widget][w]s and [`Future`](b)s",
      "Why [CEO](a)s Like [Widget][w]s and [`Future`](b)s",
    ),
    (
      "the [on](docs)-site guide to ![the logo](a.png)",
      "The [On](docs)-Site Guide to ![the Logo](a.png)",
    ),
  )
  expect marked_title(heading, ["CEO"]) == recased
  expect marked_flags(heading, :title, ["CEO"]) == ""
  expect marked_sentence("visit [new](a) york", ["New York"]) == "Visit [New](a) York"
  expect marked_flags("visit [new](a) york", :sentence, ["New York"]) == ""
}

test "a flag takes in the end of a link that's in its word's middle" {
  recased = headline.recase("[W](a)HO warns of floods", Style { markup: true })
  expect recased.text == "[W](a)HO Warns of Floods"
  expect recased.doubts == [Doubt { word: "W](a)HO", start: 1, end: 8, reason: :kept_as_acronym }]
}

test "an image's brackets, and any that are no part of a link, still end a word" {
  text = each("![cat](a)", "![cat][a]", "[cat]", "cat](a)", "[cat]](a)", "[[cat](a)]")
  expect marked_title("on {text}dog").ends_with("Dog")
}

expect marked_title("[a [big] cat](a)s") == "[A [Big] Cat](a)s"
expect marked_title("wow&#33;[cat](a)s") == "Wow&#33;[Cat](a)s"

// A link's text may have markup of its own.
expect marked_title("[![build status](a.svg)](ci) of [`a]`](b)")
  == "[![Build Status](a.svg)](ci) of [`a]`](b)"

// An anchor is no word, unlike any other placeholder.
expect marked_title(`{#top}the end to go on {#a {b}}`) == `{#top}The End to Go On {#a {b}}`
expect marked_title(`{ #top} the end to go on {{#b}}`) == `{ #top} the End to Go on {{#b}}`
expect marked_title(`van {#a} gogh`, ["van Gogh"]) == `van {#a} Gogh`
expect marked_title("the \{#open end") == "The \{#open End"

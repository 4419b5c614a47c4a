// Code and placeholders, with the `markup` option on.

import headline { Doubt, Style }
import ./helpers { marked_flags, marked_sentence, marked_title, title }

expect marked_title("using `git rebase` without fear") == "Using `git rebase` Without Fear"
expect title("using `git rebase` without fear") == "Using `Git Rebase` Without Fear"

expect marked_title("what does <code>python -V</code> print in python?", ["Python"])
  == "What Does <code>python -V</code> Print in Python?"

expect marked_sentence("`npm install` Is Not For You") == "`npm install` is not for you"

expect marked_title("what to pass to `a: b` and to \{\{ user.name }}")
  == "What to Pass to `a: b` and to \{\{ user.name }}"

expect marked_title(`the {n}th try at /users/{id}/edit`) == `The {n}th Try at /users/{id}/edit`
expect marked_title(`{name}'s {n}-day trial`) == `{name}'s {n}-Day Trial`

test "code is one word, which stays as written and isn't flagged" {
  code = each(
    "`a: VERY b`",
    "``a ` b``",
    "`a `` b`",
    "`a \{ <b`",
    "`a\\`",
    `{a: {b} WHO}`,
    `{}`,
    "\{a ` b}",
    "<CODE class=x>a <b>c</b> d</Code >",
    "<kbd>a</var> b</kbd>",
    "<samp>a <samp>b</samp>",
    `<var title="</var>">a b</var>`,
    `un{a}ABLE{b}2`,
    `{n}<sup>TH</sup>`,
    `é{n}`,
  )
  expect marked_title("{code} of the {code}-of-a-kind end of {code}")
    == "{code} of the {code}-of-a-Kind End of {code}"
  expect marked_sentence("Now: {code} Is Here. {code}'S Turn")
    == "Now: {code} is here. {code}'s turn"
  expect marked_title("WHO {code} warns") == "WHO {code} Warns"
  expect marked_flags("WHO {code} warns") == "WHO kept_as_acronym"
  expect marked_title("WHO {code} WARNS") == "Who {code} Warns"
}

test "the marks that are inside any other word tie one to code" {
  word = each(`user_{id}`, `{table}_name`, `{name}.js`, "`grep`'ing")
  expect marked_title("the {word} case") == "The {word} Case"
}

// Other marks don't.
expect marked_title(`pay {price}/month,{tax}+fees`) == `Pay {price}/Month,{tax}+Fees`

// A period after code ends a sentence, as it doesn't after a lone letter.
expect marked_title("run `x`. the end") == "Run `x`. The End"

test "no name is found in code, or in a word that has some" {
  names: List<Text> = ["X", "van X", "ÉX", "Éx-Ray", "iPhone", `{ID}`]
  expect marked_title(`see {x} van {x} é{x} é{x}-ray {n}iphone {id}`, names)
    == `See {x} Van {x} é{x} é{x}-Ray {n}iphone {id}`
}

test "an opener that's never closed is plain text" {
  text = each("when 1 < 2, use \{braces and `ticks", "an ``odd` one", "an `odd`` one", "a } b \{c")
  expect marked_title(text) == title(text)
}

expect marked_title("when 1 < 2, use \{braces and `ticks") == "When 1 < 2, Use \{Braces and `Ticks"
expect marked_title(`the {open {id} one`) == `The {Open {id} One`
expect marked_title("the `` open `id` one") == "The `` Open `id` One"
expect marked_title("the <code>open tag") == "The <code>Open Tag"

expect marked_title("the </code>shut</code> <var>tag</kbd>")
  == "The </code>Shut</code> <var>Tag</kbd>"

// Whatever starts first wins.
expect marked_title("see `a \{b` then} go") == "See `a \{b` Then} Go"
expect marked_title("see \{a `b} then` go") == "See \{a `b} Then` Go"
expect marked_title("see <i title=`>then` go") == "See <i title=`>Then` Go"
expect marked_title("see `<code>` then</code> go") == "See `<code>` Then</code> Go"

test "a flag's offsets count the bytes of code" {
  recased = headline.recase("<b>W</b>HO `NEW` flood warning", Style { markup: true })
  expect recased.text == "<b>W</b>HO `NEW` Flood Warning"
  expect recased.doubts == [Doubt { word: "W</b>HO", start: 3, end: 10, reason: :kept_as_acronym }]

  expect headline.recase("`é` ISRO day", Style { markup: true }).doubts
    == [Doubt { word: "ISRO", start: 5, end: 9, reason: :kept_as_acronym }]
}

test "an address with a placeholder in it is still an address" {
  address = each(
    `https://example.com/{{ user name }}/edit?tab={a|b}&of=x`,
    `{scheme}://host/docs`,
    `{sub}.example.com/docs`,
    `example.com:{port}/docs`,
    `localhost:{port}/docs`,
    `my-site.com{path}`,
    `example.{domain}/docs`,
    `{user}@example.com`,
    `first-last@{host}`,
    `@{user}-bot`,
    `#{tag}-day`,
    `~/{project}/src`,
    `docs/{name}.md`,
    `docs/{name}.{ext}`,
    `main.rs:{line}/col`,
    `.{name}rc`,
  )
  expect marked_title("go to {address}, or not") == "Go to {address}, or Not"
  expect marked_flags("go to {address}, or not") == ""
}

// A placeholder doesn't make one of what's around it.
expect marked_title(`the {a}.{b}-day trial`) == `The {a}.{b}-Day Trial`
expect marked_sentence(`Things To Do:{n} Of Them`) == `Things to do:{n} of them`
expect marked_title(`what to live for:{n}-day plans`) == `What to Live For:{n}-Day Plans`

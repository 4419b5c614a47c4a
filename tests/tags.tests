import headline { Doubt, Style }
import ./helpers { marked_flags, marked_sentence, marked_title, title }

// The option is off by default.
expect title("the <em>end</em> of it") == "The <Em>End</em> of It"
expect marked_title("the <em>end</em> of it") == "The <em>End</em> of It"

// A word, a name or an address can run across a tag.
expect marked_title("<b>t</b>he end") == "<b>T</b>he End"
expect marked_title("see <b>example</b>.com<wbr>/docs") == "See <b>example</b>.com<wbr>/docs"

expect marked_sentence("<H1 CLASS=Big>THE <I>BEST</I> DAY</H1>")
  == "<H1 CLASS=Big>The <I>best</I> day</H1>"

expect marked_title(`<h2 title="a > b">the art of <em>VAN</em> GOGH:<br>a thing to live for</h2>`, [
  "van Gogh",
]) == `<h2 title="a > b">The Art of <em>van</em> Gogh:<br>A Thing to Live For</h2>`

// A name isn't respelled inside a tag.
expect marked_title("<a href=iphone>iphone</a>", ["iPhone"]) == "<a href=iphone>iPhone</a>"

test "a tag is read as if it weren't there" {
  tag = each(
    "<i>",
    "</i>",
    "<hr/>",
    "<my-tag2>",
    "<brr>",
    "<a\nhref=x>",
    "<a b='<' c = \">\">",
    `<a b="it's >">`,
    "<a title=it's>",
    `<a title="open>`,
    `<a b="c=" d>`,
  )
  expect marked_title("t{tag}he dog's end") == "T{tag}he Dog's End"
}

test "a br tag is read as a space" {
  tag = each("<br>", "<BR/>", "<br />", "</br>", "<br class=x>")
  expect marked_title("war{tag}and{tag}peace") == "War{tag}and{tag}Peace"
  expect marked_title("van{tag} gogh", ["van Gogh"]) == "van{tag} Gogh"
}

test "what only looks like a tag is plain text" {
  text = each(
    "1 < 2 or 3 > 2",
    "< b>",
    "<2b>",
    "<é>",
    "<b, c>",
    "<b c",
    "<b",
    "</",
    "<b c < d>",
    `<b c=">"`,
    "<ann@example.com>",
    "<https://example.com/a>",
  )
  expect marked_title("on {text}") == title("on {text}")
}

expect marked_title("if a <b then <i>go</i>") == "If a <B Then <i>Go</i>"

test "a flag takes in the tags in its word's middle, and no others" {
  recased = headline.recase("<b>W</b>HO <i>é</i> <i>ISRO</i> day", Style { markup: true })
  expect recased.text == "<b>W</b>HO <i>É</i> <i>ISRO</i> Day"
  expect recased.doubts == [
    Doubt { word: "W</b>HO", start: 3, end: 10, reason: :kept_as_acronym },
    Doubt { word: "ISRO", start: 24, end: 28, reason: :kept_as_acronym },
  ]
}

// A tag neither shouts nor stops shouting.
expect marked_flags("<A HREF=VERY>WHO</A> warns") == "WHO kept_as_acronym"
expect marked_flags("<a href=quiet>WHO</a> WARNS") == "Who lowered_as_shouting"

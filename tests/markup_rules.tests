// The rules for the `markup` option, tried on generated headings. Each heading is built from its
// text and its markup, so the tests know which is which and the package has to find out.

import headline { Recased, Style }
import unicode
import ./generated { Part, Writing, heading_of, name_list, names, pick, words, write }
import ./helpers { checked, flags_of, with_usual_small_words }

const hidden: List<Text> = [
  "<em>",
  "</B>",
  `<a href="the > IPHONE: of">`,
  "<nasa of/>",
  `{#the-END}`,
]

const codes: List<Text> = [
  "`the: VERY iphone`",
  "``a ` b``",
  `{npm}`,
  `{{ van gogh. of }}`,
  "<kbd>a <b>WHO</b></KBD>",
]

const others: List<Text> = [
  "<br>", "&rsquo;", "&eacute;", "&Eacute;", "&#79;", "&#x73;", "&nasa;", "](the (OF) npm)",
  "][who]",
]

// `markup` picks what goes in before the character at `at`.
data Insertion { at: u8, markup: u8 }

// Returns `heading` as stretches of text, with one of `choices` between each and the next.
fn with_markup(heading: Str, insertions: [Insertion], choices: [Text]) -> List<Text> {
  chars = heading.char_list()
  var stretches = List<Text>(), start = 0
  for insertion in insertions {
    // Two runs of backticks would merge if there were nothing between them.
    end = start + 1 + Int(insertion.at) % 8
    if end > chars.size { break }
    stretches.push(Text.from_chars(chars[start..end]))
    stretches.push(pick(choices, insertion.markup))
    start = end
  }

  stretches + [Text.from_chars(chars[start..])]
}

fn recase(heading: Str, style: Style, markup: Bool = true) -> Recased {
  headline.recase(heading, Style { ..style, markup }, name_list(names))
}

fn without(text: Str, pieces: [Text]) -> Text {
  var left: Text = text
  for piece in pieces { left = left.replace(piece, "") }
  left
}

test "a heading with no markup comes out the same with the markup option on" (
  parts: List<Part>,
  style: Style,
) {
  heading = heading_of(parts)
  expect recase(heading, style) == recase(heading, style, markup: false)
}

test "markup comes back as it was written, only case changes, and a result is stable" (
  parts: List<Part>,
  insertions: List<Insertion>,
  style: Style,
) {
  stretches = with_markup(heading_of(parts), insertions, hidden + codes + others)
  heading = stretches.join("")
  once = checked(heading, Style { ..style, markup: true }, name_list(names))

  var start = 0
  for at, stretch in stretches {
    if at % 2 == 1 {
      expect once.text.char_list()[start..].starts_with(stretch.char_list())
    }

    start += stretch.char_count()
  }
}

test "a tag or an anchor, anywhere, changes no case and no flag" (
  parts: List<Part>,
  insertions: List<Insertion>,
  style: Style,
) {
  heading = heading_of(parts)
  bare = recase(heading, style, markup: false)
  marked = recase(with_markup(heading, insertions, hidden).join(""), style)
  expect without(marked.text, hidden) == bare.text
  expect without(flags_of(marked), hidden) == flags_of(bare)
}

test "a link, anywhere, gives the case and flags that an a tag would" (
  parts: List<Part>,
  insertions: List<Insertion>,
  style: Style,
) {
  close = each("](the (OF) npm)", "][who]")
  stretches = with_markup(heading_of(parts), insertions, [""])
  var linked = "", tagged = ""
  for at, stretch in stretches {
    // Every other stretch of text is a link's, unless a ! before it would make an image.
    is_link = at % 4 == 2 and not linked.ends_with("!")
    linked.add(if is_link { "[{stretch}{close}" } else { stretch })
    tagged.add(if is_link { "<a>{stretch}</a>" } else { stretch })
  }

  (found, wanted) = (recase(linked, style), recase(tagged, style))
  expect without(found.text, [close, "["]) == without(wanted.text, ["<a>", "</a>"])
  expect without(flags_of(found), [close, "["]) == without(flags_of(wanted), ["<a>", "</a>"])
}

// `between` picks what follows the word.
data Emphasis { word: u8, writing: Writing, opens: Bool, closes: Bool, between: u8 }

test "emphasis around words changes the case of nothing, even amid other markup and openers" (
  parts: List<Emphasis>,
  style: Style,
) {
  // Nothing closes these, so each word is text.
  openers: List<Text> = [" <b ", " < ", " [", "] ", "](", " & ", " <code>", " <i x=", "\{"]
  separators = codes + others + openers + [" ", " ", " ", " ", "-", ": ", ". ", "'", "/", ""]
  var bare = "", marked = ""
  for part in parts {
    word = write(pick(words + names, part.word), part.writing)
    separator = pick(separators, part.between)

    bare.add(word + separator)
    marked.add(if part.opens { "<em>{word}" } else { word })
    marked.add(if part.closes { "</em>{separator}" } else { separator })
  }

  expect without(recase(marked, style).text, ["<em>", "</em>"]) == recase(bare, style).text
}

test "an entity is read as its character, and a letter that's one keeps its case" (
  parts: List<Part>,
  encoded: u16,
  style: Style,
) {
  heading = heading_of(parts)
  usual = with_usual_small_words(style)
  bare = recase(heading, usual, markup: false).text.char_list()
  var written = "", wanted = ""
  for at, c in heading.char_list() {
    // The one difference that a capital entity makes has its examples in entities.tests.
    is_entity =
      (encoded >> (at % 16)) & 1 == 1 and not (c is 'A'..='Z' and follows_lowercase(heading, at))
    written.add(if is_entity { "&#{Int(c)};" } else { "{c}" })
    wanted.add(if is_entity { "&#{Int(c)};" } else { "{bare[at]}" })
  }

  expect recase(written, usual).text == wanted
}

// Returns true if there's a lowercase letter between the last space and the character at `at`.
fn follows_lowercase(heading: Str, at: Size) -> Bool {
  before = heading.char_list()[..at]
  space = before.find_last_where(c => c == ' ') else -1
  before[space + 1..].any(c => unicode.is_lower(c))
}

test "code is treated as an address is" (before: List<Part>, after: List<Part>, style: Style) {
  code = each(codes)
  (left, right) = ("{heading_of(before)} ", "{each(" ", ": ", ". ", ", ")}{heading_of(after)}")
  address = recase("{left}@handle{right}", style, markup: false)
  marked = recase(left + code + right, style)
  expect marked.text == address.text.replace("@handle", code)
  expect flags_of(marked) == flags_of(address)
}

test "any text is stable, whatever markup it happens to have" (a: Text, b: Text, style: Style) {
  (open, close) = each(("<", ">"), ("<a ", ">"), ("&", ";"), ("&#", ";"), ("](", ")"), ("`", "`"))
  _ = checked(a + open + b + close + a, Style { ..style, markup: true }, name_list(names))
}

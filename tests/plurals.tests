// The plural of a listed name.

import headline { Recased, Style }
import unicode
import ./generated { Part, heading_from, heading_of, name_list, pick, separators, words, write }
import ./helpers {
  checked, flags, marked_flags, marked_sentence, marked_title, sentence, styled, title,
  with_usual_small_words,
}

test "one entry covers a name and its plural, in title case" {
  (heading, names, recased): (Text, List<Text>, Text) = each(
    ("why ceos want better apis", ["CEO", "API"], "Why CEOs Want Better APIs"),
    (
      "Iphones: npms and the ceos' pay",
      ["iPhone", "npm", "CEO"],
      "iPhones: npms and the CEOs' Pay",
    ),
    ("ex-ceos, “IPHONEs” and cEos/apis", ["CEO", "iPhone"], "Ex-CEOs, “iPhones” and CEOs/Apis"),
    ("plan b. iphones win", ["iPhone"], "Plan B. iPhones Win"),
  )
  expect title(heading, names) == recased
  expect flags(heading, :title, names) == ""
}

test "one entry covers a name and its plural, in sentence case" {
  (heading, names, recased): (Text, List<Text>, Text) = each(
    ("Why Americans Hate Mondays", ["American", "Monday"], "Why Americans hate Mondays"),
    (`On "Iphones" and "mondays"`, ["iPhone", "Monday"], `On "iPhones" and "Mondays"`),
    ("what gas does to bills", ["GA", "DOE", "Bill"], "What gas does to bills"),
    (
      "the uss and the xs of new yorkers",
      ["US", "X", "New Yorker"],
      "The uss and the xs of new yorkers",
    ),
  )
  expect sentence(heading, names) == recased
  expect flags(heading, :sentence, names) == ""
}

// A capital S makes no plural.
expect title("moving to HTTPS", ["HTTP"]) == "Moving to HTTPS"
expect flags("moving to HTTPS", :title, ["HTTP"]) == ""
expect title("the APIS report", ["API"]) == "The APIS Report"
expect flags("the APIS report", :title, ["API"]) == "APIS kept_as_acronym"
expect title("iphoneS and apiS", ["iPhone", "API"]) == "IphoneS and apiS"

test "only a word of two or more letters that doesn't end in s has a plural" {
  name = each(
    "É",
    "E\u{301}",
    "iOS",
    "Paris",
    "MP3",
    "O'Neil",
    "AT&T",
    "U.K",
    "My_Lib",
    "D*A",
    "Wi-Fi",
    "van Gogh",
  )
  heading = "the {name}s and the {name.lower_ascii()}s"
  expect sentence(heading, [name]) == sentence(heading)
  expect flags(heading, :sentence, [name]) == flags(heading, :sentence)
}

expect sentence("on pcs", ["PC"]) == "On PCs"

// This is the name itself, since its last mark ends a word.
expect sentence("on c++s", ["C++"]) == "On C++s"

// No other ending makes one, and it has to be the whole word.
expect sentence("on xboxes, ceoss, viceceos and ceos_pay", ["Xbox", "CEO"])
  == "On xboxes, ceoss, viceceos and ceos_pay"

expect sentence("see ceos.txt and #ceos", ["CEO"]) == "See ceos.txt and #ceos"

// A small word counts as common, and one that goes both ways doesn't.
expect styled("cats versus dogs", Style { small_words: ["versus"] }, ["VERSU"])
  == "Cats versus Dogs"

expect sentence("on aids", ["AID"]) == "On AIDs"

// A listed name comes first.
expect sentence("ios and the lakers", ["IO", "iOS", "LAKER", "the Lakers"]) == "iOS and the Lakers"

// The heading keeps its own accents and invisible characters.
expect sentence("on cafés and cafe\u{301}s", ["CafÉ"]) == "On CafÉs and CafE\u{301}s"

expect sentence("on ce\u{ad}os, ceo\u{ad}s and ceos\u{2060}", ["CEO"])
  == "On CE\u{ad}Os, CEO\u{ad}s and CEOs\u{2060}"

expect sentence("on ceoś and ceos\u{301}", ["CEO"]) == "On ceoś and ceos\u{301}"

// A plural is no evidence for or against shouting, or of a heading that wasn't in title case.
expect sentence("OWLS, ceos, VOLES", ["CEO"]) == "Owls, CEOs, voles"
expect sentence("WHO AMERICANs trust", ["American"]) == "WHO Americans trust"
expect flags("Senator Thanks Bill For iphones", :sentence, ["iPhone"]) == ""

test "a plural runs across tags, but isn't respelled in code or an address" {
  heading = "<b>pdf</b>s and `pdfs` at https://example.com/pdfs"
  expect marked_title(heading, ["PDF"]) == "<b>PDF</b>s and `pdfs` at https://example.com/pdfs"
  expect marked_flags(heading, :title, ["PDF"]) == ""
}

expect marked_sentence(`on pdf&#115;, &#112;dfs, {n}pdfs and pdf{s}`, ["PDF"])
  == `On PDF&#115;, &#112;DFs, {n}pdfs and pdf{s}`

test "a shouted plural comes out as one, since a second pass would make it one" {
  names: List<Text> = ["CEO", "API", "iPhone", "American", "HTTP"]
  (heading, recased, flagged) = each(
    (
      "WHY CEOS WANT APIS",
      "Why CEOs want APIs",
      "CEOs lowered_as_shouting, APIs lowered_as_shouting",
    ),
    ("IPHONES SELL TO AMERICANS", "iPhones sell to Americans", ""),
    ("on IPHONES", "On iPhones", "iPhones lowered_as_shouting"),
    ("PLAN B. IPHONES WIN", "Plan B. iPhones win", ""),
    ("MOVING TO HTTPS", "Moving to HTTPS", ""),
  )
  expect sentence(heading, names) == recased
  expect flags(heading, :sentence, names) == flagged
}

expect title("WHY CEOS QUIT", ["CEO"]) == "Why CEOs Quit"
expect flags("WHY CEOS QUIT", :title, ["CEO"]) == "CEOs lowered_as_shouting"

// It's still evidence of shouting.
expect sentence("WHO AMERICANS trust", ["American"]) == "Who Americans trust"

// An S that's an entity stays a capital, so its word never becomes a plural.
expect marked_title("IPHONE&#83; SELL WELL", ["iPhone"]) == "Iphone&#83; Sell Well"
expect marked_title("&#73;PHONE<i>S</i> SELL WELL", ["iPhone"]) == "&#73;Phone<i>s</i> Sell Well"

// The rest are generated headings, held to what the package does when their plurals are listed too,
// or when their names aren't.

// In capitals, their plurals look short, long, unpronounceable, like an acronym and like a twin.
// None is among the generated words, so listing one makes no difference to those.
const singulars: List<Text> = ["CEO", "iPlayer", "MBA", "pdf", "AID", "ÉcrAn"]

fn recase(heading: Str, style: Style, list: [Text]) -> Recased {
  headline.recase(heading, with_usual_small_words(style), name_list(list))
}

// In `plural`, the word picks a name and the writing is that of all but its s.
data Step { others: List<Part>, plural: Part }

test "a plural comes out and is flagged as if it were listed too" (
  steps: List<Step>,
  style: Style,
) {
  var heading = ""
  for step in steps {
    heading.add(heading_of(step.others.first_items(2)))
    heading.add(write(pick(singulars, step.plural.word), step.plural.writing) + "s")
    heading.add(pick(separators, step.plural.separator))
  }

  both = singulars + singulars.map(name => name + "s")
  expect recase(heading, style, singulars) == recase(heading, style, both)
}

test "a plural gets its name's spelling and no flag, wherever it stands" (
  before: List<Part>,
  plural: Part,
  after: List<Part>,
  style: Style,
) {
  name = pick(singulars, plural.word)
  lead = if before.is_empty() { "" } else { heading_of(before) + " " }
  recased = recase("{lead}{write(name, plural.writing)}s {heading_of(after)}", style, singulars)
  start = Text.from_chars(recased.text.char_list()[..lead.char_count()]).size
  expect recased.text[start..].starts_with("{name}s ")
  expect recased.doubts.all(doubt => doubt.start != start)
}

test "a capital S is judged as if the name weren't listed, and makes a plural if it's lowered" (
  before: List<Part>,
  plural: Part,
  after: List<Part>,
  style: Style,
) {
  name = pick(singulars, plural.word)
  lead = if before.is_empty() { "" } else { heading_of(before.first_items(3)) + " " }
  heading = "{lead}{write(name, plural.writing)}S {heading_of(after.first_items(3))}"
  var wanted = recase(heading, style, [])
  start = Text.from_chars(wanted.text.char_list()[..lead.char_count()]).size
  end = start + name.size + 1
  if wanted.text[start..end].ends_with("s") {
    wanted.text = "{wanted.text[..start]}{name}s{wanted.text[end..]}"
    wanted.doubts.retain(doubt => doubt.start != start or doubt.reason is :lowered_as_shouting)
    for edit doubt in wanted.doubts {
      if doubt.start == start { doubt.word = "{name}s" }
    }
  }

  expect recase(heading, style, [name]) == wanted
}

test "among plurals, however they're written, only case changes and a result is stable" (
  parts: List<Part>,
  encoded: u16,
  style: Style,
) {
  plurals = singulars.map(name => name + "s")
  var heading = ""
  for at, c in heading_from(plurals + plurals + words, parts).char_list() {
    is_entity = style.markup and (encoded >> (at % 16)) & 1 == 1
    heading.add(if is_entity { "&#{Int(c)};" } else { "{c}" })
  }

  _ = checked(heading, with_usual_small_words(style), name_list(singulars))
}

test "for any name with an s after it, only case changes and a result is stable" (
  name: Text,
  style: Style,
) {
  heading = unicode.upper(name) + each("s", "S")
  _ = checked(heading, with_usual_small_words(style), name_list([name]))
}

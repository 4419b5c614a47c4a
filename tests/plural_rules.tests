// Plurals in generated headings, against what the package does when they're listed too, or when
// their names aren't.

import headline { Recased, Style }
import unicode
import ./generated { Part, gaps, heading_from, heading_of, name_list, pick, words, write }
import ./helpers { checked, with_usual_small_words }

// In capitals, their plurals look short, long, unpronounceable, like an acronym and like a twin.
// None is among the generated words, so listing one makes no difference to those.
const singulars: List<Text> = ["CEO", "iPlayer", "MBA", "pdf", "AID", "ÉcrAn"]

fn recase(heading: Str, style: Style, list: [Text]) -> Recased {
  headline.recase(heading, with_usual_small_words(style), name_list(list))
}

// In `plural`, the word picks a name and the writing is that of all but its s.
data Step { others: List<Part>, plural: Part }

test "a plural comes out and is flagged as if it were listed too" (
  steps: List<Step>,
  style: Style,
) {
  var heading = ""
  for step in steps {
    heading.add(heading_of(step.others.first_items(2)))
    heading.add(write(pick(singulars, step.plural.word), step.plural.writing) + "s")
    heading.add(pick(gaps, step.plural.gap))
  }

  both = singulars + singulars.map(name => name + "s")
  expect recase(heading, style, singulars) == recase(heading, style, both)
}

test "a plural gets its name's spelling and no flag, wherever it stands" (
  before: List<Part>,
  plural: Part,
  after: List<Part>,
  style: Style,
) {
  name = pick(singulars, plural.word)
  lead = if before.is_empty() { "" } else { heading_of(before) + " " }
  recased = recase("{lead}{write(name, plural.writing)}s {heading_of(after)}", style, singulars)
  start = Text.from_chars(recased.text.char_list()[..lead.char_count()]).size
  expect recased.text[start..].starts_with("{name}s ")
  expect recased.doubts.all(doubt => doubt.start != start)
}

test "a capital S is judged as if the name weren't listed, and makes a plural if it's lowered" (
  before: List<Part>,
  plural: Part,
  after: List<Part>,
  style: Style,
) {
  name = pick(singulars, plural.word)
  lead = if before.is_empty() { "" } else { heading_of(before.first_items(3)) + " " }
  heading = "{lead}{write(name, plural.writing)}S {heading_of(after.first_items(3))}"
  var wanted = recase(heading, style, [])
  start = Text.from_chars(wanted.text.char_list()[..lead.char_count()]).size
  end = start + name.size + 1
  if wanted.text[start..end].ends_with("s") {
    wanted.text = "{wanted.text[..start]}{name}s{wanted.text[end..]}"
    wanted.doubts.retain(doubt => doubt.start != start or doubt.reason is :lowered_as_shouting)
    for edit doubt in wanted.doubts {
      if doubt.start == start { doubt.word = "{name}s" }
    }
  }

  expect recase(heading, style, [name]) == wanted
}

test "among plurals, however they're written, only case changes and a result is stable" (
  parts: List<Part>,
  encoded: u16,
  style: Style,
) {
  plurals = singulars.map(name => name + "s")
  var heading = ""
  for at, c in heading_from(plurals + plurals + words, parts).char_list() {
    is_entity = style.markup and (encoded >> (at % 16)) & 1 == 1
    heading.add(if is_entity { "&#{Int(c)};" } else { "{c}" })
  }

  _ = checked(heading, with_usual_small_words(style), name_list(singulars))
}

test "any name is safe with an s after it" (name: Text, style: Style) {
  heading = unicode.upper(name) + each("s", "S")
  _ = checked(heading, with_usual_small_words(style), name_list([name]))
}

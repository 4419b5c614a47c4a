// Where a path starts, and where a slash only joins two words.

import headline { Style }
import ./generated { Part, heading_of, pick, words, write }
import ./helpers { flags, sentence, styled, title }

test "a path is found straight after a quote, a bracket or a dash" {
  path = each("/etc", "./run", "../up", "~/notes", "\\share")
  before = each(" “", "[", "—", ",")
  expect title("see{before}{path} now") == "See{before}{path} Now"
}

// A path's first marks aren't the sentence's punctuation.
expect sentence("Run ./x Then ../y Now") == "Run ./x then ../y now"
expect title("copy ../a to ./b") == "Copy ../a to ./b"

test "a slash joins words after quotes or brackets, and starts a path inside them" {
  pair = each("()", "[]", "\"\"", "''", "``", "“”", "‘’", "„“", "‚‘", "«»", "»«", "‹›")
  (open, close) = (pair.char_list()[0], pair.char_list()[1])
  word = each("cats", "c++", "c#", "cafe\u{301}", "mp3")
    + each("", ".", "?", "!", "®", "™", "\u{ad}", "\u{200c}", "\u{200d}", "\u{2060}")
  expect title("on {open}{word}{close}/ipad apps", ["iPad"]).ends_with("/iPad Apps")
  expect title("on {open}/ipad{close} apps", ["iPad"]) == "On {open}/ipad{close} Apps"
}

expect title(`the "iphone"/ipad line`, ["iPhone", "iPad"]) == `The "iPhone"/iPad Line`
expect title("„iphone“/ipad apps", ["iPhone", "iPad"]) == "„iPhone“/iPad Apps"
expect title("„iphone®“/ipad apps", ["iPhone", "iPad"]) == "„iPhone®“/iPad Apps"
expect title("see “/etc” now") == "See “/etc” Now"

test "after a closing bracket and any quote, a slash starts no path, though ./, ~/ and \\ do" {
  quote = each("\"'`“”„‘’‚«»‹›".char_list())
  lead = "on cats {each("(2019)", "[2019]")}{quote}"
  expect title("{lead}/ipad apps", ["iPad"]).ends_with("/iPad Apps")
  expect title("{lead} /ipad apps", ["iPad"]).ends_with("/ipad Apps")

  path = each("./ipad", "~/ipad", "\\ipad")
  if quote != '”' {
    expect title("{lead}{path} apps", ["iPad"]).ends_with("{path} Apps")
  }
}

expect title(`"cats (2019)"/ipad`, ["iPad"]) == `"Cats (2019)"/iPad`
expect flags(`"cats (2019)"/ipad`, :title, ["iPad"]) == ""
expect title(`try ("/etc/hosts") first`) == `Try ("/etc/hosts") First`
expect flags(`try ("/etc/hosts") first`) == ""

test "a quote that can open or close does as a straight one does before a path" (
  before: List<Part>,
  word: Part,
  style: Style,
) {
  quote = each("“", "«", "»")
  lead = heading_of(before) + each("", write(pick(words, word.word), word.writing))
  path = each("/ipad", "./ipad", "~/ipad", "\\ipad")
  straight = styled("{lead}\"{path} apps", style, ["iPad"])
  expect styled("{lead}{quote}{path} apps", style, ["iPad"]).replace(quote, "\"") == straight
}

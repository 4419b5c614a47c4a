// Recases headings of two megabytes, each made of one piece of markup or of openers that never
// close. A search from each opener would take hours, where a heading of plain words takes about a
// second.

import headline { Style }

const size = 2_000_000

// No heading may take this many times as long as the one of plain words.
const slowest_ratio = 20

const units: List<Text> = [
  "\{",
  "\{#",
  "\{a ",
  "](",
  "][",
  "[a](b ",
  "[",
  "[a](b)",
  "[[a][]",
  "<",
  "<a",
  "<a ",
  "<a b=\"",
  "<a b='<a ' ",
  "<a b= ",
  "<code>",
  "<code></var>",
  "</code><code>",
  "&",
  "&a",
  "&#",
  "&#1",
  "`",
  "` ",
  "\{}",
  "\{}:",
  "\{}.",
  "<i>",
  "<br>",
  "a<i>",
  "&amp;",
  "&shy;",
  "AB<br>",
]

fn time_of(heading: Str) -> Duration {
  start = Clock.monotonic()
  recased = headline.recase(heading, Style { markup: true })
  if recased.text.size != heading.size { panic("the heading's size changed") }
  Clock.monotonic() - start
}

fn main() -> u8 {
  limit = time_of("of a ".repeat(size / 5)) * slowest_ratio
  var headings = units.map(unit => unit.repeat(size / unit.size))

  // No two of these runs of backticks are the same length.
  headings.push(List.filled_by(2000, length => "`".repeat(length)).join("a"))
  for lead in ["&", "&#", "<a", "<a b="] { headings.push(lead + "1".repeat(size)) }
  headings.push("<a b=" + " ".repeat(size / 2) + "'".repeat(size / 2))

  for heading in headings {
    time = time_of(heading)
    Console.print("{time} for {heading.first_bytes(20)}")
    if time > limit { return 1 }
  }

  0
}

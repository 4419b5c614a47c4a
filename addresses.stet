// Finds web and e-mail addresses, handles, paths and file names, whose case may matter.
//
// A heading is tried one run at a time. A run starts at a word, or at the lead of a handle, a tag
// or a path, such as @ or ./, and stops at a space, a comma, a bracket or the like. There are three
// kinds of address:
// - A link, such as "example.com/a,b", starts as a run does and goes on past most of those marks.
// - A bare address, such as "ann@example.com", "#metoo" or "notes.md", is no more than its run.
// - A dotted name, such as ".env", is a period and one word.

part addresses/edges, addresses/kinds, addresses/sites

import ./letters { starts_word }
import ./spacers
import ./vocabulary

// What a token's first character begins.
pub type Found =
  // An address, and its end.
  | address(Size)
  // A period and one word, such as ".env".
  | dotted_name
  // Any other token. It has to stop at this position, where an address may start.
  | no_address(Size)

// A finder goes through one heading from left to right. It remembers how far it has looked, or a
// long run would take quadratic time.
pub type Finder { checked_to: Size, sites: Sites }

pub fn Finder.new() -> Finder { Finder { checked_to: 0, sites: Sites {} } }

// Call this at the start of each token. `chars` are plain and standard, as in tokens.split.
pub fn Finder.at(edit self, chars: [Char], start: Size) -> Found {
  proved require start < chars.size, @is_within(chars.size)
  claim never panics
  claim @is_within(chars.size)
  claim match result {
    :address(end) | :no_address(end) => start < end <= chars.size
    :dotted_name => start + 1 < chars.size
  }

  // A longer address may start after the period.
  is_dotted = starts_dotted_name(chars, start)
  first = if is_dotted { start + 1 } else { start }
  if first >= @checked_to {
    run = run_at(chars[..@sites.limit_at(chars, first)], first)
    @checked_to = run.end
    if run.is_address { return :address(run.end) }
  }

  if is_dotted { return :dotted_name }
  :no_address(if start < @checked_to { @checked_to } else { chars.size })
}

pub spec fn Finder.is_within(self, size: Int) -> Bool {
  @checked_to <= size and @sites.limit <= size
}

// What a run turned out to be. `end` is the end of its address, or else where the next may start.
data Run { end: Size, is_address: Bool }

// Returns the run that begins at `start`, which is empty if no address could.
fn run_at(chars: [Char], start: Size) -> Run {
  proved require start < chars.size
  claim never panics
  claim result.end <= chars.size
  claim if result.is_address { start < result.end }

  if not starts_word(chars[start]) and not has_lead(chars, start) {
    return Run { end: start, is_address: false }
  }

  var end = start
  while end < chars.size and not ends_run(chars, end) { end += 1 }

  link = link_at(chars, start, end)
  if link is not none { end = link_end(chars, end) }

  is_address = link is some(:url | :file) or is_bare_address(chars[start..end])
  if not is_address {
    return Run { end: inner_start(chars, start, end) else end, is_address }
  }

  // An address of another kind may lead up to an IP number, as in "root@192.0.2.1/a,b".
  if link is none and has_ip_link(chars, start, end) { end = link_end(chars, end) }
  Run { end: start + trimmed_size(chars[start..end]), is_address }
}

// Returns where an address may start inside a run that isn't one, as in "post-#metoo",
// "prefix=/usr" and "url=localhost:80". A slash after any other mark joins words, as in "C++/CLI".
fn inner_start(chars: [Char], start: Size, end: Size) -> Size? {
  proved require start <= end <= chars.size

  has_letter = chars[start..end].any(c => letters.is_letter(c))
  for at in start + 1..end {
    if starts_ip_link(chars, at) { return at }

    // Any other address has a letter, and trying each mark without one would take quadratic time.
    if not has_letter { continue }
    if (chars[at] is '@' | '#' or chars[at - 1] == '=') and has_lead(chars, at) { return at }
    if starts_localhost(chars, at) { return at }
  }

  none
}

// This is never true inside a word, where starting again would take quadratic time.
fn starts_localhost(chars: [Char], at: Size) -> Bool {
  proved require 0 < at < chars.size

  before = chars[at - 1]
  chars[at] == 'l'
    and not (letters.continues_word(before) or ties_names(before))
    and Text.from_chars(chars[at..].first_items("localhost:".size)) is "localhost:" | "localhost/"
}

fn has_ip_link(chars: [Char], start: Size, end: Size) -> Bool {
  proved require start <= end <= chars.size

  for at in start..end {
    if starts_ip_link(chars, at) { return true }
  }

  false
}

// Returns true if a token's `text` is an address that starts with an IP number.
pub fn is_at_ip_number(text: Str) -> Bool {
  text.find_in(after_ip_number) is some(at) and is_ip_number(text[..at])
}

const after_ip_number = ascii_set("/:?")

// Finds web and e-mail addresses, handles, paths and file names, whose case may matter.

import ./spacers
import ./letters { starts_word }
import ./vocabulary

// What a token's first character begins.
pub type Found =
  // An address, and its end.
  | address(Size)
  // A period and one word, such as ".env".
  | dotted_name
  // Any other token. It has to stop at this position, where an address may start.
  | no_address(Size)

// A finder goes through one heading from left to right. It remembers how far it has looked, or a
// long run would take quadratic time.
pub type Finder { checked_to: Size, sites: Sites }

pub fn Finder.new() -> Finder { Finder { checked_to: 0, sites: Sites {} } }

// Call this at the start of each token. `chars` are plain and standard, as in tokens.split.
pub fn Finder.at(edit self, chars: [Char], start: Size) -> Found {
  proved require start < chars.size, @is_within(chars.size)
  claim never panics
  claim @is_within(chars.size)
  claim match result {
    :address(end) | :no_address(end) => start < end <= chars.size
    :dotted_name => start + 1 < chars.size
  }

  // A longer address may start after the period.
  is_dotted = starts_dotted_name(chars, start)
  first = if is_dotted { start + 1 } else { start }
  if first >= @checked_to {
    run = run_at(chars[..@sites.limit_at(chars, first)], first)
    @checked_to = run.end
    if run.is_address { return :address(run.end) }
  }

  if is_dotted { return :dotted_name }
  :no_address(if start < @checked_to { @checked_to } else { chars.size })
}

pub spec fn Finder.is_within(self, size: Int) -> Bool {
  @checked_to <= size and @sites.limit <= size
}

// What a run turned out to be. `end` is the end of its address, or else where the next may start.
data Run { end: Size, is_address: Bool }

// Returns the run that begins at `start`, which is empty if no address could.
fn run_at(chars: [Char], start: Size) -> Run {
  proved require start < chars.size
  claim never panics
  claim result.end <= chars.size
  claim if result.is_address { start < result.end }

  if not starts_word(chars[start]) and not has_lead(chars, start) {
    return Run { end: start, is_address: false }
  }

  var end = start
  while end < chars.size and not ends_run(chars, end) { end += 1 }

  link = link_at(chars, start, end)
  if link is not none { end = link_end(chars, end) }

  is_address = link is some(:url | :file) or is_bare_address(chars[start..end])
  if not is_address {
    return Run { end: inner_start(chars, start, end) else end, is_address }
  }

  // An address of another kind may lead up to an IP number, as in "root@192.0.2.1/a,b".
  if link is none and has_ip_link(chars, start, end) { end = link_end(chars, end) }
  Run { end: start + trimmed_size(chars[start..end]), is_address }
}

// `next` is the start of the site that's ahead, if one is. `limit` is the end of the spacer, or of
// the text between two spacers, that's being read on the way to it.
data Sites { next: Size = 0, limit: Size = 0 }

// Returns how far a run that begins at `start` may reach. Up to a site, no run crosses the edge of
// a spacer, so the site can't take in the words before it.
fn Sites.limit_at(edit self, chars: [Char], start: Size) -> Size {
  proved require start < chars.size, @limit <= chars.size
  claim start < result <= chars.size and @limit <= chars.size

  if start >= @next { @next = site_after_words(chars, start) else start }
  if start >= @limit and start < @next {
    spacer_end = spacers.end_of(chars, start)
    @limit = if spacer_end > start { spacer_end } else { next_spacer(chars, start + 1) }
  }

  if start < @limit { @limit } else { chars.size }
}

// Returns where the last site starts that only a spacer parts from a word, in the run that begins
// at `start`. A site is a URL or a domain name, as in "wait...example.com".
fn site_after_words(chars: [Char], start: Size) -> Size? {
  proved require start < chars.size
  claim never panics
  claim terminates

  if not starts_word(chars[start]) { return none }

  var site: Size? = none, from = start, follows_word = false
  loop {
    decreases chars.size - from

    end = next_spacer(chars, from)
    next = spacers.end_of(chars, end)
    is_last = next == end or next == chars.size or ends_run(chars, next)
    if is_last and from == start { return none }

    if not starts_site(chars, from, end) {
      // The whole run may be an e-mail address, as "ann!bob@example.com" is.
      if chars[from..end].has('@') { return none }
    } else if follows_word {
      site = from
    }

    if is_last or runs_past_spacer(chars, from, end) { return site }
    follows_word =
      end > from and can_end_word(chars[end - 1]) and not is_bare_address(chars[from..end])
    from = next
  }
}

// Returns where the next spacer starts, or where the run ends if that comes first.
fn next_spacer(chars: [Char], start: Size) -> Size {
  proved require start <= chars.size
  claim start <= result <= chars.size

  var end = start
  while end < chars.size and not ends_run(chars, end) and not spacers.starts_at(chars, end) {
    end += 1
  }

  end
}

// Returns true if the text from `start` to `end` has a host or a scheme from its first character.
fn starts_site(chars: [Char], start: Size, end: Size) -> Bool {
  proved require start < chars.size, start <= end <= chars.size

  text = trimmed(chars[start..end])
  name = text[..text.find_in(after_host) else text.size]
  starts_word(chars[start])
    and name.chars.all(c => letters.continues_word(c) or c is '.' | '-' | '_' | '+')
    and (is_domain(name) or link_at(chars, start, end) is some(:url))
}

// Returns true if an address starts in the text from `start` to `end`, and takes in the spacer
// after it.
fn runs_past_spacer(chars: [Char], start: Size, end: Size) -> Bool {
  proved require start <= end <= chars.size - shortest_query

  // The spacer may itself be what makes a link of that text.
  link_at(chars, start, end + shortest_query) is not none
    or has_lead(chars, start)
    or inner_start(chars, start, end) is not none
}

// A mark and one more character, as in "example.com?a".
const shortest_query = 2

// Returns true if a token's `text` is an address that starts with an IP number.
pub fn is_at_ip_number(text: Str) -> Bool {
  text.find_in(after_ip_number) is some(at) and is_ip_number(text[..at])
}

// Returns true if the character at `at` is the period that begins a name such as ".env".
fn starts_dotted_name(chars: [Char], at: Size) -> Bool {
  proved require at < chars.size
  claim never panics
  claim if result { at + 1 < chars.size }

  if chars[at] != '.' or not letters.is_letter(chars.get(at + 1) else ' ') { return false }
  before = chars[..at]
  match before.last() else ' ' {
    ' ' => not awaits_last_period(before)
    '(' | '[' | '{' | '<' => true
    else => ends_with_opening_quote(before)
  }
}

// This is true of ". . ", but not of the end of a sentence, or of a "... " that's already whole.
fn awaits_last_period(chars: [Char]) -> Bool {
  second = chars.find_last_where(c => c != ' ') else return false
  chars[second] == '.'
    and chars[..second].last_where(c => c != ' ') == '.'
    and chars[..second].last_items(2) != ['.', '.']
}

// Quotes that are side by side, even with the stars of emphasis, open or close together.
fn ends_with_opening_quote(chars: [Char]) -> Bool {
  if not is_quote(chars.last() else ' ') { return false }
  before = chars.last_where(c => not is_quote(c) and c is not '*' | '_') else ' '
  before is ' ' | '(' | '[' | '{' | '<' | ':' | ',' | ';' | '=' | '/' | '|' | '-' | '–' | '—' | '―'
}

fn is_quote(c: Char) -> Bool { letters.is_quote(c) or c == '`' }

// Returns where an address may start inside a run that isn't one, as in "post-#metoo",
// "prefix=/usr" and "url=localhost:80". A slash after any other mark joins words, as in "C++/CLI".
fn inner_start(chars: [Char], start: Size, end: Size) -> Size? {
  proved require start <= end <= chars.size

  has_letter = chars[start..end].any(c => letters.is_letter(c))
  for at in start + 1..end {
    if starts_ip_link(chars, at) { return at }

    // Any other address has a letter, and trying each mark without one would take quadratic time.
    if not has_letter { continue }
    if (chars[at] is '@' | '#' or chars[at - 1] == '=') and has_lead(chars, at) { return at }
    if starts_localhost(chars, at) { return at }
  }

  none
}

// This is never true inside a word, where starting again would take quadratic time.
fn starts_localhost(chars: [Char], at: Size) -> Bool {
  proved require 0 < at < chars.size

  before = chars[at - 1]
  chars[at] == 'l'
    and not (letters.continues_word(before) or ties_names(before))
    and Text.from_chars(chars[at..].first_items("localhost:".size)) is "localhost:" | "localhost/"
}

const after_ip_number = ascii_set("/:?")
const longest_ip_number = 15

// Returns true if an IP number is at `at`, and then what would make a link of a domain.
fn starts_ip_link(chars: [Char], at: Size) -> Bool {
  proved require at < chars.size

  if not chars[at].is_digit() or is_inside_name(chars[..at]) { return false }
  ahead = chars[at..].first_items(longest_ip_number + 1)
  size = ahead.find_where(c => not c.is_digit() and c != '.') else return false
  linked_host(ip_forms, chars, at, at + size) is not none
}

fn has_ip_link(chars: [Char], start: Size, end: Size) -> Bool {
  proved require start <= end <= chars.size

  for at in start..end {
    if starts_ip_link(chars, at) { return true }
  }

  false
}

fn is_ip_number(text: Str) -> Bool {
  text.count(".") == 3
    and text.split('.').all(part => 1 <= part.size <= 3 and part.bytes.all(byte => byte.is_digit()))
}

// Returns true if a number after `before` would be part of something longer, as in "v1" and "a.1".
fn is_inside_name(before: [Char]) -> Bool {
  name = if before.last() == '.' { before[..before.size - 1] } else { before }
  last = name.last_where(
    c => c == spacers.keycap or not (letters.is_accent(c) or letters.is_invisible(c))
  )
  last is some(c) and starts_word(c)
}

// Returns true if the marks that begin a handle, a tag or a path are at `at`.
fn has_lead(chars: [Char], at: Size) -> Bool {
  if starts_word(chars.get(at - 1) else ' ') { return false }
  if chars[at] is '@' | '#' { return true }
  if chars[at] == '/' and chars[..at].last_items(2) is [')' | ']', mark] and is_quote(mark) {
    return false
  }

  has_path_lead(chars[at..]) and not closes_phrase(chars, at - 1)
}

fn has_path_lead(chars: [Char]) -> Bool {
  chars is ['/' | '\\', ..] | ['~' | '.', '/', ..] | ['.', '.', '/', ..]
}

// The same quote may open or close, so this goes by what's before it.
fn closes_phrase(chars: [Char], at: Int) -> Bool {
  mark = chars.get(at) else return false
  if mark is not '"' | '“' | '«' | '»' | '`' { return mark is ')' | ']' | '”' }
  chars.get(at - 1) is some(before) and can_end_word(before)
}

fn can_end_word(c: Char) -> Bool {
  letters.continues_word(c) or c is '.' | '?' | '!' | '+' | '#' | '®' | '™'
}

fn ends_run(chars: [Char], at: Size) -> Bool {
  proved require at < chars.size

  next = chars.get(at + 1) else ' '
  match chars[at] {
    ',' | ';' | '(' | ')' | '[' | ']' | '…' | '–' => true
    '-' => next == '-' and not chars[..at].last_items(2).starts_with(['x', 'n'])  // Punycode
    ':' if next == '/' => chars.get(at + 2) != '/'  // A path follows, and not the rest of a URL.
    ':' => not (next is '\\' | '0'..='9'
      or next == letters.stand_in
      or chars[..at + 1].ends_with(mailto))
    else => ends_link(chars[at])
  }
}

fn ends_link(c: Char) -> Bool {
  c is ' ' | '"' | '“' | '”' | '«' | '»' | '<' | '>' | '|' | '`' | '—'
}

// Returns where a link ends, if it has come as far as `at`.
fn link_end(chars: [Char], at: Size) -> Size {
  proved require at <= chars.size
  claim at <= result <= chars.size

  at + (chars[at..].find_where(ends_link) else chars.size - at)
}

fn trimmed(chars: [Char]) -> Text { Text.from_chars(chars[..trimmed_size(chars)]) }

// Leaves out the punctuation and the possessive that belong to the sentence, but never the first
// character.
fn trimmed_size(chars: [Char]) -> Size {
  claim min(1, chars.size) <= result <= chars.size

  var size = chars.size
  while size > 1 and not starts_word(chars[size - 1]) and chars[size - 1] != '/' { size -= 1 }
  if size > 2 and chars[size - 2] == '\'' and chars[size - 1] == 's' { size - 2 } else { size }
}

// A link goes on past the marks that end a run, since a path or a query can hold commas, brackets
// and the like. A `file` has a line or a query after its name, as in "main.rs:12".
type Link = url | file | path

// Returns the kind of link that the run from `start` to `end` begins, if any.
fn link_at(chars: [Char], start: Size, end: Size) -> Link? {
  proved require start < chars.size, start <= end <= chars.size

  run = chars[start..end]
  if has_scheme(run) or starts_ip_link(chars, start) { return :url }
  if linked_host(named_forms, chars, start, end) is some(host) {
    return if host is :file { :file } else { :url }
  }

  if is_path(run) { :path } else { none }
}

const www: List<Char> = "www.".char_list()
const mailto: List<Char> = "mailto:".char_list()

fn has_scheme(run: [Char]) -> Bool {
  for at, c in run {
    if c == ':' and run[at + 1..] is ['/', '/', ..] { return true }
  }

  run.starts_with(www) or run.starts_with(mailto)
}

type Host = domain | localhost | email | ip_number | file

const after_host = ascii_set("/:?#")

// The ways in which a host, a mark and more make a link. The host is all that comes before the
// first of `marks`.
// - With `is_unbroken`, neither the mark nor the character after it may end a run. So a colon needs
//   a port, since after a bare domain it's more likely to start a subtitle.
// - With `needs_text`, the sentence's punctuation doesn't count as more.
table LinkForm   | host: Host | marks: AsciiSet  | is_unbroken: Bool | needs_text: Bool {
  domain_query   | :domain    | after_host       | true              | false
  domain_path    | :domain    | ascii_set("/")   | false             | true
  localhost_port | :localhost | ascii_set(":")   | false             | true
  localhost_path | :localhost | ascii_set("/")   | false             | true
  email_path     | :email     | ascii_set(":")   | false             | true
  ip_query       | :ip_number | ascii_set(":?")  | true              | true
  ip_path        | :ip_number | ascii_set("/")   | false             | true
  file_query     | :file      | ascii_set(":?#") | true              | false
}

const ip_forms: List<LinkForm> = LinkForm.all.filter(form => form.host is :ip_number)
const named_forms: List<LinkForm> = LinkForm.all.filter(form => form.host is not :ip_number)

// Returns the host of the first of `forms` that the run from `start` to `end` has. Its mark may be
// the one that ended the run.
fn linked_host(forms: [LinkForm], chars: [Char], start: Size, end: Size) -> Host? {
  proved require start <= end <= chars.size

  run = chars[start..].first_items(end - start + 1)
  if not run.any(c => c is '/' | ':' | '?' | '#') { return none }

  text = Text.from_chars(run)
  for form in forms {
    name = text[..text.find_in(form.marks) else continue]
    if not is_host(form.host, name) { continue }

    mark = start + name.char_count()
    prove name.char_list().size < text.char_list().size
    if form.is_unbroken and not is_unbroken(chars, mark) { continue }
    if not form.needs_text or has_text(chars[mark + 1..]) { return form.host }
  }

  none
}

fn is_host(host: Host, name: Str) -> Bool {
  match host {
    :domain => is_domain(name)
    :localhost => is_localhost(name)
    :email => is_email(name) and trimmed(name.char_list()) == name
    :ip_number => is_ip_number(name)
    :file => is_file_name(name)
  }
}

fn is_unbroken(chars: [Char], mark: Size) -> Bool {
  mark + 1 < chars.size and not ends_run(chars, mark) and not ends_run(chars, mark + 1)
}

fn is_domain(text: Str) -> Bool { has_suffix(text, vocabulary.top_level_domains) }

fn is_file_name(text: Str) -> Bool { has_suffix(text, vocabulary.file_extensions) }

fn is_localhost(text: Str) -> Bool {
  before = text.strip_suffix("localhost") else return false
  before.is_empty() or (before.chars.last() is some(c) and ties_names(c))
}

// These can make one word or address of two names, as in "app.localhost" and "ann@localhost".
fn ties_names(c: Char) -> Bool { c is '.' | '@' | '_' | '\'' | '*' | '&' }

// Returns true if a link that ran on into `rest` would get more than the sentence's punctuation.
fn has_text(rest: [Char]) -> Bool {
  rest.first_where(c => starts_word(c) or c == '/' or ends_link(c)) is some(c) and not ends_link(c)
}

fn is_email(text: Str) -> Bool {
  (user, after) = text.cut_last('@')
  host = after else return false
  is_local =
    host.strip_prefix("localhost") is some(rest) and not starts_word(rest.chars.first() else ' ')
  (is_local or host.has('.') or host.chars.has(letters.stand_in))
    and not user.is_empty()
    and text.chars.any(c => letters.is_letter(c))
}

fn is_path(run: [Char]) -> Bool { has_path_lead(run) or run.has('\\') }

// Returns true if `run`, less the punctuation at its end, is an address that needn't be a link.
fn is_bare_address(run: [Char]) -> Bool {
  // Each has a letter and a mark.
  chars = run[..trimmed_size(run)]
  if chars.all(starts_word) or not chars.any(letters.is_letter) { return false }

  text = Text.from_chars(chars)
  chars[0] is '@' | '#'
    or is_path(chars)
    or is_email(text)
    or is_domain(text.trim_suffix("/"))
    or is_file_name(text)
}

// Returns true if `text` ends with a name, a period and one of `suffixes`.
fn has_suffix(text: Str, suffixes: Set<Text>) -> Bool {
  (name, suffix) = text.cut_last('.')
  name.chars.last() is some(c)
    and (starts_word(c) or letters.is_accent(c))
    and suffix is some(found)
    and is_suffix(found, suffixes)
}

// A placeholder may follow a suffix, or take its place, as in "example.com{path}" and "a.{ext}".
fn is_suffix(text: Str, suffixes: Set<Text>) -> Bool {
  (known, rest) = text.cut(u8(letters.stand_in))
  more = rest else return suffixes.has(text)
  more.chars.all(c => c == letters.stand_in) and (known.is_empty() or suffixes.has(known))
}

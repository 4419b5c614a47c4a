// What makes a run an address.

part of addresses

// Returns true if `run`, less the punctuation at its end, is an address even without being a link.
fn is_bare_address(run: [Char]) -> Bool {
  chars = run[..trimmed_size(run)]

  // Every kind has both a letter and a mark.
  if chars.all(starts_word) or not chars.any(letters.is_letter) { return false }

  text = Text.from_chars(chars)
  chars[0] is '@' | '#'
    or is_path(chars)
    or is_email(text)
    or is_domain(text.trim_suffix("/"))
    or is_file_name(text)
}

fn is_path(run: [Char]) -> Bool { has_path_lead(run) or run.has('\\') }

// A link goes on past the marks that end a run, since a path or a query can hold commas, brackets
// and the like. A `file` has a line or a query after its name, as in "main.rs:12".
type Link = url | file | path

// Returns the kind of link that the run from `start` to `end` begins, if any.
fn link_at(chars: [Char], start: Size, end: Size) -> Link? {
  proved require start < chars.size, start <= end <= chars.size

  run = chars[start..end]
  if has_scheme(run) or starts_ip_link(chars, start) { return :url }
  if linked_host(named_forms, chars, start, end) is some(host) {
    return if host is :file { :file } else { :url }
  }

  if is_path(run) { :path } else { none }
}

const www: List<Char> = "www.".char_list()
const mailto: List<Char> = "mailto:".char_list()

fn has_scheme(run: [Char]) -> Bool {
  for at, c in run {
    if c == ':' and run[at + 1..] is ['/', '/', ..] { return true }
  }

  run.starts_with(www) or run.starts_with(mailto)
}

type Host = domain | localhost | email | ip_number | file

const after_host = ascii_set("/:?#")

// The ways in which a host, a mark and more make a link. The host is all that comes before the
// first of `marks`.
// - With `is_unbroken`, neither the mark nor the character after it may end a run. So a colon needs
//   a port, since after a bare domain it's more likely to start a subtitle.
// - With `needs_text`, the sentence's punctuation doesn't count as more.
table LinkForm   | host: Host | marks: AsciiSet  | is_unbroken: Bool | needs_text: Bool {
  domain_query   | :domain    | after_host       | true              | false
  domain_path    | :domain    | ascii_set("/")   | false             | true
  localhost_port | :localhost | ascii_set(":")   | false             | true
  localhost_path | :localhost | ascii_set("/")   | false             | true
  email_path     | :email     | ascii_set(":")   | false             | true
  ip_query       | :ip_number | ascii_set(":?")  | true              | true
  ip_path        | :ip_number | ascii_set("/")   | false             | true
  file_query     | :file      | ascii_set(":?#") | true              | false
}

// An IP number is also looked for in the middle of a run, so its forms are kept apart.
const ip_forms: List<LinkForm> = LinkForm.all.filter(form => form.host is :ip_number)
const named_forms: List<LinkForm> = LinkForm.all.filter(form => form.host is not :ip_number)

// If the run from `start` to `end` fits one of `forms`, returns the host of the first. The mark may
// be the one that ended the run.
fn linked_host(forms: [LinkForm], chars: [Char], start: Size, end: Size) -> Host? {
  proved require start <= end <= chars.size

  run = chars[start..].first_items(end - start + 1)
  if not run.any(c => c is '/' | ':' | '?' | '#') { return none }

  text = Text.from_chars(run)
  for form in forms {
    name = text[..text.find_in(form.marks) else continue]
    if not is_host(form.host, name) { continue }

    mark = start + name.char_count()
    prove name.char_list().size < text.char_list().size  // So the mark is one of `chars`.
    if form.is_unbroken and not is_unbroken(chars, mark) { continue }
    if not form.needs_text or has_text(chars[mark + 1..]) { return form.host }
  }

  none
}

fn is_unbroken(chars: [Char], mark: Size) -> Bool {
  mark + 1 < chars.size and not ends_run(chars, mark) and not ends_run(chars, mark + 1)
}

// Returns true if a link that ran on into `rest` would get more than the sentence's punctuation.
fn has_text(rest: [Char]) -> Bool {
  rest.first_where(c => starts_word(c) or c == '/' or ends_link(c)) is some(c) and not ends_link(c)
}

const longest_ip_number = 15

// Returns true if an IP number is at `at`, and then what would make a link of a domain.
fn starts_ip_link(chars: [Char], at: Size) -> Bool {
  proved require at < chars.size

  if not chars[at].is_digit() or is_inside_name(chars[..at]) { return false }
  ahead = chars[at..].first_items(longest_ip_number + 1)
  size = ahead.find_where(c => not c.is_digit() and c != '.') else return false
  linked_host(ip_forms, chars, at, at + size) is not none
}

// Returns true if a number after `before` would be part of something longer, as in "v1" and "a.1".
fn is_inside_name(before: [Char]) -> Bool {
  name = if before.last() == '.' { before[..before.size - 1] } else { before }
  last = name.last_where(
    c => c == spacers.keycap or not (letters.is_accent(c) or letters.is_invisible(c))
  )
  last is some(c) and starts_word(c)
}

fn is_host(host: Host, name: Str) -> Bool {
  match host {
    :domain => is_domain(name)
    :localhost => is_localhost(name)
    :email => is_email(name) and trimmed(name.char_list()) == name
    :ip_number => is_ip_number(name)
    :file => is_file_name(name)
  }
}

fn is_domain(text: Str) -> Bool { has_suffix(text, vocabulary.top_level_domains) }

fn is_file_name(text: Str) -> Bool { has_suffix(text, vocabulary.file_extensions) }

fn is_localhost(text: Str) -> Bool {
  before = text.strip_suffix("localhost") else return false
  before.is_empty() or (before.chars.last() is some(c) and ties_names(c))
}

// These can make one word or address of two names, as in "app.localhost" and "ann@localhost".
fn ties_names(c: Char) -> Bool { c is '.' | '@' | '_' | '\'' | '*' | '&' }

fn is_email(text: Str) -> Bool {
  (user, after) = text.cut_last('@')
  host = after else return false
  is_local =
    host.strip_prefix("localhost") is some(rest) and not starts_word(rest.chars.first() else ' ')
  (is_local or host.has('.') or host.chars.has(letters.stand_in))
    and not user.is_empty()
    and text.chars.any(c => letters.is_letter(c))
}

fn is_ip_number(text: Str) -> Bool {
  text.count(".") == 3
    and text.split('.').all(part => 1 <= part.size <= 3 and part.bytes.all(byte => byte.is_digit()))
}

// Returns true if `text` ends with a name, a period and one of `suffixes`.
fn has_suffix(text: Str, suffixes: Set<Text>) -> Bool {
  (name, suffix) = text.cut_last('.')
  name.chars.last() is some(c)
    and (starts_word(c) or letters.is_accent(c))
    and suffix is some(found)
    and is_suffix(found, suffixes)
}

// A placeholder may follow a suffix, or take its place, as in "example.com{path}" and "a.{ext}".
fn is_suffix(text: Str, suffixes: Set<Text>) -> Bool {
  (known, rest) = text.cut(u8(letters.stand_in))
  more = rest else return suffixes.has(text)
  more.chars.all(c => c == letters.stand_in) and (known.is_empty() or suffixes.has(known))
}

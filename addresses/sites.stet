// Keeps a site apart from the words that run up to it with only a spacer between (see
// spacers.stet). A site is a URL or a domain name, as in "wait...example.com".

part of addresses

// `next` is the start of the site that's ahead, if one is. `limit` is the end of the spacer, or of
// the text between two spacers, that's being read on the way to it.
data Sites { next: Size = 0, limit: Size = 0 }

// Returns how far a run that begins at `start` may reach. Up to a site, no run crosses the edge of
// a spacer, so the site can't take in the words before it.
fn Sites.limit_at(edit self, chars: [Char], start: Size) -> Size {
  proved require start < chars.size, @limit <= chars.size
  claim start < result <= chars.size and @limit <= chars.size

  if start >= @next { @next = site_after_words(chars, start) else start }
  if start >= @limit and start < @next {
    spacer_end = spacers.end_of(chars, start)
    @limit = if spacer_end > start { spacer_end } else { next_spacer(chars, start + 1) }
  }

  if start < @limit { @limit } else { chars.size }
}

// Returns where the last site starts that only a spacer parts from a word, in the run that begins
// at `start`.
fn site_after_words(chars: [Char], start: Size) -> Size? {
  proved require start < chars.size
  claim never panics
  claim terminates

  if not starts_word(chars[start]) { return none }

  var site: Size? = none, from = start, follows_word = false
  loop {
    decreases chars.size - from

    end = next_spacer(chars, from)
    next = spacers.end_of(chars, end)
    is_last = next == end or next == chars.size or ends_run(chars, next)
    if is_last and from == start { return none }

    if not starts_site(chars, from, end) {
      // The whole run may be an e-mail address, as "ann!bob@example.com" is.
      if chars[from..end].has('@') { return none }
    } else if follows_word {
      site = from
    }

    if is_last or runs_past_spacer(chars, from, end) { return site }
    follows_word =
      end > from and can_end_word(chars[end - 1]) and not is_bare_address(chars[from..end])
    from = next
  }
}

// Returns where the next spacer starts, or where the run ends if that comes first.
fn next_spacer(chars: [Char], start: Size) -> Size {
  proved require start <= chars.size
  claim start <= result <= chars.size

  var end = start
  while end < chars.size and not ends_run(chars, end) and not spacers.starts_at(chars, end) {
    end += 1
  }

  end
}

// Returns true if the text from `start` to `end` has a host or a scheme from its first character.
fn starts_site(chars: [Char], start: Size, end: Size) -> Bool {
  proved require start < chars.size, start <= end <= chars.size

  text = trimmed(chars[start..end])
  name = text[..text.find_in(after_host) else text.size]
  starts_word(chars[start])
    and name.chars.all(c => letters.continues_word(c) or c is '.' | '-' | '_' | '+')
    and (is_domain(name) or link_at(chars, start, end) is some(:url))
}

// Returns true if an address starts in the text from `start` to `end`, and takes in the spacer
// after it.
fn runs_past_spacer(chars: [Char], start: Size, end: Size) -> Bool {
  proved require start <= end <= chars.size - shortest_query

  // The spacer may itself be what makes a link of that text.
  link_at(chars, start, end + shortest_query) is not none
    or has_lead(chars, start)
    or inner_start(chars, start, end) is not none
}

// A mark and one more character, as in "example.com?a".
const shortest_query = 2

// What starts a subtitle, as NOTES.md gives it. The claims in structure.stet hold the code to these
// definitions, so they call none of its helpers.

part of structure

// The token at `word` is the first word or address of the heading or of a subtitle.
pub spec fn is_first_word(tokens: [Token], is_named: [Bool], word: Int) -> Bool {
  is_next_word(tokens, -1, word) or any mark in 0..word {
    starts_subtitle(tokens, is_named, mark) and is_next_word(tokens, mark, word)
  }
}

pub spec fn follows_a_quote(tokens: [Token], word: Int) -> Bool {
  any mark in 0..word { has_quote(tokens, mark) and is_next_word(tokens, mark, word) }
}

// The token at `at` is a mark that starts a subtitle.
spec fn starts_subtitle(tokens: [Token], is_named: [Bool], at: Int) -> Bool {
  is_free_stop(tokens, is_named, at) or is_lone_dash(tokens, is_named, at)
}

// The token at `word` is the first word or address after the one at `mark`, which is -1 for the
// start of the heading.
spec fn is_next_word(tokens: [Token], mark: Int, word: Int) -> Bool {
  -1 <= mark < word < tokens.size
    and tokens[word].kind is :word | :address
    and every between in mark + 1..word { tokens[between].kind is not :word | :address }
}

spec fn has_quote(tokens: [Token], at: Int) -> Bool {
  0 <= at < tokens.size
    and tokens[at].kind is :mark('"' | '\'' | '“' | '”' | '„' | '‘' | '‚' | '«' | '»' | '‹' | '›')
}

// A stop stands between this dash and each other one.
spec fn is_lone_dash(tokens: [Token], is_named: [Bool], at: Int) -> Bool {
  is_free_dash(tokens, is_named, at) and every other in 0..tokens.size {
    if other != at and is_free_dash(tokens, is_named, other) {
      any stop in min(at, other)..max(at, other) { is_free_stop(tokens, is_named, stop) }
    }
  }
}

// A mark is free if it isn't part of a name.
spec fn is_free_stop(tokens: [Token], is_named: [Bool], at: Int) -> Bool {
  0 <= at < is_named.size and not is_named[at] and has_stop(tokens, at)
}

spec fn is_free_dash(tokens: [Token], is_named: [Bool], at: Int) -> Bool {
  0 <= at < is_named.size and not is_named[at] and has_dash(tokens, at)
}

// A stop is any mark but a dash that starts a subtitle.
spec fn has_stop(tokens: [Token], at: Int) -> Bool {
  opaque
  if has_mark(tokens, at, '|') { return true }
  if has_mark(tokens, at, ':') { return not joins_numbers(tokens, at) }
  if has_mark(tokens, at, ')') {
    return opens_heading(tokens, at - 1) and has_number(tokens, at - 1)
  }

  if has_mark(tokens, at, '?') or has_mark(tokens, at, '!') {
    return has_space(tokens, at + 1) or (at + 1 < tokens.size and tokens[at + 1].kind is :word)
  }

  has_mark(tokens, at, '.')
    and at > 0
    and not has_ellipsis(tokens, at)
    and not has_abbreviation(tokens, at - 1)
    and (has_space(tokens, at + 1) or (has_quote(tokens, at + 1) and has_space(tokens, at + 2)))
}

// The period at `at` follows another, or has one that stands alone a space after it.
spec fn has_ellipsis(tokens: [Token], at: Int) -> Bool {
  has_mark(tokens, at - 1, '.')
    or (has_space(tokens, at - 1) and has_mark(tokens, at - 2, '.'))
    or (has_space(tokens, at + 1) and has_mark(tokens, at + 2, '.') and has_space(tokens, at + 3))
}

// Of a run of marks such as "--", only the last is a dash.
spec fn has_dash(tokens: [Token], at: Int) -> Bool {
  opaque
  if at < 0 or at >= tokens.size or joins_numbers(tokens, at) { return false }
  :mark(mark) = tokens[at].kind else return false
  if has_mark(tokens, at + 1, mark) { return false }

  is_spaced = has_space(tokens, at - 1) and has_space(tokens, at + 1)
  is_doubled = has_mark(tokens, at - 1, '-')
    and not opens_heading(tokens, at - 1)
    and has_space(tokens, at - 2) == has_space(tokens, at + 1)
  mark is '—' | '―' or (mark is '–' | '-' and is_spaced) or (mark == '-' and is_doubled)
}

spec fn joins_numbers(tokens: [Token], at: Int) -> Bool {
  if has_space(tokens, at - 1) and has_space(tokens, at + 1) {
    has_number(tokens, at - 2) and has_number(tokens, at + 2)
  } else {
    has_number(tokens, at - 1) and has_number(tokens, at + 1)
  }
}

spec fn has_abbreviation(tokens: [Token], at: Int) -> Bool {
  if at < 0 or at >= tokens.size or tokens[at].kind is not :word { return false }
  text = tokens[at].text
  is_one_letter = text.char_list().count(c => not letters.is_accent(c)) == 1
  not has_number(tokens, at)
    and (is_one_letter or text.has('.') or vocabulary.abbreviations.has(text))
}

spec fn has_number(tokens: [Token], at: Int) -> Bool {
  0 <= at < tokens.size
    and tokens[at].text.char_list().first() is some(c)
    and unicode.is_digit(c)
    and not addresses.is_at_ip_number(tokens[at].text)
}

spec fn has_mark(tokens: [Token], at: Int, mark: Char) -> Bool {
  0 <= at < tokens.size and tokens[at].kind == :mark(mark)
}

// There's a space here, and it isn't at either end of the heading.
spec fn has_space(tokens: [Token], at: Int) -> Bool {
  0 < at < tokens.size - 1 and tokens[at].kind is :space
}

spec fn opens_heading(tokens: [Token], at: Int) -> Bool {
  0 <= at < tokens.size and at == (if tokens[0].kind is :space { 1 } else { 0 })
}

import unicode

expect capital('a') == 'A' and capital('é') == 'É' and capital('я') == 'Я'
expect lowercase('A') == 'a' and lowercase('É') == 'é' and lowercase('Я') == 'я'
expect lowercase('Σ') == 'σ' and lowercase('Σ', ends_word: true) == 'ς' and capital('ς') == 'Σ'

// A digraph starts a word with only its first half in capitals.
expect capital('ǆ') == 'ǅ'

test "a character whose case can't be changed back is left alone" {
  c: Char = each('ß', 'µ', 'ı', 'İ', 'ſ', '\u{212a}', '\u{2126}', '7', '-', '語')
  expect capital(c) == c and lowercase(c) == c
  expect not is_capital(c) and not is_lowercase(c)
}

test "no character in Unicode becomes another letter" {
  set_time_limit(120s)
  for code in 0..=0x10ffff {
    c = Char.of(u32(code)) else continue
    for changed in [plain(c), capital(c), lowercase(c), lowercase(c, ends_word: true)] {
      if changed != c { expect unicode.fold_char(changed) == unicode.fold_char(c) }
    }
  }
}

test "every letter in Unicode whose case can be changed back has both cases" {
  set_time_limit(120s)
  for code in 0..=0x10ffff {
    lower = Char.of(u32(code)) else continue
    upper = unicode.title_char(lower)
    if upper == lower or unicode.lower_char(upper) != lower { continue }

    expect capital(lower) == upper and capital(upper) == upper
    expect lowercase(upper) == lower and lowercase(lower) == lower
    expect is_lowercase(lower)
      and not is_lowercase(upper)
      and is_capital(upper)
      and not is_capital(lower)
  }
}

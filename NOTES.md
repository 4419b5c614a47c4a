# Notes

## Rules that must always hold
1. Only the case of letters ever changes. Nothing is added, dropped, moved or replaced.
2. Recasing a result, with the same style and names, changes nothing.
3. A listed name always gets its listed spelling, even at the start, and no part of it is flagged.
   The same goes for its plural, wherever that stands in the heading.
4. Otherwise the first word of a heading or subtitle is capitalized, however small it is.
5. An address comes back exactly as it was written, unless all of it is part of a listed name.
6. A guess between an acronym and shouting is flagged. A long word amid shouting isn't a guess.
7. With `markup` on, markup comes back exactly as it was written. That outranks rules 3 and 4, so a
   name isn't respelled inside it, and a letter that's written as an entity keeps its case.
8. With `markup` on, putting `<em>` and `</em>` around words of the text changes the case of nothing.
9. Time stays in step with a heading's length, even with megabytes of openers that never close.

## Other rules
- With `markup` off, a heading is plain text, so `&amp;` and code in backticks are recased. Unmarked
  code such as `std::vector` always is. A backtick isn't an apostrophe, and a spaced `---` or a
  full-width colon starts nothing.
- An address or a number counts as a first word, so `example.com is down` and `10 ways to save` get
  no capital in sentence case. An unlisted `iPhone` there becomes `IPhone`, and is flagged.
- Only the list says what is a name, so in sentence case an unlisted `Paris` loses its capital, and
  is flagged. A common word such as `Bill` is flagged only if the heading wasn't in title case.
- A subtitle starts after `:`, `|`, `?`, `!`, a period that ends a sentence, a leading number such
  as `1)`, or a lone dash. Two dashes set off an aside, and start nothing. Nor does a colon or a
  dash between numbers, a semicolon, an ellipsis (even `. . .`) or a line break.
- A dash is `—` or `―`, a `–` or `-` with a space on both sides, or a `--` with one on both or
  neither. The space around a heading makes no difference, and hyphens at its start aren't a dash.
- `?` and `!` only start a subtitle before a space or a word, and a period only before a space or a
  closing quote and a space. The period after a single letter, a known abbreviation or a word with
  an inner period (`Ph.D.`) doesn't end a sentence. A leading number with no mark after it
  (`1 The Start`) starts nothing.
- Where the word after a lone letter, its period and a space would start in lowercase, its first
  letter stays as written, and it's flagged as a possible start (`Part I. The Basics`). That holds
  in both cases, after `v.`, and past marks such as `(` straight before the word. It doesn't apply
  to a name or an address, after a period that's part of a name, or after a heading's leading `I.`,
  unless a word that links letters comes next (`Q. And A.`). A word has one flag, so one that's
  also a guess about shouting (`Part I. WHO CARES`) has that flag instead.
- A quotation after a comma is speech, and starts with a capital. Title case capitalizes the first
  word of any other quotation too, and sentence case leaves its first letter as it was written.
- A letter whose case can't be changed and changed back, such as ß, µ or the Turkish ı and İ, is
  left as it is, even at the start.
- In title case, a small word is capitalized at either end of a hyphenated compound, but not in the
  middle: `Built-In`, `On-Site`, `State-of-the-Art`.
- A word with a digit, an underscore or an inner period (`mp3`, `4K`, `max_size`, `Ph.D.`) stays as
  written, apart from a capital at the start. Ordinals and decades are lowercase (`21st`, `1990s`).
  After a leading `2.1`, `A.1`, `I.`, `a)` or `(1)`, the next word is treated like the start of a
  quotation.
- ℹ (U+2139) is a mark like ⚠ or any other emoji, though Unicode calls it a letter.
- `’`, `‘`, `ʼ`, `´` and `′` count as apostrophes. Stars between letters are part of the word.
- Single letters joined by periods or `&` are capitals (`U.S.`, `Q&A`), except for `e.g.`, `i.e.`
  and `a.k.a.` `a.m.` and `p.m.` are lowercase where the word before them starts with a digit,
  unless they're a first word (`2020: P.M. Resigns`).
- `I` is always a capital. Another lone letter never loses its capital, unless it's `a` or one of
  the style's small words other than `v`. Even those keep it after a noun such as `Vitamin` or
  `Plan`, straight before punctuation (`A's`, `A*`), at either end of a compound, and as the last
  word. They also keep it where no article could stand: `an A`, `A to Z`, `Q & A`. A lone `A` that's
  lowered isn't flagged.
- Where `/`, `–` or `+` joins a lone `A` or `a` to a word on either side, with no space, it gets the
  case and flags that a `B` or `b` would (`N/A`, `Z–A`, `Ctrl+A`). A number or an address counts as
  that word.
- An apostrophe before `n`, `em`, `til`, `tis`, `twas` or `bout` stands for lost letters, so the word
  is lowercase (`Rock 'n' Roll`) unless it's a first word. That overrides the rule above, and
  isn't flagged.
- An address is a URL, an e-mail address, a `@handle`, a `#tag`, a path that starts with `/`, `./`,
  `../` or `~/` or has a backslash, or a name that ends in a well-known domain or file extension.
  A URL, a path, or such a name with more after it (`main.rs:12`, `index.html#top`), runs to the
  next space, double quote, backtick, angle bracket, `|` or `—`, less the punctuation at its end.
- `localhost` with a colon or a slash and more straight after it runs on in the same way, even in a
  longer host such as `app.localhost`. So does an e-mail address with a colon and more. The
  punctuation at the end doesn't count as more. `ann@localhost` is an e-mail address, and
  `localhost` alone is an ordinary word.
- Four numbers of one to three digits, joined by periods, start an address when `/`, `:` or `?` and
  more come straight after them. It runs as far as it would after `example.com`, so a colon needs a
  port, and it doesn't count as a number. A bare `192.0.2.1` does. The four can't be the end of
  something longer, as in `v1.2.3.4/beta` and `1.2.3.4.5/beta`.
- Where only `...`, `?`, `!` or emoji lie between a word and a URL or a domain name after it, the
  word is no part of the address, and is recased like any other. A longer row of periods counts, and
  so does an emoji of several characters. The `?` or `!` starts no subtitle there. Those marks don't
  end an address that has begun, or part a word from an e-mail address or a file's name.
- A period straight before a letter starts an address (`.env`) at the start of the heading, or after
  a space, an opening quote or backtick, or one of `([{<`, unless it ends an ellipsis (`. . .and`).
  The address is the period and one word, or all of a longer address that starts after the period.
- A slash after a closing quote or bracket starts no path (`„iPhone“/iPad`). `"`, `“`, `«` and `»`
  close when they're straight after a word, or after one of `.?!+#®™`. Nor does a slash start one
  where only a quote, of any kind, lies between it and a `)` or `]` (`"Cats (2019)"/iPad`).
- `t.me/ann`, `example.com-based` and `example.com...wait` aren't addresses. They can be recased,
  and are flagged.
- A name matches whole words, with or without an ending such as `'s`. The kind of apostrophe, hyphen
  or space doesn't matter, nor does how an accent is encoded. Soft hyphens and invisible joiners are
  ignored. Punctuation that's part of a listed name starts no subtitle.
- A plural is a whole word that spells a listed name, in any case, and then a lowercase `s`. Like
  the name, it counts neither for nor against shouting, and says nothing of whether the heading was
  in title case. A word that ends in a capital `S` is judged as if the name weren't listed.
- Where that `S` is lowered as shouting, the word comes out as the plural, even as a first word:
  `WHY CEOS QUIT` gives `Why CEOs Quit`. Any guess about shouting is still flagged, but its first
  letter isn't.
- A name only has a plural if it's one word of two or more letters, with no digit or punctuation,
  and doesn't end in `s` or `S`. An accent isn't a letter, and a leading `ʻ` counts as punctuation.
- A word that's itself a listed name, or part of one, is never a plural. Nor is a common word
  (`gas`, `bills`) or one of the style's small words. One that goes both ways (`aids`) can be.
- A listed name wins over an address that it wholly covers, but isn't respelled inside a longer one.
- Two spellings of one name are refused. Where different names overlap in a heading, the longer one
  decides the letters that they share, or the earlier one if they're equally long.
- An all-capital word keeps its capitals if it's a familiar acronym, a Roman numeral in I, V and X,
  has no vowel, or is short and can't start an English word (`FBI`). It loses them if it's a common
  word, a small word or longer than five letters. Any other, and any that's known to go both ways
  (`WHO`, `US`, `XI`), keeps them unless it's amid shouting: beside a word that's plainly shouted,
  or in a heading that's all in capitals and has two or more words that aren't plainly acronyms.
- `XI` is a guess, and is flagged. A common word in capitals (`DR`, `CAR`) is lowered with no flag.
- A lowercase acronym (`nasa`) isn't put into capitals unless it's listed.
- A word with capitals inside it (`YouTube`, `NGOs`) stays as written, unless it's a common word.
- Flags describe one call. Recasing a result gives the same text, but may flag other words.

## With `markup` on
- Markup is read from left to right. Whatever starts first wins, and nothing inside it starts other
  markup. An opener that's never closed is plain text, and a backslash escapes nothing.
- Code is a whole run of backticks through the next run of the same length, or a `code`, `kbd`,
  `samp` or `var` tag through the next closing tag of that name. With none, it's an ordinary tag.
- A placeholder is `{` through its matching `}`. One that starts `{#` is an anchor.
- A tag is `<` or `</`, a name, and then `>`, `/` or any kind of space, through the next `>`, with
  no `<` between. A name is an ASCII letter and then ASCII letters, digits or hyphens, in either
  case. A quoted value may hold `<` and `>`. Its quote comes after `=` and any spaces, and is closed.
- A link's target is `(` through its matching `)`, or `[` through the next `]`, straight after a `]`
  of the text. So in `[a][b][c]`, only `[b]` is one.
- A link is `[text](target)` or `[text][ref]`, where the `[` is the one of the text that matches the
  `]`. Its words, and those around it, get the case and flags that they would with `<a>text</a>` in
  its place. An image's brackets (`![text](target)`), and any others, are punctuation.
- An entity is `&`, then two or more ASCII letters or digits, or `#` and a decimal number, or `#x` or
  `#X` and a hexadecimal one, and then `;`.
- Code or a placeholder is one word, with any letters or digits joined to it (`{n}th`), and is
  treated as an address is. It stays as written, is never flagged or part of a name, and can be a
  first word, a last word or part of a compound. Nothing in it starts a subtitle or is shouting.
- The marks that are inside any other word tie one to code or a placeholder too, so `user_{id}`,
  `{name}.js` and `` `grep`'ing `` stay as written.
- An address with code or a placeholder in it is still an address, even where that stands for its
  host, ending or port (`ann@{host}`, `my-file.{ext}`, `example.com:{port}/docs`). A slash after one
  starts no path (`{price}/Month`).
- Tags, targets, anchors and a link's brackets are read as if they weren't there, so a word, an
  address or a name can run across them. A `br` tag is read as a space.
- An entity is read as the character that it stands for, which never starts or ends markup. That
  covers numbers, the 252 names of HTML 4 in their own case, and `&apos;`. Any other is a symbol.
  The numbers 128 to 159 are read as a browser does, so `&#146;` is an apostrophe.
- A flag runs from its word's first character to its last, with any markup between, and offsets
  count the markup. A word whose first letter is an entity never loses or gains a capital, so it
  isn't flagged for that.
- A common word with a capital entity after its first letter is judged as if that first letter were
  a capital, since it may get one and can't lose the other. So `g&#79;` is shouting, as `GO` is.

# Notes
SPEC.md and README.md say what the package does. This page adds the rules that they leave out. A
"limit" is one of the wrong answers under Limits in README.md, where the program falls short of a
rule.

## Rules that must always hold
1. Only the case of letters ever changes. Nothing is added, dropped, moved or replaced.
2. Recasing a result, with the same style and names, changes nothing. It may flag other words.
3. A listed name always gets its listed spelling, even at the start, and no part of it is flagged.
   The same goes for its plural, wherever that stands in the heading. (For a word that's taken for
   part of an address, see the limits on addresses.)
4. Otherwise the first word of a heading or subtitle is capitalized, however small it is. (See the
   limits on starts and on addresses.)
5. An address comes back exactly as it was written, unless all of it is part of a listed name. (See
   the limits on addresses.)
6. A guess between an acronym and shouting is flagged. A long word amid shouting isn't a guess, and
   nor is a common word. (See the limits on capitals.)
7. With `markup` on, markup comes back exactly as it was written. That outranks rules 3 and 4, so a
   name isn't respelled inside it, and a letter that's written as an entity keeps its case. (See the
   limits on markup.)
8. With `markup` on, putting `<em>` and `</em>` around words of the text changes the case of
   nothing.
9. Time stays in step with a heading's length, even with megabytes of openers that never close. (See
   the limit on a long run of `#` or `@`.)

## Other rules
### First words, subtitles and quotations
- An address or a number counts as a first word, so `example.com is down` gets no capital in
  sentence case. An unlisted `iPhone` there becomes `IPhone`, and is flagged. (For `½`, see the
  limits on starts.)
- A subtitle starts after `:`, `|`, `?`, `!`, a period that ends a sentence, a leading number with a
  mark such as `1)`, or a lone dash. Two dashes set off an aside, and start nothing. Nor does a
  colon or a dash between numbers, a semicolon, a full-width colon, an ellipsis (even `. . .`), a
  line break, or punctuation that's part of a listed name. (For `1.)`, see the limits on starts.)
- `?` and `!` only start a subtitle before a space or a word, and a period only before a space or a
  closing quote and a space. The period after a single letter, a known abbreviation or a word with
  an inner period (`Ph.D.`) doesn't end a sentence.
- A dash is `—` or `―`, a `–` or `-` with a space on both sides, or a `--` with one on both or
  neither. A spaced `---` isn't one. The space around a heading makes no difference, and hyphens at
  its start aren't a dash.
- A quotation after a comma is speech, and starts with a capital. Title case capitalizes the first
  word of any other quotation too, and sentence case leaves its first letter as it was written. The
  word after a leading `2.1`, `A.1`, `I.`, `a)` or `(1)` is treated in the same way. (For `## 2.1`,
  see the limits on starts.)
- Where the word after a lone letter, its period and a space would start in lowercase, its first
  letter stays as written, and it's flagged as a possible start (`Part I. The Basics`). That holds
  in both cases, after `v.`, and past marks such as `(` straight before the word. It doesn't apply
  to a name or an address, after a period that's part of a name, or after a heading's leading `I.`,
  unless a word that links letters comes next (`Q. And A.`). A word has one flag, so one that's
  also a guess about shouting (`Part I. WHO CARES`) has that flag instead.

### Words
- `’`, `‘`, `ʼ`, `´` and `′` count as apostrophes, and a backtick doesn't. Stars between letters are
  part of the word. ℹ (U+2139) is a mark like any other emoji, though Unicode calls it a letter.
- A letter whose case can't be changed and changed back, such as ß, µ or the Turkish ı and İ, is
  left as it is, even at the start.
- In title case, a small word is capitalized at either end of a hyphenated compound, but not in the
  middle: `Built-In`, `On-Site`, `State-of-the-Art`.
- A word with a digit, an underscore or an inner period (`mp3`, `4K`, `max_size`, `Ph.D.`) stays as
  written, apart from a capital at the start. Ordinals and decades are lowercase (`21st`, `1990s`).
- Single letters joined by periods or `&` are capitals (`U.S.`, `Q&A`), except for `e.g.`, `i.e.`
  and `a.k.a.` `a.m.` and `p.m.` are lowercase where the word before them starts with a digit,
  unless they're a first word (`2020: P.M. Resigns`).
- `I` is always a capital. Another lone letter never loses its capital, unless it's `a` or one of
  the style's small words other than `v`. Even those keep it after a noun such as `Vitamin` or
  `Plan`, straight before punctuation (`A's`, `A*`), at either end of a compound, as the last word,
  and where no article could stand (`an A`, `A to Z`, `Q & A`). A lone `A` that's lowered isn't
  flagged. Where `/`, `–` or `+` joins an `A` or `a` to a word, a number or an address, on either
  side and with no space, it gets the case and flags that a `B` or `b` would (`N/A`, `Z–A`,
  `Ctrl+A`). (For `Straight A Students`, see the limits on misread words.)
- An apostrophe before `n`, `em`, `til`, `tis`, `twas` or `bout` stands for lost letters, so the
  word is lowercase (`Rock 'n' Roll`) unless it's a first word. That overrides the rule above, and
  isn't flagged. (For `'Em`, see the limits on capitals.)

### Addresses
- An address is any of these, and nothing else is. So `t.me/ann`, `example.com-based` and
  `example.com...wait` can be recased, and are flagged.

  | Kind | Examples | What it takes | Runs on |
  |-|-|-|-|
  | A URL | `https://a.example/b` | `://`, or `www.` or `mailto:` at its start | Always |
  | A path | `/usr`, `c:\notes` | `/`, `./`, `../` or `~/` at its start, or a backslash | Always |
  | A domain or a file's name | `example.com`, `notes.md` | A well-known ending | With more after it (`main.rs:12`, `index.html#top`). A colon needs a port |
  | An IP number | `192.0.2.1/admin` | Four numbers of one to three digits, joined by periods, and then `/`, `:` or `?` and more. The four can't end something longer (`v1.2.3.4`, `1.2.3.4.5`) | As a domain does |
  | `localhost` | `localhost:80`, `app.localhost/api` | A colon or a slash and more, straight after it | Always |
  | An e-mail address | `ann@example.com`, `ann@localhost` | A host with a period, or `localhost` | With a colon and more |
  | A handle or a tag | `@ann`, `#metoo` | A letter. (For `#1-RANKED`, see the limits on capitals.) | No |
  | A dotted name | `.env` | A period straight before a letter, at the heading's start or after a space, an opening quote or backtick, or one of `([{<`. It can't end an ellipsis (`. . .and`) | It's one word, or all of a longer address that starts after the period |

  One that runs on reaches the next space, double quote, backtick, angle bracket, `|` or `—`, less
  the punctuation at its end, which doesn't count as more. A bare `192.0.2.1` is a number, but an
  address that starts with it isn't. A bare `localhost` is an ordinary word.
- A slash after a closing quote or bracket starts no path (`„iPhone“/iPad`). `"`, `“`, `«` and `»`
  close when they're straight after a word, or after one of `.?!+#®™`. Nor does a slash start one
  where only a quote, of any kind, lies between it and a `)` or `]` (`"Cats (2019)"/iPad`).
- Where only `...`, `?`, `!` or emoji lie between a word and a URL or a domain name after it, the
  word is no part of the address, and is recased like any other. A longer row of periods counts, and
  so does an emoji of several characters. The `?` or `!` starts no subtitle there. Those marks don't
  end an address that has begun.

### Names and plurals
- A name matches whole words, with or without an ending such as `'s`, and wins over an address that
  it wholly covers. The kind of apostrophe, hyphen or space doesn't matter, nor does how an accent
  is encoded. Soft hyphens and invisible joiners are ignored. Where names overlap, the one that
  loses still spells the words that they don't share.
- In sentence case, a common word that loses its capital (`Bill`) is flagged only if the heading
  wasn't in title case.
- A plural is a whole word that spells a listed name, in any case, and then a lowercase `s`.
  README.md says which names have one. For that, a final `S` counts as an `s`, an accent isn't a
  letter, and a leading `ʻ` is punctuation. A listed name, a part of one and a style's small word
  are never plurals, but a word that goes both ways (`aids`) can be. Like the name, a plural counts
  neither for nor against shouting, and says nothing of whether the heading was in title case. A
  word that ends in a capital `S` is judged as if the name weren't listed. If that lowers the `S`,
  it comes out as the plural, even as a first word, and is flagged for any guess about shouting but
  not for its first letter.

### Capitals
- An all-capital word keeps its capitals if it's a familiar acronym, a Roman numeral in I, V and X,
  has no vowel, or is short and can't start an English word (`FBI`). It loses them if it's a common
  word, a small word or longer than five letters. Any other, and any that's known to go both ways
  (`WHO`, `US`, `XI`), is a guess. It keeps them unless it's amid shouting: beside a word that's
  plainly shouted, or in a heading that's all in capitals and has two or more words that aren't
  plainly acronyms. (For `YouTube SEO ROI`, see the limits on capitals.)
- A word with capitals inside it (`YouTube`, `NGOs`) stays as written, unless it's a common word.
  (For `eSPORTS`, see the limits on capitals.)

### With `markup` on
- Markup is read from left to right. Whatever starts first wins, and nothing inside it starts other
  markup. A backslash escapes nothing.
- Code is a whole run of backticks through the next run of the same length, or a `code`, `kbd`,
  `samp` or `var` tag through the next closing tag of that name. With none, it's an ordinary tag.
  A placeholder is `{` through its matching `}`. One that starts `{#` is an anchor.
- Code or a placeholder is one word, with any letters or digits joined to it (`{n}th`), or tied to
  it by a mark that's inside other words (`user_{id}`, `{name}.js`, `` `grep`'ing ``). It's never
  flagged or part of a name, and can be a first word, a last word or part of a compound. Nothing in
  it starts a subtitle or is shouting. An address with one in it is still an address, even where
  that stands for its host, ending or port (`ann@{host}`, `my-file.{ext}`,
  `example.com:{port}/docs`).
- A tag is `<` or `</`, a name, and then `>`, `/` or any kind of space, through the next `>`, with
  no `<` between. A name is an ASCII letter and then ASCII letters, digits or hyphens, in either
  case. A quoted value may hold `<` and `>`. Its quote comes after `=` and any spaces, and is
  closed.
- A link's target is `(` through its matching `)`, or `[` through the next `]`, straight after a `]`
  of the text. So in `[a][b][c]`, only `[b]` is one. A link is `[text](target)` or `[text][ref]`,
  where the `[` is the one of the text that matches the `]`. Any other brackets are punctuation.
- A word, an address or a name can run across a tag, a target, an anchor or a link's brackets.
- An entity is `&`, then two or more ASCII letters or digits, or `#` and a decimal number, or `#x`
  or `#X` and a hexadecimal one, and then `;`. The known ones are numbers, the 252 names of HTML 4
  in their own case, and `&apos;`. Any other is a symbol. The numbers 128 to 159 are read as a
  browser does, so `&#146;` is an apostrophe. What an entity stands for never starts or ends markup.
- A word whose first letter is an entity isn't flagged for losing or gaining a capital. A common
  word with a capital entity after its first letter is judged as if that first letter were a
  capital, since it may get one and can't lose the other. So `g&#79;` is shouting, as `GO` is.

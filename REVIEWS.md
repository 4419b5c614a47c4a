# Reviews

## 2027-01-07, at 7b74cab
I called the built library on about 250 hand-written headings, most in both cases, with names,
plurals, addresses, shouting and markup. 40,000 generated headings kept their case and flags when
they were padded with spaces, wrapped in `<em>`, or given entities, curly apostrophes or separate
accents, and each flag's offsets were right. 60,000 names with odd Unicode letters caused no panic.
I timed about 4,700 repetitive headings. Plurals did as the ticket says, apart from NOTES.md's open
question.

### Bugs, worst first
The style is the default, with no names, unless it says otherwise. None of the wrong words is
flagged.

1. **The `A` of `N/A` is lowered.** `Handling N/A Values in Excel` should come back as it is. It was
   right already, and NOTES.md says that a lone `A` keeps its capital where no article could stand.
   It gives `Handling N/a Values in Excel`, and sentence case has `N/a` too. Likewise
   `The D/a Converter`, `Form 10-K/a Filing` and `Sorting in Z–a Order`.
2. **A URL's path is recased if its host is an IP address.** `Log in at 192.0.2.1/admin` and
   `Open 192.0.2.1:8000/docs Now` should come back as they are, by rule 5, as
   `Open example.com:8000/docs Now` does. They give `192.0.2.1/Admin` and `192.0.2.1:8000/Docs`,
   which are other pages. An unknown domain, as in `t.me/ann`, at least gets a flag.
3. **After the emoji ℹ️, the first word isn't treated as one.** `ℹ️ The Basics` should come back as
   it is, by SPEC.md's rule on first words, as `⚠️ The Basics` does. It gives `ℹ️ the Basics`. In
   sentence case, `ℹ️ about the project` gets no capital at all. A subtitle goes wrong in the same
   way: `Note: ℹ️ the Basics`.
4. **A word isn't recased if `...` and an address come straight after it.**
   `wait...example.com is down` should give `Wait...example.com Is Down`, by the rule on first words,
   as it does with `…`. It gives `wait...example.com Is Down`. `WAIT...example.com` keeps its
   shouting, and with `NASA` listed, `nasa...example.com` doesn't get the listed spelling.
5. **A run of `#` or `@` before `'s` takes quadratic time.** 200,000 `#` and then `'s` should take
   milliseconds, by rule 9, and it takes 5 ms without the apostrophe. It took 122 seconds. 20,000
   took 1.2 s, and 80,000 took 20 s. `#1-#1-…#1's` grows in the same way. Only a hostile contributor
   would send this.

### For the owner to decide
Each of these follows NOTES.md or could be meant, but gives an editor a wrong heading. The wrong word
has no flag unless it says so. These aren't among README.md's limits:

| Heading | Result | Remark |
|-|-|-|
| `"Is It Over?" The Answer` | `"Is It Over?" the Answer` | Also after `**Why?**` and `(Finally.)` |
| `## 2.1 The Basics`, `1️⃣ The Basics` | `## 2.1 the Basics`, `1️⃣ the Basics` | A bare `2.1 The Basics` is kept |
| `Add 5 oz. of salt`, in sentence case | `Add 5 oz. Of salt` | Also after `Mon.` and `Jun.`, though not `Apr.` |
| `Your 401(k) Plan`, `O(n)` | `Your 401(K) Plan`, `O(N)` | |
| `β-Blockers at 5 mm`, `5 μm` | `Β-Blockers at 5 Mm`, `5 Μm` | The meaning changes |
| `world war ii`, `ii. background` | `World War Ii`, `Ii. Background` | |
| `The ECOSOC UNCTAD Meeting` | `The Ecosoc Unctad Meeting` | Each is taken for shouting beside the other |
| `Franco-German`, with `capitalize_after_hyphen` off | `Franco-german` | Sentence case flags this, and title case doesn't |
| `Edit src/main.ts`, `--dry-run` | `Edit Src/main.ts`, `--Dry-Run` | Only `main.ts` is flagged |
| `ex-amazon.com boss quits`, with `Amazon.com` listed | `ex-amazon.com Boss Quits` | No first capital, and no listed spelling |
| `Toys “R” Us`, in sentence case with `Toys "R" Us` listed | `toys “R” us` | Flagged. The kind of double quote matters |
| `DİYARBAKIR VOTES`, with `Diyarbakır` listed | `Dİyarbakir Votes` | |
| `AIDS RESEARCH CUT`, with `AID` listed | `AIDs Research Cut` | Flagged. This is NOTES.md's open question |
| `nasa<sup>1</sup> results<sup>2</sup>`, with `markup` on and `NASA` listed | Neither word changes | A footnote's number joins its word |
| `%s`, `%d`, `:rocket:`, `[^note]`, `<o:p>`, `<!-- omit in toc -->`, with `markup` on | `%S`, `%D`, `:Rocket:`, `[^Note]`, `<O:P>` and so on | These may stop working |

Of the limits that README.md does give, these would hurt most:
- A word that looks like a plural. With `LA` and `ERA` listed, `Las Vegas on the Eras Tour` gives
  `LAs Vegas on the ERAs Tour`. With `HTTP` listed, `moving to https` gives `Moving to HTTPs`.
- Paths, hosts and code that stop working: `.config/Nvim`, `*.Env`, `{base}/Docs`, `Ann@Myhost`,
  `Std::Vector`, and `&Amp;` with `markup` off.
- Capitals that were right and are lost: `Dr Congo`, `Portland, or`, `Sonata in a Major`,
  `Senator thanks bill`, `U.S.A. the Story` and `Wait... the End`.

## 2027-01-07, at bd21ee8
A second look at the same code, where the first didn't go. The five bugs above still stand, and
aren't repeated. I called the built library on about 950 hand-written headings in both cases, with
Markdown links, templates, numbering, fractions, invisible characters, mixed capitals, names beside
addresses, and a style's own small words. I also ran 889 headings from real Markdown files, and read
some of those that changed.

These found nothing new:
- 100,000 generated headings with no plural or markup in them got the same text and flags as before
  the plurals ticket, with `markup` on, with the names reordered, and with small words repeated.
- 12,000 headings made of two different long runs were slow only as in bug 5 above. 160,000 stacked
  accents, 200,000 names and 100,000 small words each took under a second. A heading of 2 MB took
  up to 400 MB of memory.
- README.md's first example works in a new project, after `stet add`.

### Bugs, worst first
The style is the default, with no names, unless it says otherwise. The wrong word has no flag in
1 to 5, 7 or 8.

1. **A word or a name doesn't run across a Markdown link.** With `markup` on,
   `Working With [Widget](docs/widget)s` should come back as it is, as it does with `<a>` tags.
   NOTES.md says that a word, an address or a name can run across a target. It gives
   `Working With [Widget](docs/widget)S`, and ``[`Future`](docs/future)s`` gets an `S` too. Likewise:
   - `Why [ceo](a)s Quit`, with `CEO` listed, gives `Why [CEO](a)S Quit`.
   - `Visit [New](a) York`, in sentence case with `New York` listed, gives `Visit [new](a) york`.
     Only `york` is flagged.
   - `The [On](docs)-Site Guide` gives `The [on](docs)-Site Guide`.
2. **`#1-ranked` isn't recased.** `TEAM BEATS #1-RANKED RIVAL` and `team beats #1-ranked rival`
   should give `Team Beats #1-Ranked Rival`, since `#1` is a number and not a `#tag`, and
   `no. 1-ranked` is recased. They give `Team Beats #1-RANKED Rival` and `Team Beats #1-ranked Rival`.
3. **The numbering `1.)` starts nothing.** `1.) The Basics` should come back as it is, as
   `1. The Basics` and `1) The Basics` do, since a leading number starts a subtitle. It gives
   `1.) the Basics`, and in sentence case `1.) the basics`.
4. **A fraction such as `½` isn't counted as a number.** In sentence case, `½ cup of flour` should
   come back as it is, as `1/2 cup of flour` does, since NOTES.md counts a number as a first word. It
   gives `½ Cup of flour`. In title case, `½ of All Voters Stay Home` gives `½ Of All…`, and
   `Cut Prices by ½` gives `Cut Prices By ½`.
5. **A word isn't recased if an emoji, `?` or `!` and an address come straight after it.** This is
   bug 4 above, with more marks than `...`. `watch👉https://example.com/a` should start `Watch`, by
   the rule on first words, as `watch🚀#nasa` does. It comes back unchanged. So does
   `BREAKING!https://example.com/a`, and `why?example.com is down` keeps its `why`. With `NASA`
   listed, `nasa👉https://example.com/a` doesn't get the listed spelling.
6. **A heading that has lowercase letters is taken to be all in capitals.** `YouTube SEO ROI` should
   keep its acronyms, as `Youtube SEO ROI` does. By NOTES.md they're lowered only beside plain
   shouting or in a heading that's all in capitals. It gives `YouTube Seo Roi`, and `Node.js ESM AST`
   gives `Node.js Esm Ast`. `Amazon AWS IAM` is kept until `Amazon` is listed, and then gives
   `Amazon Aws Iam`. The lowered words are flagged.
7. **A first word such as `eSPORTS` loses its inner capitals.** `eSPORTS GROWS FAST` should give
   `ESPORTS Grows Fast`, with a flag. NOTES.md says that an uncommon word with capitals inside it
   stays as written, apart from a first word's capital, and `NEW eSPORTS GAME` does keep and flag it.
   It gives `Esports Grows Fast`, and `iPHONE SALES FALL` gives `Iphone Sales Fall`.
8. **A character that can't be seen changes the case of a word.** Each of these should get the case
   that it gets without that character. With `markup` on, `&shy;` and `&#8203;` do the same.
   - `State-of-the-Art`, with a word joiner (U+2060) or a zero-width space (U+200B) after each
     hyphen, gives `State-Of-The-Art`. `The Built-In Oven` gives `The Built-in Oven`.
   - `The End – A Story`, with a word joiner before the dash, gives `The End – a Story`.
   - `international news`, with a zero-width space after `inter`, gives `InterNational News`.
   - `approx. ten`, in sentence case with a soft hyphen after `ap`, gives `Approx. Ten`.
9. **A clipped word is flagged.** In sentence case, `Get 'Em Now` rightly gives `Get 'em now`, but
   flags `em` as a lost capital. NOTES.md says that it isn't flagged. `'Til` is the same.

### For the owner to decide
Each of these follows NOTES.md or could be meant, and isn't in README.md's limits or the table above.
The wrong word has no flag.

| Heading | Result | Remark |
|-|-|-|
| `[Video] The Best Guide`, `Home > The Page` | `[Video] the Best Guide`, `Home > the Page` | Also after `•`, `·` and `»` |
| `Title - The Subtitle - The Site` | `Title - the Subtitle - the Site` | A web page's title is read as an aside |
| `2.5 to 3 Million Flee` | `2.5 To 3 Million Flee` | An amount is taken for a section's number |
| `Straight A Students`, `Ctrl+A Selects All`, `Vitamin-A-Rich Foods` | `Straight a Students`, `Ctrl+a…`, `Vitamin-a-Rich…` | More kinds of lone `A` |
| `"[T]he End Is Near"`, `Your Child(ren)` | `"[T]He End Is Near"`, `Your Child(Ren)` | A bracket ends a word, except in `(s)` and `(es)` |
| `SGT WINS MEDAL`, `ROAD CLOSED AT MAIN RD` | `SGT Wins Medal`, `Road Closed at Main RD` | A known abbreviation with no vowel is kept as an acronym |
| `Fujifilm GFX 50S Review` | `Fujifilm GFX 50s Review` | A model is taken for a decade |
| `Made in 🇺🇸`, `Prices in €` | `Made In 🇺🇸`, `Prices In €` | A symbol isn't a last word |
| `A Tale of…"The End"` | `A Tale Of…"the End"` | The quote is taken to close |
| `Smile :) and Wave` | `Smile :) And Wave` | The colon starts a subtitle |
| `java/asp.net jobs`, with `Java` and `ASP.NET` listed | `java/asp.net Jobs` | It's all taken for one address |
| `Use the $HOME Variable`, `The __init__ Method` | `Use the $Home Variable`, `The __Init__ Method` | Code that stops working |
| `Cats as well as Dogs`, with the small word `as well as` | `Cats as Well as Dogs` | An entry of several words is ignored, with no error |
| `pie à la mode`, with the small words `à` and `la` | `Pie À la Mode` | Only if the two encode the accent differently. Names allow for that |
| `{% if new %}the best guide{% endif %}`, with `markup` on | `{% if new %}the Best guide{% endif %}` | A template's block joins the word beside it |
| `<a href="#x">#</a>the guide`, with `markup` on | `<a href="#x">#</a>the Guide` | A permalink makes a `#tag` of the first word |
| `Lech Wa&lstrok;&eogon;sa`, with `markup` on | `Lech Wa&lstrok;&eogon;Sa` | An entity from HTML 5 ends a word |
| `Run <tt>ls -la</tt>`, with `markup` on | `Run <tt>Ls -La</tt>` | Also in `pre`, `script` and `math` |

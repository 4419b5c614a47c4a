# Reviews

## 2027-01-07, at 7b74cab
I called the built library on about 250 hand-written headings, most in both cases, with names,
plurals, addresses, shouting and markup. 40,000 generated headings kept their case and flags when
they were padded with spaces, wrapped in `<em>`, or given entities, curly apostrophes or separate
accents, and each flag's offsets were right. 60,000 names with odd Unicode letters caused no panic.
I timed about 4,700 repetitive headings. Plurals did as the ticket says, apart from NOTES.md's open
question.

### Bugs, worst first
The style is the default, with no names, unless it says otherwise. None of the wrong words is
flagged.

1. **The `A` of `N/A` is lowered.** `Handling N/A Values in Excel` should come back as it is. It was
   right already, and NOTES.md says that a lone `A` keeps its capital where no article could stand.
   It gives `Handling N/a Values in Excel`, and sentence case has `N/a` too. Likewise
   `The D/a Converter`, `Form 10-K/a Filing` and `Sorting in Z–a Order`.
2. **A URL's path is recased if its host is an IP address.** `Log in at 192.0.2.1/admin` and
   `Open 192.0.2.1:8000/docs Now` should come back as they are, by rule 5, as
   `Open example.com:8000/docs Now` does. They give `192.0.2.1/Admin` and `192.0.2.1:8000/Docs`,
   which are other pages. An unknown domain, as in `t.me/ann`, at least gets a flag.
3. **After the emoji ℹ️, the first word isn't treated as one.** `ℹ️ The Basics` should come back as
   it is, by SPEC.md's rule on first words, as `⚠️ The Basics` does. It gives `ℹ️ the Basics`. In
   sentence case, `ℹ️ about the project` gets no capital at all. A subtitle goes wrong in the same
   way: `Note: ℹ️ the Basics`.
4. **A word isn't recased if `...` and an address come straight after it.**
   `wait...example.com is down` should give `Wait...example.com Is Down`, by the rule on first words,
   as it does with `…`. It gives `wait...example.com Is Down`. `WAIT...example.com` keeps its
   shouting, and with `NASA` listed, `nasa...example.com` doesn't get the listed spelling.
5. **A run of `#` or `@` before `'s` takes quadratic time.** 200,000 `#` and then `'s` should take
   milliseconds, by rule 9, and it takes 5 ms without the apostrophe. It took 122 seconds. 20,000
   took 1.2 s, and 80,000 took 20 s. `#1-#1-…#1's` grows in the same way. Only a hostile contributor
   would send this.

### For the owner to decide
Each of these follows NOTES.md or could be meant, but gives an editor a wrong heading. The wrong word
has no flag unless it says so. These aren't among README.md's limits:

| Heading | Result | Remark |
|-|-|-|
| `"Is It Over?" The Answer` | `"Is It Over?" the Answer` | Also after `**Why?**` and `(Finally.)` |
| `## 2.1 The Basics`, `1️⃣ The Basics` | `## 2.1 the Basics`, `1️⃣ the Basics` | A bare `2.1 The Basics` is kept |
| `Add 5 oz. of salt`, in sentence case | `Add 5 oz. Of salt` | Also after `Mon.` and `Jun.`, though not `Apr.` |
| `Your 401(k) Plan`, `O(n)` | `Your 401(K) Plan`, `O(N)` | |
| `β-Blockers at 5 mm`, `5 μm` | `Β-Blockers at 5 Mm`, `5 Μm` | The meaning changes |
| `world war ii`, `ii. background` | `World War Ii`, `Ii. Background` | |
| `The ECOSOC UNCTAD Meeting` | `The Ecosoc Unctad Meeting` | Each is taken for shouting beside the other |
| `Franco-German`, with `capitalize_after_hyphen` off | `Franco-german` | Sentence case flags this, and title case doesn't |
| `Edit src/main.ts`, `--dry-run` | `Edit Src/main.ts`, `--Dry-Run` | Only `main.ts` is flagged |
| `ex-amazon.com boss quits`, with `Amazon.com` listed | `ex-amazon.com Boss Quits` | No first capital, and no listed spelling |
| `Toys “R” Us`, in sentence case with `Toys "R" Us` listed | `toys “R” us` | Flagged. The kind of double quote matters |
| `DİYARBAKIR VOTES`, with `Diyarbakır` listed | `Dİyarbakir Votes` | |
| `AIDS RESEARCH CUT`, with `AID` listed | `AIDs Research Cut` | Flagged. This is NOTES.md's open question |
| `nasa<sup>1</sup> results<sup>2</sup>`, with `markup` on and `NASA` listed | Neither word changes | A footnote's number joins its word |
| `%s`, `%d`, `:rocket:`, `[^note]`, `<o:p>`, `<!-- omit in toc -->`, with `markup` on | `%S`, `%D`, `:Rocket:`, `[^Note]`, `<O:P>` and so on | These may stop working |

Of the limits that README.md does give, these would hurt most:
- A word that looks like a plural. With `LA` and `ERA` listed, `Las Vegas on the Eras Tour` gives
  `LAs Vegas on the ERAs Tour`. With `HTTP` listed, `moving to https` gives `Moving to HTTPs`.
- Paths, hosts and code that stop working: `.config/Nvim`, `*.Env`, `{base}/Docs`, `Ann@Myhost`,
  `Std::Vector`, and `&Amp;` with `markup` off.
- Capitals that were right and are lost: `Dr Congo`, `Portland, or`, `Sonata in a Major`,
  `Senator thanks bill`, `U.S.A. the Story` and `Wait... the End`.

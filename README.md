# headline
This Stet package puts English headings into title or sentence case, so that headings from many
writers follow one house style. You give it a heading, a style and a list of names with fixed
spellings. It handles small words, hyphenated compounds, subtitles and quotations, leaves web and
e-mail addresses alone, and tells acronyms from shouting. It returns the recased heading, and flags
the words that it wasn't sure about, for an editor to check.

## Recasing a heading
In your program's folder, run `stet add PATH_TO_THIS_FOLDER house/headline`. Then put this in
src/main.stet:

```stet
import house/headline { Names, Style }

fn main() {
  style = Style { case: :title }
  names = Names.of(["iPhone", "van Gogh"])

  recased = headline.recase("van gogh on the iphone: a VERY short WHO report", style, names)
  Console.print(recased.text)
  for doubt in recased.doubts { Console.print("{doubt.word}: {doubt.reason.message}") }
}
```

`stet run` then prints the heading, and the one word that was flagged:

```text
van Gogh on the iPhone: A Very Short WHO Report
WHO: kept as an acronym, but may be shouting
```

demo/main.stet is a longer example, which recases its arguments. NOTES.md has the detailed rules.

## The style
| Field | Default | Meaning |
|-|-|-|
| `case` | `:title` | `:title` or `:sentence` |
| `small_words` | `headline.usual_small_words` | The words that stay lowercase in title case |
| `capitalize_last_word` | `true` | `Something to Live For`, or `Something to Live for` |
| `capitalize_after_hyphen` | `true` | `Well-Known`, or `Well-known` |
| `markup` | `false` | Whether to leave code, placeholders, tags, link targets and entities alone |

To add to the usual list, write `Style { small_words: headline.usual_small_words + ["with"] }`.

## Markup
Turn `markup` on for headings from web pages, Markdown or message templates. These two lines can go
in the `main` above:

```stet
heading = "using `git rebase`: <em>don&rsquo;t</em> skip [the guide](docs/setup)"
Console.print(headline.recase(heading, Style { markup: true }).text)
```

```text
Using `git rebase`: <em>Don&rsquo;t</em> Skip [the Guide](docs/setup)
```

Markup comes back exactly as it was written, and the text around it is recased as a reader sees it.

| Markup | Examples | It's read as |
|-|-|-|
| Code, a placeholder | `` `git rebase` ``, `<kbd>esc</kbd>`, `{n}th`, `{{ user.name }}` | One word, which stays as written like an address |
| A tag, a target, an anchor | `<em>`, `(docs/setup)` or `[ref]` after a `]`, `{#top}` | Nothing, except that `<br>` is a space |
| A link | `[Widget](docs/widget)s`, `[Widget][w]s` | Its text alone, as in `<a>Widget</a>s`. An image's brackets are punctuation |
| An entity | `&rsquo;`, `&eacute;`, `&#8221;` | The character that it stands for |

An opener that's never closed is plain text.

## Names
Build the list once with `Names.of`, and use it for every heading. It fails with a `Conflict` if two
entries differ only in case. A name may have several words, or punctuation, as `C++` does. List your
acronyms too, and for sentence case your proper nouns, since an unlisted `Paris` loses its capital.

One entry covers its plural too. With `CEO` and `API` listed, `why ceos want better apis` gives
`Why CEOs Want Better APIs`. That's for a name of one word and two or more letters, with no digit or
punctuation, that doesn't end in `s`. List any other plural, such as `MP3s` or `Xboxes`, yourself.
A common word such as `bills` is never taken for a plural. Nor is a word with a capital `S`, such as
`HTTPS`, unless it's lowered as shouting: `WHY CEOS QUIT` gives `Why CEOs Quit`, with a flag.

## Doubts
The flagged words are in the result's `doubts`. Each has the `word`, its `start` and `end` as byte
offsets in the result, and a `reason`. Listing a word as a name settles it. The offsets count any
markup, and `word` takes in its entities and any other markup in its middle, as in `W</b>HO`.

| Reason | Example, in the result |
|-|-|
| `:kept_as_acronym` | `WHO` in `WHO Warns of Floods` |
| `:lowered_as_shouting` | `Isro`, from `ISRO LAUNCHES SATELLITE` |
| `:possible_name` | An unlisted `YouTube`, or `bill`, from `Senator thanks Bill` in sentence case |
| `:lost_capital` | `paris`, from `A Trip to Paris` in sentence case. Any uncommon word gets this, so it's the weakest doubt |
| `:possible_start` | `The` in `Part I. The Basics`, or in `On "The road"` in sentence case |
| `:possible_label` | `A` in `How to Plan A Trip` |
| `:possible_address` | `end.start` |

## Limits
These are the known kinds of wrong answer. Each is in title case and comes with no flag, unless it
says otherwise. Where the wrong word is a name, such as `DR Congo` or `NASA`, listing it mends it.

### Starts
The start of a heading, a subtitle or a sentence can be missed or made up:

| Heading | Result | Why |
|-|-|-|
| `Made in the U.S.A. The Story` | `Made in the U.S.A. the Story` | The period of `U.S.A.` or `Inc.` never ends a sentence |
| `Wait... The End` | `Wait... the End` | Nor does an ellipsis |
| `"Is It Over?" The Answer` | `"Is It Over?" the Answer` | Nor does a `?` before a closing quote |
| `[Video] The Best Guide` | `[Video] the Best Guide` | A label in brackets is taken for the first word |
| `## 2.1 The Basics`, `1.) The Basics` | `## 2.1 the Basics`, `1.) the Basics` | These two ways to number a heading aren't known |
| `½ cup of flour`, in sentence case | `½ Cup of flour` | A fraction isn't taken for a number, so the next word comes first |

### Misread words
A word can be taken for something that it isn't:

| Heading | Result | Why |
|-|-|-|
| `Senator Thanks Bill`, in sentence case | `Senator thanks bill` | Nothing marks a name that's a common word |
| `o'brien wins` | `O'brien Wins` | Nor does anything mark a name with a second capital |
| `how to store apples`, in sentence case with `Apple` listed | `How to store Apples` | Any uncommon word that looks like a name's plural is taken for one |
| `Sonata in A Major`, `Straight A Students` | `Sonata in a Major`, `Straight a Students` | The `A` is taken for the article |
| `Rent a Car/a Boat` | `Rent a Car/A Boat` | An article that `/`, `–` or `+` joins to a word is taken for the `A` of `N/A` |
| `The 'N' Word` | `The 'n' Word` | The quote is taken for the apostrophe of `Rock 'n' Roll` |
| `Meet at nine a.m.` | `Meet at Nine A.M.` | Only digits make a time of day |
| `The 2020 P.M. Race` | `The 2020 p.m. Race` | Any digits do |
| `Your 401(k) Plan`, `Cut to 5 mm`, `Use $HOME` | `Your 401(K) Plan`, `Cut to 5 Mm`, `Use $Home` | A label, a unit or a variable is taken for an ordinary word |
| `&amp;` | `&Amp;` | Markup is taken for words unless `markup` is on, and unmarked code such as `std::vector` always is |
| `international news`, with a zero-width space (U+200B) after `inter` | `InterNational News` | That space ends a word |

### Capitals
Capitals can be misjudged:

| Heading | Result | Why |
|-|-|-|
| `DR Congo` | `Dr Congo` | A common word in capitals is taken for shouting |
| `nasa lands` | `Nasa Lands` | An acronym in lowercase is taken for a word |
| `eSPORTS GROWS FAST` | `Esports Grows Fast` | A first word is judged as if it began with a capital |
| `the #1-RANKED team` | `The #1-RANKED Team` | The shouting is taken for part of a `#tag` |
| `YouTube SEO ROI` | `YouTube Seo Roi`, with all three words flagged | A word with capitals inside it doesn't show that a heading isn't shouted |
| `Get 'Em Now`, in sentence case | `Get 'em now`, with `em` flagged | The case is right, but it's flagged as a lost capital |

### Addresses
An address can be missed, or take in too much:

| Heading | Result | Why |
|-|-|-|
| `Edit .config/nvim` | `Edit .config/Nvim` | A leading period makes an address of just one word |
| `Ignore *.env` | `Ignore *.Env` | A period after a star makes none |
| `wait...notes.md` | `wait...notes.md` | A word that runs up to a file's name or an e-mail address is taken for part of it |
| `Mail ann@myhost` | `Mail Ann@Myhost` | The only known host with no period is `localhost` |
| `Open [::1]:8000/docs` | `Open [::1]:8000/Docs` | The only known IP numbers are those like `192.0.2.1` |

### Markup
With `markup` on, there are these too:

| Heading | Result | Why |
|-|-|-|
| `&eacute;lan vital` | `&eacute;lan Vital` | A letter that's written as an entity keeps its case, even in a first word or a listed name |
| `<p>one</p><p>two</p>` | `<p>One</p><p>two</p>` | No tag but `br` parts words |
| `See {base}/docs` | `See {base}/Docs` | A slash after a placeholder starts no path, as in `{price}/Month` |
| `Found %s Files`, `The End[^note]`, `The End <!-- omit in toc -->` | `Found %S Files`, `The End[^Note]`, `The End <!-- Omit in Toc -->` | Format codes, footnotes and comments aren't known as markup |

### Time
One kind of heading is slow. A long run of `#` or `@` before `'s` takes quadratic time: about a
second for 20,000 of them, and two minutes for 200,000.

## What's proved
Stet's prover has checked these for every heading, style and list of names:
- Only the case of letters changes.
- Recasing a result, with the same style and names, gives the same text.
- Whatever the package recognizes as markup comes back exactly as it was written.
- `recase` always ends, given the time and memory, and it can't panic. The one exception is the step
  that matches a name to a word with accented letters, which is checked at run time instead.
- `Names.of` keeps every entry that isn't blank, and makes none up. It only refuses a list in which
  two entries differ in nothing but case, once their spaces, apostrophes, hyphens and accents have
  been made alike.

The package first divides a heading into words, addresses and punctuation, and that step is only
tested. So a word that it mistakes for part of an address gets no capital and no listed spelling,
and an address that it mistakes for words may be recased. Given the words and addresses that it
found, these are proved too:
- **Names.** A listed name gets its listed spelling and no flag, unless it's inside a longer word or
  address. Where names overlap, the longest wins, and then the earliest. Nothing else is taken for a
  name.
- **Plurals.** A word that spells a listed name and then a lowercase `s` gets the listed spelling
  and no flag, if that name has a plural (see Names, above). The word has to be an ordinary one that
  isn't common or part of a name itself. Nothing else comes out as a plural, except such a word
  whose capital `S` is lowered as shouting.
- **First words.** The first word of the heading, and of each subtitle, starts with a capital if its
  first character has one, unless it's an address, part of a name or a plural. A number counts as a
  word, so `10 ways to save` needs no capital. NOTES.md says which marks start a subtitle.
- **Addresses.** An address is unchanged, unless all of it is part of a name.
- **Guesses.** When the package judges that a word in capitals could be either an acronym or
  shouting, it flags the word. Such a word is short and unknown, or is known as both, like `WHO`, or
  is long and unknown with no shouting around it.
- **Initials and ordinals.** A word that's taken for the likes of `U.S.`, `a.m.` or `21st` isn't
  flagged, unless it comes straight after a single letter and a period, as in
  `Plan B. 21st Century`, where a new sentence may start.

Those proofs have three more bounds. The spelling of a name or a plural is proved for words in
ASCII, even with a soft hyphen in them, and is only tested for a word such as `Beyoncé` or `Москва`.
With `markup` on, a letter that's written as an entity keeps its case, whatever the rule says. And
the proofs take the word lists in vocabulary.stet as they are, such as the common words and the
abbreviations. Those were written by hand, and only some of their words are tested.

## What's only tested
The tests use examples, and most also use generated headings. These things are tested and not
proved:
- **The case of every other word.** That includes keeping small words lowercase in title case, and
  lowering words in sentence case. Small words, compounds and quotations are compared with a simple
  model that gives each word's case. Single letters, numbers, initials, `a.m.` and `p.m.`, the word
  after `Plan B.` and a heading's numbering mostly have examples.
- **Telling words, addresses and punctuation apart.** An address at an IP number has to come out as
  one at a domain does. Every emoji in Unicode is tried as punctuation, and between a word and an
  address.
- **Telling what kind of word each is.** That decides which are initials or ordinals, and which are
  ordinary and uncommon, and so can be plurals.
- **Deciding whether a word in capitals is an acronym or shouting,** and raising any flag other than
  a guess. These mostly have examples. Generated headings show that a plural is no evidence of
  shouting, and what becomes of a word such as `CEOS`.
- **Recognizing markup.** It's compared with a slow, simple search. Markup that isn't recognized has
  no protection from the proofs.
- **Reading the text around markup.** Tags such as `<em>` change no case, a link is read as an `<a>`
  tag is, code is treated as an address is, and an entity is read as its character. The named
  entities are checked against Stet's html library.
- **Matching names that are typed differently.** That covers which spaces, hyphens, apostrophes and
  accents count as the same, and which characters are ignored. A name is tried around each letter
  that has two encodings, which also tests the step that could panic. Hangul's syllables are only
  sampled.
- **Pairing each letter with its capital.** Every character in Unicode is tried, and for A to Z it's
  proved.
- **Speed.** Long, repetitive headings take time in step with their length, apart from the slow kind
  under Limits. Those with markup, or with openers that never close, are two megabytes long.

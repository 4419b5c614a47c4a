# headline
Puts English headings into title or sentence case under a house style. It handles small words,
hyphenated compounds, subtitles, quotations, addresses and names with fixed capitals, tells acronyms
from shouting, and flags the words that it wasn't sure about.

Add it to your program with `stet add PATH_TO_THIS_FOLDER house/headline`, and then:

```stet
import house/headline { Names, Style }

fn main() {
  style = Style { case: :title }
  names = Names.of(["iPhone", "van Gogh"])

  recased = headline.recase("van gogh on the iphone: a VERY short WHO report", style, names)
  Console.print(recased.text)
  for doubt in recased.doubts { Console.print("{doubt.word}: {doubt.reason.message}") }
}
```

```text
van Gogh on the iPhone: A Very Short WHO Report
WHO: kept as an acronym, but may be shouting
```

demo/main.stet is a longer example, which recases its arguments. NOTES.md has the detailed rules.

## The style
| Field | Default | Meaning |
|-|-|-|
| `case` | `:title` | `:title` or `:sentence` |
| `small_words` | `headline.usual_small_words` | The words that stay lowercase in title case |
| `capitalize_last_word` | `true` | `Something to Live For`, or `Something to Live for` |
| `capitalize_after_hyphen` | `true` | `Well-Known`, or `Well-known` |

To add to the usual list, write `Style { small_words: headline.usual_small_words + ["with"] }`.

## Names
Build the list once with `Names.of`, and use it for every heading. It fails with a `Conflict` if two
entries differ only in case. A name may have several words, or punctuation, as `C++` does. List your
acronyms too, and for sentence case your proper nouns, since an unlisted `Paris` loses its capital.

## Doubts
Each doubt has the `word`, its `start` and `end` as byte offsets in the result, and a `reason`.
Listing a word as a name settles it.

| Reason | Example, in the result |
|-|-|
| `:kept_as_acronym` | `WHO` in `WHO Warns of Floods` |
| `:lowered_as_shouting` | `Isro`, from `ISRO LAUNCHES SATELLITE` |
| `:possible_name` | An unlisted `YouTube`, or `bill`, from `Senator thanks Bill` in sentence case |
| `:lost_capital` | `paris`, from `A Trip to Paris` in sentence case. Any uncommon word gets this, so it's the weakest doubt |
| `:possible_start` | `The` in `On "The road"`, in sentence case |
| `:possible_label` | `A` in `How to Plan A Trip` |
| `:possible_address` | `end.start` |

## What's proved
These hold for every heading, style and list of names, whenever `recase` returns:
- Only the case of letters changes.
- Recasing a result, with the same style and names, gives the same text.
- Wherever a listed name was found, its letters get the spelling that was found for it, even at the
  start. Otherwise an address that was found is unchanged, and a word that was found to start the
  heading or a subtitle gets its first character's capital, if there is one.

## What's only tested
Finding the words, names, subtitles, quotations and addresses is only tested, on examples and on
generated headings. So are the small words and compounds, the choice between acronym and shouting,
the doubts, the pairing of each letter with its capital, and that `recase` always returns. Indexes
are checked at run time.

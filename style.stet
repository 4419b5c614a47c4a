// A house style.

import ./letters
import ./tokens

pub type Case = title | sentence

pub data Style {
  case: Case = :title,

  // The words that stay lowercase in title case. Their own case, and a final period, are ignored.
  small_words: List<Text> = usual_small_words,

  // Whether title case capitalizes a small word that comes last, as in "Something to Live For".
  capitalize_last_word: Bool = true,

  // Whether title case writes "Well-Known" or "Well-known".
  capitalize_after_hyphen: Bool = true,

  // Whether a heading may have code, placeholders, tags, link targets and entities, which are left
  // as they were written.
  markup: Bool = false,
}

// Articles, and the conjunctions and prepositions of up to three letters that are seldom adverbs.
pub const usual_small_words: List<Text> = [
  "a", "an", "and", "as", "at", "but", "by", "for", "in", "nor", "of", "on", "or", "per", "the",
  "to", "v", "via", "vs",
]

// Returns the style's small words, spelled as a token's text would be.
pub fn small_word_set(style: Style) -> Set<Text> {
  Set.of(style.small_words.map(word => {
    chars = letters.plain_chars(word.trim().trim_suffix("."))
    Text.from_chars(chars.map(c => tokens.standard(c)))
  }))
}

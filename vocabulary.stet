// What the package knows of English. Every word is in lowercase.

// The period after one of these doesn't end a sentence.
pub const abbreviations: Set<Text> = words("""
  al approx apr aug ave blvd bros ca capt cf ch co col corp dec dept dr ed esp est etc feat feb fig
  ft gen gov inc jan jr lt ltd mr mrs ms mt nov oct pp prof pt rd rep rev sen sep sept sgt sr st
  vol vs
  """)

// An apostrophe before one of these stands for missing letters, and doesn't open a quotation.
pub const clipped_words: Set<Text> = words("bout em n til tis twas")

// Other letters with periods between them are initials, and are written in capitals.
pub const lowercase_initials: Set<Text> = words("a.k.a a.m e.g i.e p.m")

// A number with one of these after it is an ordinal or a decade.
pub const number_endings: Set<Text> = words("nd rd s st th")

// An "a" after one of these may be a label, as in "Vitamin A", and not the article.
pub const labeled_nouns: Set<Text> = words("""
  annex appendix category class exhibit figure grade group hepatitis influenza model option part
  phase plan section serie series side table team type vitamin
  """)

fn words(text: Str) -> Set<Text> { Set.of(text.words().map(word => copy word)) }

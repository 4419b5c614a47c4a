// What the package knows of English. Every word is in lowercase.

// The period after one of these doesn't end a sentence.
pub const abbreviations: Set<Text> = words("""
  al approx apr aug ave blvd bros ca capt cf ch co col corp dec dept dr ed esp est etc feat feb fig
  ft gen gov inc jan jr lt ltd mr mrs ms mt nov oct pp prof pt rd rep rev sen sep sept sgt sr st
  vol vs
  """)

// An apostrophe before one of these stands for missing letters, and doesn't open a quotation.
pub const clipped_words: Set<Text> = words("bout em n til tis twas")

fn words(text: Str) -> Set<Text> { Set.of(text.words().map(word => copy word)) }

// What the package knows of English. Every word is in lowercase.

// The period after one of these doesn't end a sentence.
pub const abbreviations: Set<Text> = words("""
  al approx apr aug ave blvd bros ca capt cf ch co col corp dec dept dr ed esp est etc feat feb fig
  ft gen gov inc jan jr lt ltd mr mrs ms mt nov oct pp prof pt rd rep rev sen sep sept sgt sr st
  vol vs
  """)

// An apostrophe before one of these stands for missing letters, and doesn't open a quotation.
pub const clipped_words: Set<Text> = words("bout em n til tis twas")

// Other letters with periods between them are initials, and are written in capitals.
pub const lowercase_initials: Set<Text> = words("a.k.a a.m e.g i.e p.m")

// A number with one of these after it is an ordinal or a decade.
pub const number_endings: Set<Text> = words("nd rd s st th")

// An "a" after one of these may be a label, as in "Vitamin A", and not the article.
pub const labeled_nouns: Set<Text> = words("""
  annex appendix category class exhibit figure grade group hepatitis influenza model option part
  phase plan section serie series side table team type vitamin
  """)

// Those that are also common words, such as "in" and "it", are left out. After a period they are
// as likely to show a missing space.
pub const top_level_domains: Set<Text> = words("""
  ai app au biz br ca ch cn co com de dev edu es eu fm fr gov ie info int io jp ly mil net nl nz org
  pl ru se tv uk xyz za
  """)

// "js" is left out, since "Node.js" is a name and not a file.
pub const file_extensions: Set<Text> = words("""
  cfg cpp css csv doc docx exe gif gz htm html ini jpeg jpg json md mp3 mp4 pdf php png py rs sh sql
  svg toml txt xls xlsx xml yaml yml zip
  """)

fn words(text: Str) -> Set<Text> { Set.of(text.words().map(word => copy word)) }

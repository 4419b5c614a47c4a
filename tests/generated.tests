// Builds headings from generated values.

import headline { Names }
import unicode

pub const words: List<Text> = [
  "a", "i", "of", "the", "us", "who", "very", "owl", "isro", "fbi", "nasa", "astonishing", "don't",
  "owl's", "mp3", "u.s", "e.g", "q&a", "ph.d", "x_y", "élan", "straße", "οδός", "ǆem", "plan",
]

pub const separators: List<Text> = [
  " ", " ", " ", "-", ", ", ": ", ". ", "? ", " \"", "\" ", " '", "' ", "—", " - ", " (", ") ", "/",
  "", "\n", ".", "@", "'s ",
]

// What can come between the words in the rest of an address.
pub const inner_marks: List<Text> = [
  "/", "/:", ":", ",", ";", "(", ")/", "/[", "]/", "--", "-", "?", "#", "=", "&", "!", "@", ".",
]

pub const names: List<Text> = ["iPhone", "van Gogh", "NASA", "C++", "Yahoo!", "npm", "Node.js"]

// In `scrambled`, each bit says whether a letter is a capital.
pub type Writing = lower | upper | capitalized | scrambled(u16)
pub data Part { word: u8, writing: Writing, separator: u8 }

pub fn pick(choices: [Text], choice: u8) -> Text { choices[Int(choice) % choices.size] }

pub fn write(word: Str, writing: Writing) -> Text {
  var text = ""
  for at, c in word.char_list() {
    is_capital = match writing {
      :lower => false
      :upper => true
      :capitalized => at == 0
      :scrambled(capitals) => (capitals >> (at % 16)) & 1 == 1
    }

    text.push_char(if is_capital { unicode.upper_char(c) } else { unicode.lower_char(c) })
  }

  text
}

pub fn heading_of(parts: [Part]) -> Text { heading_from(words + names, parts) }

pub fn heading_from(choices: [Text], parts: [Part]) -> Text {
  parts
    .map(part => write(pick(choices, part.word), part.writing) + pick(separators, part.separator))
    .join("")
}

pub fn name_list(list: [Text]) -> Names {
  Names.of(list) catch e { panic("{e}") }
}

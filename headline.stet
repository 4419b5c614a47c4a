// Puts headings into title or sentence case under a house style.

pub module

import ./casing
import ./doubts
import ./letters
import ./names as name_lists
import ./plan
import ./reading
import ./shouting
import ./style as styles
import ./fitting

pub type Case = styles.Case
pub type Style = styles.Style
pub type Names = name_lists.Names
pub type Conflict = name_lists.Conflict
pub type Doubt = doubts.Doubt
pub type Reason = doubts.Reason

// The small words of a style that doesn't give its own.
pub const usual_small_words: List<Text> = styles.usual_small_words

// `doubts` has the words whose case was a guess, in order.
pub data Recased { text: Text, doubts: List<Doubt> }

// Returns `heading` in the given style. Only the case of its letters changes.
pub fn recase(heading: Str, style: Style, names: Names = Names.empty()) -> Recased {
  // fit_accents relies on how Unicode takes letters apart, which is only tested.
  claim never panics except [fitting.fit_accents]
  claim terminates
  claim letters.same_letters(result.text.char_list(), heading.char_list())

  // Markup comes back exactly as it was written.
  claim every at, c in heading.char_list() {
    reading.is_text(reading.of(heading.char_list(), style.markup).units, at)
      or result.text.char_list()[at] == c
  }

  input = heading.char_list()
  text = reading.of(input, style.markup)
  pieces = plan.pieces(text.plain, style, names)
  verdicts = shouting.judge(pieces, text.chars, text.units)
  output = reading.write_back(text.units, casing.apply(pieces, verdicts, text.chars), input)
  Recased {
    text: Text.from_chars(output),
    doubts: doubts.find(pieces, verdicts, text, output, style.case),
  }
}

// Puts headings into title or sentence case under a house style.

pub module

import ./casing
import ./letters
import ./names as name_lists
import ./plan
import ./shouting
import ./style as styles

pub type Case = styles.Case
pub type Style = styles.Style
pub type Names = name_lists.Names
pub type Conflict = name_lists.Conflict

// The small words of a style that doesn't give its own.
pub const usual_small_words: List<Text> = styles.usual_small_words

pub data Recased { text: Text }

// Returns `heading` in the given style. Only the case of its letters changes.
pub fn recase(heading: Str, style: Style, names: Names = Names.empty()) -> Recased {
  pieces = plan.pieces(letters.plain_chars(heading), style, names)
  written = heading.char_list()
  verdicts = shouting.judge(pieces, written)
  Recased { text: Text.from_chars(casing.apply(pieces, verdicts, written)) }
}

// Turns a heading into the text that a reader sees, and puts a recased text back among the markup.
// The rules only ever see that text, so they can't change markup or be misled by it.

import ./entities
import ./letters
import ./markup { Unit, are_in_order }

// Each list has an item for each character that's read.
pub data Reading {
  units: List<Unit>,
  chars: List<Char>,

  // `chars` with their case taken away, and letters.stand_in for code.
  plain: List<Char>,
}

pub fn of(heading: [Char], has_markup: Bool) -> Reading {
  claim never panics
  claim are_in_order(result.units, heading.size)
  claim result.chars.size == result.units.size and result.plain.size == result.units.size

  units = if has_markup {
    markup.split(heading.map(c => letters.plain(c)))
  } else {
    markup.text_units(heading.size)
  }

  chars = chars_of(units, heading)
  plain = List.filled_by(units.size, at => {
    if units[at].kind is :code { letters.stand_in } else { letters.plain(chars[at]) }
  })

  Reading { units, chars, plain }
}

pub fn chars_of(units: [Unit], heading: [Char]) -> List<Char> {
  proved require are_in_order(units, heading.size)

  units.map(unit => match unit.kind {
    :text => heading[unit.start]
    :code => '\u{fffc}'  // Unicode's mark for an object in a text
    :line_break => ' '
    :entity => entities.char_of(heading[unit.start..unit.end])
  })
}

// Returns `heading` with each character of its text replaced by its own one of `recased`.
pub fn write_back(units: [Unit], recased: [Char], heading: [Char]) -> List<Char> {
  proved require are_in_order(units, heading.size), recased.size == units.size
  claim result.size == heading.size

  var output = copy heading
  for at, unit in units {
    if unit.kind is :text { output[unit.start] = recased[at] }
  }

  output
}

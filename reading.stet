// Turns a heading into the text that a reader sees, and puts a recased text back among the markup.
// The rules only ever see that text, so they can't change markup or be misled by it.

import ./entities
import ./letters
import ./markup { Unit, are_in_order }

// Each list has an item for each character that's read.
pub data Reading {
  units: List<Unit>,
  chars: List<Char>,

  // `chars` with their case taken away, and letters.stand_in for code.
  plain: List<Char>,
}

pub fn of(heading: [Char], has_markup: Bool) -> Reading {
  claim never panics
  claim are_in_order(result.units, heading.size)
  claim result.chars.size == result.units.size and result.plain.size == result.units.size
  claim every at, unit in result.units {
    if unit.kind is :text {
      result.chars[at] == heading[unit.start]
        and result.plain[at] == letters.plain(result.chars[at])
    }
  }

  // With the option off, every character is text.
  claim if not has_markup {
    result.units.size == heading.size and every at, unit in result.units {
      unit.kind is :text and unit.start == at and unit.end == at + 1
    }
  }

  units = if has_markup {
    markup.split(heading.map(c => letters.plain(c)))
  } else {
    markup.text_units(heading.size)
  }

  chars = chars_of(units, heading)
  plain = List.filled_by(units.size, at => {
    if units[at].kind is :code { letters.stand_in } else { letters.plain(chars[at]) }
  })

  Reading { units, chars, plain }
}

pub fn chars_of(units: [Unit], heading: [Char]) -> List<Char> {
  proved require are_in_order(units, heading.size)
  claim never panics
  claim result.size == units.size
  claim every at, unit in units { result[at] == char_of(unit, heading) }

  units.map(unit => char_of(unit, heading))
}

fn char_of(unit: Unit, heading: [Char]) -> Char {
  proved require unit.start < unit.end <= heading.size

  match unit.kind {
    :text => heading[unit.start]
    :code => '\u{fffc}'  // Unicode's mark for an object in a text
    :line_break => ' '
    :entity => entities.char_of(heading[unit.start..unit.end])
  }
}

// Returns `heading` with each character of its text replaced by its own one of `recased`.
pub fn write_back(units: [Unit], recased: [Char], heading: [Char]) -> List<Char> {
  proved require are_in_order(units, heading.size), recased.size == units.size
  claim is_written_back(units, recased, heading, result)

  var output = copy heading
  for at, unit in units {
    if unit.kind is :text { output[unit.start] = recased[at] }
  }

  output
}

// Each character of the text is its own one of `recased`, and all others are as in `heading`.
pub spec fn is_written_back(
  units: [Unit],
  recased: [Char],
  heading: [Char],
  output: [Char],
) -> Bool {
  are_in_order(units, heading.size)
    and output.size == heading.size
    and recased.size == units.size
    and (every at, unit in units {
      if unit.kind is :text { output[unit.start] == recased[at] }
    })
    and every at in 0..heading.size { is_text(units, at) or output[at] == heading[at] }
}

// The heading's character at `at` isn't part of any markup.
pub spec fn is_text(units: [Unit], at: Int) -> Bool {
  any unit in units { unit.kind is :text and unit.start == at }
}

// `after` has the text of `recased`, and the markup of `before`.
pub spec fn is_read_back(units: [Unit], recased: [Char], before: [Char], after: [Char]) -> Bool {
  recased.size == units.size
    and before.size == units.size
    and after.size == units.size
    and every at, unit in units {
      after[at] == if unit.kind is :text { recased[at] } else { before[at] }
    }
}

pub proof fn reads_back(units: [Unit], recased: [Char], heading: [Char], output: [Char]) {
  require is_written_back(units, recased, heading, output)
  claim is_read_back(units, recased, chars_of(units, heading), chars_of(units, output))
}

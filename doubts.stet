// Finds the words whose case was a guess.

import ./letters
import ./markup { are_in_order }
import ./plan { Piece, Word, covers }
import ./reading { Reading }
import ./shouting { Verdict }
import ./style { Case }
import ./tokens

pub table Reason      | message: Str {
  kept_as_acronym     | "kept as an acronym, but may be shouting"
  lowered_as_shouting | "lowered as shouting, but may be an acronym"
  possible_name       | "written like a name, but isn't listed"
  lost_capital        | "lost its capital, which is wrong if it's a name"
  possible_start      | "left as written, but may or may not start a sentence or a title"
  possible_label      | "kept as a label or an initial, but may be a small word"
  possible_address    | "may be an address or an abbreviation"
}

// `start` and `end` are byte offsets in the recased heading, and `word` is what lies between them.
pub data Doubt { word: Text, start: Size, end: Size, reason: Reason }

// One piece, before and after.
data Change { written: [Char], recased: [Char] }

// The piece is a word in capitals that could be an acronym or shouting: it's known as both, or it's
// short and unknown, or it's long and nothing near it is shouted.
pub spec fn is_guess(piece: Piece, verdict: Verdict) -> Bool {
  piece.rule is :word(word)
    and verdict.shape is :all_capitals
    and (word.look is :twin | :short or (word.look is :long and not verdict.is_amid_shouting))
}

// One of `doubts` has the characters from `start` to just before `end`, and their offset in bytes.
pub spec fn is_flagged(start: Int, end: Int, recased: [Char], doubts: [Doubt]) -> Bool {
  0 <= start <= end <= recased.size and any doubt in doubts {
    doubt.word.char_list() == recased[start..end]
      and doubt.start == recased[..start].sum(c => c.utf8_size())
  }
}

// The piece is part of a listed name, or is written as its plural. Or it's initials, a time of day
// or an ordinal, and isn't where a sentence may start after a lone letter.
spec fn is_settled(piece: Piece, verdict: Verdict) -> Bool {
  if piece.rule is :word(_) { return verdict.is_plural and verdict.shape is :not_judged }
  has_own_rule = piece.rule is :fixed(_, _)
    and piece.form is some(:initials | :lowercase_initials | :time_of_day | :ordinal)
  piece.rule is :listed(_) or (has_own_rule and not piece.follows_initial)
}

// None of `doubts` covers a byte of the characters from `start` to just before `end`.
pub spec fn is_unflagged(start: Int, end: Int, recased: [Char], doubts: [Doubt]) -> Bool {
  0 <= start <= end <= recased.size and every doubt in doubts {
    doubt.end <= recased[..start].sum(c => c.utf8_size())
      or doubt.start >= recased[..end].sum(c => c.utf8_size())
  }
}

// `pieces` are those of `text`, and `output` is the result with its markup.
pub fn find(
  pieces: [Piece],
  verdicts: [Verdict],
  text: Reading,
  output: [Char],
  case: Case,
) -> List<Doubt> {
  proved require covers(pieces, text.units.size), verdicts.size == pieces.size
  proved require text.chars.size == text.units.size, are_in_order(text.units, output.size)
  proved require every piece in pieces { piece.start < piece.end }
  claim never panics
  claim every at, piece in pieces {
    if is_guess(piece, verdicts[at]) {
      is_flagged(text.units[piece.start].start, text.units[piece.end - 1].end, output, result)
    }
  }

  claim every at, piece in pieces {
    if is_settled(piece, verdicts[at]) {
      is_unflagged(text.units[piece.start].start, text.units[piece.end - 1].end, output, result)
    }
  }

  units = text.units
  written = text.chars
  recased = reading.chars_of(units, output)
  capitals_stand_out = pieces.any(piece => is_lowercase_major_word(piece, written))
  var doubts = List<Doubt>(), reached = 0, offset = 0
  for at, piece in pieces {
    invariant reached == if at == 0 { 0 } else { units[pieces[at - 1].end - 1].end }
    invariant offset == output[..reached].sum(c => c.utf8_size())
    invariant every i, done in pieces[..at] {
      if is_guess(done, verdicts[i]) {
        is_flagged(units[done.start].start, units[done.end - 1].end, output, doubts)
      }
    }

    invariant every doubt in doubts { doubt.end <= offset }
    invariant every done in pieces[..at] {
      output[..units[done.end - 1].end].sum(c => c.utf8_size()) <= offset
    }

    invariant every i, done in pieces[..at] {
      if is_settled(done, verdicts[i]) {
        is_unflagged(units[done.start].start, units[done.end - 1].end, output, doubts)
      }
    }

    change = Change {
      written: written[piece.start..piece.end],
      recased: recased[piece.start..piece.end],
    }

    reason: Reason? = match piece.rule {
      :listed(_) => none
      :fixed(first, _) => about_form(piece, first is :as_written, change)
        else about_start(piece, first is :unsure, change)
      :word(word) if verdicts[at].is_plural => about_capitals(word, verdicts[at], change)
      :word(word) => about_capitals(word, verdicts[at], change)
        else about_first_letter(word, change, case, capitals_stand_out)
        else about_start(piece, word.first is :unsure and not verdicts[at].keeps_capitals, change)
    }

    // A piece takes in the markup in its middle, but not what's before or after it.
    piece_start = units[piece.start].start
    piece_end = units[piece.end - 1].end
    chars = output[piece_start..piece_end]
    start = offset + output[reached..piece_start].sum(c => c.utf8_size())
    end = start + chars.sum(c => c.utf8_size())
    if reason is some(found) {
      doubts.push(Doubt { word: Text.from_chars(chars), start, end, reason: found })
    }

    reached = piece_end
    offset = end
  }

  doubts
}

// A writer who left such a word in lowercase wasn't using title case, and so meant each capital.
fn is_lowercase_major_word(piece: Piece, written: [Char]) -> Bool {
  :word(word) = piece.rule else return false
  is_major = word.look is not :common or piece.end - piece.start > longest_minor_word
  is_major
    and word.stem is none
    and written[piece.start..piece.end].all(c => letters.is_lowercase(c))
}

// Many styles of title case leave "with" and "from" in lowercase.
const longest_minor_word = 4

fn about_capitals(word: Word, verdict: Verdict, change: Change) -> Reason? {
  guess: Reason = if verdict.keeps_capitals { :kept_as_acronym } else { :lowered_as_shouting }
  match verdict.shape {
    :not_judged | :quiet => none
    _ if verdict.keeps_capitals and change.gained_capital() => :possible_name
    :mixed => if verdict.keeps_capitals and not is_plural_acronym(change.written) {
      :possible_name
    } else {
      none
    }
    :all_capitals => match word.look {
      :common | :acronym => none
      :twin | :short => guess
      :unpronounceable => if verdict.is_amid_shouting { guess } else { none }
      :long if change.written.any(c => tokens.standard(c) == '\'') => :possible_name  // O'BRIEN
      :long => if verdict.is_amid_shouting { none } else { guess }
    }
  }
}

fn is_plural_acronym(chars: [Char]) -> Bool {
  chars.size > 2 and chars.last() == 's' and chars.count(c => letters.is_lowercase(c)) == 1
}

fn about_first_letter(word: Word, change: Change, case: Case, capitals_stand_out: Bool) -> Reason? {
  if word.first is :as_written and not word.opens { return :possible_start }
  if case is :title or not change.lost_capital() { return none }

  is_deliberate = capitals_stand_out and change.written.count(c => letters.is_capital(c)) == 1
  if is_deliberate { :possible_name } else if word.look is :common { none } else { :lost_capital }
}

fn about_form(piece: Piece, is_left_alone: Bool, change: Change) -> Reason? {
  match try piece.form {
    :letter => if is_left_alone and change.written[0] is 'A' | 'V' { :possible_label } else { none }
    :code if change.written.has('.') and change.written.any(c => letters.is_lowercase(c)) =>
      :possible_address
    :code => if change.gained_capital() { :possible_name } else { none }
    :ordinary | :label | :initials | :lowercase_initials | :time_of_day | :ordinal => none
  }
}

// After an initial, a word is in doubt if it starts in lowercase, or would have but `is_spared`.
fn about_start(piece: Piece, is_spared: Bool, change: Change) -> Reason? {
  if not piece.follows_initial { return none }
  first = change.recased[0]
  if letters.is_lowercase(first) or (is_spared and letters.is_capital(first)) {
    :possible_start
  } else {
    none
  }
}

fn Change.gained_capital(self) -> Bool {
  letters.is_lowercase(@written[0]) and letters.is_capital(@recased[0])
}

fn Change.lost_capital(self) -> Bool {
  letters.is_capital(@written[0]) and letters.is_lowercase(@recased[0])
}

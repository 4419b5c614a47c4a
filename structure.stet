// Finds where each word stands in its heading.

import ./tokens { Token }

// `certain` is the start of the heading.
pub type Start = no | certain

pub data Place { start: Start = :no, is_last: Bool = false }

// Returns a place for each token. Only those of words mean anything.
pub fn places(tokens: [Token]) -> List<Place> {
  var found = List.filled(tokens.size, Place {})
  if tokens.find_where(token => token.kind is :word) is some(at) { found[at].start = :certain }
  if tokens.find_last_where(token => token.kind is :word) is some(at) { found[at].is_last = true }
  found
}

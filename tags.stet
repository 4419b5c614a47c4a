// Finds HTML tags. It's given plain characters (see letters.plain), so a name's case is ignored.

pub data Tag { name: Text, is_closing: Bool, start: Size, end: Size }

const code_names: List<Text> = ["code", "kbd", "samp", "var"]

// A heading's tags are looked up here, since searching from each `<` would take quadratic time.
pub type Tags {
  // Where a tag would end if its attributes began at each position.
  ends: List<Size?>,

  // The closing tags of each of `code_names`, in order.
  closers: Map<Text, List<Tag>>,
}
  claim every at, found in @ends {
    if found is some(end) { at < end <= @ends.size }
  }
  claim every _, named in @closers {
    every tag in named { tag.start < tag.end <= @ends.size }
  }

pub spec fn Tags.size(self) -> Int { @ends.size }

pub fn Tags.of(plain: [Char]) -> Tags {
  claim result.size() == plain.size

  var tags = Tags { ends: attribute_ends(plain), closers: Map() }
  for start in 0..plain.size {
    if tags.at(plain, start) is some(tag) and tag.is_closing and code_names.has(tag.name) {
      tags.closers.get_or_insert(tag.name, []).push(tag)
    }
  }

  tags
}

// Returns the tag that begins at `start`. `plain` is the heading that these tags are of.
pub fn Tags.at(self, plain: [Char], start: Size) -> Tag? {
  proved require start < plain.size, plain.size == @size()
  claim if result is some(tag) { start < tag.end <= plain.size }

  if plain[start] != '<' { return none }
  is_closing = plain.get(start + 1) == '/'
  name_start = if is_closing { start + 2 } else { start + 1 }
  if plain.get(name_start) is not some('a'..='z') { return none }

  rest = plain[name_start..]
  name_size = try rest.find_where(c => c is not 'a'..='z' | '0'..='9' | '-')
  if rest[name_size] is not '>' | '/' and not rest[name_size].is_space() { return none }
  end = try @ends[name_start + name_size]
  Tag { name: Text.from_chars(rest[..name_size]), is_closing, start, end }
}

// Returns the end of the code that `tag` opens, if it's a tag such as <code> and is closed.
pub fn Tags.code_end(self, tag: Tag) -> Size? {
  claim if result is some(end) { tag.end < end <= @size() }

  if tag.is_closing { return none }
  closers = try @closers.get(tag.name)
  closers.get(closers.partition_point(closer => closer.start < tag.end))?.end
}

fn attribute_ends(plain: [Char]) -> List<Size?> {
  claim result.size == plain.size
  claim every at, found in result {
    if found is some(end) { at < end <= plain.size }
  }

  var ends: List<Size?> = List.filled(plain.size, none), end: Size? = none
  for at, c in reverse plain {
    invariant if end is some(known) { at < known <= plain.size }
    invariant ends.size == plain.size and every i, found in ends {
      if found is some(known) { i < known <= plain.size }
    }

    match c {
      '>' => end = at + 1
      '<' => end = none
      '"' | '\'' if value_end(plain, at) is some(after) => end = if after < ends.size {
        ends[after]
      } else {
        none
      }
      else => {}
    }

    ends[at] = end
  }

  ends
}

// Returns the end of the quoted value that opens at `quote`. The apostrophe in <a title=it's> opens
// none.
fn value_end(plain: [Char], quote: Size) -> Size? {
  proved require quote < plain.size

  if plain[..quote].last_where(c => not c.is_space()) != '=' { return none }
  size = try plain[quote + 1..].find(plain[quote])
  quote + size + 2
}

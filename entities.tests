import html

fn char(entity: Str) -> Text { "{char_of(entity.char_list())}" }

expect codes.size == 253

test "each name stands for what the html library says" {
  for name, _ in codes {
    // HTML 5 gave these two brackets new numbers.
    if name is "lang" | "rang" { continue }
    expect html.entity(name) == char("&{name};")
  }
}

expect char("&lang;") == "\u{2329}" and char("&rang;") == "\u{232a}"

test "each low number stands for what the html library says" {
  for code in 1..300 {
    expect char("&#{code};") == html.unescape("&#{code};")
    expect char("&#x{code.hex(4)};") == html.unescape("&#{code};")
  }
}

expect char("&#{"0".repeat(100)}65;") == "A"
expect char("&#x10FFFF;") == "\u{10ffff}"

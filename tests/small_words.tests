import headline { Style }
import ./helpers { sentence, styled, title }

expect title("the lord of the rings") == "The Lord of the Rings"
expect title("The Lord Of The Rings") == "The Lord of the Rings"
expect sentence("The Lord Of The Rings") == "The lord of the rings"
expect sentence("a tale") == "A tale"

// Everything but the letters stays where it was.
expect title("") == ""
expect title(" \t…?! ") == " \t…?! "
expect title("  ¿war   and\npeace?  ") == "  ¿War   and\nPeace?  "

expect title("the dog's bone isn’t what we'll need") == "The Dog's Bone Isn’t What We'll Need"
expect title("The Dog'S Friend(S)") == "The Dog's Friend(s)"
expect title("élan and über straße") == "Élan and Über Straße"
expect sentence("Война И Мир Сегодня").ends_with("мир сегодня")

test "the usual style has just these small words" {
  small = "a an and as at but by for in nor of on or per the to v via vs"
  expect headline.usual_small_words.join(" ") == small
  expect title("miles {small} hour") == "Miles {small} Hour"
}

expect title("miles per hour") == "Miles per Hour"

test "the style says which words are small" {
  own = Style { small_words: ["With", " vs. "] }
  expect styled("tea with the cat vs. dog club", own) == "Tea with The Cat vs. Dog Club"
  expect styled("war and peace", Style { small_words: [] }) == "War And Peace"

  longer = Style { small_words: headline.usual_small_words + ["from"] }
  expect styled("notes from the road", longer) == "Notes from the Road"
}

test "the last word is capitalized unless the style says not to" {
  expect title("something to live for!") == "Something to Live For!"
  expect styled("a life to live for", Style { capitalize_last_word: false }) == "A Life to Live for"
  expect sentence("Something To Live For") == "Something to live for"
}

expect sentence("ʻokina use") == "ʻOkina use"

// A word isn't cut at an unusual apostrophe, or at the stars that hide its letters.
expect title("don´t stop in Hawai‘i") == "Don´t Stop in Hawai‘i"
expect title("the iphone®'s year", ["iPhone"]) == "The iPhone®'s Year"
expect title("not giving a f*ck") == "Not Giving a F*ck"

test "a word has one capital, whatever marks are inside it" {
  apostrophe = each("'", "’", "‘", "ʼ", "´", "′")
  word = each("Don't", "Dog's", "O'clock", "“Dog”'s", "[Dog]'s", "*Dog*'s", "Dog™'s", "Sh**ty")
  wanted = "See {word.replace("'", apostrophe)} Now"
  expect title(wanted.lower_ascii()) == wanted
  expect title("at mcdonald{apostrophe}s", ["McDonald's"]) == "At McDonald{apostrophe}s"
}

test "a soft hyphen doesn't change what a word is taken for" {
  style = Style { small_words: ["into"] }
  expect styled("GO IN\u{ad}TO it", style) == "Go in\u{ad}to It"
  expect title("the UNI\u{ad}CEF years") == "The UNI\u{ad}CEF Years"
  expect title("Vi\u{ad}tamin A Helps") == "Vi\u{ad}tamin A Helps"
}

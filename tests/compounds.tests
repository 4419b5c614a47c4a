import headline { Style }
import ./helpers { sentence, styled, title }

expect title("a state-of-the-art plan") == "A State-of-the-Art Plan"
expect title("the built-in and on-site tools") == "The Built-In and On-Site Tools"
expect title("the in- and out-patient bull's-eye") == "The In- and Out-Patient Bull's-Eye"
expect title("my son\u{2011}in\u{2011}law") == "My Son\u{2011}in\u{2011}Law"
expect sentence("Well-Known State-Of-The-Art Plans") == "Well-known state-of-the-art plans"
expect title("the in's-and-out's of it") == "The In's-and-Out's of It"

// A slash or a dash doesn't make a compound.
expect title("cats and/or dogs, input/output") == "Cats and/or Dogs, Input/Output"
expect title("war--and peace--in time") == "War--and Peace--in Time"

// Nor does a hyphen at the start, after a space or beside another.
expect title("sort by -in order") == "Sort by -in Order"
expect title("war and-- peace") == "War and-- Peace"
expect title("news of--and for--all") == "News of--and for--All"
expect title("-A list") == "-A List"

test "a style can keep all but the first part of a compound lowercase" {
  style = Style { capitalize_after_hyphen: false }
  expect styled("a Well-Known on-site Follow-Up", style) == "A Well-known On-site Follow-up"
}

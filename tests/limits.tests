// The wrong answers that README.md gives as limits. When one is mended, take it out of both.

import ./helpers { flags, marked_flags, marked_title, sentence, title }

test "each limit comes out as README.md says, with no flag" {
  (heading, recased) = each(
    ("DR Congo", "Dr Congo"),
    ("nasa lands", "Nasa Lands"),
    ("Sonata in A Major", "Sonata in a Major"),
    ("Rent a Car/a Boat", "Rent a Car/A Boat"),
    ("The 'N' Word", "The 'n' Word"),
    ("Made in the U.S.A. The Story", "Made in the U.S.A. the Story"),
    ("Wait... The End", "Wait... the End"),
    ("Meet at nine a.m.", "Meet at Nine A.M."),
    ("The 2020 P.M. Race", "The 2020 p.m. Race"),
    ("&amp;", "&Amp;"),
    ("Edit .config/nvim", "Edit .config/Nvim"),
    ("Ignore *.env", "Ignore *.Env"),
    ("wait...notes.md", "wait...notes.md"),
    ("Mail ann@myhost", "Mail Ann@Myhost"),
    ("Open [::1]:8000/docs", "Open [::1]:8000/Docs"),
  )
  expect title(heading) == recased
  expect flags(heading) == ""
}

expect sentence("Senator Thanks Bill") == "Senator thanks bill"
expect flags("Senator Thanks Bill", :sentence) == ""
expect sentence("how to store apples", ["Apple"]) == "How to store Apples"
expect flags("how to store apples", :sentence, ["Apple"]) == ""
expect title("nasa in DR Congo", ["DR Congo", "NASA"]) == "NASA in DR Congo"

test "so does each limit of the markup option" {
  (heading, recased) = each(
    ("&eacute;lan vital", "&eacute;lan Vital"),
    ("<p>one</p><p>two</p>", "<p>One</p><p>two</p>"),
    (`See {base}/docs`, `See {base}/Docs`),
  )
  expect marked_title(heading) == recased
  expect marked_flags(heading) == ""
}

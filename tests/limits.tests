// The wrong answers that README.md gives as limits. When one is mended, take it out of both.

import ./helpers { flags, marked_flags, marked_title, sentence, title }

test "limit: a start is missed, with no flag" {
  (heading, recased) = each(
    ("Made in the U.S.A. The Story", "Made in the U.S.A. the Story"),
    ("Wait... The End", "Wait... the End"),
    (`"Is It Over?" The Answer`, `"Is It Over?" the Answer`),
    ("[Video] The Best Guide", "[Video] the Best Guide"),
    ("## 2.1 The Basics", "## 2.1 the Basics"),
    ("1.) The Basics", "1.) the Basics"),
  )
  expect title(heading) == recased
  expect flags(heading) == ""
}

expect sentence("½ cup of flour") == "½ Cup of flour"
expect flags("½ cup of flour", :sentence) == ""

test "limit: a word is misread, with no flag" {
  (heading, recased) = each(
    ("o'brien wins", "O'brien Wins"),
    ("Sonata in A Major", "Sonata in a Major"),
    ("Straight A Students", "Straight a Students"),
    ("Rent a Car/a Boat", "Rent a Car/A Boat"),
    ("The 'N' Word", "The 'n' Word"),
    ("Meet at nine a.m.", "Meet at Nine A.M."),
    ("The 2020 P.M. Race", "The 2020 p.m. Race"),
    ("Your 401(k) Plan", "Your 401(K) Plan"),
    ("Cut to 5 mm", "Cut to 5 Mm"),
    ("Use $HOME", "Use $Home"),
    ("&amp;", "&Amp;"),
    ("inter\u{200b}national news", "Inter\u{200b}National News"),
  )
  expect title(heading) == recased
  expect flags(heading) == ""
}

expect sentence("Senator Thanks Bill") == "Senator thanks bill"
expect flags("Senator Thanks Bill", :sentence) == ""
expect sentence("how to store apples", ["Apple"]) == "How to store Apples"
expect flags("how to store apples", :sentence, ["Apple"]) == ""

test "limit: capitals are misjudged, with no flag" {
  (heading, recased) = each(
    ("DR Congo", "Dr Congo"),
    ("nasa lands", "Nasa Lands"),
    ("eSPORTS GROWS FAST", "Esports Grows Fast"),
    ("the #1-RANKED team", "The #1-RANKED Team"),
  )
  expect title(heading) == recased
  expect flags(heading) == ""
}

expect title("YouTube SEO ROI") == "YouTube Seo Roi"

expect flags("YouTube SEO ROI")
  == "YouTube possible_name, Seo lowered_as_shouting, Roi lowered_as_shouting"

expect sentence("Get 'Em Now") == "Get 'em now"
expect flags("Get 'Em Now", :sentence) == "em lost_capital"

test "limit: an address is missed or takes in too much, with no flag" {
  (heading, recased) = each(
    ("Edit .config/nvim", "Edit .config/Nvim"),
    ("Ignore *.env", "Ignore *.Env"),
    ("wait...notes.md", "wait...notes.md"),
    ("Mail ann@myhost", "Mail Ann@Myhost"),
    ("Open [::1]:8000/docs", "Open [::1]:8000/Docs"),
  )
  expect title(heading) == recased
  expect flags(heading) == ""
}

test "limit: the markup option gives a wrong answer, with no flag" {
  (heading, recased) = each(
    ("&eacute;lan vital", "&eacute;lan Vital"),
    ("<p>one</p><p>two</p>", "<p>One</p><p>two</p>"),
    (`See {base}/docs`, `See {base}/Docs`),
    ("Found %s Files", "Found %S Files"),
    ("The End[^note]", "The End[^Note]"),
    ("The End <!-- omit in toc -->", "The End <!-- Omit in Toc -->"),
  )
  expect marked_title(heading) == recased
  expect marked_flags(heading) == ""
}

// Listing a name mends it.
expect title("nasa in DR Congo", ["DR Congo", "NASA"]) == "NASA in DR Congo"

// Entities, with the `markup` option on.

import headline { Doubt, Style }
import ./helpers { marked_flags, marked_sentence, marked_title, title }

expect marked_title("at&amp;t doesn&rsquo;t say, &ldquo;the caf&eacute;s are open&#8221;", ["AT&T"])
  == "AT&amp;T Doesn&rsquo;t Say, &ldquo;The Caf&eacute;s Are Open&#8221;"

expect marked_title("&eacute;lan and q&a; a guide") == "&eacute;lan and Q&A; a Guide"

test "an entity can be an apostrophe" {
  mark = each("&rsquo;", "&apos;", "&#39;", "&#0039;", "&#x2019;", "&#X2019;", "&#146;")
  expect marked_title("don{mark}t ask o{mark}neil", ["O'Neil"]) == "Don{mark}t Ask O{mark}Neil"
}

// Or a dash, a stop, a space or a soft hyphen.
expect marked_sentence("War &mdash; a History&#58; the End") == "War &mdash; A history&#58; The end"
expect marked_title("of&nbsp;van&nbsp;gogh", ["van Gogh"]) == "Of&nbsp;van&nbsp;Gogh"
expect marked_title("a hy&shy;phen") == "A Hy&shy;phen"

// An address runs across one.
expect marked_title("see example.com/?a=1&amp;b=two now") == "See example.com/?a=1&amp;b=two Now"

test "an entity for a symbol, or one that isn't known, is read as a symbol" {
  symbol = each(
    "&copy;",
    "&check;",
    "&Rsquo;",
    "&AMP;",
    "&12;",
    "&#xd800;",
    "&#1114112;",
    "&#99999999999999999999;",
  )
  expect marked_title("{symbol}the war{symbol}peace") == "{symbol}The War{symbol}Peace"
}

test "what only looks like an entity is plain text" {
  text =
    each("q&a;", "rock&roll", "rock&roll ;", "&#;", "&#x;", "&#1a;", "&#xfg;", "&café;", "&;", "&")
  expect marked_title("on {text}") == title("on {text}")
}

// What an entity stands for never starts or ends markup.
expect marked_title("a &lt;br&gt; &#96;tag&#96; &#123;too&#125;")
  == "A &lt;Br&gt; &#96;Tag&#96; &#123;Too&#125;"

expect marked_title("[a&#93;(docs) &amp;amp; <b c&gt;") == "[A&#93;(Docs) &amp;Amp; <B C&gt;"
expect marked_title("the `code&#96; of` it") == "The `code&#96; of` It"

// A letter keeps its case, even in a name or a first word.
expect marked_title("the &eacute;COLE of jos&Eacute;", ["École", "José"])
  == "The &eacute;cole of Jos&Eacute;"

expect marked_title("CAF&Eacute; OPENS TODAY") == "Caf&Eacute; Opens Today"
expect marked_sentence("A Trip to &Eacute;vian") == "A trip to &Eacute;vian"

// It's judged like any other letter, but a capital that stays wasn't lost.
expect marked_flags("the U&#83; wins") == "U&#83; kept_as_acronym"
expect marked_flags("the Mc&Eacute;wan way") == "Mc&Eacute;wan possible_name"

expect marked_flags("A Trip to &Eacute;vian and Orl&eacute;ans", :sentence)
  == "orl&eacute;ans lost_capital"

test "a flag takes in its word's entities" {
  recased = headline.recase("&ldquo;&Eacute;T&Eacute;&rdquo; is here", Style { markup: true })
  expect recased.doubts
    == [Doubt { word: "&Eacute;T&Eacute;", start: 7, end: 24, reason: :kept_as_acronym }]
}

// A capital that can't be lowered mustn't look like new shouting once the letter before it is
// raised.
expect marked_title("we g&#79; WHO") == "We G&#79; Who"
expect marked_title("we g&#111; WHO") == "We G&#111; WHO"
expect marked_title("we gO WHO") == "We Go WHO"
expect marked_flags("the p&#72; of WHO") == "p&#72; possible_name, WHO kept_as_acronym"

// The examples in README.md. Its limits are in limits.tests.

import headline { Names, Style }
import ./helpers { marked_title }

test "README.md's first example prints what it shows" {
  style = Style { case: :title }
  names = Names.of(["iPhone", "van Gogh"])

  recased = headline.recase("van gogh on the iphone: a VERY short WHO report", style, names)
  expect recased.text == "van Gogh on the iPhone: A Very Short WHO Report"
  expect recased.doubts.map(doubt => "{doubt.word}: {doubt.reason.message}")
    == ["WHO: kept as an acronym, but may be shouting"]
}

test "README.md's example of markup prints what it shows" {
  expect marked_title("using `git rebase`: <em>don&rsquo;t</em> skip [the guide](docs/setup)")
    == "Using `git rebase`: <em>Don&rsquo;t</em> Skip [the Guide](docs/setup)"
}

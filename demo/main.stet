// Prints each heading in both cases, with the words that an editor should look at. Give it headings
// as arguments, or it uses a few of its own.
import headline { Names, Style }

const samples: List<Text> = [
  "the state-of-the-art iphone: a guide to help.example.com",
  "NASA'S NEW PROBE REACHES MARS",
  "van gogh in new york – a VERY short history",
  `WHO chief says, "the worst is over"`,
]

fn main() {
  names = Names.of(["iPhone", "Mars", "New York", "van Gogh"])
  given = Env.args().map(arg => "{arg}")
  for heading in if given.is_empty() { samples } else { given } {
    Console.print(heading)
    for style in [Style { case: :title }, Style { case: :sentence }] {
      recased = headline.recase(heading, style, names)
      Console.print("  {style.case.name.pad_end(9)} {recased.text}")
      for doubt in recased.doubts {
        Console.print("{"".pad_end(14)}{doubt.word}: {doubt.reason.message}")
      }
    }
  }
}

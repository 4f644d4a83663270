// A keyboard types many an emoji as a symbol and then the selector U+FE0F.

import unexpand { Doubt }
import ./helpers { choose, is_done, passed_in, short_texts, template_of }

test "a hyphen after an emoji is the number's sign" {
  template = template_of("❄\u{fe0f}-5000", ["N=5000"])
  expect template.text == "❄\u{fe0f}-5000" and passed_in(template) == [("N", 7, 11)]
}

test "a value straight after an emoji is replaced" {
  host = template_of("➡\u{fe0f}example.com", ["HOST=example.com"])
  expect host.text == "➡\u{fe0f}$HOST" and is_done(host)

  word = template_of("⚠\u{fe0f}prod", ["ENV=prod"])
  expect word.text == "⚠\u{fe0f}$ENV" and word.replacements[0].doubts == [:plain_word]
}

test "a selector is only parted from its symbol by choice" {
  template = template_of("❄\u{fe0f}", ["S=❄"])
  expect template.text == "❄\u{fe0f}" and passed_in(template) == [("S", 0, 3)]
  expect template_of("❄\u{fe0f}", ["S=❄"], decisions: [choose("S", 0, 3)]).text == "$\{S}\u{fe0f}"
}

const fragments: List<Str> = ["@", "env", "b", "80", "/app", "-", ".", "'", " "]

// The template without its selectors, each replacement's doubts, and the names passed over.
fn outcome_of(text: Str) -> (Text, List<List<Doubt>>, List<Text>) {
  template = template_of(text, ["ENV=env", "B=80", "DIR=/app", "EXT=.env"])
  (
    template.text.replace("\u{fe0f}", ""),
    template.replacements.map(found => found.doubts),
    passed_in(template).map(passed => passed.0),
  )
}

test "selectors after a symbol change nothing that's replaced, doubted or passed over" {
  emoji = each("❄\u{fe0f}", "❄\u{fe0f}\u{fe0f}")
  for text in short_texts(fragments, 4).filter(text => text.has('@')) {
    expect (text, outcome_of(text.replace("@", emoji)))
      == (text, outcome_of(text.replace("@", "❄")))
  }
}

// A keyboard types many an emoji as a symbol and then the selector U+FE0F.

import ./helpers { choose, is_done, passed_in, template_of }

test "a hyphen after an emoji is the number's sign" {
  template = template_of("❄\u{fe0f}-5000", ["N=5000"])
  expect template.text == "❄\u{fe0f}-5000" and passed_in(template) == [("N", 7, 11)]
}

test "a value straight after an emoji is replaced" {
  host = template_of("➡\u{fe0f}example.com", ["HOST=example.com"])
  expect host.text == "➡\u{fe0f}$HOST" and is_done(host)

  word = template_of("⚠\u{fe0f}prod", ["ENV=prod"])
  expect word.text == "⚠\u{fe0f}$ENV" and word.replacements[0].doubts == [:plain_word]
}

test "a selector is only parted from its symbol by choice" {
  template = template_of("❄\u{fe0f}", ["S=❄"])
  expect template.text == "❄\u{fe0f}" and passed_in(template) == [("S", 0, 3)]
  expect template_of("❄\u{fe0f}", ["S=❄"], decisions: [choose("S", 0, 3)]).text == "$\{S}\u{fe0f}"
}

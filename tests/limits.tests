// Some of the limits that README.md gives. They're settled, so a change to one should be noticed.

import unexpand { Syntax }
import ./helpers { is_done, template_of, variables_of }

test "the Mongolian vowel separator doesn't join a word" {
  front = "\u{182c}\u{1820}\u{1837}"
  template = template_of("{front}\u{180e}\u{1820}", ["W={front}"])
  expect template.text == `${W}` + "\u{180e}\u{1820}"
  expect template.replacements.map(found => found.doubts) == [[:short]]
}

test "any mark after a symbol but U+FE0F is part of a word, so a hyphen after it isn't a sign" {
  symbol = each("\u{2744}\u{fe0e}", "#\u{fe0f}\u{20e3}")
  template = template_of("{symbol}-5000", ["N=5000"])
  expect template.text == "{symbol}-$N"
  expect template.replacements.map(found => found.doubts) == [[:plain_number, :part_of_name]]
}

test "a label is trusted in a comparison, and before more digits" {
  compared = template_of("if (port > 1024)", ["PORT=1024"])
  expect compared.text == "if (port > $PORT)" and is_done(compared)

  spaced = template_of("price = 12 500", ["PRICE=12"])
  expect spaced.text == "price = $PRICE 500" and is_done(spaced)
}

test "a longer name that begins with a reference raises no doubt" {
  template = template_of(`${SUB}.example.com`, ["DOMAIN=example.com"])
  expect template.text == `$${SUB}.$DOMAIN` and is_done(template)
}

test "a script's own references are escaped" {
  text = `copy C:\Users\ann\50%.txt %TEMP%`
  template = unexpand.make_template(text, variables_of([`HOME=C:\Users\ann`]), Syntax.batch())
  expect template.text == `copy %HOME%\50%%.txt %%TEMP%%` and is_done(template)
}

// A number is as long in any script, and with any of the usual marks, as it is in ASCII.

import unexpand { Doubt }
import unicode
import /src/boundaries { Boundaries }
import ./boundary_model { model_boundaries }
import ./helpers { passed_in, short_texts, template_of }

// The boundaries, counted in characters.
fn cuts(text: Str) -> List<Int> {
  boundaries = Boundaries(text)
  offsets = List.filled_by(text.size + 1, at => at).filter(at => boundaries.has(at))
  offsets.map(at => text[..at].char_count())
}

fn expect_one_number(number: Str) {
  expect (number, cuts(number)) == (number, [0, number.char_count()])
  doubts = template_of(number, ["A={number}"]).replacements.flat_map(found => found.doubts)
  expect (number, doubts) == (number, [Doubt.plain_number])
}

test "the digits of every script make a number" {
  for code in 0..0x20000 {
    digit = Char.of(u32(code)) else continue
    if unicode.is_digit(digit) { expect_one_number("-0,000.0e+0".replace("0", "{digit}")) }
  }
}

test "each mark that groups digits stays in its number" {
  mark = each(",", "，", "'", "’", "＇", "\u{66c}", "\u{a0}", "\u{2007}", "\u{2009}", "\u{202f}")
  digit = each("1", "١", "１")
  expect_one_number("0,000,000.00".replace("0", digit).replace(",", mark))
  expect cuts("{digit}{mark}={mark}{digit}") == [0, 1, 2, 3, 4, 5]
}

test "other digits, signs and points are cut just where ASCII ones are" {
  spelling = each(
    [("1", "٨")],
    [("-", "−")],
    [("1", "١"), (".", "\u{66b}")],
    [("1", "１"), ("-", "－"), ("+", "＋"), (".", "．"), (",", "，")],
  )

  for text in short_texts(["1", ",111", ".", "-", "+", "e"], 5) {
    var respelled = text
    for (ascii, other) in spelling { respelled = respelled.replace(ascii, other) }
    expect (respelled, cuts(respelled)) == (respelled, model_boundaries(text))
  }
}

test "a number that's grouped with a figure space stays whole" {
  text = "price = 12\u{2007}500"
  (value, start, end) = each(("12", 8, 10), ("500", 13, 16))
  template = template_of(text, ["PRICE={value}"])
  expect template.text == text and passed_in(template) == [("PRICE", start, end)]

  whole = template_of(text, ["TOTAL=12\u{2007}500"])
  expect whole.text == "price = $TOTAL" and whole.replacements[0].doubts == [:plain_number]
}

// The spaces that Unicode 17 marks as <noBreak>.
const no_break_spaces = "\u{a0}\u{2007}\u{202f}"

test "a space joins digits just if it's the thin one, or Unicode allows no line break at it" {
  for code in 0..0x20000 {
    space = Char.of(u32(code)) else continue
    if unicode.category(space) is not :space_separator { continue }
    number = "12{space}500"
    if space == '\u{2009}' or no_break_spaces.contains("{space}") {
      expect_one_number(number)
    } else {
      expect (code, cuts(number)) == (code, [0, 2, 3, 6])
    }
  }
}

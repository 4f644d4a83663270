// Where a match may start or end: anywhere but inside a word or a number.

import ./numbers { Numbers }
import ./words { Words }

pub type Boundaries { pub readonly text: Str, words: Words, numbers: Numbers }
  claim @words.text == @text and @numbers.text == @text

pub fn Boundaries.new(text: Str) -> Boundaries {
  Boundaries { text, words: Words(text), numbers: Numbers(text) }
}

// Whether the text may be cut at this byte offset.
pub fn Boundaries.has(self, at: Size) -> Bool {
  claim if result { not splits_ascii_word(@text, at) }
  claim if is_plain_gap(@text, at) { result }

  @text.is_boundary(at)
    and not @words.is_inside_word(at)
    and not @numbers.is_inside_number(at, @words)
}

pub spec fn is_between_boundaries(text: Str, start: Size, end: Size) -> Bool {
  boundaries = Boundaries(text)
  boundaries.has(start) and boundaries.has(end)
}

// The harm that boundaries have to prevent, stated without the rules for words and numbers: a cut
// between letters, digits or underscores, beside a point between digits or an exponent's sign, or
// after the sign of a number that stands alone.
pub spec fn splits_ascii_word(text: [u8], at: Int) -> Bool {
  text.get(at - 1) is some('a'..='z' | 'A'..='Z' | '0'..='9' | '_')
      and text.get(at) is some('a'..='z' | 'A'..='Z' | '0'..='9' | '_')
    or is_decimal_point(text, at - 1)
    or is_decimal_point(text, at)
    or is_exponent_sign(text, at - 1)
    or is_exponent_sign(text, at)
    or is_leading_sign(text, at - 1)
}

// The opposite harm is to miss a value that plainly stands apart. This is a gap with no letter,
// digit or underscore on one side, and nothing on either that a word or a number could hold.
spec fn is_plain_gap(text: [u8], at: Int) -> Bool {
  0 <= at <= text.size
    and is_plain_at(text, at - 1)
    and is_plain_at(text, at)
    and not splits_ascii_word(text, at)
}

spec fn is_plain_at(text: [u8], at: Int) -> Bool {
  text.get(at) is not some('.' | ',' | '+' | '-' | '\'' | 128..=255)
}

spec fn is_exponent_sign(text: [u8], at: Int) -> Bool {
  text.get(at - 2) is some('0'..='9')
    and text.get(at - 1) is some('e' | 'E')
    and text.get(at) is some('+' | '-')
    and text.get(at + 1) is some('0'..='9')
}

spec fn is_leading_sign(text: [u8], at: Int) -> Bool {
  (at == 0 or text.get(at - 1) is some(' ' | '\t' | '\n' | '='))
    and text.get(at) is some('+' | '-')
    and text.get(at + 1) is some('0'..='9')
}

spec fn is_decimal_point(text: [u8], at: Int) -> Bool {
  text.get(at - 1) is some('0'..='9')
    and text.get(at) == '.'
    and text.get(at + 1) is some('0'..='9')
}

pub spec fn is_whole(text: [u8], start: Int, end: Int) -> Bool {
  not splits_ascii_word(text, start) and not splits_ascii_word(text, end)
}

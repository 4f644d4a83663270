// Which of the places that hold a value can be reported, and so decided. A short value that cuts
// through letters or digits can't, since it's most likely there by chance.

import unicode
import ./words { char_at, char_before, is_attached }

// The rule as claims state it. The 8 is written out on purpose: if this used `long_length`, a slip
// in that constant would change the code and its claim together, and still be proved.
pub spec fn is_reportable(text: Str, start: Size, end: Size) -> Bool {
  (not cuts_letters_or_digits(text, start) and not cuts_letters_or_digits(text, end))
    or (text.slice(start, end) is some(value) and value.char_count() >= 8)
}

// The same rule as the code runs it, without reading the whole of a long value.
pub fn can_report(text: Str, start: Size, end: Size) -> Bool {
  claim result == is_reportable(text, start, end)

  (not cuts_letters_or_digits(text, start) and not cuts_letters_or_digits(text, end))
    or is_long(text, start, end)
}

// A value with this many characters is unlikely to be in a text by chance.
const long_length = 8

// Long values can overlap at every byte, so this only reads the front of one.
fn is_long(text: Str, start: Size, end: Size) -> Bool {
  end - start >= long_length
    and text.slice(start, end) is some(value)
    and value.first_chars(long_length).char_count() == long_length
}

// Whether this offset is between two letters or two digits. No boundary is such an offset.
fn cuts_letters_or_digits(text: Str, at: Int) -> Bool {
  // Beside an ASCII character, it takes a letter or a digit to hide a value.
  claim if result { may_be_cut(text, at - 1) and may_be_cut(text, at) }
  claim if text.get(at - 1) is some(before)
      and text.get(at) is some(after)
      and before < 128
      and after < 128 {
    result
      == ((before.is_letter() and after.is_letter()) or (before.is_digit() and after.is_digit()))
  }

  if not text.is_boundary(at) { return false }
  before = char_before(text, at) else return false
  after = char_at(text, at) else return false
  (counts_as_letter(before) and counts_as_letter(after))
    or (unicode.is_digit(before) and unicode.is_digit(after))
}

spec fn may_be_cut(text: [u8], at: Int) -> Bool {
  text.get(at) is some('a'..='z' | 'A'..='Z' | '0'..='9' | 128..=255)
}

// An accent does. An invisible character doesn't, or the selector that ends an emoji would hide the
// word after it.
fn counts_as_letter(char: Char) -> Bool {
  unicode.is_letter(char) or (is_attached(char) and not unicode.is_default_ignorable(char))
}

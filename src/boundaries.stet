// Where a match may start or end: anywhere but inside a word or a number.

import unicode

const digits = ascii_set("0123456789")

pub type Boundaries { pub readonly text: Str, grouping_commas: Set<Int> }

pub fn Boundaries.new(text: Str) -> Boundaries {
  Boundaries { text, grouping_commas: find_grouping_commas(text) }
}

// Whether the text may be cut at this byte offset.
pub fn Boundaries.has(self, at: Size) -> Bool {
  claim if result { not splits_ascii_word(@text, at) }
  claim if is_plain_gap(@text, at) { result }

  @text.is_boundary(at) and not is_inside_word(@text, at) and not @is_inside_number(at)
}

pub spec fn is_between_boundaries(text: Str, start: Size, end: Size) -> Bool {
  boundaries = Boundaries(text)
  boundaries.has(start) and boundaries.has(end)
}

// The harm that boundaries have to prevent, stated without the rules below: a cut between letters,
// digits or underscores, beside a point between digits or an exponent's sign, or after the sign of
// a number that stands alone.
pub spec fn splits_ascii_word(text: [u8], at: Int) -> Bool {
  text.get(at - 1) is some('a'..='z' | 'A'..='Z' | '0'..='9' | '_')
      and text.get(at) is some('a'..='z' | 'A'..='Z' | '0'..='9' | '_')
    or is_decimal_point(text, at - 1)
    or is_decimal_point(text, at)
    or is_exponent_sign(text, at - 1)
    or is_exponent_sign(text, at)
    or is_leading_sign(text, at - 1)
}

// The opposite harm is to miss a value that plainly stands apart. This is a gap with no letter,
// digit or underscore on one side, and nothing on either that a word or a number could hold.
spec fn is_plain_gap(text: [u8], at: Int) -> Bool {
  0 <= at <= text.size
    and is_plain_at(text, at - 1)
    and is_plain_at(text, at)
    and not splits_ascii_word(text, at)
}

spec fn is_plain_at(text: [u8], at: Int) -> Bool {
  text.get(at) is not some('.' | ',' | '+' | '-' | '\'' | 128..=255)
}

spec fn is_exponent_sign(text: [u8], at: Int) -> Bool {
  text.get(at - 2) is some('0'..='9')
    and text.get(at - 1) is some('e' | 'E')
    and text.get(at) is some('+' | '-')
    and text.get(at + 1) is some('0'..='9')
}

spec fn is_leading_sign(text: [u8], at: Int) -> Bool {
  (at == 0 or text.get(at - 1) is some(' ' | '\t' | '\n' | '='))
    and text.get(at) is some('+' | '-')
    and text.get(at + 1) is some('0'..='9')
}

spec fn is_decimal_point(text: [u8], at: Int) -> Bool {
  text.get(at - 1) is some('0'..='9')
    and text.get(at) == '.'
    and text.get(at + 1) is some('0'..='9')
}

pub spec fn is_whole(text: [u8], start: Int, end: Int) -> Bool {
  not splits_ascii_word(text, start) and not splits_ascii_word(text, end)
}

fn is_inside_word(text: Str, at: Size) -> Bool {
  before = char_before(text, at) else return false
  after = char_at(text, at) else return false
  (is_word_char(before) and is_word_char(after))
    or is_attached(after)
    or is_apostrophe(text, at, after)
    or is_apostrophe(text, at - before.utf8_size(), before)
}

// Whether `char`, which is at `at`, is an apostrophe as in can't or O'Brien, and not a quote as in
// b'text' or -p'secret'.
fn is_apostrophe(text: Str, at: Size, char: Char) -> Bool {
  char is '\'' | '’'
    and char_before(text, at) is some(before)
    and is_letter_or_accent(before)
    and char_at(text, at + char.utf8_size()) is some(after)
    and unicode.is_letter(after)
    and not ends_with_quote_prefix(text[..at])
}

fn ends_with_quote_prefix(text: Str) -> Bool {
  // Many matches may start after one long word, so this reads only as much as a prefix and the
  // character before it could take.
  (rest, word) = unicode.split_suffix_where(text.last_bytes(8), is_word_char)
  is_option = word.size == 1
    and rest.strip_suffix("-") is some(earlier)
    and (earlier.is_empty() or earlier[earlier.size - 1].is_space())
  is_option or word is "b" | "f" | "r" | "u" | "br" | "rb" | "fr" | "rf"
}

// A letter or a digit of any script, an underscore, or something that's attached to one.
pub fn is_word_char(char: Char) -> Bool {
  if Int(char) < 128 { return char is 'a'..='z' | 'A'..='Z' | '0'..='9' | '_' }
  unicode.is_letter(char)
    or unicode.category(char) is :decimal_number | :letter_number | :other_number
    or is_attached(char)
}

pub fn is_letter_or_accent(char: Char) -> Bool { unicode.is_letter(char) or is_attached(char) }

// A combining accent, a soft hyphen or an invisible joiner, which belongs to what comes before it.
fn is_attached(char: Char) -> Bool {
  if Int(char) < 128 { return false }
  unicode.category(char) is :nonspacing_mark | :spacing_mark | :enclosing_mark
    or char is '\u{ad}' | '\u{200c}' | '\u{200d}' | '\u{2060}'
}

fn Boundaries.is_inside_number(self, at: Size) -> Bool {
  @joins_digits(at) or @joins_digits(at - 1) or leads_number(@text, at - 1)
}

// Whether this is the punctuation in the middle of 1.5, 10.0.0.1, 1,500, 1e-5 or 1.e-5.
fn Boundaries.joins_digits(self, at: Int) -> Bool {
  match @text.get(at) {
    some('.') =>
      is_digit_at(@text, at - 1) and (is_digit_at(@text, at + 1) or is_exponent_at(@text, at + 1))
    some(',') => @grouping_commas.has(at)
    some('+' | '-') => is_exponent_at(@text, at - 1) and ends_mantissa(@text, at - 2)
    else => false
  }
}

fn is_exponent_at(text: Str, at: Int) -> Bool {
  text.get(at) is some('e' | 'E')
    and is_digit_at(text, if text.get(at + 1) is some('+' | '-') { at + 2 } else { at + 1 })
}

fn ends_mantissa(text: Str, at: Int) -> Bool {
  is_digit_at(text, at) or (text.get(at) == '.' and is_digit_at(text, at - 1))
}

// Whether this is the sign or the point at the front of -5, .5 or -.5. It isn't in web-5 or 1..5.
fn leads_number(text: Str, at: Int) -> Bool {
  could_lead = match text.get(at) {
    some('+' | '-') => is_digit_at(text, at + 1) or is_fraction_at(text, at + 1)
    else => is_fraction_at(text, at) and text.get(at - 1) != '.'
  }

  could_lead and not follows_term(text, at)
}

fn follows_term(text: Str, at: Int) -> Bool {
  char_before(text, at) is some(char) and (is_word_char(char) or char is ')' | ']' | '}')
}

fn is_fraction_at(text: Str, at: Int) -> Bool { text.get(at) == '.' and is_digit_at(text, at + 1) }

fn is_digit_at(text: Str, at: Int) -> Bool { text.get(at) is some('0'..='9') }

// Finds the commas that separate thousands. It takes the whole run of digits and punctuation to
// tell those from the commas of a list, such as 22,80,443 or 10.0.0.1,192.168.0.1.
pub fn find_grouping_commas(text: [u8]) -> Set<Int> {
  var commas = Set<Int>(), start = text.find_in_or_end(digits)
  while start < text.size {
    end = end_of_run(text, start)
    if is_grouped_number(text[start..end]) {
      for at in start..end {
        if text[at] == ',' { commas.add(at) }
      }
    }

    start = end + text[end..].find_in_or_end(digits)
  }

  commas
}

// Punctuation is only part of a run if a digit follows it, so 1,500..2,500 has two runs.
fn end_of_run(text: [u8], start: Size) -> Size {
  var end = text.skip(start, digits)
  while text.get(end) is some('.' | ',') and text.get(end + 1) is some('0'..='9') {
    end = text.skip(end + 1, digits)
  }

  end
}

fn is_grouped_number(run: [u8]) -> Bool {
  (whole, fraction) = run.cut('.')
  (first, rest) = whole.cut(',')
  groups = rest else return false
  first.size <= 3
    and groups.split(',').all(group => group.size == 3)
    and (fraction else []).all(byte => byte.is_digit())
}

pub fn char_before(text: Str, at: Int) -> Char? {
  var before = text[..at]
  before.next_back()
}

pub fn char_at(text: Str, at: Int) -> Char? {
  var after = text[at..]
  after.next_char()
}

// Where a match may start or end: anywhere but inside a word or a number.

import unicode
import ./words { Words, char_at, char_before, is_attached }

pub type Boundaries { pub readonly text: Str, words: Words, grouping_commas: Set<Int> }
  claim @words.text == @text

pub fn Boundaries.new(text: Str) -> Boundaries {
  Boundaries { text, words: Words(text), grouping_commas: find_grouping_commas(text) }
}

// Whether the text may be cut at this byte offset.
pub fn Boundaries.has(self, at: Size) -> Bool {
  claim if result { not splits_ascii_word(@text, at) }
  claim if is_plain_gap(@text, at) { result }

  @text.is_boundary(at) and not @words.is_inside_word(at) and not @is_inside_number(at)
}

pub spec fn is_between_boundaries(text: Str, start: Size, end: Size) -> Bool {
  boundaries = Boundaries(text)
  boundaries.has(start) and boundaries.has(end)
}

// The harm that boundaries have to prevent, stated without the rules below: a cut between letters,
// digits or underscores, beside a point between digits or an exponent's sign, or after the sign of
// a number that stands alone.
pub spec fn splits_ascii_word(text: [u8], at: Int) -> Bool {
  text.get(at - 1) is some('a'..='z' | 'A'..='Z' | '0'..='9' | '_')
      and text.get(at) is some('a'..='z' | 'A'..='Z' | '0'..='9' | '_')
    or is_decimal_point(text, at - 1)
    or is_decimal_point(text, at)
    or is_exponent_sign(text, at - 1)
    or is_exponent_sign(text, at)
    or is_leading_sign(text, at - 1)
}

// The opposite harm is to miss a value that plainly stands apart. This is a gap with no letter,
// digit or underscore on one side, and nothing on either that a word or a number could hold.
spec fn is_plain_gap(text: [u8], at: Int) -> Bool {
  0 <= at <= text.size
    and is_plain_at(text, at - 1)
    and is_plain_at(text, at)
    and not splits_ascii_word(text, at)
}

spec fn is_plain_at(text: [u8], at: Int) -> Bool {
  text.get(at) is not some('.' | ',' | '+' | '-' | '\'' | 128..=255)
}

spec fn is_exponent_sign(text: [u8], at: Int) -> Bool {
  text.get(at - 2) is some('0'..='9')
    and text.get(at - 1) is some('e' | 'E')
    and text.get(at) is some('+' | '-')
    and text.get(at + 1) is some('0'..='9')
}

spec fn is_leading_sign(text: [u8], at: Int) -> Bool {
  (at == 0 or text.get(at - 1) is some(' ' | '\t' | '\n' | '='))
    and text.get(at) is some('+' | '-')
    and text.get(at + 1) is some('0'..='9')
}

spec fn is_decimal_point(text: [u8], at: Int) -> Bool {
  text.get(at - 1) is some('0'..='9')
    and text.get(at) == '.'
    and text.get(at + 1) is some('0'..='9')
}

pub spec fn is_whole(text: [u8], start: Int, end: Int) -> Bool {
  not splits_ascii_word(text, start) and not splits_ascii_word(text, end)
}

// A value with this many characters is unlikely to be in a text by chance.
const long_length = 8

// Whether a value at this span goes unreported, and so can't be decided either.
pub fn is_hidden(text: Str, start: Size, end: Size) -> Bool {
  claim result != is_reportable(text, start, end)

  (cuts_letters_or_digits(text, start) or cuts_letters_or_digits(text, end))
    and not is_long(text, start, end)
}

pub spec fn is_reportable(text: Str, start: Size, end: Size) -> Bool {
  (not cuts_letters_or_digits(text, start) and not cuts_letters_or_digits(text, end))
    or (text.slice(start, end) is some(value) and value.char_count() >= 8)
}

// Long values can overlap at every byte, so this only reads the front of one.
fn is_long(text: Str, start: Size, end: Size) -> Bool {
  end - start >= long_length
    and text.slice(start, end) is some(value)
    and value.first_chars(long_length).char_count() == long_length
}

// Whether this offset is between two letters or two digits. No boundary is such an offset.
fn cuts_letters_or_digits(text: Str, at: Int) -> Bool {
  // Beside an ASCII character, it takes a letter or a digit to hide a value.
  claim if result { may_be_cut(text, at - 1) and may_be_cut(text, at) }
  claim if text.get(at - 1) is some(before)
      and text.get(at) is some(after)
      and before < 128
      and after < 128 {
    result
      == ((before.is_letter() and after.is_letter()) or (before.is_digit() and after.is_digit()))
  }

  if not text.is_boundary(at) { return false }
  before = char_before(text, at) else return false
  after = char_at(text, at) else return false
  (counts_as_letter(before) and counts_as_letter(after))
    or (unicode.is_digit(before) and unicode.is_digit(after))
}

spec fn may_be_cut(text: [u8], at: Int) -> Bool {
  text.get(at) is some('a'..='z' | 'A'..='Z' | '0'..='9' | 128..=255)
}

// An accent does. An invisible character doesn't, or the selector that ends an emoji would hide the
// word after it.
fn counts_as_letter(char: Char) -> Bool {
  unicode.is_letter(char) or (is_attached(char) and not unicode.is_default_ignorable(char))
}

// The ASCII character that does the same job in a number. Every digit is a 0, and each mark that
// only groups digits is an apostrophe.
fn numeral_of(char: Char) -> Char {
  if Int(char) < 128 {
    return if char is '0'..='9' { '0' } else { char }
  }

  match char {
    '−' | '－' => '-'
    '＋' => '+'
    '\u{66b}' | '．' => '.'
    '，' => ','
    '’' | '＇' | '\u{66c}' | '\u{a0}' | '\u{2007}' | '\u{2009}' | '\u{202f}' => '\''
    else => if unicode.is_digit(char) { '0' } else { char }
  }
}

pub fn numerals_of(text: Str) -> Text {
  var numerals = ""
  for char in text.chars { numerals.push_char(numeral_of(char)) }
  numerals
}

// A text's first numeral, and what follows it.
fn split_first(text: Str) -> (Char, Str)? {
  var rest = text
  first = try rest.next_char()
  (numeral_of(first), rest)
}

// A text's last numeral, and what comes before it.
fn split_last(text: Str) -> (Char, Str)? {
  var rest = text
  last = try rest.next_back()
  (numeral_of(last), rest)
}

fn Boundaries.is_inside_number(self, at: Size) -> Bool {
  (_, earlier) = split_last(@text[..at]) else return false
  @joins_digits(at) or @joins_digits(earlier.size) or leads_number(@words, earlier.size)
}

// Whether this is the punctuation in the middle of 1.5, 10.0.0.1, 1,500, 1'500, 1e-5 or 1.e-5.
fn Boundaries.joins_digits(self, at: Size) -> Bool {
  before = @text[..at]
  (mark, after) = split_first(@text[at..]) else return false
  match mark {
    '.' => ends_with_digit(before) and (starts_with_digit(after) or starts_with_exponent(after))
    ',' => @grouping_commas.has(at)
    '\'' => ends_with_digit(before) and starts_with_digit(after)
    '+' | '-' => starts_with_digit(after)
      and split_last(before) is some(('e' | 'E', mantissa))
      and ends_with_mantissa(mantissa)
    else => false
  }
}

fn starts_with_exponent(text: Str) -> Bool {
  ('e' | 'E', power) = split_first(text) else return false
  starts_with_digit(if split_first(power) is some(('+' | '-', rest)) { rest } else { power })
}

fn ends_with_mantissa(text: Str) -> Bool {
  ends_with_digit(if split_last(text) is some(('.', rest)) { rest } else { text })
}

// Whether this is the sign or the point at the front of -5, .5 or -.5. It isn't in web-5 or 1..5.
fn leads_number(words: Words, at: Size) -> Bool {
  text = words.text
  could_lead = match split_first(text[at..]) {
    some(('+' | '-', after)) => starts_with_digit(after) or starts_with_fraction(after)
    some(('.', after)) => starts_with_digit(after) and split_last(text[..at]) is not some(('.', _))
    else => false
  }

  could_lead and not follows_term(words, at)
}

fn follows_term(words: Words, at: Int) -> Bool {
  words.has_part_before(at) or words.text.get(at - 1) is some(')' | ']' | '}')
}

fn starts_with_fraction(text: Str) -> Bool {
  split_first(text) is some(('.', rest)) and starts_with_digit(rest)
}

fn starts_with_digit(text: Str) -> Bool { split_first(text) is some(('0', _)) }

fn ends_with_digit(text: Str) -> Bool { split_last(text) is some(('0', _)) }

// Finds the commas that separate thousands. It takes the whole run of digits and punctuation to
// tell those from the commas of a list, such as 22,80,443 or 10.0.0.1,192.168.0.1.
fn find_grouping_commas(text: Str) -> Set<Int> {
  var commas = Set<Int>(), rest = skip_to_digit(text)
  while not rest.is_empty() {
    run = first_run(rest)
    if is_grouped_number(numerals_of(run)) {
      for (at, char) in unicode.char_indices(run) {
        if numeral_of(char) == ',' { commas.add(text.size - rest.size + at) }
      }
    }

    rest = skip_to_digit(rest[run.size..])
  }

  commas
}

// Punctuation is only part of a run if a digit follows it, so 1,500..2,500 has two runs.
fn first_run(text: Str) -> Str {
  var rest = skip_digits(text)
  while split_first(rest) is some(('.' | ',', after)) and starts_with_digit(after) {
    rest = skip_digits(after)
  }

  text[..text.size - rest.size]
}

fn skip_to_digit(text: Str) -> Str {
  unicode.split_prefix_where(text, char => numeral_of(char) != '0').1
}

fn skip_digits(text: Str) -> Str {
  unicode.split_prefix_where(text, char => numeral_of(char) == '0').1
}

fn is_grouped_number(run: [u8]) -> Bool {
  (whole, fraction) = run.cut('.')
  (first, rest) = whole.cut(',')
  groups = rest else return false
  first.size <= 3
    and groups.split(',').all(group => group.size == 3)
    and (fraction else []).all(byte => byte.is_digit())
}

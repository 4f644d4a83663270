// What makes a number: its sign, points, exponent and grouping marks, in any script.

import unicode
import ./words { Words }

pub type Numbers { pub readonly text: Str, grouping_commas: Set<Int> }

pub fn Numbers.new(text: Str) -> Numbers {
  Numbers { text, grouping_commas: find_grouping_commas(text) }
}

// Whether this offset is beside a number's punctuation, and a cut there would split the number. Its
// digits are held together as a word's are. `words` are those of the same text.
pub fn Numbers.is_inside_number(self, at: Size, words: Words) -> Bool {
  (_, earlier) = split_last(@text[..at]) else return false
  @joins_digits(at) or @joins_digits(earlier.size) or leads_number(words, earlier.size)
}

// Whether this is the punctuation in the middle of 1.5, 10.0.0.1, 1,500, 1'500, 1e-5 or 1.e-5.
fn Numbers.joins_digits(self, at: Size) -> Bool {
  before = @text[..at]
  (mark, after) = split_first(@text[at..]) else return false
  match mark {
    '.' => ends_with_digit(before) and (starts_with_digit(after) or starts_with_exponent(after))
    ',' => @grouping_commas.has(at)
    '\'' => ends_with_digit(before) and starts_with_digit(after)
    '+' | '-' => starts_with_digit(after)
      and split_last(before) is some(('e' | 'E', mantissa))
      and ends_with_mantissa(mantissa)
    else => false
  }
}

fn starts_with_exponent(text: Str) -> Bool {
  ('e' | 'E', power) = split_first(text) else return false
  starts_with_digit(if split_first(power) is some(('+' | '-', rest)) { rest } else { power })
}

fn ends_with_mantissa(text: Str) -> Bool {
  ends_with_digit(if split_last(text) is some(('.', rest)) { rest } else { text })
}

// Whether this is the sign or the point at the front of -5, .5 or -.5. It isn't in web-5 or 1..5.
fn leads_number(words: Words, at: Size) -> Bool {
  text = words.text
  could_lead = match split_first(text[at..]) {
    some(('+' | '-', after)) => starts_with_digit(after) or starts_with_fraction(after)
    some(('.', after)) => starts_with_digit(after) and split_last(text[..at]) is not some(('.', _))
    else => false
  }

  could_lead and not follows_term(words, at)
}

fn follows_term(words: Words, at: Int) -> Bool {
  words.has_part_before(at) or words.text.get(at - 1) is some(')' | ']' | '}')
}

fn starts_with_fraction(text: Str) -> Bool {
  split_first(text) is some(('.', rest)) and starts_with_digit(rest)
}

fn starts_with_digit(text: Str) -> Bool { split_first(text) is some(('0', _)) }

fn ends_with_digit(text: Str) -> Bool { split_last(text) is some(('0', _)) }

// Finds the commas that separate thousands. It takes the whole run of digits and punctuation to
// tell those from the commas of a list, such as 22,80,443 or 10.0.0.1,192.168.0.1.
fn find_grouping_commas(text: Str) -> Set<Int> {
  var commas = Set<Int>(), rest = skip_to_digit(text)
  while not rest.is_empty() {
    run = first_run(rest)
    if is_grouped_number(numerals_of(run)) {
      for (at, char) in unicode.char_indices(run) {
        if numeral_of(char) == ',' { commas.add(text.size - rest.size + at) }
      }
    }

    rest = skip_to_digit(rest[run.size..])
  }

  commas
}

// Punctuation is only part of a run if a digit follows it, so 1,500..2,500 has two runs.
fn first_run(text: Str) -> Str {
  var rest = skip_digits(text)
  while split_first(rest) is some(('.' | ',', after)) and starts_with_digit(after) {
    rest = skip_digits(after)
  }

  text[..text.size - rest.size]
}

fn skip_to_digit(text: Str) -> Str {
  unicode.split_prefix_where(text, char => numeral_of(char) != '0').1
}

fn skip_digits(text: Str) -> Str {
  unicode.split_prefix_where(text, char => numeral_of(char) == '0').1
}

fn is_grouped_number(run: [u8]) -> Bool {
  (whole, fraction) = run.cut('.')
  (first, rest) = whole.cut(',')
  groups = rest else return false
  first.size <= 3
    and groups.split(',').all(group => group.size == 3)
    and (fraction else []).all(byte => byte.is_digit())
}

// The ASCII character that does the same job in a number. Every digit is a 0, and each mark that
// only groups digits is an apostrophe.
fn numeral_of(char: Char) -> Char {
  if Int(char) < 128 {
    return if char is '0'..='9' { '0' } else { char }
  }

  match char {
    '−' | '－' => '-'
    '＋' => '+'
    '\u{66b}' | '．' => '.'
    '，' => ','
    '’' | '＇' | '\u{66c}' | '\u{a0}' | '\u{2007}' | '\u{2009}' | '\u{202f}' => '\''
    else => if unicode.is_digit(char) { '0' } else { char }
  }
}

pub fn numerals_of(text: Str) -> Text {
  var numerals = ""
  for char in text.chars { numerals.push_char(numeral_of(char)) }
  numerals
}

// A text's first numeral, and what follows it.
fn split_first(text: Str) -> (Char, Str)? {
  var rest = text
  first = try rest.next_char()
  (numeral_of(first), rest)
}

// A text's last numeral, and what comes before it.
fn split_last(text: Str) -> (Char, Str)? {
  var rest = text
  last = try rest.next_back()
  (numeral_of(last), rest)
}

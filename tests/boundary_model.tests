// A slow model of where a text may be cut, written from README.md and NOTES.md. It shares nothing
// with the code: it marks whole words and numbers, where the code looks around one offset.

// Gives each character one byte for its kind. An ASCII letter is `a`, unless it could be in an
// exponent or a quote's prefix, and any other letter is `L`. A digit is `0`, an accent is `^`, and
// any other part of a word is `_`. A curly apostrophe is `Q`. U+FE0F is an accent after a part of a
// word, and `V` anywhere else. Outside ASCII, this knows only what the generated texts use.
pub fn shape_of(text: Str) -> Text {
  var shape = ""
  for char in text.chars {
    is_in_word = shape.bytes.last() is some(last) and word_parts.has(last)
    shape.push_char(match char {
      'e' | 'E' => 'e'
      'b' | 'f' | 'r' | 'u' => char
      'a'..='z' | 'A'..='Z' => 'a'
      'é' | '端' => 'L'
      '0'..='9' | '٨' => '0'
      '\u{301}' | '\u{200d}' => '^'
      '\u{fe0f}' => if is_in_word { '^' } else { 'V' }
      '²' => '_'
      '’' => 'Q'
      '—' | '😀' | '^' => '#'
      else => if Int(char) < 128 { char } else { panic("the model doesn't know this character") }
    })
  }

  shape
}

pub const letters = ascii_set("abefruL^")
pub const word_parts = ascii_set("abefruL^0_")

const inner_numerals: List<Text> = ["0.0", "0'0", "0Q0", "0e-0", "0e+0", "0.e0", "0.e-0", "0.e+0"]
const leading_numerals: List<Text> = ["-0", "+0", ".0", "-.0", "+.0"]
const quote_prefixes: List<Text> = ["b", "f", "r", "u", "br", "rb", "fr", "rf"]

// The byte offsets at which a match may start or end, in order.
pub fn model_boundaries(text: Str) -> List<Int> {
  shape = shape_of(text)
  var is_inside = List.filled(shape.size + 1, false)
  for start in 0..shape.size {
    for at in start + 1..start + unit_size(shape[..start], shape[start..]) { is_inside[at] = true }
  }

  var offsets: List<Int> = [0], offset = 0
  for index, char in text.char_list() {
    offset += char.utf8_size()
    if not is_inside[index + 1] { offsets.push(offset) }
  }

  offsets
}

// The size of the longest piece at the front of `rest` that mustn't be cut.
fn unit_size(before: Str, rest: Str) -> Int {
  var size = rest.skip(0, word_parts)
  if rest.get(1) is some('^' | 'V') { size = max(size, 2) }
  if has_apostrophe(before + rest[..1], rest[1..]) { size = max(size, 3) }
  for numeral in inner_numerals {
    if rest.starts_with(numeral) { size = max(size, numeral.size) }
  }

  follows_term = before.bytes.last() is some(last) and (word_parts.has(last) or ")]}".has(last))
  is_range = before.ends_with(".") and rest.starts_with(".")
  for numeral in leading_numerals {
    if rest.starts_with(numeral) and not follows_term and not is_range {
      size = max(size, numeral.size)
    }
  }

  max(size, grouped_size(before, rest))
}

fn has_apostrophe(before: Str, rest: Str) -> Bool {
  ['\'' | 'Q', next, ..] = rest.bytes else return false
  if not letters.has(before[before.size - 1]) or not letters.has(next) or next == '^' {
    return false
  }

  word = before[before.trim_end_chars(word_parts).size..]
  is_option =
    word.size == 1 and word is not "L" | "^" and (" " + before).words().last() == "-" + word
  rest[0] == 'Q' or (not is_option and not quote_prefixes.has(word))
}

// The size of a number such as 1,500.25, if one is here and isn't part of a longer list.
fn grouped_size(before: Str, rest: Str) -> Int {
  if before.ends_with("0") or before.ends_with("0,") or before.ends_with("0.") { return 0 }
  var size = rest.skip(0, "0")
  if not (1 <= size <= 3) or not rest[size..].starts_with(",000") { return 0 }
  while rest[size..].starts_with(",000") { size += 4 }
  if rest[size..].starts_with(".0") { size = rest.skip(size + 1, "0") }
  after = rest[size..]
  if after.starts_with("0") or after.starts_with(",0") or after.starts_with(".0") { return 0 }
  size
}

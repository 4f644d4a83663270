// A slow model of the doubts, written from the table in README.md.

import unexpand { Doubt }
import ./boundary_model { letters, shape_of, word_parts }

// The doubts about `value` as the variable `name`, where it stands between `before` and `after`.
pub fn model_doubts(before: Str, value: Str, after: Str, name: Str) -> List<Doubt> {
  var doubts = List<Doubt>()
  if not has_label(before, name) or shape_of(after).starts_with(",0") {
    if value.char_list().size < 4 {
      doubts.push(:short)
    } else if is_word(shape_of(value)) {
      doubts.push(:plain_word)
    } else if is_number(value) {
      doubts.push(:plain_number)
    }
  }

  shape = shape_of(before + value + after)
  start = before.char_count()
  end = start + value.char_count()
  if joints_of(shape).any(at => [start - 1, start, end - 1, end].has(at))
      or is_in_address(before, value, after) {
    doubts.push(:part_of_name)
  }

  backward = shape[..start].bytes.reversed()
  nearest = if backward is ['"' | '\'' | '/', ..] { backward.get(1) } else { backward.first() }
  ends_path = nearest is some(last) and (word_parts.has(last) or `.~*+%)}`.has(last))
  is_run_on = backward.first() is some(last) and (word_parts.has(last) or "/\\.<`".has(last))
  if (value.starts_with("/") and ends_path) or (value.replace("\\", "/").has('/') and is_run_on) {
    doubts.push(:inside_path)
  }

  doubts
}

fn has_label(before: Str, name: Str) -> Bool {
  var chars = before.char_list()
  while chars.last() is some(' ' | '\t' | '=' | ':' | '"' | '\'' | '>') { _ = chars.pop() }

  if chars.size == before.char_count() { return false }

  shape = shape_of(before)
  var label = ""
  while chars.pop() is some(char) and (char is '-' | '.' or word_parts.has(shape[chars.size])) {
    label = "{char.lower_ascii()}{label}"
  }

  // The name may start anywhere among the joints in front, but only an underscore stands for one
  // that begins it.
  words = label.trim_start_chars(ascii_set("_-."))
  front = label[..label.size - words.size]
  words != ""
    and List
      .filled_by(front.size + 1, at => front[at..])
      .any(kept => kept + words.replace("-", "_").replace(".", "_") == name.lower_ascii())
}

// Letters with their accents, and single apostrophes between them.
fn is_word(shape: Str) -> Bool {
  shape.replace("Q", "'")
    .split('\'')
    .all(part => part != "" and part.bytes.all(byte => letters.has(byte)))
}

// A sign, digits with one point and an exponent, and commas or apostrophes between any digits.
fn is_number(value: Str) -> Bool {
  marked = shape_of(value)
  var shape = ""
  for at, kind in marked.bytes {
    is_between_digits = marked.get(at - 1) == '0' and marked.get(at + 1) == '0'
    if not (is_between_digits and kind is ',' | '\'' | 'Q') { shape.push(kind) }
  }

  (mantissa, exponent) = shape.cut('e')
  (whole, fraction) = unsigned(mantissa).cut('.')
  is_digits(whole + (fraction else "")) and is_digits(unsigned(exponent else "0"))
}

fn unsigned(shape: Str) -> Str {
  shape.strip_prefix("-") else shape.strip_prefix("+") else shape
}

fn is_digits(shape: Str) -> Bool { shape != "" and shape.trim_chars("0") == "" }

// Whether the value has a colon, and is within a longer run of colons and hexadecimal digits.
fn is_in_address(before: Str, value: Str, after: Str) -> Bool {
  longer = [
    before.char_list().last().map(char => "{char}{value}"),
    after.char_list().first().map(char => "{value}{char}"),
  ]
  value.has(':')
    and longer.any(
      run => run is some(text)
        and text.bytes.all(byte => byte == ':' or byte.to_digit(16) is not none)
    )
}

// Where punctuation joins two words into a longer name.
fn joints_of(shape: Str) -> List<Int> {
  List
    .filled_by(shape.size, at => at)
    .filter(
      at => shape.bytes.slice(at - 1, at + 2) is some([left, '.' | '-' | '+' | '~', right])
        and word_parts.has(left)
        and word_parts.has(right)
    )
}

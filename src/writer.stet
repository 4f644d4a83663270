// Writes a text as a template, with the braces and escapes that it needs.
//
// Whether something needs those depends on what follows it in the template. So the template is
// written from its end to its start, and what follows is always known.

import ./names { is_name, name_part }
import ./places { Place, place_of_char }
import ./reader { expansion }
import ./syntax { Following, Syntax, after_end, listed_ends_before_dollar }
import ./template { Replacement }
import ./variables { Values, VariableError }

// The text has a character that would be read as markup, and the syntax has no escape for it.
pub data CannotEscape { place: Place }

pub CannotEscape is Shown {
  fn text(self) -> Text {
    "line {@place.line}, column {@place.column}: the syntax has no escape for this character"
  }
}

// Whether the place holds exactly the value of its variable.
pub spec fn holds_its_value(replaced: Replacement, text: Str, values: Values) -> Bool {
  is_name(replaced.name)
    and text.slice(replaced.place.start, replaced.place.end) is some(span)
    and values.get(replaced.name.bytes) == span
}

// The text from `at` on, with the value of each replacement's name in its place. It's none if a
// name has no value.
pub spec fn filled(text: [u8], replacements: [Replacement], values: Values, at: Int) -> [u8]? {
  next = replacements.first() else return text.slice(at, text.size)
  rest = try filled(text, replacements[1..], values, next.place.end)
  (try text.slice(at, next.place.start)) + (try values.get(next.name.bytes)).bytes + rest
}

pub fn write(text: Str, replacements: [Replacement], values: Values, syntax: Syntax) -> Text
    fails CannotEscape | VariableError {
  require replacements.all(
    replaced => text.slice(replaced.place.start, replaced.place.end) is not none
  )
  proved require every replaced in replacements { holds_its_value(replaced, text, values) }
  proved require every i in 1..replacements.size {
    replacements[i - 1].place.end <= replacements[i].place.start
  }

  claim if succeeds {
    every others: Values {
      expansion(result, others, syntax) == filled(text, replacements, others, 0)
    }
  }

  claim if succeeds { expansion(result, values, syntax) == text.bytes }

  claim if fails CannotEscape(refusal) {
    text.get(refusal.place.start) is some(byte) and not syntax.can_write(byte)
  }

  claim if fails CannotEscape(refusal) and syntax.listed is not none {
    syntax.starts_listed(text.bytes[refusal.place.start..])
  }

  claim if fails VariableError(_) {
    any replaced in replacements {
      syntax.reserves(replaced.name) or syntax.omits(replaced.name)
    }
  }

  var tail = Tail {}, at = text.size
  for index, replaced in reverse replacements {
    invariant at
      == if index < replacements.size { replacements[index].place.start } else { text.size }
    invariant every others: Values {
      tail.expansion(others, syntax) == filled(text, replacements[index..], others, at)
    }

    invariant filled(text, replacements[index..], values, at) == text.bytes[at..]

    if syntax.reserves(replaced.name) { fail VariableError.reserved_name(replaced.name) }
    if syntax.omits(replaced.name) { fail VariableError.unlisted_name(replaced.name) }
    tail.prepend_literal(text, replaced.place.end, at, syntax)
    tail.prepend_reference(replaced.name, syntax)
    at = replaced.place.start
  }

  tail.prepend_literal(text, 0, at, syntax)
  tail.backward.reversed().into_text() else panic("markup is made of whole characters")
}

// The end of a template, stored last byte first.
type Tail { backward: List<u8> = [] }

fn Tail.byte(self, at: Size) -> u8 { @backward.get(@backward.size - 1 - at) else after_end }

fn Tail.first_bytes(self) -> Following { [@byte(0), @byte(1), @byte(2), @byte(3)] }

// Enough of the tail to hold the rest of a reference, if a $ were put in front: a byte that may be
// a brace, all that could be a name after it, and one more.
fn Tail.first_word(self) -> List<u8> {
  claim @backward.reversed().starts_with(result)
  claim result.size == @backward.size
    or (result.size >= 2 and not name_part.has(result[result.size - 1]))

  var size = 1
  while name_part.has(@byte(size)) { size += 1 }
  @backward.last_items(size + 1).reversed()
}

// Whether a byte would be read as markup in front of the tail. With a list, that depends on a whole
// name, and not just on the first bytes.
fn Tail.needs_escape(self, byte: u8, syntax: Syntax) -> Bool {
  syntax.is_special(byte, @first_bytes())
    and (syntax.listed is none
      or reader.starts_with_reference(concat([[byte], @first_word()]), syntax))
}

spec fn Tail.expansion(self, values: Values, syntax: Syntax) -> [u8]? {
  expansion(@backward.reversed(), values, syntax)
}

spec fn joined(front: [u8], rest: [u8]?) -> [u8]? { front + (try rest) }

fn Tail.prepend(edit self, bytes: [u8]) {
  claim @backward.reversed() == bytes + (old @backward).reversed()

  for byte in reverse bytes { @backward.push(byte) }
}

fn Tail.prepend_literal(edit self, text: Str, start: Size, end: Size, syntax: Syntax)
    fails CannotEscape {
  require start <= end <= text.size
  proved require syntax.listed is none or @backward.is_empty() or @byte(0) == '$'

  claim if succeeds {
    every values: Values {
      @expansion(values, syntax)
        == joined(text.bytes[start..end], (old self).expansion(values, syntax))
    }
  }

  claim if fails CannotEscape(refusal) {
    text.get(refusal.place.start) is some(byte) and not syntax.can_write(byte)
  }

  claim if fails CannotEscape(refusal) and syntax.listed is not none {
    syntax.starts_listed(text.bytes[refusal.place.start..])
  }

  for at in reverse start..end {
    invariant if syntax.listed is not none {
      @backward.reversed() == text.bytes[at..end] + (old @backward).reversed()
    }

    if not @prepend_byte(text[at], syntax) {
      proof if syntax.listed is not none {
        listed_ends_before_dollar(text.bytes[at..end], (old @backward).reversed(), syntax)
      }

      fail CannotEscape { place: place_of_char(text, at) }
    }
  }
}

// Returns false if the byte needs an escape, and the syntax has none.
fn Tail.prepend_byte(edit self, byte: u8, syntax: Syntax) -> Bool {
  claim result or not syntax.can_write(byte)
  claim if syntax.listed is not none {
    spec grown = [byte] + (old @backward).reversed()
    if result { @backward.reversed() == grown } else { syntax.starts_listed(grown) }
  }

  claim if result {
    every values: Values {
      @expansion(values, syntax) == joined([byte], (old self).expansion(values, syntax))
    }
  }

  spec word = @first_word()

  if @needs_escape(byte, syntax) {
    found = syntax.escapes.first_where(escape => escape.char == byte) else return false
    @prepend(found.written)
    proof reader.escape_reads_back(@backward.reversed(), found, syntax)
  } else {
    @prepend([byte])
    proof if syntax.listed is not none {
      reader.first_word_decides(@backward.reversed(), [byte] + word, syntax)
    }

    proof reader.plain_reads_back(@backward.reversed(), syntax)
  }

  true
}

fn Tail.prepend_reference(edit self, name: Str, syntax: Syntax) {
  proved require is_name(name) and not syntax.reserves(name) and not syntax.omits(name)

  claim @byte(0) == syntax.open[0]
  claim every values: Values {
    @expansion(values, syntax)
      == if values.get(name.bytes) is some(value) {
        joined(value.bytes, (old self).expansion(values, syntax))
      } else {
        none
      }
  }

  spec following = @backward.reversed()

  // In some locales, a shell takes bytes outside ASCII for more of the name.
  would_run_on = name_part.has(@byte(0)) or @byte(0) >= 128
  if syntax.braces is :always or would_run_on {
    @prepend(syntax.close)
    @prepend(name)
    @prepend(syntax.open)
    proof reader.braced_reads_back(@backward.reversed(), name, following, syntax)
  } else {
    @prepend(name)
    @prepend([syntax.open[0]])
    proof reader.bare_reads_back(@backward.reversed(), name, following, syntax)
  }
}

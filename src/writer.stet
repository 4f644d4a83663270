// Writes a text as a template, with the braces and escapes that it needs.
//
// Whether something needs those depends on what follows it in the template. So the template is
// written from its end to its start, and what follows is always known.

import ./names { is_name, name_part }
import ./places { Place, place_of_char }
import ./reader { expansion }
import ./syntax { Syntax, after_end }
import ./variables { Values, VariableError }

// A span of the text to write as a reference to `name`.
pub data Reference { start: Size, end: Size, name: Str }

// The text has a character that would be read as markup, and the syntax has no escape for it.
pub data CannotEscape { place: Place }

pub CannotEscape is Shown {
  fn text(self) -> Text {
    "line {@place.line}, column {@place.column}: the syntax has no escape for this character"
  }
}

// Whether the span holds exactly the value of its variable.
fn Reference.is_true(self, text: Str, values: Values) -> Bool {
  is_name(@name) and text.slice(@start, @end) is some(span) and values.get(@name.bytes) == span
}

pub fn write(text: Str, references: [Reference], values: Values, syntax: Syntax) -> Text
    fails CannotEscape | VariableError {
  require references.all(reference => reference.is_true(text, values))
  require every i in 1..references.size { references[i - 1].end <= references[i].start }

  claim if succeeds { expansion(result, values, syntax) == text.bytes }

  var tail = Tail {}, at = text.size
  for index, reference in reverse references {
    invariant at == if index < references.size { references[index].start } else { text.size }
    invariant 0 <= at <= text.size and tail.expansion(values, syntax) == text.bytes[at..]

    if syntax.reserves(reference.name) { fail VariableError.reserved_name(reference.name) }
    tail.prepend_literal(text, reference.end, at, syntax, proof_only(values))
    tail.prepend_reference(reference.name, syntax, proof_only(values))
    at = reference.start
  }

  tail.prepend_literal(text, 0, at, syntax, proof_only(values))
  tail.backward.reversed().into_text() else panic("markup is made of whole characters")
}

// The end of a template, stored last byte first.
type Tail { backward: List<u8> = [] }

fn Tail.first_byte(self) -> u8 { @backward.last() else after_end }

spec fn Tail.expansion(self, values: Values, syntax: Syntax) -> [u8]? {
  expansion(@backward.reversed(), values, syntax)
}

fn Tail.prepend(edit self, bytes: [u8]) {
  claim @backward.reversed() == bytes + (old @backward).reversed()

  for byte in reverse bytes { @backward.push(byte) }
}

fn Tail.prepend_literal(
  edit self,
  text: Str,
  start: Size,
  end: Size,
  syntax: Syntax,
  values: ProofOnly<Values>,
) fails CannotEscape {
  require start <= end <= text.size
  proved require @expansion(values, syntax) == text.bytes[end..]

  claim if succeeds { @expansion(values, syntax) == text.bytes[start..] }

  for at in reverse start..end {
    if not @prepend_byte(text[at], syntax, values) {
      fail CannotEscape { place: place_of_char(text, at) }
    }
  }
}

// Returns false if the byte needs an escape, and the syntax has none.
fn Tail.prepend_byte(edit self, byte: u8, syntax: Syntax, values: ProofOnly<Values>) -> Bool {
  claim if result and (old self).expansion(values, syntax) is some(rest) {
    @expansion(values, syntax) == [byte] + rest
  }

  if syntax.is_special(byte, @first_byte()) {
    found = syntax.escapes.first_where(escape => escape.char == byte) else return false
    @prepend(found.written)
    proof reader.escape_reads_back(@backward.reversed(), found, syntax)
  } else {
    @prepend([byte])
  }

  true
}

fn Tail.prepend_reference(edit self, name: Str, syntax: Syntax, values: ProofOnly<Values>) {
  require is_name(name)
  proved require not syntax.reserves(name)

  claim if values.get(name.bytes) is some(value)
      and (old self).expansion(values, syntax) is some(rest) {
    @expansion(values, syntax) == value.bytes + rest
  }

  spec following = @backward.reversed()

  // In some locales, a shell takes bytes outside ASCII for more of the name.
  would_run_on = name_part.has(@first_byte()) or @first_byte() >= 128
  if syntax.braces is :always or would_run_on {
    @prepend(syntax.close)
    @prepend(name)
    @prepend(syntax.open)
    proof reader.braced_reads_back(@backward.reversed(), name, following, syntax)
  } else {
    @prepend(name)
    @prepend([syntax.open[0]])
    proof reader.bare_reads_back(@backward.reversed(), name, following, syntax)
  }
}

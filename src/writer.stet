// Writes a text as a template, with the braces and escapes that it needs.
//
// Whether something needs those depends on what follows it in the template. So the template is
// written from its end to its start, and what follows is always known.

import ./names { name_part }
import ./places { Place, place_of_char }
import ./syntax { Syntax, after_end }

// A span of the text to write as a reference to `name`.
pub data Reference { start: Size, end: Size, name: Str }

// The text has a character that would be read as markup, and the syntax has no escape for it.
pub data CannotEscape { place: Place }

pub CannotEscape is Shown {
  fn text(self) -> Text {
    "line {@place.line}, column {@place.column}: the syntax has no escape for this character"
  }
}

pub fn write(text: Str, references: [Reference], syntax: Syntax) -> Text fails CannotEscape {
  require references.all(reference => text.slice(reference.start, reference.end) is not none)
  require every i in 1..references.size { references[i - 1].end <= references[i].start }

  var tail = Tail {}, at = text.size
  for reference in reverse references {
    tail.prepend_literal(text, reference.end, at, syntax)
    tail.prepend_reference(reference.name, syntax)
    at = reference.start
  }

  tail.prepend_literal(text, 0, at, syntax)
  tail.backward.reversed().into_text() else panic("markup is made of whole characters")
}

// The end of a template, stored last byte first.
type Tail { backward: List<u8> = [] }

fn Tail.first_byte(self) -> u8 { @backward.last() else after_end }

fn Tail.prepend(edit self, bytes: [u8]) {
  for byte in reverse bytes { @backward.push(byte) }
}

fn Tail.prepend_literal(edit self, text: Str, start: Size, end: Size, syntax: Syntax)
    fails CannotEscape {
  for at in reverse start..end {
    byte = text[at]
    if syntax.is_special(byte, @first_byte()) {
      found = syntax.escapes.first_where(escape => escape.char == byte)
        else fail CannotEscape { place: place_of_char(text, at) }
      @prepend(found.written)
    } else {
      @prepend([byte])
    }
  }
}

fn Tail.prepend_reference(edit self, name: Str, syntax: Syntax) {
  // In some locales, a shell takes bytes outside ASCII for more of the name.
  would_run_on = name_part.has(@first_byte()) or @first_byte() >= 128
  if syntax.braces is :always or would_run_on {
    @prepend(syntax.close)
    @prepend(name)
    @prepend(syntax.open)
  } else {
    @prepend(name)
    @prepend([syntax.open[0]])
  }
}

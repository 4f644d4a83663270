// Reads a template, and puts each variable's value in place of its references.

part reader_proofs

import ./names { is_name, name_part, name_start }
import ./places { Place, place_of_char }
import ./syntax { Escape, Syntax, following }
import ./variables { Values }

// `bad_markup` is a special character that starts neither a reference nor an escape. The real tool
// would give it some meaning, so copying it would give a wrong answer.
pub type ExpandError = unknown_variable(Text) | bad_markup(Place)

pub ExpandError is Shown {
  fn text(self) -> Text {
    match self {
      :unknown_variable(name) => "there's no variable called {name}"
      :bad_markup(place) =>
        "line {place.line}, column {place.column}: expected a reference or an escape"
    }
  }
}

type Meaning = literal(u8) | reference([u8])
type Token { meaning: Meaning, size: Size }

pub fn expand(template: Str, values: Values, syntax: Syntax) -> Text fails ExpandError {
  claim if expansion(template, values, syntax) is some(text) { succeeds and result.bytes == text }
  claim if syntax.listed is some(names) and every name in names { values.has(name) } { succeeds }

  var out = List<u8>(), at = 0
  while at < template.size {
    decreases template.size - at
    invariant if expansion(template, values, syntax) is some(text) {
      expansion(template.bytes[at..], values, syntax) is some(rest) and text == out + rest
    }

    token =
      first_token(template.bytes[at..], syntax) else fail :bad_markup(place_of_char(template, at))
    match token.meaning {
      :literal(byte) => out.push(byte)
      :reference(name) =>
        out.extend(values.get(name) else fail :unknown_variable(name.utf8_lossy()))
    }

    at += token.size
  }

  out.into_text() else panic("markup is made of whole characters")
}

// What a template expands to, or none if it has an error. This is `expand` as proofs see it.
pub spec fn expansion(template: [u8], values: Values, syntax: Syntax) -> [u8]? {
  require template.size <= 1 << 48
  decreases template.size

  if template.size == 0 { return [] }
  token = try first_token(template, syntax)
  rest = try expansion(template[token.size..], values, syntax)
  match token.meaning {
    :literal(byte) => [byte] + rest
    :reference(name) => (try values.get(name)).bytes + rest
  }
}

fn first_token(rest: [u8], syntax: Syntax) -> Token? {
  require rest.size > 0

  claim if result is some(token) { 0 < token.size <= rest.size }

  plain = Token { meaning: :literal(rest[0]), size: 1 }
  if not syntax.is_special(rest[0], following(rest[1..])) { return plain }

  markup = first_escape(rest, syntax) else first_reference(rest, syntax)
  if markup is none and syntax.listed is not none { plain } else { markup }
}

pub fn starts_with_reference(rest: [u8], syntax: Syntax) -> Bool {
  claim if result and syntax.listed is not none { syntax.starts_listed(rest) }

  first_reference(rest, syntax) is not none
}

fn first_reference(rest: [u8], syntax: Syntax) -> Token? {
  first_braced(rest, syntax) else first_bare(rest, syntax)
}

fn first_escape(rest: [u8], syntax: Syntax) -> Token? {
  found = try syntax.escapes.first_where(escape => rest.starts_with(escape.written))
  Token { meaning: :literal(found.char), size: found.written.size }
}

fn first_braced(rest: [u8], syntax: Syntax) -> Token? {
  name = try first_name(try rest.strip_prefix(syntax.open), syntax)
  name_end = syntax.open.size + name.size
  if not rest[name_end..].starts_with(syntax.close) { return none }
  Token { meaning: :reference(name), size: name_end + syntax.close.size }
}

fn first_bare(rest: [u8], syntax: Syntax) -> Token? {
  if syntax.braces is :always or rest.first() != syntax.open[0] { return none }
  name = try first_name(rest[1..], syntax)
  Token { meaning: :reference(name), size: 1 + name.size }
}

fn first_name(rest: [u8], syntax: Syntax) -> [u8]? {
  if not name_start.has(try rest.first()) { return none }
  name = rest[..rest.skip(0, name_part)]
  if syntax.reserves(name) or syntax.omits(name) { none } else { name }
}

// In any syntax, each escape and reference reads back as itself, whatever follows it.

part of reader

// No escape starts with another, so this is the one that the reader finds.
pub proof fn escape_reads_back(template: [u8], escape: Escape, syntax: Syntax) {
  require template.size <= 1 << 48
  require syntax.escapes.has(escape) and template.starts_with(escape.written)

  claim first_token(template, syntax) is some(token)
    and token.size == escape.written.size
    and token.meaning is :literal(byte)
    and byte == escape.char
}

pub proof fn braced_reads_back(template: [u8], name: [u8], rest: [u8], syntax: Syntax) {
  require template.size <= 1 << 48
  require template == syntax.open.bytes + name + syntax.close.bytes + rest
  require is_name(name) and not syntax.reserves(name) and not syntax.omits(name)

  claim first_token(template, syntax) is some(token)
    and token.size == template.size - rest.size
    and token.meaning is :reference(found)
    and found == name

  prove every escape in syntax.escapes { not template.starts_with(escape.written) }
}

pub proof fn bare_reads_back(template: [u8], name: [u8], rest: [u8], syntax: Syntax) {
  require template.size <= 1 << 48
  require syntax.braces is :where_needed and template == [syntax.open[0]] + name + rest
  require is_name(name) and not syntax.reserves(name) and not syntax.omits(name)
  require rest.size == 0 or not name_part.has(rest[0])

  claim first_token(template, syntax) is some(token)
    and token.size == template.size - rest.size
    and token.meaning is :reference(found)
    and found == name

  prove every escape in syntax.escapes { not template.starts_with(escape.written) }
}

pub proof fn plain_reads_back(template: [u8], syntax: Syntax) {
  require 0 < template.size <= 1 << 48
  require not syntax.is_special(template[0], following(template[1..]))
    or (syntax.listed is not none and not starts_with_reference(template, syntax))

  claim first_token(template, syntax) is some(token)
    and token.size == 1
    and token.meaning is :literal(byte)
    and byte == template[0]
}

// With a list, the reader never looks past the first word to tell whether there's a reference.
pub proof fn first_word_decides(template: [u8], front: [u8], syntax: Syntax) {
  require template.size <= 1 << 48
  require syntax.listed is not none and template.starts_with(front)
  require front.size == template.size
    or (front.size >= 3 and not name_part.has(front[front.size - 1]))

  claim starts_with_reference(front, syntax) == starts_with_reference(template, syntax)
}

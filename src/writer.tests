// Writes each * as a reference to A.
fn written(text: Str, syntax: Syntax) -> Text {
  var replacements = List<Replacement>()
  for at, byte in text.bytes {
    if byte == '*' {
      place = Place { start: at, end: at + 1, line: 1, column: at + 1 }
      replacements.push(Replacement { name: "A", place, doubts: [] })
    }
  }

  write(text, replacements, Map.of_pairs([(copy "A".bytes, "*")]), syntax)
}

test "braces are added only where the name would run on" {
  expect written("*/ *x *_ *1 *é **", Syntax.dollar()) == `$A/ ${A}x ${A}_ ${A}1 ${A}é $A$A`
}

test "text that looks like markup is escaped" {
  expect written(`$A ${A} $$ $*`, Syntax.dollar()) == `$$A $${A} $$$$ $$$A`
  expect written("$(A) *", Syntax.make()) == "$$(A) $(A)"
  expect written("%*%", Syntax.batch()) == "%%%A%%%"
  expect written(`{*}`, Syntax.python_format()) == `{{{A}}}`
}

test "a backslash is escaped only where the shell would drop it" {
  expect written(`\n \* \$ \\n \`, Syntax.shell()) == `\n \\$A \\\$ \\\n \\`
  expect written("`a`\\\n", Syntax.shell()) == "\\`a\\`\\\\\n"
}

test "a brace is escaped only where Jinja would read a tag" {
  expect written(`{"a": *}`, Syntax.jinja()) == `{"a": {{ A }}}`
  expect written(`{* {#`, Syntax.jinja()) == `{{ '{' }}{{ A }} {{ '{' }}#`
}

test "a carriage return is escaped for Jinja, which would drop it" {
  expect written("*\r\n\{\r", Syntax.jinja()) == `{{ A }}{{ '\r' }}` + "\n" + `{{ '{' }}{{ '\r' }}`
}

test "a backslash is escaped before the bytes that bash would garble" {
  char = each("\u{1}", "\u{7f}")
  expect written("\\{char}", Syntax.shell()) == "\\\\{char}"
}

test "a syntax without escapes refuses only what it would misread" {
  expect written("$1 $*", Syntax.envsubst()) == "$1 $$A"
  expect written("* $uri", Syntax.envsubst()) fails CannotEscape { place: Place { start: 2, .. } }
}

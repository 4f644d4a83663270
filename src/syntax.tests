fn dollar_with(written: [Str]) -> Syntax {
  Syntax.new(`${`, `}`, written.map(text => Escape { char: '$', written: text }), :where_needed)
}

test "a reference needs an opening" { expect Syntax.new("", `}`) fails :bad_opening }

test "braces can be left out only if there are some" {
  expect Syntax.new(each("$", "$x", "«"), `}`, braces: :where_needed) fails :bad_opening
}

test "the closing has to end the name" {
  expect Syntax.new("<", each("", "__", "1")) fails :bad_closing
}

test "an escape that could be read as something else is refused" {
  written = each("", "!", `${`, `${D}`, "$D")
  expect dollar_with([written]) fails :bad_escape(_)
}

test "one escape can't start with another" {
  expect dollar_with(["$$", "$$$"]) fails :bad_escape("$$$")
  twins = [Escape { char: '<', written: "<<" }, Escape { char: '>', written: "<<" }]
  expect Syntax.new("<", ">", twins) fails :bad_escape("<<")
}

test "an escape may start as a reference does" { expect dollar_with([`${"$"}`]).escapes.size == 1 }

test "a shell's backslash is special only where the shell would drop it" {
  expect Syntax.shell().is_special('\\', following(each("$", "`", "\\", "\n")))
  expect not Syntax.shell().is_special('\\', following(each("n", "\"", " ")))
}

test "without escapes, only the start of a reference is special" {
  expect Syntax.envsubst().is_special('$', following(each("a", "_", `{`)))
  expect not Syntax.envsubst().is_special('$', following(each("1", "$", "(")))
}

test "every preset but envsubst's has an escape for each byte that could be special" {
  syntax = each(
    Syntax.dollar(),
    Syntax.shell(),
    Syntax.make(),
    Syntax.batch(),
    Syntax.python_format(),
    Syntax.jinja(),
  )
  for byte in 0..=255 {
    if syntax.escapes.any(escape => escape.char == byte) { continue }
    for next in 0..=255 {
      expect not syntax.is_special(u8(byte), following([u8(next)]))
    }
  }
}

// A character is only markup if it's the syntax's own, however much of its UTF-8 it shares with
// one.

import unexpand { CannotEscape, Escape, Syntax }

// Calls `check` with a mark of each size, and with characters that differ from it in each byte.
fn for_neighbors(check: fn(Char, Char)) {
  for mark in ['«', '‹', '【', '😎'] {
    for step in [1, 64, 4096] {
      for distance in -64..=64 {
        code = u32.of(Int(mark) + step * distance) else continue
        if code >= 128 and Char.of(code) is some(char) { check(mark, char) }
      }
    }
  }
}

// Whether both directions leave a text as it is. If not, both have to refuse it.
fn is_plain(text: Str, syntax: Syntax) -> Bool {
  template = unexpand.make_template(text, [], syntax) catch CannotEscape(_) {
    expect unexpand.expand(text, [], syntax) fails :bad_markup(_)
    return false
  }

  expect template.text == text and unexpand.expand(text, [], syntax) == text
  true
}

test "only an opening's own characters are refused" {
  front = each("", "$")
  for_neighbors((mark, char) => {
    syntax = Syntax.new("{front}{mark}", ">")
    expect (mark, char, is_plain("a{front}{char}", syntax)) == (mark, char, char != mark)
  })
}

test "only an escape's own characters are refused" {
  front = each("", "&")
  for_neighbors((mark, char) => {
    syntax = Syntax.new("<", ">", [Escape { char: '<', written: "{front}{mark};" }])
    expect (mark, char, is_plain("{front}{char}a", syntax)) == (mark, char, char != mark)
  })
}

test "a character is only escaped before its own followers" {
  for_neighbors((mark, char) => {
    escape = Escape { char: '!', written: "!!", when: :before("x{mark}") }
    template = unexpand.make_template("!{char}", [], Syntax.new("<", ">", [escape]))
    expect template.text == if char == mark { "!!{char}" } else { "!{char}" }
  })
}

// Shows each boundary within the text as a |.
fn cut(text: Str) -> Text {
  boundaries = Boundaries(text)
  var pieces = List<Str>(), start = 0
  for at in 1..=text.size {
    if boundaries.has(at) {
      pieces.push(text[start..at])
      start = at
    }
  }

  pieces.join("|")
}

test "words and identifiers stay whole" {
  expect cut("/home/anna db_host2=a-b.c") == "/|home|/|anna| |db_host2|=|a|-|b|.|c"
}

test "words of other scripts stay whole, with their accents and joiners" {
  word = each("José", "Jose\u{301}s", "Анна", "端口80", "٨٠80", "m²", "an\u{ad}na", "=\u{338}")
  expect cut("({word})") == "(|{word}|)"
}

test "each kind of accent and joiner stays with what comes before it, and joins a word" {
  mark = each("\u{301}", "\u{93e}", "\u{20dd}", "\u{ad}", "\u{200c}", "\u{200d}", "\u{2060}")
  expect cut("={mark}a{mark}b=") == "={mark}a{mark}b|="
}

test "each kind of digit joins a word" {
  digit = each("٨", "Ⅷ", "²")
  expect cut("=a{digit}b=") == "=|a{digit}b|="
}

test "quotes, dashes and a byte order mark aren't part of a word" {
  expect cut("\u{feff}a—“b”") == "\u{feff}|a|—|“|b|”"
}

test "an apostrophe is part of a word, but a quote isn't" {
  expect cut("can't O’Brien") == "can't| |O’Brien"
  expect cut("'a' b'c' -p'd'") == "'|a|'| |b|'|c|'| |-|p|'|d|'"
  expect cut("Jose\u{301}'s") == "Jose\u{301}'s"
  expect cut("-p'd'\t-p'd'") == "-|p|'|d|'|\t|-|p|'|d|'"
}

test "numbers stay whole" {
  number = each(
    "18080",
    "3.80",
    "10.0.0.15",
    "v1.2.3",
    "0x80",
    "80ms",
    "1,080",
    "12,345,678.90",
    "-80",
    "+80",
    ".80",
    "-.5",
    "1e-80",
    "2.5E+3",
    "1.e-05",
  )
  expect cut("={number}, ") == "=|{number}|,| "
  expect cut("{number}.") == "{number}|."
}

test "lists and ranges of numbers come apart" {
  expect cut("8080,8443") == "8080|,|8443"
  expect cut("8080,443") == "8080|,|443"
  expect cut("22,80,443") == "22|,|80|,|443"
  expect cut("10.0.0.1:80,192.168.0.1") == "10.0.0.1|:|80|,|192.168.0.1"
  expect cut("80-90") == "80|-|90"
  expect cut("80..90") == "80|.|.|90"
  expect cut("1,500..2,500") == "1,500|.|.|2,500"
}

test "a hyphen or a dot after a name isn't part of the number" {
  expect cut("node-80 log.80 f()-80") == "node|-|80| |log|.|80| |f|(|)|-|80"
}

test "both ends of any text are boundaries, and the middle of a character never is" (text: Text) {
  boundaries = Boundaries(text)
  expect boundaries.has(0) and boundaries.has(text.size)
  for at in 0..text.size { expect text.is_boundary(at) or not boundaries.has(at) }
}

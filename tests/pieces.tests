// Takes whole things apart, without looking at the rules for doubts. A piece of one isn't the
// variable's own value, so it may only be replaced if it's listed to check.

import ./helpers { template_of }

fn expect_no_silent_match(text: Str, piece: Str) {
  template = template_of(text, ["A={piece}"])
  silent = template.replacements.filter(found => found.doubts.is_empty())
  expect (text, piece, silent) == (text, piece, [])
}

// Every run of an item's parts, but for the whole item.
fn pieces_of(parts: [Text]) -> List<Text> {
  var pieces = List<Text>()
  for end in 1..=parts.size {
    for start in 0..end {
      if end - start < parts.size { pieces.push(parts[start..end].join("")) }
    }
  }

  pieces
}

test "a piece of an IPv6 address, a MAC address or a time is never replaced silently" {
  whole = each("2001:db8::8a2e:370:7334", "fe80::1", "::ffff:0:1", "00:1A:2B:3C:4D:5E", "01:12:30")
  for piece in pieces_of(List.filled_by(whole.size, at => whole[at..at + 1])) {
    if piece.has(':') { expect_no_silent_match("x = [{whole}]", piece) }
  }
}

test "a piece of a host, a mailbox or a version is never replaced silently" {
  joints = [each(".", "-", "+", "~"), each(".", "-", "+", "~"), each(".", "-", "+", "~")]
  parts: List<Text> = ["mary2", joints[0], "1.2.3", joints[1], "José7", joints[2], "rc10"]
  for piece in pieces_of(parts) { expect_no_silent_match("x = {parts.join("")}", piece) }
}

test "a piece of a number is never replaced silently, even after its own label" {
  number = each("500,25", "1.500,25", "12,34,567", "1\u{202f}500,5", "-0,5", "1'500.25", "١٢,٥")
  for piece in pieces_of(number.char_list().map(char => "{char}")) {
    if piece.trim_chars(",") == piece { expect_no_silent_match("a = {number}", piece) }
  }
}

test "the end of a path is never replaced silently" {
  root = each("/mnt", "/opt/c++", "/é", "..", "~", "/*", "$A", `${A}`, "$(pwd)", "%A%", `{{ A }}`)
  joint = each("", "/", "\"", "'")
  quote = if joint == "/" { "" } else { joint }
  expect_no_silent_match("cd {quote}{root}{joint}/usr/local", "/usr/local")
}

test "a piece with a slash from the middle of a path, a URL or a tag is never replaced silently" {
  // Each has a front, and then the parts that a piece is made of.
  (front, rest) = each(
    ("/", "mnt|/|srv|/|é7|/|.|config|/"),
    (".", ".|/|.|.|/|build|/|x"),
    (`D:\backup`, `\|Users|\|.|.|\|ann`),
    (`\`, `\|server|\|share`),
    ("http:/", "/|app|.|example|/|/|api"),
    ("<", "/|config|>"),
    ("`pwd`", "/|home|/|ann"),
  )

  parts: List<Text> = rest.split('|').map(part => part)
  whole = parts.join("")
  for piece in pieces_of(parts) + [whole] {
    if piece.has('/') or piece.has('\\') { expect_no_silent_match("x = {front}{whole}", piece) }
  }
}

test "a whole address or path isn't doubted for what's around it" {
  value = each("fd00::1", "01:12:30", "ann@example.com", "1.2.3", "/usr/local", "../a/b", `C:\a`)
  (before, after) = each(("", ""), ("x=", "\n"), ("x \"", "\""), ("f('", "')"), ("[", "]:80"))
  template = template_of("{before}{value}{after}", ["A={value}"])
  expect template.replacements.size == 1 and template.coincidences().is_empty()
}

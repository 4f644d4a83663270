// How a template language spells references and escapes.

import ./names { is_name, name_part, name_start }

// With `where_needed`, "${HOME}" may be shortened to "$HOME": the opening's first character and the
// name.
pub type Braces = always | where_needed

// When a character is special: everywhere, or only before one of some characters. Either way, it's
// also special wherever it would be taken for the start of a reference or an escape.
pub type When = always | before(Text)

// A special character, and what's written to get it literally.
pub data Escape { char: Ascii, written: Text, when: When = :always }

pub type Syntax {
  pub readonly open: Text,
  pub readonly close: Text,
  pub readonly escapes: List<Escape>,
  pub readonly braces: Braces,
  pub readonly reserved: List<Text>,
  // If there's a list, only references to these names are markup, and all else is plain text.
  pub readonly listed: Set<List<u8>>? = none,
}
  claim is_opening(@open, @braces) and is_closing(@close)
  claim every escape in @escapes { escape.is_distinct(@open, @braces, @escapes) }
  // Only envsubst has a list.
  claim if @listed is some(names) {
    @open == `${`
      and @close == `}`
      and @braces is :where_needed
      and @escapes.is_empty()
      and every name in names { is_name(name) }
  }

// A syntax is refused if a template in it could be read in two ways, or if its list has an entry
// that isn't a name.
pub type SyntaxError = bad_opening | bad_closing | bad_escape(Text) | bad_list_entry(Text)

pub SyntaxError is Shown {
  fn text(self) -> Text {
    match self {
      :bad_opening => "the opening is empty, or has no brace that could be left out"
      :bad_closing => "the closing is empty, or would be read as more of the name"
      :bad_escape(written) =>
        "the escape \"{written}\" is too short, or could be read as other markup"
      :bad_list_entry(entry) => "the list has \"{entry}\", which can't be the name of a variable"
    }
  }
}

// Makes a syntax in which a reference is `open`, a name and `close`. The names in `reserved` are
// those that the real tool wouldn't read as variables.
pub fn Syntax.new(
  open: Str,
  close: Str,
  escapes: [Escape] = [],
  braces: Braces = :always,
  reserved: [Text] = [],
) -> Syntax fails SyntaxError {
  if not is_opening(open, braces) { fail :bad_opening }
  if not is_closing(close) { fail :bad_closing }
  if escapes.first_where(escape => not escape.is_distinct(open, braces, escapes)) is some(escape) {
    fail :bad_escape(escape.written)
  }

  Syntax { open, close, escapes, braces, reserved }
}

fn is_opening(open: Str, braces: Braces) -> Bool {
  match braces {
    :always => open.size >= 1
    :where_needed => open.size >= 2 and open[0] < 128 and not name_start.has(open[1])
  }
}

fn is_closing(close: Str) -> Bool { close.size >= 1 and not name_part.has(close[0]) }

// Whether a reader can tell this escape from plain text, from references and from the others.
fn Escape.is_distinct(self, open: Str, braces: Braces, all: [Escape]) -> Bool {
  @written.size >= 2
    and not open.starts_with(@written)
    and not (@written.starts_with(open) and starts_name(@written, open.size))
    and not (braces is :where_needed and @written[0] == open.get(0) and starts_name(@written, 1))
    and all.all(other => other == self or not @written.starts_with(other.written))
}

fn starts_name(text: Str, at: Size) -> Bool { at < text.size and name_start.has(text[at]) }

pub fn Syntax.reserves(self, name: [u8]) -> Bool { @reserved.any(word => word.bytes == name) }

// Whether the syntax has a list of names, and this isn't in it.
pub fn Syntax.omits(self, name: [u8]) -> Bool { @listed is some(names) and not names.has(name) }

// Whether a text starts with $NAME or ${NAME} for a listed name. More of a name may follow the
// first.
pub spec fn Syntax.starts_listed(self, text: [u8]) -> Bool {
  @listed is some(names) and any name in names {
    text.starts_with("$".bytes + name) or text.starts_with(`${`.bytes + name + `}`.bytes)
  }
}

// A listed reference has only one $, so it can't reach into another reference.
pub proof fn listed_ends_before_dollar(front: [u8], rest: [u8], syntax: Syntax) {
  require front.size > 0 and (rest.size == 0 or rest[0] == '$')
  require syntax.starts_listed(front + rest)

  claim syntax.starts_listed(front)
}

// The next bytes of a template, which are enough to hold any character.
pub type Following = [u8; 4]

pub fn following(rest: [u8]) -> Following {
  [
    rest.get(0) else after_end,
    rest.get(1) else after_end,
    rest.get(2) else after_end,
    rest.get(3) else after_end,
  ]
}

// Whether `byte` means something other than itself when `next` follows it in a template.
pub fn Syntax.is_special(self, byte: u8, next: Following) -> Bool {
  @starts_reference(byte, next) or @escapes.any(escape => escape.makes_special(byte, next))
}

// Whether a byte can be written literally whatever follows it.
pub spec fn Syntax.can_write(self, byte: u8) -> Bool {
  (any escape in @escapes { escape.char == byte })
    or every next: Following { not @is_special(byte, next) }
}

fn Syntax.starts_reference(self, byte: u8, next: Following) -> Bool {
  name_may_follow = @open.size == 1 or @braces is :where_needed
  starts_like(@open, byte, next)
    or (byte == @open[0] and name_may_follow and name_start.has(next[0]))
}

fn Escape.makes_special(self, byte: u8, next: Following) -> Bool {
  if starts_like(@written, byte, next) { return true }
  match @when {
    :always => byte == @char
    :before(followers) => byte == @char
      and next.decode_char(0) is some((char, _))
      and followers.chars.any(follower => follower == char)
  }
}

// Markup is recognized by its first two bytes, and the rest of the character that the second is in.
fn starts_like(markup: Str, byte: u8, next: Following) -> Bool {
  require markup.size > 0

  claim never panics
  claim terminates

  if byte != markup[0] { return false }
  for at in 0..next.size {
    if markup.get(at + 1) != next[at] { return false }
    if markup.is_boundary(at + 2) { break }
  }

  true
}

// What counts as following a template's last byte, since callers tend to add a line end there.
pub const after_end: u8 = '\n'

// $NAME, ${NAME} and $$, as in Docker Compose and Python's string.Template.
pub fn Syntax.dollar() -> Syntax { preset(`${`, `}`, [doubled('$')], :where_needed) }

// $NAME and ${NAME} with backslash escapes, as in a POSIX shell's unquoted here-document.
pub fn Syntax.shell() -> Syntax {
  escapes = [
    Escape { char: '$', written: `\$` },
    Escape { char: '`', written: "\\`" },
    // Bash uses the last two as marks of its own, and garbles them after a lone backslash.
    Escape { char: '\\', written: `\\`, when: :before("\n\u{1}\u{7f}") },
  ]

  preset(`${`, `}`, escapes, :where_needed)
}

// $NAME and ${NAME} with no escapes at all.
pub fn Syntax.envsubst() -> Syntax { preset(`${`, `}`, [], :where_needed) }

// The same with a list of names, as in `envsubst '$PORT $ROOT'`, but given without the $. Only
// those make references, and everything else is plain text.
pub fn Syntax.envsubst_only(names: [Text]) -> Syntax fails SyntaxError {
  claim succeeds == every entry in names { is_name(entry) }
  claim if fails SyntaxError(problem) {
    problem is :bad_list_entry(entry) and names.has(entry) and not is_name(entry)
  }

  claim if succeeds {
    every name: List<u8> {
      result.omits(name) == every entry in names { entry.bytes != name }
    }
  }

  if names.first_where(entry => not is_name(entry)) is some(entry) { fail :bad_list_entry(entry) }

  Syntax { ..Syntax.envsubst(), listed: Set.of(names.map(name => copy name.bytes)) }
}

// $(NAME) and $$.
pub fn Syntax.make() -> Syntax { preset("$(", ")", [doubled('$')]) }

// %NAME% and %%, as in a Windows batch file.
pub fn Syntax.batch() -> Syntax { preset("%", "%", [doubled('%')]) }

// {NAME}, {{ and }}, as in Python's str.format.
pub fn Syntax.python_format() -> Syntax { preset(`{`, `}`, [doubled('{'), doubled('}')]) }

// {{ NAME }}, as in Jinja and Ansible.
pub fn Syntax.jinja() -> Syntax {
  escapes = [
    Escape { char: '{', written: `{{ '{' }}`, when: :before("%#") },
    // Jinja turns each line end in a template's plain text into a line feed.
    Escape { char: '\r', written: `{{ '\r' }}` },
  ]

  reserved: List<Text> = ["true", "false", "none", "True", "False", "None", "not", "self"]
  preset(`{{ `, ` }}`, escapes, reserved: reserved)
}

fn doubled(char: Ascii) -> Escape { Escape { char, written: Text.of([char, char]) } }

fn preset(
  open: Str,
  close: Str,
  escapes: [Escape],
  braces: Braces = :always,
  reserved: [Text] = [],
) -> Syntax {
  Syntax.new(open, close, escapes, braces, reserved) catch _ {
    panic("a built-in syntax is ambiguous")
  }
}

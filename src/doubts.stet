// Judges whether a match could be a coincidence.

import unicode
import ./numbers { numerals_of }
import ./words { Words, char_before, is_word_mark }

// A reason why a place might hold a variable's value only by chance.
pub table Doubt | description: Str {
  short         | "the value is very short"
  plain_number  | "the value is a plain number"
  plain_word    | "the value is a plain word"
  part_of_name  | "it's part of a longer name"
  inside_path   | "it's in the middle of another path"
}

// A value with fewer characters than this is short.
const distinctive_length = 4

const label_separators = ascii_set(" \t=:\"'>")
const label_joints = ascii_set("_-.")
const address_parts = ascii_set("0123456789abcdefABCDEF:")

// Judges spans in the order of their starts. It remembers the label that comes before `at`, so that
// a long run of separators isn't read again for each match in it.
pub type Judge { words: Words, at: Size = 0, label: Label = Label {} }

// A label's words are in lower case and joined by underscores, as a name's are. `front` is the
// joints that come before them, such as an option's dashes.
type Label { front: Text = "", words: Text = "" }

pub fn Judge.new(text: Str) -> Judge { Judge { words: Words(text) } }

// Returns the reasons to doubt that `text[start..end]` stands for the variable `name`.
pub fn Judge.doubts_about(edit self, start: Size, end: Size, name: Str) -> List<Doubt> {
  require @at <= start

  text = @words.text
  value = text[start..end]
  var doubts = List<Doubt>()
  if doubt_about_value(value) is some(doubt)
      and (may_have_fraction(text, end) or not @is_labeled(start, name)) {
    doubts.push(doubt)
  }

  if continues_name(@words, start, end) { doubts.push(:part_of_name) }
  if is_inside_path(@words, start, value) { doubts.push(:inside_path) }
  doubts
}

fn doubt_about_value(value: Str) -> Doubt? {
  if value.char_count() < distinctive_length { return :short }
  if is_plain_word(value) { return :plain_word }
  if is_plain_number(value) { return :plain_number }
  none
}

// Letters and their accents, with marks such as apostrophes only between them.
fn is_plain_word(value: Str) -> Bool {
  words = Words(value)
  var is_in_letters = false
  for (at, char) in unicode.char_indices(value) {
    is_mark = is_in_letters and is_word_mark(char)
    if not is_mark and not words.is_letter_or_accent(char, at) { return false }
    is_in_letters = not is_mark
  }

  is_in_letters
}

// A comma or an apostrophe may be between any two digits, since countries place them differently.
fn is_plain_number(value: Str) -> Bool {
  numerals = numerals_of(value).replace("'", ",")

  // One pass would miss every second comma in 0,0,0.
  numerals.replace("0,0", "00").replace("0,0", "00").to_float() is not none
}

// 3,14 may be a list or one number, so its label may not be about the 3.
fn may_have_fraction(text: Str, end: Size) -> Bool {
  numerals_of(text[end..].first_chars(2)) == ",0"
}

// Whether `start` follows a label such as `db.port = ` or `--db-port `, for the name DB_PORT.
fn Judge.is_labeled(edit self, start: Size, name: Str) -> Bool {
  text = @words.text

  // Without a separator, each match in a-a-a would read the whole run as its label.
  if start == 0 or not label_separators.has(text[start - 1]) { return false }

  unread = text[@at..start].trim_end_chars(label_separators)
  if unread != "" { @label = label_before(@words, @at + unread.size) }
  @at = start
  @label.is_whole_name(name)
}

// The words that end at an offset.
fn label_before(words: Words, end: Size) -> Label {
  var start = end
  while char_before(words.text, start) is some(char)
      and (words.is_part(char, start - char.utf8_size()) or char is '-' | '.') {
    start -= char.utf8_size()
  }

  label = words.text[start..end]
  rest = label.trim_start_chars(label_joints)
  Label {
    front: label[..label.size - rest.size],
    words: rest.lower_ascii().replace("-", "_").replace(".", "_"),
  }
}

// Part of a name isn't enough, since `port` may be another section's setting. That goes for the
// underscore in _PORT too.
fn Label.is_whole_name(self, name: Str) -> Bool {
  words = name.trim_start_chars("_")
  @words != ""
    and @words.equals_no_case_ascii(words)
    and @front.ends_with(name[..name.size - words.size])
}

// A joint may be just outside the span, or just inside it, as for .env in prod.env.
fn continues_name(words: Words, start: Size, end: Size) -> Bool {
  [start - 1, start, end - 1, end].any(at => joins_words(words, at))
    or continues_address(words.text, start, end)
}

// Whether the span is part of an IPv6 address, a MAC address or a time. A colon doesn't join other
// values, since it's what separates a host from its port.
fn continues_address(text: Str, start: Size, end: Size) -> Bool {
  value = text[start..end]
  value.has(':')
    and value.bytes.all(byte => address_parts.has(byte))
    and [start - 1, end].any(at => text.get(at) is some(byte) and address_parts.has(byte))
}

// Whether this is the joint in api.example.com, ann-marie, mary+ann or 1.2~rc1.
fn joins_words(words: Words, at: Int) -> Bool {
  words.text.get(at) is some('.' | '-' | '+' | '~')
    and words.has_part_before(at)
    and words.has_part_at(at + 1)
}

// Whether a value that has a slash or a backslash carries on from what's before it.
fn is_inside_path(words: Words, start: Size, value: Str) -> Bool {
  if not value.has('/') and not value.has('\\') { return false }
  match lead_before(words, start) {
    :name | :delimiter => true
    :root => value.starts_with("/")
    :quote => value.starts_with("/") and lead_before(words, start - 1) is :name | :root
    :other => false
  }
}

// What the character just before a path could be. No character is of two kinds.
type Lead =
  | name       // The end of a folder's name, as in /mnt/app or ../build.
  | delimiter  // A mark that any path runs on from, as in http://app, </config> or `pwd`/bin.
  | root       // The end of a folder if a slash follows, as in ~/app, ${ROOT}/app or %ROOT%/app.
  | quote      // It may close a folder, as in "$ROOT"/app, so what's before it decides.
  | other

fn lead_before(words: Words, at: Int) -> Lead {
  match words.text.get(at - 1) {
    some('.') => :name
    some('/' | '\\' | '<' | '`') => :delimiter
    some('~' | '*' | '+' | '%' | ')' | '}') => :root
    some('"' | '\'') => :quote
    else => if words.has_part_before(at) { :name } else { :other }
  }
}

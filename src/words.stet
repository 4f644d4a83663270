// What makes a word: which characters are parts of one, and which marks join its letters.

import unicode

// A keyboard types this after a symbol, to make it an emoji.
const emoji_selector = "\u{fe0f}"

// A selector is only part of a word if what it follows is. The others' offsets are found just once,
// so that a long run of them isn't read again for each match beside it.
pub type Words { pub readonly text: Str, loose_selectors: Set<Int> }

pub fn Words.new(text: Str) -> Words {
  claim result.text == text

  var words = Words { text, loose_selectors: Set() }, from = 0
  while text[from..].find_bytes(emoji_selector) is some(gap) {
    at = from + gap
    if not words.has_part_before(at) { words.loose_selectors.add(at) }
    from = at + emoji_selector.size
  }

  words
}

// Whether the character that starts at this offset is part of a word.
pub fn Words.has_part_at(self, at: Int) -> Bool {
  char_at(@text, at) is some(char) and @is_part(char, at)
}

// Whether the character that ends at this offset is.
pub fn Words.has_part_before(self, at: Int) -> Bool {
  char_before(@text, at) is some(char) and @is_part(char, at - char.utf8_size())
}

// Whether `char`, which is at `at`, is a letter or a digit of any script, an underscore, or
// something that's attached to one.
pub fn Words.is_part(self, char: Char, at: Int) -> Bool {
  if Int(char) < 128 { return char is 'a'..='z' | 'A'..='Z' | '0'..='9' | '_' }
  unicode.is_letter(char)
    or unicode.category(char) is :decimal_number | :letter_number | :other_number
      | :connector_punctuation
    or @is_accent(char, at)
}

pub fn Words.is_letter_or_accent(self, char: Char, at: Int) -> Bool {
  unicode.is_letter(char) or @is_accent(char, at)
}

fn Words.is_accent(self, char: Char, at: Int) -> Bool {
  is_attached(char) and not @loose_selectors.has(at)
}

// A combining accent, a soft hyphen or an invisible joiner, which belongs to what comes before it.
pub fn is_attached(char: Char) -> Bool {
  if Int(char) < 128 { return false }
  unicode.category(char) is :nonspacing_mark | :spacing_mark | :enclosing_mark
    or char is '\u{ad}' | '\u{200c}' | '\u{200d}' | '\u{2060}'
}

// Whether a cut at this offset would split a word, or part an accent from what it follows.
pub fn Words.is_inside_word(self, at: Size) -> Bool {
  before = char_before(@text, at) else return false
  after = char_at(@text, at) else return false
  before_at = at - before.utf8_size()
  (@is_part(before, before_at) and @is_part(after, at))
    or is_attached(after)
    or @joins_letters(at, after)
    or @joins_letters(before_at, before)
}

// Whether `char`, which is at `at`, is within a word as in can't or col·legi, and not a quote as in
// b'text' or -p'secret'.
fn Words.joins_letters(self, at: Size, char: Char) -> Bool {
  is_word_mark(char)
    and char_before(@text, at) is some(before)
    and @is_letter_or_accent(before, at - before.utf8_size())
    and char_at(@text, at + char.utf8_size()) is some(after)
    and unicode.is_letter(after)
    and not (char == '\'' and @follows_quote_prefix(at))
}

// Punctuation that's part of a word when it's between letters: apostrophes, middle dots, and the
// marks of Armenian and Hebrew.
pub fn is_word_mark(char: Char) -> Bool {
  char is '\'' | '‘' | '’' | '＇'
    or char is '·' | '\u{387}' | '\u{2027}'
    or char is '\u{55a}'..='\u{55c}' | '\u{55e}' | '\u{55f}' | '\u{5f3}' | '\u{5f4}'
}

const quote_prefixes: List<Text> = ["b", "f", "r", "u", "br", "rb", "fr", "rf"]

// Whether the letter before this offset is an option, or ends a prefix that's a whole word.
fn Words.follows_quote_prefix(self, at: Size) -> Bool {
  is_option = @text.get(at - 2) == '-' and (at == 2 or @text[at - 3].is_space())
  is_option
    or quote_prefixes.any(
      prefix => @text[..at].ends_with(prefix) and not @has_part_before(at - prefix.size)
    )
}

pub fn char_before(text: Str, at: Int) -> Char? {
  var before = text[..at]
  before.next_back()
}

pub fn char_at(text: Str, at: Int) -> Char? {
  var after = text[at..]
  after.next_char()
}

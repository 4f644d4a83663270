// Compares what joins a word with Unicode's own rules for words (UAX #29).

import unexpand { Doubt }
import unicode
import /src/boundaries { Boundaries }
import ./helpers { template_of }

// The punctuation that Unicode 17 keeps between two Latin letters, besides its underscores. Its
// dots, colons and hyphens are left out, since here those are boundaries.
const inner_marks = "'·\u{387}\u{55a}\u{55b}\u{55c}\u{55e}\u{55f}\u{5f3}\u{5f4}‘’\u{2027}＇"

fn punctuation() -> List<Char> {
  List
    .filled_by(0x20000, code => code)
    .filter_map(code => Char.of(u32(code)))
    .filter(char => unicode.category(char).label.starts_with("P"))
}

test "punctuation joins two letters just where Unicode says so" {
  for mark in punctuation() {
    text = "an{mark}na"
    is_plain = inner_marks.contains("{mark}")
    is_word = is_plain or unicode.category(mark) is :connector_punctuation
    boundaries = Boundaries(text)
    cuts = [boundaries.has(2), boundaries.has(text.size - 2)]
    expect (text, cuts) == (text, [not is_word, not is_word])

    // A word with such a mark is plain, and a name with an underscore isn't.
    doubts = template_of(text, ["A={text}"]).replacements[0].doubts
    expect (text, doubts.has(Doubt.plain_word)) == (text, is_plain)

    // Only a straight quote can open a string after a prefix.
    for prefix in ["b", "rb", "-p"] {
      is_cut = Boundaries("{prefix}{mark}na").has(prefix.size)
      expect (prefix, mark, is_cut) == (prefix, mark, not is_word or mark == '\'')
    }
  }
}

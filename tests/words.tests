// Compares what joins a word with Unicode's own rules for words, which share nothing with ours.

import unexpand { Doubt }
import unicode
import extra/ucd/breaks
import /src/boundaries { Boundaries }
import ./helpers { template_of }

// Unicode keeps these inside a word too, but here dots, colons and hyphens are boundaries.
const separators = ".\u{66b}\u{2024}\u{fe52}．:\u{fe13}\u{fe55}：\u{58a}"

fn punctuation() -> List<Char> {
  List
    .filled_by(0x20000, code => code)
    .filter_map(code => Char.of(u32(code)))
    .filter(char => unicode.category(char).label.starts_with("P"))
}

test "punctuation joins two letters just where Unicode says so" {
  for mark in punctuation() {
    text = "an{mark}na"
    is_word = breaks.split_word_bounds(text).count() == 1 and not separators.contains("{mark}")
    boundaries = Boundaries(text)
    cuts = [boundaries.has(2), boundaries.has(text.size - 2)]
    expect (text, cuts) == (text, [not is_word, not is_word])

    // A word with such a mark is plain, and a name with an underscore isn't.
    doubts = template_of(text, ["A={text}"]).replacements[0].doubts
    is_plain = is_word and unicode.category(mark) is not :connector_punctuation
    expect (text, doubts.has(Doubt.plain_word)) == (text, is_plain)

    // Only a straight quote can open a string after a prefix.
    for prefix in ["b", "rb", "-p"] {
      is_cut = Boundaries("{prefix}{mark}na").has(prefix.size)
      expect (prefix, mark, is_cut) == (prefix, mark, not is_word or mark == '\'')
    }
  }
}

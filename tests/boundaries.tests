// Compares the boundaries with the slow model's, on every short text that some fragments make.

import /src/boundaries { Boundaries }
import ./boundary_model { model_boundaries }
import ./helpers { short_texts }

fn expect_all_agree(fragments: [Str], length: Int) {
  for text in short_texts(fragments, length) {
    boundaries = Boundaries(text)
    found = List.filled_by(text.size + 1, at => at).filter(at => boundaries.has(at))
    expect "{text}: {found}" == "{text}: {model_boundaries(text)}"
  }
}

test "signs, points and exponents are as the model says" {
  expect_all_agree(["1", ".", "-", "e", " "], 6)
  expect_all_agree(["9", ".", "+", "E", "é", ")", "]", `}`], 4)
}

test "commas are as the model says" { expect_all_agree(["1", "500", ",500", ",", "."], 6) }

test "accents and other scripts are as the model says" {
  expect_all_agree(["a", "端", "\u{301}", "\u{200d}", "٨", "²", "_", "1", "'", "-", "😀"], 4)
}

test "apostrophes and quotes are as the model says" {
  expect_all_agree(["'s", "’s", "'", "p", "b", "f", "r", "u", "é", "-", " ", "\t"], 4)
}

test "an emoji's selector is as the model says" {
  expect_all_agree(["\u{fe0f}", "😀", "\u{301}", "b", "1", "-", ".", "'"], 5)
}

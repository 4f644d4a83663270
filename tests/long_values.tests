// A value of eight characters or more is reported even where it cuts through letters or digits.

import unexpand { BadDecision }
import ./helpers {
  choose, digits, is_done, letters, others, passed_in, span, template_of, turn_down,
}

test "a password that's run into its option is passed over, and can be decided" {
  text = "mysql -uroot -phunter2x"
  settings = ["PASSWORD=hunter2x"]
  draft = template_of(text, settings)
  expect draft.text == text and passed_in(draft) == [("PASSWORD", 15, 23)]

  chosen = template_of(text, settings, decisions: [choose("PASSWORD", 15, 23)])
  expect chosen.text == "mysql -uroot -p$PASSWORD" and is_done(chosen)

  declined = template_of(text, settings, decisions: [turn_down("PASSWORD", 15, 23)])
  expect declined.text == text and is_done(declined)
}

test "one of seven characters isn't listed, and can't be decided" {
  text = "mysql -uroot -phunter2x"
  draft = template_of(text, ["PASSWORD=hunter2"])
  expect draft.text == text and is_done(draft)

  decision = each(choose("PASSWORD", 15, 22), turn_down("PASSWORD", 15, 22))
  expect template_of(text, ["PASSWORD=hunter2"], decisions: [decision]) fails BadDecision {
    decision: _,
    reason: :cuts_letters_or_digits,
  }
}

test "a host in unspaced Chinese is passed over, and can be chosen" {
  text = "服务器地址是example.com请访问"
  draft = template_of(text, ["HOST=example.com"])
  expect draft.text == text and passed_in(draft) == [("HOST", 18, 29)]

  chosen = template_of(text, ["HOST=example.com"], decisions: [choose("HOST", 18, 29)])
  expect chosen.text == `服务器地址是${HOST}请访问`
}

test "a value's length is in characters, and not in bytes" {
  template = template_of("xéééé", ["V=éééé"])
  expect template.text == "xéééé" and is_done(template)
}

test "the front of a longer folder is passed over, unless that folder is replaced" {
  draft = template_of("cd /home/anna", ["HOME=/home/ann"])
  expect draft.text == "cd /home/anna" and passed_in(draft) == [("HOME", 3, 12)]

  template = template_of("cd /home/anna", ["HOME=/home/ann", "OTHER=/home/anna"])
  expect template.text == "cd $OTHER" and is_done(template)
}

test "a password that two variables share is passed over for both, and isn't a tie" {
  text = "mysql -phunter2x"
  settings = ["A=hunter2x", "B=hunter2x"]
  draft = template_of(text, settings)
  expect draft.text == text and draft.ambiguities.is_empty()
  expect passed_in(draft) == [("A B", 8, 16)]

  declined = template_of(text, settings, decisions: [turn_down("A", 8, 16)])
  expect declined.text == text and passed_in(declined) == [("B", 8, 16)]

  chosen = template_of(text, settings, decisions: [choose("B", 8, 16)])
  expect chosen.text == "mysql -p$B" and is_done(chosen)
}

test "a password is passed over inside a longer kept place, where it can't be chosen" {
  text = "mysql -phunter2x"
  settings = ["PASSWORD=hunter2x"]
  expect is_done(template_of(text, settings, [span(8, 16)]))

  keep = [span(6, 16)]
  expect passed_in(template_of(text, settings, keep)) == [("PASSWORD", 8, 16)]
  expect template_of(text, settings, keep, [choose("PASSWORD", 8, 16)]) fails BadDecision {
    decision: _,
    reason: :kept,
  }
}

test "a value that overlaps itself is passed over at each place that isn't chosen" {
  text = "0000000000"
  settings = ["Z=00000000"]
  expect passed_in(template_of(text, settings)) == [("Z", 0, 8), ("Z", 1, 9), ("Z", 2, 10)]

  chosen = template_of(text, settings, decisions: [choose("Z", 1, 9)])
  expect chosen.text == `0${Z}0` and passed_in(chosen) == [("Z", 0, 8), ("Z", 2, 10)]
}

test "a value of eight characters can be found and decided beside any character" {
  for first in letters + digits + others {
    for second in letters + digits + others {
      text = "#######{first}{second}#######"
      middle = 7 + first.size
      for (start, end) in [(0, middle), (middle, text.size)] {
        setting = "A={text[start..end]}"
        draft = template_of(text, [setting])
        places = draft.replacements.map(found => found.place)
          + draft.passed_over.map(passed => passed.place)
        expect (text, places.map(place => (place.start, place.end))) == (text, [(start, end)])

        chosen = template_of(text, [setting], decisions: [choose("A", start, end)])
        expect chosen.replacements.size == 1 and is_done(chosen)

        declined = template_of(text, [setting], decisions: [turn_down("A", start, end)])
        expect declined.text == text and is_done(declined)
      }
    }
  }
}

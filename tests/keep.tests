// The places in `keep`, where nothing is matched.

import ./helpers { passed, span, template_of }

test "coincidences can be kept literal in a second call" {
  text = "wait=5000 port=5000 size=5000"
  keep = template_of(text, ["PORT=5000"]).coincidences().map(found => found.place)
  expect template_of(text, ["PORT=5000"], keep).text == "wait=5000 port=$PORT size=5000"
}

test "kept places may be unsorted, nested or past the end" {
  keep = [span(5, 99), span(2, 3), span(1, 4)]
  expect template_of("******", ["A=*"], keep).text == "$A***$A*"
}

test "a kept place blocks a value that overlaps it, and lets a shorter one in" {
  settings = ["HOME=/home/ann", "APP=/home/ann/app"]
  expect template_of("/home/ann/app", settings, [span(10, 11)]).text == "$HOME/app"
}

test "a kept place isn't passed over, but a shorter value inside it is" {
  settings = ["HOME=/home/ann", "APP=/home/ann/app"]
  draft = template_of("/home/ann/app-old", settings)
  expect draft.text == "$APP-old" and draft.passed_over.is_empty()

  template = template_of("/home/ann/app-old", settings, [span(0, 13)])
  expect template.text == "/home/ann/app-old"
  expect template.passed_over == [passed(["HOME"], 0, 9)]
}

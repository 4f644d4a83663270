// Texts are built from a few fragments, and values are cut out of the text, so that matches,
// overlaps, ties and markup are all common.

import unexpand { CannotEscape, Escape, Place, Syntax, Variable }

const fragments: List<Text> = [
  "a",
  "A",
  "é",
  "_",
  "1",
  "1.1",
  "/",
  "/",
  " ",
  " ",
  "\n",
  "$",
  "\\",
  "`",
  "%",
  "#",
  `{`,
  `}`,
  "(",
  ")",
]

type Fragment = Int where 0 <= it < 20
type Offset = Int where 0 <= it < 10
type Length = Int where 0 <= it <= 4
type Cutting { offset: Offset, length: Length, has_priority: Bool }
type Sample { picks: [Fragment; 14], cuttings: List<Cutting> }

fn text_of(picks: [Fragment]) -> Text { picks.map(pick => fragments[pick]).join("") }

fn Sample.variables(self) -> List<Variable> {
  List.filled_by(@cuttings.size, index => {
    cutting = @cuttings[index]
    Variable {
      name: "A" + "1".repeat(index),
      value: text_of(@picks[cutting.offset..cutting.offset + cutting.length]),
      priority: if cutting.has_priority { 1 } else { 0 },
    }
  })
}

test "a template expands back in every syntax that has escapes" (sample: Sample) {
  text = text_of(sample.picks)
  variables = sample.variables()
  for syntax in [
    Syntax.dollar(),
    Syntax.shell(),
    Syntax.make(),
    Syntax.batch(),
    Syntax.python_format(),
    Syntax.jinja(),
  ] {
    template = unexpand.make_template(text, variables, syntax)
    expect unexpand.expand(template.text, variables, syntax) == text
  }
}

test "any text expands back, with any values" (parts: List<Text>, glue: Text) {
  text = parts.join(glue)
  variables =
    List.filled_by(parts.size, index => Variable { name: "V{index}", value: parts[index] })
  template = unexpand.make_template(text, variables, Syntax.shell())
  expect unexpand.expand(template.text, variables, Syntax.shell()) == text
}

test "a syntax of the caller's own either refuses a text or expands it back" (
  sample: Sample,
  open: [Fragment; 2],
  close: Fragment,
  written: [Fragment; 2],
  braces: unexpand.Braces,
) {
  escapes = [Escape { char: '$', written: text_of(written) }]
  syntax = Syntax.new(text_of(open), fragments[close], escapes, braces) catch _ { return }
  text = text_of(sample.picks)
  template = unexpand.make_template(text, sample.variables(), syntax) catch CannotEscape(refusal) {
    expect [syntax.open[0], escapes[0].written[0]].has(text[refusal.place.start])
    expect text[refusal.place.start] != '$'
    return
  }

  expect unexpand.expand(template.text, sample.variables(), syntax) == text
}

test "the places are those that a slow model allows, and cover as much as it can" (sample: Sample) {
  text = text_of(sample.picks)
  variables = sample.variables()
  template = unexpand.make_template(text, variables, Syntax.dollar())
  for found in template.replacements {
    expect model_names(text, variables, found.place.start, found.place.end) == [found.name]
  }

  for tie in template.ambiguities {
    expect model_names(text, variables, tie.place.start, tie.place.end) == tie.names
    expect tie.names.size >= 2
  }

  places =
    template.replacements.map(found => found.place) + template.ambiguities.map(tie => tie.place)
  expect places.all(a => places.count(b => a.start < b.end and b.start < a.end) == 1)
  expect places.sum(place => place.end - place.start) == model_most_covered(text, variables)
}

// The variables that could stand for a span.
fn model_names(text: [u8], variables: [Variable], start: Int, end: Int) -> List<Text> {
  if model_is_inside(text, start) or model_is_inside(text, end) { return [] }
  holders = variables.filter(variable => variable.value.bytes == text[start..end])
  holders.filter(a => holders.all(b => b.priority <= a.priority)).map(variable => variable.name)
}

// In these texts, a dot is always between two digits.
fn model_is_inside(text: [u8], at: Int) -> Bool {
  word_bytes = "aAé_1.".bytes
  0 < at < text.size and word_bytes.has(text[at - 1]) and word_bytes.has(text[at])
}

fn model_most_covered(text: [u8], variables: [Variable]) -> Int {
  var most = List.filled(text.size + 1, 0)
  for end in 1..=text.size {
    for start in 0..end {
      gain = if model_names(text, variables, start, end).is_empty() { 0 } else { end - start }
      most[end] = max(most[end], most[start] + gain)
    }
  }

  most[text.size]
}

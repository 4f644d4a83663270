// Texts are built from a few fragments, and values are cut out of the text, so that matches,
// overlaps, ties and markup are all common.

import unexpand { CannotEscape, Escape, Syntax, Variable }
import ./model { expect_best_cover, expect_places_as_modeled }
import ./report_model { Sample }
import ./samples { template_for }

const fragments: List<Text> = [
  "a",
  "A",
  "é",
  "_",
  "1",
  "1.1",
  "/",
  "/",
  " ",
  " ",
  "\n",
  "$",
  "\\",
  "`",
  "%",
  "#",
  `{`,
  `}`,
  "(",
  ")",
]

type Fragment = Int where 0 <= it < 20
type Offset = Int where 0 <= it < 10
type Length = Int where 0 <= it <= 4
type Cutting { offset: Offset, length: Length, has_priority: Bool }
type Recipe { picks: [Fragment; 14], cuttings: List<Cutting> }

fn text_of(picks: [Fragment]) -> Text { picks.map(pick => fragments[pick]).join("") }

fn Recipe.variables(self) -> List<Variable> {
  List.filled_by(@cuttings.size, index => {
    cutting = @cuttings[index]
    Variable {
      name: "A" + "1".repeat(index),
      value: text_of(@picks[cutting.offset..cutting.offset + cutting.length]),
      priority: if cutting.has_priority { 1 } else { 0 },
    }
  })
}

test "a template expands back in every syntax that has escapes" (recipe: Recipe) {
  text = text_of(recipe.picks)
  variables = recipe.variables()
  for syntax in [
    Syntax.dollar(),
    Syntax.shell(),
    Syntax.make(),
    Syntax.batch(),
    Syntax.python_format(),
    Syntax.jinja(),
  ] {
    template = unexpand.make_template(text, variables, syntax)
    expect unexpand.expand(template.text, variables, syntax) == text
  }
}

test "any text expands back, with any values" (parts: List<Text>, glue: Text) {
  text = parts.join(glue)
  variables =
    List.filled_by(parts.size, index => Variable { name: "V{index}", value: parts[index] })
  template = unexpand.make_template(text, variables, Syntax.shell())
  expect unexpand.expand(template.text, variables, Syntax.shell()) == text
}

test "a syntax of the caller's own either refuses a text or expands it back" (
  recipe: Recipe,
  open: [Fragment; 2],
  close: Fragment,
  written: [Fragment; 2],
  braces: unexpand.Braces,
) {
  escapes = [Escape { char: '$', written: text_of(written) }]
  syntax = Syntax.new(text_of(open), fragments[close], escapes, braces) catch _ { return }
  text = text_of(recipe.picks)
  template = unexpand.make_template(text, recipe.variables(), syntax) catch CannotEscape(refusal) {
    expect [syntax.open[0], escapes[0].written[0]].has(text[refusal.place.start])
    expect text[refusal.place.start] != '$'
    return
  }

  expect unexpand.expand(template.text, recipe.variables(), syntax) == text
}

test "the places are those that a slow model allows, and cover as much as it can" (recipe: Recipe) {
  sample = Sample { text: text_of(recipe.picks), variables: recipe.variables(), keep: [] }
  template = template_for(sample)
  expect_places_as_modeled(sample, template)
  expect_best_cover(sample, template)
}

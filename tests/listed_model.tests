// Compares envsubst's list of names with a slow model, written from README.md and NOTES.md.

import random { Rng }
import unexpand { CannotEscape, Decision, Syntax, Template, Variable, VariableError }

// These are longer and shorter than the four bytes that other markup is recognized by.
const names: List<Text> = ["A", "A1", "a", "_", "A_PORT", "A_PORT1"]

const fragments: List<Text> = [
  "$",
  "$",
  "$",
  `${`,
  `${`,
  `{`,
  `}`,
  `}`,
  "A",
  "A",
  "a",
  "1",
  "_",
  "A_PORT",
  "é",
  ":-",
  " ",
  "\n",
]

// The listed name that a text starts with a reference to, and that reference's size.
fn model_reference(text: [u8], listed: [Text]) -> (Text, Int)? {
  for name in listed {
    if text.starts_with(`${` + name + `}`) { return (name, name.size + 3) }
    if text.strip_prefix("$" + name) is some(rest) and not model_runs_on(rest.first()) {
      return (name, name.size + 1)
    }
  }

  none
}

fn model_runs_on(next: u8?) -> Bool { next is some('a'..='z' | 'A'..='Z' | '0'..='9' | '_') }

// Each value is a reference too, which mustn't be expanded again.
fn model_expand(template: [u8], listed: [Text]) -> List<u8> {
  if template.is_empty() { return [] }
  match model_reference(template, listed) {
    some((name, size)) => concat(["<${name}>", model_expand(template[size..], listed)])
    none => concat([template[..1], model_expand(template[1..], listed)])
  }
}

fn draw_parts(edit rng: Rng) -> List<Text> {
  List.filled_by(12, _ => fragments[rng.below(fragments.size)])
}

test "any template expands as the model says" (seed: Int) {
  var rng = random.new(seed)
  variables = names.map(name => Variable { name, value: "<${name}>" })
  for _ in 0..50 {
    template = draw_parts(edit rng).join("")
    listed = List.filled_by(rng.below(7), _ => names[rng.below(names.size)])
    expanded = unexpand.expand(template, variables, Syntax.envsubst_only(listed))
    expect (template, expanded) == (template, model_expand(template, listed).utf8_lossy())
  }
}

type Outcome = made(Template) | unlisted(Text) | unescaped(Int)

// Puts in the references of another syntax's report. If there are several reasons to refuse it, any
// may be given, but only the last character that can't be escaped.
fn model_outcomes(text: Str, report: Template, listed: [Text]) -> List<Outcome> {
  unlisted = report.replacements
    .filter(found => not listed.has(found.name))
    .map(found => Outcome.unlisted(found.name))

  var rest = List<u8>(), at = text.size
  while at > 0 {
    if report.replacements.first_where(found => found.place.end == at) is some(found) {
      needs_braces = model_runs_on(rest.first()) or not rest.first_items(1).is_ascii()
      rest = concat([if needs_braces { `${` + found.name + `}` } else { "$" + found.name }, rest])
      at = found.place.start
    } else {
      at -= 1
      rest.insert(0, text[at])
      if model_reference(rest, listed) is not none { return unlisted + [Outcome.unescaped(at)] }
    }
  }

  if unlisted.is_empty() {
    [:made(Template { ..report, text: rest.utf8_lossy() })]
  } else {
    unlisted
  }
}

fn outcome(text: Str, variables: [Variable], listed: [Text], decisions: [Decision]) -> Outcome {
  syntax = Syntax.envsubst_only(listed)
  template = unexpand.make_template(text, variables, syntax, [], decisions) catch problem {
    if problem is VariableError(:unlisted_name(name)) { return :unlisted(name) }
    if problem is CannotEscape(refusal) { return :unescaped(refusal.place.start) }
    fail problem
  }

  expect unexpand.expand(template.text, variables, syntax) == text
  :made(template)
}

test "a list changes no report, and a text is refused just if the model says so" (seed: Int) {
  var rng = random.new(seed)
  for _ in 0..30 {
    parts = draw_parts(edit rng)
    text = parts.join("")
    listed = names.filter(_ => rng.chance(0.7))
    variables = names
      .filter(name => rng.chance(if listed.has(name) { 0.6 } else { 0.2 }))
      .map(name => {
        start = rng.below(10)
        Variable { name, value: parts[start..start + rng.below(3)].join("") }
      })

    draft = unexpand.make_template(text, variables, Syntax.dollar())
    expect model_outcomes(text, draft, listed).has(outcome(text, variables, listed, []))

    // A choice can end a name in the text early.
    passed = rng.choice(draft.passed_over) else continue
    decisions = [Decision.choose(passed.names[0], passed.place)]
    report = unexpand.make_template(text, variables, Syntax.dollar(), [], decisions)
    expect model_outcomes(text, report, listed).has(outcome(text, variables, listed, decisions))
  }
}

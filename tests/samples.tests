// Draws calls to compare with the slow model. Values are cut out of the text, so that matches,
// overlaps and ties are common.

import random { Rng }
import unexpand { Decision, DecisionKind, Place, Syntax, Template, Variable }
import ./report_model { Sample }

// Each text is made from one of these, so that it has many near misses of one kind.
const themes: List<List<Text>> = [
  ["1", "80", "500", ",500", ",", ".", "-", "+", "e", "E", "'", " ", ")", "\n"],
  ["ann", "s", "b", "é", "e\u{301}", "\u{200d}", "端", "٨", "_", "'", "’", "-p", " ", "😀", "\r\n"],
  ["a", "A", "é", "_", "1", "1.1", "/", " ", "\n", "\r", "$", "\\", "`", "%", "#", `{`, `}`, "("],
  ["/", "/", "/", "a", "-"],
  ["port", "User", "A1", "é", "_", "80", " ", " ", "\t", "=", ":", "\"", "'", ">", "\n"],
  ["port", "port", "db", "_", "-", ".", " ", "=", "80", ","],
  ["fd00", "1", "g", ":", ":", "+", "~", " ", "/a", "/", "\"", "'", "%"],
  ["/home", "/", "ann", "é", "80", ".", ".", "-", "~", "*", ")", `}`, "]", " "],
  ["/", "\\", "srv", "é", "1", ".", "<", ">", "`", ":", "\"", " "],
  ["\u{fe0f}", "\u{fe0f}", "😀", "port", "a", "80", "/", "-", ".", "'", "="],
  ["ab", "abab", "ababa", "é", "端端端", "e\u{301}", "11", "1111", "٨", " "],
]

pub const names: List<Text> = ["PORT", "DB_PORT", "user", "A", "A1", "_", "_PORT"]

pub fn draw_sample(edit rng: Rng) -> Sample {
  theme = themes[rng.below(themes.size)]
  parts = List.filled_by(16, _ => theme[rng.below(theme.size)])
  text = parts.join("")

  var variables = List<Variable>()
  for name in names {
    start = rng.below(12)
    is_tied = not variables.is_empty() and rng.chance(0.2)
    value = if is_tied { variables[0].value } else { parts[start..start + rng.below(5)].join("") }
    for _ in 0..rng.below(3) {
      variables.push(Variable { name, value, priority: rng.below(3) - 1 })
    }
  }

  rng.shuffle(edit variables)

  // These may be empty, overlap, cut a character or pass the end.
  keep = List.filled_by(rng.below(4), _ => {
    start = rng.below(text.size + 2)
    Place { start, end: start + rng.below(5), line: 1, column: 1 }
  })

  Sample { text, variables, keep }
}

// Most are about a place that holds the variable's value, and the rest are anywhere.
pub fn draw_decision(sample: Sample, edit rng: Rng) -> Decision {
  variable = rng.choice(sample.variables) else Variable { name: "A", value: "a" }
  size = variable.value.size
  starts = List
    .filled_by(sample.text.size, at => at)
    .filter(at => sample.text.slice(at, at + size) == variable.value)
  start = rng.choice(starts) else 0
  place = if rng.chance(0.9) {
    Place { start, end: start + size, line: rng.below(3), column: 0 }
  } else {
    Place {
      start: rng.below(sample.text.size + 2),
      end: rng.below(sample.text.size + 2),
      line: 0,
      column: 0,
    }
  }

  name = if rng.chance(0.9) { variable.name } else { names[rng.below(names.size)] }
  Decision { kind: if rng.chance(0.3) { :choose } else { :turn_down }, name, place }
}

// Adds some decisions, leaving out any that would make the call fail.
pub fn add_decisions(edit sample: Sample, edit rng: Rng) {
  for _ in 0..rng.below(12) {
    decision = draw_decision(sample, edit rng)
    if sample.faults_of(decision).is_empty() { sample.decisions.push(decision) }
  }
}

// Answers one entry of a report, if any is left. A place that's passed over is only turned down,
// since it may overlap a choice.
pub fn draw_answer(report: Template, edit rng: Rng) -> Decision? {
  kind = if rng.chance(0.5) { DecisionKind.choose } else { :turn_down }
  if report.coincidences().first() is some(found) {
    return Decision { kind, name: found.name, place: found.place }
  }

  if report.ambiguities.first() is some(tie) {
    return Decision { kind, name: tie.names[0], place: tie.place }
  }

  report.passed_over.first().map(passed => Decision.turn_down(passed.names[0], passed.place))
}

pub fn template_for(sample: Sample) -> Template {
  unexpand.make_template(
    sample.text,
    sample.variables,
    Syntax.dollar(),
    sample.keep,
    sample.decisions,
  )
}

// Checks each sample without decisions, and then with some.
pub fn for_samples(seed: Int, check: fn(Sample, Template)) {
  var rng = random.new(seed)
  for _ in 0..50 {
    var sample = draw_sample(edit rng)
    check(sample, template_for(sample))
    add_decisions(edit sample, edit rng)
    check(sample, template_for(sample))
  }
}

// Compares all that `make_template` returns with a slow model, written from SPEC.md and NOTES.md.
// Values are cut out of the text, so that matches, overlaps and ties are common.

import random { Rng }
import unexpand { BadDecision, Decision, DecisionKind, Fault, Place, Syntax, Template, Variable }
import ./boundary_model { model_boundaries }
import ./doubt_model { model_doubts }

// Each text is made from one of these, so that it has many near misses of one kind.
const themes: List<List<Text>> = [
  ["1", "80", "500", ",500", ",", ".", "-", "+", "e", "E", "'", " ", ")", "\n"],
  ["ann", "s", "b", "é", "e\u{301}", "\u{200d}", "端", "٨", "_", "'", "’", "-p", " ", "😀", "\r\n"],
  ["a", "A", "é", "_", "1", "1.1", "/", " ", "\n", "\r", "$", "\\", "`", "%", "#", `{`, `}`, "("],
  ["/", "/", "/", "a", "-"],
  ["port", "User", "A1", "é", "_", "80", " ", " ", "\t", "=", ":", "\"", "'", ">", "\n"],
  ["port", "port", "db", "_", "-", ".", " ", "=", "80", ","],
  ["fd00", "1", "g", ":", ":", "+", "~", " ", "/a", "/", "\"", "'", "%"],
  ["/home", "/", "ann", "é", "80", ".", ".", "-", "~", "*", ")", `}`, "]", " "],
  ["/", "\\", "srv", "é", "1", ".", "<", ">", "`", ":", "\"", " "],
  ["\u{fe0f}", "\u{fe0f}", "😀", "port", "a", "80", "/", "-", ".", "'", "="],
  ["ab", "abab", "ababa", "é", "端端端", "e\u{301}", "11", "1111", "٨", " "],
]

const names: List<Text> = ["PORT", "DB_PORT", "user", "A", "A1", "_", "_PORT"]

type Sample {
  text: Text,
  variables: List<Variable>,
  keep: List<Place>,
  decisions: List<Decision> = [],
}

fn draw_sample(edit rng: Rng) -> Sample {
  theme = themes[rng.below(themes.size)]
  parts = List.filled_by(16, _ => theme[rng.below(theme.size)])
  text = parts.join("")

  var variables = List<Variable>()
  for name in names {
    start = rng.below(12)
    is_tied = not variables.is_empty() and rng.chance(0.2)
    value = if is_tied { variables[0].value } else { parts[start..start + rng.below(5)].join("") }
    for _ in 0..rng.below(3) {
      variables.push(Variable { name, value, priority: rng.below(3) - 1 })
    }
  }

  rng.shuffle(edit variables)

  // These may be empty, overlap, cut a character or pass the end.
  keep = List.filled_by(rng.below(4), _ => {
    start = rng.below(text.size + 2)
    Place { start, end: start + rng.below(5), line: 1, column: 1 }
  })

  Sample { text, variables, keep }
}

// Most are about a place that holds the variable's value, and the rest are anywhere.
fn Sample.draw_decision(self, edit rng: Rng) -> Decision {
  variable = rng.choice(@variables) else Variable { name: "A", value: "a" }
  size = variable.value.size
  starts =
    List.filled_by(@text.size, at => at).filter(at => @text.slice(at, at + size) == variable.value)
  start = rng.choice(starts) else 0
  place = if rng.chance(0.9) {
    Place { start, end: start + size, line: rng.below(3), column: 0 }
  } else {
    Place { start: rng.below(@text.size + 2), end: rng.below(@text.size + 2), line: 0, column: 0 }
  }

  name = if rng.chance(0.9) { variable.name } else { names[rng.below(names.size)] }
  Decision { kind: if rng.chance(0.3) { :choose } else { :turn_down }, name, place }
}

// Adds some decisions, leaving out any that would make the call fail.
fn Sample.decide(edit self, edit rng: Rng) {
  for _ in 0..rng.below(12) {
    decision = @draw_decision(edit rng)
    if @faults_of(decision).is_empty() { @decisions.push(decision) }
  }
}

fn Sample.template(self) -> Template {
  unexpand.make_template(@text, @variables, Syntax.dollar(), @keep, @decisions)
}

// Checks each sample without decisions, and then with some.
fn for_samples(seed: Int, check: fn(Sample, Template)) {
  var rng = random.new(seed)
  for _ in 0..50 {
    var sample = draw_sample(edit rng)
    check(sample, sample.template())
    sample.decide(edit rng)
    check(sample, sample.template())
  }
}

fn Sample.has_decision(self, kind: DecisionKind, name: Str, start: Int, end: Int) -> Bool {
  @decisions.any(
    made => made.kind == kind
      and made.name == name
      and made.place.start == start
      and made.place.end == end
  )
}

// Each different choice, as a candidate with just that name.
fn Sample.choices(self) -> List<Candidate> {
  var choices = List<Candidate>()
  for made in @decisions.filter(made => made.kind is :choose) {
    choices.push_unique(Candidate {
      start: made.place.start,
      end: made.place.end,
      names: [made.name],
    })
  }

  choices.sorted_by(choice => choice.start)
}

// Every reason why a decision can't be followed along with the sample's own.
fn Sample.faults_of(self, decision: Decision) -> List<Fault> {
  Place { start, end, .. } = decision.place
  variable =
    @variables.first_where(known => known.name == decision.name) else return [:unknown_variable]
  if start >= end or @text.bytes.slice(start, end) != variable.value.bytes {
    return [:value_not_there]
  }

  var faults = List<Fault>()
  if not can_list(@text, start, end, model_gaps(@text)) { faults.push(:cuts_letters_or_digits) }

  opposite = if decision.kind is :choose { DecisionKind.turn_down } else { :choose }
  if @has_decision(opposite, decision.name, start, end) { faults.push(:chosen_and_turned_down) }
  if decision.kind is :choose {
    others = @choices().filter(other => other != Candidate { start, end, names: [decision.name] })
    if others.any(other => other.start < end and start < other.end) {
      faults.push(:overlaps_choice)
    }

    if @keep.any(kept => kept.start < end and start < kept.end) { faults.push(:kept) }
  }

  faults
}

// The names that share the top priority at a place, in the order that they were given.
fn Sample.top_names(self, start: Int, end: Int) -> List<Text> {
  holders = @variables.filter(
    variable => variable.value == @text[start..end]
      and not @has_decision(:turn_down, variable.name, start, end)
  )
  top = holders.filter(a => holders.all(b => b.priority <= a.priority))
  Set.of(top.map(variable => variable.name)).keys()
}

// A span that holds a value, and the names that have the top priority for it, sorted.
type Candidate { start: Int, end: Int, names: List<Text> }

fn Sample.candidates(self) -> List<Candidate> {
  boundaries = model_boundaries(@text)
  choices = @choices()
  var candidates = List<Candidate>()
  for index, end in boundaries {
    for start in boundaries[..index] {
      top = @top_names(start, end)
      if top.is_empty() or @keep.any(kept => kept.start < end and start < kept.end) { continue }
      if choices.any(choice => choice.start < end and start < choice.end) { continue }
      candidates.push(Candidate { start, end, names: top.sorted() })
    }
  }

  candidates
}

// The replacements and the ties together, in order.
fn listed_in(template: Template) -> List<Candidate> {
  replaced = template.replacements.map(found => Candidate {
    start: found.place.start,
    end: found.place.end,
    names: [found.name],
  })

  tied = template.ambiguities.map(tie => Candidate {
    start: tie.place.start,
    end: tie.place.end,
    names: tie.names.sorted(),
  })

  (replaced + tied).sorted_by(listed => listed.start)
}

fn places_in(template: Template) -> List<Place> {
  template.replacements.map(found => found.place)
    + template.ambiguities.map(tie => tie.place)
    + template.passed_over.map(passed => passed.place)
}

test "each listed place is one that the model allows, with the right names" (seed: Int) {
  for_samples(seed, (sample, template) => {
    candidates = sample.candidates() + sample.choices()
    listed = listed_in(template)
    for found in listed { expect candidates.has(found) }
    for i in 1..listed.size { expect listed[i - 1].end <= listed[i].start }
    for tie in template.ambiguities { expect tie.names.size >= 2 }
    expect template.replacements.map(found => found.place.start).is_sorted()
    expect template.ambiguities.map(tie => tie.place.start).is_sorted()
  })
}

// More bytes are better, then fewer matches, and then an earlier end.
fn score(cover: [Candidate]) -> (Int, Int, Int) {
  (cover.sum(found => found.end - found.start), -cover.size, -(cover.last()?.end else 0))
}

test "no cover is better" (seed: Int) {
  for_samples(seed, (sample, template) => {
    // For each candidate, the best cover that ends with it.
    var covers: List<List<Candidate>> = [[]]
    for found in sample.candidates() {
      earlier = covers.filter(cover => cover.all(other => other.end <= found.start))
      covers.push((earlier.max_by(score) else panic("the empty cover fits")) + [found])
    }

    undecided = listed_in(template).filter(found => not sample.choices().has(found))
    expect score(undecided) == covers.map(score).max()
  })
}

// The byte offsets that aren't between two letters or two digits, for the themes' characters.
fn model_gaps(text: Str) -> List<Int> {
  chars = text.char_list()
  var gaps: List<Int> = [0], offset = 0
  for index, char in chars {
    offset += char.utf8_size()
    pair = [char, chars.get(index + 1) else ' ']
    are_letters = pair.all(side => side is 'a'..='z' | 'A'..='Z' | 'é' | '端' | '\u{301}')
    are_digits = pair.all(side => side is '0'..='9' | '٨')
    if not are_letters and not are_digits { gaps.push(offset) }
  }

  gaps
}

// Only a value of under eight characters has to start and end at gaps.
fn can_list(text: Str, start: Int, end: Int, gaps: [Int]) -> Bool {
  (gaps.has(start) and gaps.has(end)) or text[start..end].char_list().size >= 8
}

fn expect_passed_over_as_modeled(sample: Sample, template: Template) {
  text = sample.text
  gaps = model_gaps(text)
  offsets = List.filled_by(text.size + 1, at => at).filter(at => text.is_boundary(at))
  listed = listed_in(template)
  var expected = List<(Int, Int, List<Text>)>()
  for index, start in offsets {
    for end in offsets[index + 1..] {
      top = sample.top_names(start, end)
      if top.is_empty() or not can_list(text, start, end, gaps) { continue }
      is_told = listed.any(found => found.start <= start and end <= found.end)
      is_kept = sample.keep.any(kept => kept.start == start and kept.end == end)
      if not is_told and not is_kept { expected.push((start, end, top)) }
    }
  }

  found = template.passed_over.map(passed => (passed.place.start, passed.place.end, passed.names))
  expect "{text}: {found}" == "{text}: {expected}"
}

test "every other place that holds a value is passed over, in order" (seed: Int) {
  for_samples(seed, expect_passed_over_as_modeled)
}

test "that still holds when a second call keeps some of the listed places" (seed: Int) {
  for_samples(seed, (sample, draft) => {
    keep = places_in(draft).filter(place => place.start % 2 == 0).reversed()
    var second = Sample { ..sample, keep }
    second.decisions = second.decisions.filter(made => second.faults_of(made).is_empty())
    expect_passed_over_as_modeled(second, second.template())
  })
}

test "other values change just the places that were replaced" (seed: Int) {
  others = names.map(name => Variable { name, value: "<{name}>" })
  for_samples(seed, (sample, template) => {
    var expected = sample.text
    for found in reverse template.replacements {
      expected = "{expected[..found.place.start]}<{found.name}>{expected[found.place.end..]}"
    }

    expect unexpand.expand(template.text, others, Syntax.dollar()) == expected
  })
}

test "lines end at line feeds, and columns count characters" (seed: Int) {
  for_samples(seed, (sample, template) => {
    for place in places_in(template) {
      lines = sample.text[..place.start].split('\n').list()
      expect place.line == lines.size and place.column == lines[lines.size - 1].char_count() + 1
    }
  })
}

test "the doubts are the model's, and each doubted replacement is a coincidence" (seed: Int) {
  for_samples(seed, (sample, template) => {
    text = sample.text
    var doubted = List<Place>()
    for found in template.replacements {
      Place { start, end, .. } = found.place
      var expected = model_doubts(text[..start], text[start..end], text[end..], found.name)
      if sample.has_decision(:choose, found.name, start, end) { expected.clear() }
      seen = "{text[..start]}[{text[start..end]}]{text[end..]} as {found.name}"
      expect "{seen}: {found.doubts}" == "{seen}: {expected}"
      if not expected.is_empty() { doubted.push(found.place) }
    }

    expect template.coincidences().map(found => found.place) == doubted
  })
}

test "the replacements that are marked as chosen are just my choices" (seed: Int) {
  for_samples(seed, (sample, template) => {
    marked = template.replacements.filter(found => found.is_chosen)
    expect listed_in(Template { ..template, replacements: marked, ambiguities: [] })
      == sample.choices()
  })
}

test "a call fails just if a decision is at fault, and gives a true reason" (seed: Int) {
  var rng = random.new(seed)
  for _ in 0..100 {
    var sample = draw_sample(edit rng)
    sample.decide(edit rng)
    for _ in 0..rng.below(4) { sample.decisions.push(sample.draw_decision(edit rng)) }
    rng.shuffle(edit sample.decisions)

    _ = sample.template() catch BadDecision(bad) {
      expect sample.decisions.has(bad.decision) and sample.faults_of(bad.decision).has(bad.reason)
      continue
    }

    for made in sample.decisions { expect sample.faults_of(made) == [] }
  }
}

test "neither repeats nor the order of the decisions change the result" (seed: Int) {
  var rng = random.new(seed)
  for_samples(seed, (sample, template) => {
    var decisions = sample.decisions + sample.decisions.filter(_ => rng.chance(0.5))
    rng.shuffle(edit decisions)
    expect Sample { ..sample, decisions }.template() == template
  })
}

// Answers one entry of a report, if any is left. A place that's passed over is only turned down,
// since it may overlap a choice.
fn answer_to(report: Template, edit rng: Rng) -> Decision? {
  kind = if rng.chance(0.5) { DecisionKind.choose } else { :turn_down }
  if report.coincidences().first() is some(found) {
    return Decision { kind, name: found.name, place: found.place }
  }

  if report.ambiguities.first() is some(tie) {
    return Decision { kind, name: tie.names[0], place: tie.place }
  }

  report.passed_over.first().map(passed => Decision.turn_down(passed.names[0], passed.place))
}

test "answering the reports always leads to one with nothing to check" (seed: Int) {
  var rng = random.new(seed)
  for _ in 0..10 {
    var sample = draw_sample(edit rng)
    while answer_to(sample.template(), edit rng) is some(answer) {
      // There are only so many decisions, so this ends if each is new.
      expect not sample.decisions.has(answer)
      sample.decisions.push(answer)
    }

    expect unexpand.expand(sample.template().text, sample.variables, Syntax.dollar()) == sample.text
  }
}

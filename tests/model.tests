// Compares all that `make_template` returns with the slow models, on drawn samples.

import random
import unexpand { BadDecision, Place, Syntax, Template, Variable }
import ./doubt_model { model_doubts }
import ./report_model { Candidate, Sample, score }
import ./samples {
  add_decisions, draw_answer, draw_decision, draw_sample, for_samples, names, template_for,
}

// The replacements and the ties together, in order.
fn listed_in(template: Template) -> List<Candidate> {
  replaced = template.replacements.map(found => Candidate {
    start: found.place.start,
    end: found.place.end,
    names: [found.name],
  })

  tied = template.ambiguities.map(tie => Candidate {
    start: tie.place.start,
    end: tie.place.end,
    names: tie.names,
  })

  (replaced + tied).sorted_by(listed => listed.start)
}

fn places_in(template: Template) -> List<Place> {
  template.replacements.map(found => found.place)
    + template.ambiguities.map(tie => tie.place)
    + template.passed_over.map(passed => passed.place)
}

pub fn expect_places_as_modeled(sample: Sample, template: Template) {
  candidates = sample.candidates() + sample.choices()
  listed = listed_in(template)
  for found in listed { expect candidates.has(found) }
  for i in 1..listed.size { expect listed[i - 1].end <= listed[i].start }
  for tie in template.ambiguities { expect tie.names.size >= 2 }
  expect template.replacements.map(found => found.place.start).is_sorted()
  expect template.ambiguities.map(tie => tie.place.start).is_sorted()
}

pub fn expect_best_cover(sample: Sample, template: Template) {
  undecided = listed_in(template).filter(found => not sample.choices().has(found))
  expect score(undecided) == sample.best_score()
}

fn expect_passed_over_as_modeled(sample: Sample, template: Template) {
  expected = sample.passed_over(listed_in(template))
  found = template.passed_over.map(passed => (passed.place.start, passed.place.end, passed.names))
  expect "{sample.text}: {found}" == "{sample.text}: {expected}"
}

test "each listed place is one that the model allows, with the right names" (seed: Int) {
  for_samples(seed, expect_places_as_modeled)
}

test "no cover is better" (seed: Int) { for_samples(seed, expect_best_cover) }

test "every other place that holds a value is passed over, in order" (seed: Int) {
  for_samples(seed, expect_passed_over_as_modeled)
}

test "that still holds when a second call keeps some of the listed places" (seed: Int) {
  for_samples(seed, (sample, draft) => {
    keep = places_in(draft).filter(place => place.start % 2 == 0).reversed()
    var second = Sample { ..sample, keep }
    second.decisions = second.decisions.filter(made => second.faults_of(made).is_empty())
    expect_passed_over_as_modeled(second, template_for(second))
  })
}

test "other values change just the places that were replaced" (seed: Int) {
  others = names.map(name => Variable { name, value: "<{name}>" })
  for_samples(seed, (sample, template) => {
    var expected = sample.text
    for found in reverse template.replacements {
      expected = "{expected[..found.place.start]}<{found.name}>{expected[found.place.end..]}"
    }

    expect unexpand.expand(template.text, others, Syntax.dollar()) == expected
  })
}

test "lines end at line feeds, and columns count characters" (seed: Int) {
  for_samples(seed, (sample, template) => {
    for place in places_in(template) {
      lines = sample.text[..place.start].split('\n').list()
      expect place.line == lines.size and place.column == lines[lines.size - 1].char_count() + 1
    }
  })
}

test "the doubts are the model's, and each doubted replacement is a coincidence" (seed: Int) {
  for_samples(seed, (sample, template) => {
    text = sample.text
    var doubted = List<Place>()
    for found in template.replacements {
      Place { start, end, .. } = found.place
      var expected = model_doubts(text[..start], text[start..end], text[end..], found.name)
      if sample.has_decision(:choose, found.name, start, end) { expected.clear() }
      seen = "{text[..start]}[{text[start..end]}]{text[end..]} as {found.name}"
      expect "{seen}: {found.doubts}" == "{seen}: {expected}"
      if not expected.is_empty() { doubted.push(found.place) }
    }

    expect template.coincidences().map(found => found.place) == doubted
  })
}

test "the replacements that are marked as chosen are just my choices" (seed: Int) {
  for_samples(seed, (sample, template) => {
    marked = template.replacements.filter(found => found.is_chosen)
    expect listed_in(Template { ..template, replacements: marked, ambiguities: [] })
      == sample.choices()
  })
}

test "a call fails just if a decision is at fault, and gives a true reason" (seed: Int) {
  var rng = random.new(seed)
  for _ in 0..100 {
    var sample = draw_sample(edit rng)
    add_decisions(edit sample, edit rng)
    for _ in 0..rng.below(4) { sample.decisions.push(draw_decision(sample, edit rng)) }
    rng.shuffle(edit sample.decisions)

    _ = template_for(sample) catch BadDecision(bad) {
      expect sample.decisions.has(bad.decision) and sample.faults_of(bad.decision).has(bad.reason)
      continue
    }

    for made in sample.decisions { expect sample.faults_of(made) == [] }
  }
}

test "neither repeats nor the order of the decisions change the result" (seed: Int) {
  var rng = random.new(seed)
  for_samples(seed, (sample, template) => {
    var decisions = sample.decisions + sample.decisions.filter(_ => rng.chance(0.5))
    rng.shuffle(edit decisions)
    expect template_for(Sample { ..sample, decisions }) == template
  })
}

test "answering the reports always leads to one with nothing to check" (seed: Int) {
  var rng = random.new(seed)
  for _ in 0..10 {
    var sample = draw_sample(edit rng)
    while draw_answer(template_for(sample), edit rng) is some(answer) {
      // There are only so many decisions, so this ends if each is new.
      expect not sample.decisions.has(answer)
      sample.decisions.push(answer)
    }

    expect unexpand.expand(template_for(sample).text, sample.variables, Syntax.dollar())
      == sample.text
  }
}

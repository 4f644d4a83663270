// A slow model of what a call reports or refuses, written from SPEC.md, README.md and NOTES.md.

import unexpand { Decision, DecisionKind, Fault, Place, Variable }
import ./boundary_model { model_boundaries }

// The arguments of one call.
pub data Sample {
  text: Text,
  variables: List<Variable>,
  keep: List<Place>,
  decisions: List<Decision> = [],
}

pub fn Sample.has_decision(self, kind: DecisionKind, name: Str, start: Int, end: Int) -> Bool {
  @decisions.any(
    made => made.kind == kind
      and made.name == name
      and made.place.start == start
      and made.place.end == end
  )
}

// Each different choice, as a candidate with just that name.
pub fn Sample.choices(self) -> List<Candidate> {
  var choices = List<Candidate>()
  for made in @decisions.filter(made => made.kind is :choose) {
    choices.push_unique(Candidate {
      start: made.place.start,
      end: made.place.end,
      names: [made.name],
    })
  }

  choices.sorted_by(choice => choice.start)
}

// Every reason why a decision can't be followed along with the sample's own.
pub fn Sample.faults_of(self, decision: Decision) -> List<Fault> {
  Place { start, end, .. } = decision.place
  variable =
    @variables.first_where(known => known.name == decision.name) else return [:unknown_variable]
  if start >= end or @text.bytes.slice(start, end) != variable.value.bytes {
    return [:value_not_there]
  }

  var faults = List<Fault>()
  if not can_list(@text, start, end, model_gaps(@text)) { faults.push(:cuts_letters_or_digits) }

  opposite = if decision.kind is :choose { DecisionKind.turn_down } else { :choose }
  if @has_decision(opposite, decision.name, start, end) { faults.push(:chosen_and_turned_down) }
  if decision.kind is :choose {
    others = @choices().filter(other => other != Candidate { start, end, names: [decision.name] })
    if others.any(other => other.start < end and start < other.end) {
      faults.push(:overlaps_choice)
    }

    if @keep.any(kept => kept.start < end and start < kept.end) { faults.push(:kept) }
  }

  faults
}

// The names that share the top priority at a place, in the order that they were given.
fn Sample.top_names(self, start: Int, end: Int) -> List<Text> {
  holders = @variables.filter(
    variable => variable.value == @text[start..end]
      and not @has_decision(:turn_down, variable.name, start, end)
  )
  top = holders.filter(a => holders.all(b => b.priority <= a.priority))
  Set.of(top.map(variable => variable.name)).keys()
}

// A span that holds a value, and the names that have the top priority for it.
pub data Candidate { start: Int, end: Int, names: List<Text> }

pub fn Sample.candidates(self) -> List<Candidate> {
  boundaries = model_boundaries(@text)
  choices = @choices()
  var candidates = List<Candidate>()
  for index, end in boundaries {
    for start in boundaries[..index] {
      top = @top_names(start, end)
      if top.is_empty() or @keep.any(kept => kept.start < end and start < kept.end) { continue }
      if choices.any(choice => choice.start < end and start < choice.end) { continue }
      candidates.push(Candidate { start, end, names: top })
    }
  }

  candidates
}

// More bytes are better, then fewer matches, and then an earlier end.
pub fn score(cover: [Candidate]) -> (Int, Int, Int) {
  (cover.sum(found => found.end - found.start), -cover.size, -(cover.last()?.end else 0))
}

pub fn Sample.best_score(self) -> (Int, Int, Int)? {
  // For each candidate, the best cover that ends with it.
  var covers: List<List<Candidate>> = [[]]
  for found in @candidates() {
    earlier = covers.filter(cover => cover.all(other => other.end <= found.start))
    covers.push((earlier.max_by(score) else panic("the empty cover fits")) + [found])
  }

  covers.map(score).max()
}

// The start, the end and the names of each place that's passed over, if these are the replacements
// and the ties.
pub fn Sample.passed_over(self, listed: [Candidate]) -> List<(Int, Int, List<Text>)> {
  gaps = model_gaps(@text)
  offsets = List.filled_by(@text.size + 1, at => at).filter(at => @text.is_boundary(at))
  var entries = List<(Int, Int, List<Text>)>()
  for index, start in offsets {
    for end in offsets[index + 1..] {
      top = @top_names(start, end)
      if top.is_empty() or not can_list(@text, start, end, gaps) { continue }
      is_told = listed.any(found => found.start <= start and end <= found.end)
      is_kept = @keep.any(kept => kept.start == start and kept.end == end)
      if not is_told and not is_kept { entries.push((start, end, top)) }
    }
  }

  entries
}

// The byte offsets that aren't between two letters or two digits, for the samples' characters.
fn model_gaps(text: Str) -> List<Int> {
  chars = text.char_list()
  var gaps: List<Int> = [0], offset = 0
  for index, char in chars {
    offset += char.utf8_size()
    pair = [char, chars.get(index + 1) else ' ']
    are_letters = pair.all(side => side is 'a'..='z' | 'A'..='Z' | 'é' | '端' | '\u{301}')
    are_digits = pair.all(side => side is '0'..='9' | '٨')
    if not are_letters and not are_digits { gaps.push(offset) }
  }

  gaps
}

// Only a value of under eight characters has to start and end at gaps.
fn can_list(text: Str, start: Int, end: Int, gaps: [Int]) -> Bool {
  (gaps.has(start) and gaps.has(end)) or text[start..end].char_list().size >= 8
}

// What the caller has decided about single places, and whether it can be followed.

import ./places { Place, is_clear, is_exactly, overlaps }
import ./reportable { can_report, is_reportable }
import ./variables { Values, Variable, are_values_of }

pub type DecisionKind = choose | turn_down

// Only the place's `start` and `end` are read.
pub data Decision { kind: DecisionKind, name: Text, place: Place }

// Makes the place a reference to this variable, whatever else could be there.
pub fn Decision.choose(take name: Text, place: Place) -> Decision {
  Decision { kind: :choose, name, place }
}

// At exactly this place, acts as if the variable didn't exist.
pub fn Decision.turn_down(take name: Text, place: Place) -> Decision {
  Decision { kind: :turn_down, name, place }
}

// Why a decision can't be followed.
pub table Fault          | description: Str {
  unknown_variable       | "no variable has that name"
  value_not_there        | "the place doesn't hold that variable's value"
  cuts_letters_or_digits | "the place starts or ends between two letters or two digits"
  overlaps_choice        | "it overlaps a different choice"
  kept                   | "a kept place is in the way"
  chosen_and_turned_down | "it's both chosen and turned down"
}

pub data BadDecision { decision: Decision, reason: Fault }

pub BadDecision is Shown {
  fn text(self) -> Text {
    place = @decision.place
    "{@decision.name} at bytes {place.start} to {place.end}: {@reason.description}"
  }
}

// Whether a reason is true of a decision.
pub spec fn Decision.has_fault(
  self,
  reason: Fault,
  text: Str,
  variables: [Variable],
  keep: [Place],
  decisions: [Decision],
) -> Bool {
  Place { start, end, .. } = @place
  match reason {
    :unknown_variable => every variable in variables { variable.name != @name }
    :value_not_there => any variable in variables {
      variable.name == @name and (start >= end or text.slice(start, end) != variable.value)
    }
    :cuts_letters_or_digits => not is_reportable(text, start, end)
    :overlaps_choice => @kind is :choose and any other in decisions {
      other.kind is :choose
        and overlaps(other.place, start, end)
        and not other.is_about(@name, start, end)
    }
    :kept => @kind is :choose and not is_clear(start, end, keep)
    :chosen_and_turned_down =>
      is_chosen(@name, start, end, decisions) and is_turned_down(@name, start, end, decisions)
  }
}

pub spec fn Decision.is_about(self, name: Text, start: Int, end: Int) -> Bool {
  @name == name and is_exactly(@place, start, end)
}

pub spec fn is_chosen(name: Text, start: Int, end: Int, decisions: [Decision]) -> Bool {
  any made in decisions { made.kind is :choose and made.is_about(name, start, end) }
}

pub spec fn is_turned_down(name: Text, start: Int, end: Int, decisions: [Decision]) -> Bool {
  any made in decisions { made.kind is :turn_down and made.is_about(name, start, end) }
}

pub spec fn overlaps_no_choice(start: Int, end: Int, decisions: [Decision]) -> Bool {
  every made in decisions {
    made.kind is :turn_down or not overlaps(made.place, start, end)
  }
}

// The variables that exist as far as one place goes.
pub spec fn variables_at(
  start: Int,
  end: Int,
  variables: [Variable],
  decisions: [Decision],
) -> [Variable] {
  opaque

  claim every variable in result {
    variables.has(variable) and not is_turned_down(variable.name, start, end, decisions)
  }

  claim every variable in variables {
    is_turned_down(variable.name, start, end, decisions) or result.has(variable)
  }

  variables.filter(variable => not is_turned_down(variable.name, start, end, decisions))
}

// Whether a span holds the value of a variable that isn't turned down there.
pub spec fn holds_a_value(
  start: Int,
  end: Int,
  text: Str,
  variables: [Variable],
  decisions: [Decision],
) -> Bool {
  start < end and any variable in variables {
    text.slice(start, end) == variable.value
      and not is_turned_down(variable.name, start, end, decisions)
  }
}

// Whether the variable's value is at the place, and could be reported.
pub spec fn Decision.is_well_placed(self, text: Str, variables: [Variable]) -> Bool {
  @place.start < @place.end
    and (any variable in variables {
      variable.name == @name and text.slice(@place.start, @place.end) == variable.value
    })
    and is_reportable(text, @place.start, @place.end)
}

// Whether these are the choices among the decisions, in order and without overlaps.
pub spec fn are_choices_of(choices: [Decision], decisions: [Decision]) -> Bool {
  are_apart(choices)
    and (every choice in choices { choice.kind is :choose and decisions.has(choice) })
    and every made in decisions {
      made.kind is :turn_down or is_chosen(made.name, made.place.start, made.place.end, choices)
    }
}

spec fn are_apart(choices: [Decision]) -> Bool {
  every j in 0..choices.size {
    choices[j].place.start < choices[j].place.end
      and every i in 0..j { choices[i].place.end <= choices[j].place.start }
  }
}

// Returns the choices in the order of the text, each just once.
pub fn checked_choices(
  decisions: [Decision],
  text: Str,
  values: Values,
  keep: [Place],
  variables: ProofOnly<[Variable]>,
) -> List<Decision> fails BadDecision {
  proved require are_values_of(values, variables)

  claim if succeeds {
    are_choices_of(result, decisions) and every choice in result {
      choice.is_well_placed(text, variables)
        and is_clear(choice.place.start, choice.place.end, keep)
    }
  }

  claim if fails BadDecision(bad) {
    decisions.has(bad.decision)
      and bad.decision.has_fault(bad.reason, text, variables, keep, decisions)
  }

  var by_start = decisions.filter(decision => decision.kind is :choose)
  by_start.sort_by_int(choice => choice.place.start)

  var choices = List<Decision>()
  for index, choice in by_start {
    invariant every done in choices {
      by_start[..index].has(done) and done.is_well_placed(text, variables)
    }

    invariant every done in by_start[..index] {
      is_chosen(done.name, done.place.start, done.place.end, choices)
    }

    if choices.last() is some(last) and last.is_repeated_by(choice) { continue }
    check_place(choice, text, values, variables)
    if choices.last() is some(last) and choice.place.start < last.place.end {
      fail BadDecision { decision: choice, reason: :overlaps_choice }
    }

    choices.push(choice)
  }

  check_not_kept(choices, keep)
  choices
}

fn Decision.is_repeated_by(self, other: Decision) -> Bool {
  @name == other.name and @place.start == other.place.start and @place.end == other.place.end
}

// Refuses a decision unless its variable's value is there, and could be reported.
pub fn check_place(decision: Decision, text: Str, values: Values, variables: ProofOnly<[Variable]>)
    fails BadDecision {
  proved require are_values_of(values, variables)

  claim if succeeds { decision.is_well_placed(text, variables) }
  claim if fails BadDecision(bad) {
    bad.decision == decision
      and bad.reason is :unknown_variable | :value_not_there | :cuts_letters_or_digits
      and decision.has_fault(bad.reason, text, variables, [], [])
  }

  Place { start, end, .. } = decision.place
  value = values.get(decision.name.bytes)
    else fail BadDecision { decision, reason: :unknown_variable }
  if start == end or text.slice(start, end) != value {
    fail BadDecision { decision, reason: :value_not_there }
  }

  if not can_report(text, start, end) {
    fail BadDecision { decision, reason: :cuts_letters_or_digits }
  }
}

fn check_not_kept(choices: [Decision], keep: [Place]) fails BadDecision {
  proved require are_apart(choices)

  claim if succeeds {
    every choice in choices { is_clear(choice.place.start, choice.place.end, keep) }
  }

  claim if fails BadDecision(bad) {
    choices.has(bad.decision)
      and bad.reason is :kept
      and not is_clear(bad.decision.place.start, bad.decision.place.end, keep)
  }

  for kept in keep {
    // If any choice overlaps it, so does the first one that ends after its start.
    next = choices.partition_point(choice => choice.place.end <= kept.start)
    if choices.get(next) is some(choice) and choice.place.start < kept.end {
      fail BadDecision { decision: choice, reason: :kept }
    }
  }
}

// What the caller has decided about single places, and whether it can be followed.

import ./boundaries { cuts_letters_or_digits }
import ./places { Place }
import ./variables { Values }

pub type DecisionKind = choose | turn_down

// Only the place's `start` and `end` are read.
pub data Decision { kind: DecisionKind, name: Text, place: Place }

// Makes the place a reference to this variable, whatever else could be there.
pub fn Decision.choose(take name: Text, place: Place) -> Decision {
  Decision { kind: :choose, name, place }
}

// At exactly this place, acts as if the variable didn't exist.
pub fn Decision.turn_down(take name: Text, place: Place) -> Decision {
  Decision { kind: :turn_down, name, place }
}

// Why a decision can't be followed.
pub table Fault          | description: Str {
  unknown_variable       | "no variable has that name"
  value_not_there        | "the place doesn't hold that variable's value"
  cuts_letters_or_digits | "the place starts or ends between two letters or two digits"
  overlaps_choice        | "it overlaps a different choice"
  kept                   | "a kept place is in the way"
  chosen_and_turned_down | "it's both chosen and turned down"
}

pub data BadDecision { decision: Decision, reason: Fault }

pub BadDecision is Shown {
  fn text(self) -> Text {
    place = @decision.place
    "{@decision.name} at bytes {place.start} to {place.end}: {@reason.description}"
  }
}

// Returns the choices in the order of the text, each just once.
pub fn checked_choices(
  decisions: [Decision],
  text: Str,
  values: Values,
  keep: [Place],
) -> List<Decision> fails BadDecision {
  var by_start = decisions.filter(decision => decision.kind is :choose)
  by_start.sort_by_int(choice => choice.place.start)

  var choices = List<Decision>()
  for choice in take by_start {
    if choices.last() is some(last) and last.is_repeated_by(choice) { continue }
    check_place(choice, text, values)
    if choices.last() is some(last) and choice.place.start < last.place.end {
      fail BadDecision { decision: choice, reason: :overlaps_choice }
    }

    choices.push(choice)
  }

  check_not_kept(choices, keep)
  choices
}

fn Decision.is_repeated_by(self, other: Decision) -> Bool {
  @name == other.name and @place.start == other.place.start and @place.end == other.place.end
}

// Refuses a decision unless its variable's value is there, and could be reported.
pub fn check_place(decision: Decision, text: Str, values: Values) fails BadDecision {
  Place { start, end, .. } = decision.place
  value = values.get(decision.name.bytes)
    else fail BadDecision { decision, reason: :unknown_variable }
  if start == end or text.slice(start, end) != value {
    fail BadDecision { decision, reason: :value_not_there }
  }

  if cuts_letters_or_digits(text, start) or cuts_letters_or_digits(text, end) {
    fail BadDecision { decision, reason: :cuts_letters_or_digits }
  }
}

fn check_not_kept(choices: [Decision], keep: [Place]) fails BadDecision {
  for kept in keep {
    // If any choice overlaps it, so does the first one that ends after its start.
    next = choices.partition_point(choice => choice.place.end <= kept.start)
    if choices.get(next) is some(choice) and choice.place.start < kept.end {
      fail BadDecision { decision: choice, reason: :kept }
    }
  }
}

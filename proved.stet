// Laws that follow from the package's claims, which are here only to be proved.

import ./src/assumptions { finds_all_at_boundaries, is_exact }
import ./src/candidates { is_candidate }
import ./src/decisions as decided { holds_a_value, variables_at }
import ./src/places { is_exactly, overlaps }
import ./src/variables as variable_index { has_priority, targets_of }
import ./unexpand { Decision, Place, Syntax, Variable }

// Expanding a template with the same variables never fails, and gives the original text exactly.
pub fn expands_back(
  text: Str,
  variables: [Variable],
  syntax: Syntax,
  keep: [Place],
  decisions: [Decision],
) -> Bool {
  claim result

  template = unexpand.make_template(text, variables, syntax, keep, decisions) catch _ {
    return true
  }

  expanded = unexpand.expand(template.text, variables, syntax) catch _ { return false }
  expanded == text
}

// Where none of the variables that are left has priority for a value, and no other value competes
// for its place, that very place is reported.
pub proof fn tie_is_reported(
  place: Place,
  text: Str,
  variables: [Variable],
  syntax: Syntax,
  keep: [Place],
  decisions: [Decision],
) {
  require is_candidate(place.start, place.end, text, variables, keep, decisions)
  require every variable in variables_at(place.start, place.end, variables, decisions) {
    if text.slice(place.start, place.end) == variable.value {
      not has_priority(variable, variables_at(place.start, place.end, variables, decisions))
    }
  }

  require every other: Place {
    if is_candidate(other.start, other.end, text, variables, keep, decisions)
        and overlaps(place, other.start, other.end) {
      other.start == place.start and other.end == place.end
    }
  }

  claim if unexpand.make_template(text, variables, syntax, keep, decisions) returns template
      and finds_all_at_boundaries(text, targets_of(variables)) {
    any tie in template.ambiguities {
      tie.place.start == place.start and tie.place.end == place.end
    }
  }
}

// A value of eight characters or more, such as a password, never stays in a template unnoticed,
// whatever is beside it.
pub proof fn long_value_is_reported(
  place: Place,
  text: Str,
  variables: [Variable],
  syntax: Syntax,
  keep: [Place],
  decisions: [Decision],
) {
  require holds_a_value(place.start, place.end, text, variables, decisions)
  require text.slice(place.start, place.end) is some(value) and value.char_count() >= 8
  require every kept in keep { not is_exactly(kept, place.start, place.end) }

  claim if unexpand.make_template(text, variables, syntax, keep, decisions) returns template
      and is_exact(text, targets_of(variables)) {
    template.accounts_for(place.start, place.end)
      or any passed in template.passed_over { is_exactly(passed.place, place.start, place.end) }
  }
}

// What the proofs assume of the search, whose library isn't proved. Each of the two assumptions is
// a tested claim of `find_occurrences`, and a claim that needs one has it as a condition.
//
// `is_exact` asks for all that `finds_all_at_boundaries` does, and more, since no boundary cuts
// through letters or digits. That link rests on Unicode's tables and isn't proved, so both are
// tested. The weaker one is kept so that the claims about the cover assume no more than they need.

import ./candidates { has_every_candidate }
import ./decisions { Decision }
import ./passed_over { are_those_not_turned_down }
import ./places { Place }
import ./reportable { is_reportable }
import ./search { Occurrence, are_exact, find_occurrences, has_all_at_boundaries }
import ./turned_down { is_dropped }
import ./variables { Target, Variable, are_targets_of }

// The claims about the cover assume that no possible match is missed. They needn't assume that
// none is invented, since each one that's picked is checked on every call.
pub spec fn finds_all_at_boundaries(text: Str, targets: [Target]) -> Bool {
  if find_occurrences(text, targets) returns occurrences {
    has_all_at_boundaries(occurrences, text, targets)
  } else {
    true
  }
}

// The claims about places that are passed over or turned down assume that nothing reportable is
// missed, even inside a word, and that nothing is invented. To check each such place on every call
// would take quadratic time, since long values can overlap at every byte.
pub spec fn is_exact(text: Str, targets: [Target]) -> Bool {
  if find_occurrences(text, targets) returns occurrences {
    are_exact(occurrences, text, targets)
  } else {
    true
  }
}

// Each assumption is about `all` that the search found. This carries it over to the occurrences
// that are `left`, once those that are turned down have been dropped.
pub proof fn hold_after_dropping(
  all: [Occurrence],
  left: [Occurrence],
  text: Str,
  targets: [Target],
  variables: [Variable],
  keep: [Place],
  decisions: [Decision],
) {
  require are_targets_of(targets, variables)
  require every found in all { is_reportable(text, found.start, found.end) }
  require every found in all { is_dropped(found, targets, decisions) or left.has(found) }
  require every found in left { all.has(found) and not is_dropped(found, targets, decisions) }

  claim if has_all_at_boundaries(all, text, targets) {
    has_every_candidate(left, text, variables, keep, decisions)
  }

  claim if are_exact(all, text, targets) {
    are_those_not_turned_down(left, text, targets, variables, decisions)
  }
}

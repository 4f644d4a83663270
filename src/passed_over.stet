// Finds the values that the replacements and the ties don't account for.

import ./decisions { Decision, holds_a_value, variables_at }
import ./places { Locator, Place, is_exactly }
import ./reportable { is_reportable }
import ./search { Occurrence, is_genuine }
import ./template {
  Ambiguity, PassedOver, Replacement, are_in_order, are_ties_in_order, is_inside_any,
}
import ./turned_down { TurnedDown, are_names_at, is_dropped }
import ./variables { Target, Variable, are_targets_of, are_top_names }

// Lists the places that need a report, and aren't inside a replacement or a tie.
pub fn report_passed_over(
  text: Str,
  targets: [Target],
  occurrences: [Occurrence],
  replacements: [Replacement],
  ties: [Ambiguity],
  keep: [Place],
  turned_down: TurnedDown,
  variables: ProofOnly<[Variable]>,
  decisions: ProofOnly<[Decision]>,
) -> List<PassedOver> {
  proved require are_in_order(replacements) and are_ties_in_order(ties)
  proved require are_targets_of(targets, variables) and turned_down.is_from(decisions)
  proved require every found in occurrences { not is_dropped(found, targets, decisions) }

  claim if are_those_not_turned_down(occurrences, text, targets, variables, decisions) {
    every place: Place {
      if needs_report(place.start, place.end, text, variables, keep, decisions) {
        is_inside_any(place.start, place.end, replacements, ties)
          or any passed in result { is_exactly(passed.place, place.start, place.end) }
      }
    }
  }

  claim if are_those_not_turned_down(occurrences, text, targets, variables, decisions) {
    every passed in result {
      needs_report(passed.place.start, passed.place.end, text, variables, keep, decisions)
        and not is_inside_any(passed.place.start, passed.place.end, replacements, ties)
        and are_names_at(
          passed.names, passed.place.start, passed.place.end, text, variables, decisions,
        )
    }
  }

  entries_for(
    find_passed_over(occurrences, replacements, ties, keep),
    text,
    targets,
    turned_down,
    variables,
    decisions,
  )
}

fn entries_for(
  passed: [Occurrence],
  text: Str,
  targets: [Target],
  turned_down: TurnedDown,
  variables: ProofOnly<[Variable]>,
  decisions: ProofOnly<[Decision]>,
) -> List<PassedOver> {
  proved require are_targets_of(targets, variables) and turned_down.is_from(decisions)
  proved require every found in passed { not is_dropped(found, targets, decisions) }

  claim result.size == passed.size
  claim every i, entry in result {
    is_exactly(entry.place, passed[i].start, passed[i].end)
      and targets.get(passed[i].target) is some(target)
      and are_top_names(
        entry.names,
        target.value,
        variables_at(passed[i].start, passed[i].end, variables, decisions),
      )
  }

  var locator = Locator(text)
  passed.map(found => PassedOver {
    names: turned_down.top_names(found, targets, variables, decisions),
    place: locator.place(found.start, found.end),
  })
}

// Returns the occurrences that are neither wholly inside a replacement or a tie nor exactly a kept
// place, in order of their starts and then their ends.
fn find_passed_over(
  occurrences: [Occurrence],
  replacements: [Replacement],
  ties: [Ambiguity],
  keep: [Place],
) -> List<Occurrence> {
  require every i in 1..occurrences.size { occurrences[i - 1].end <= occurrences[i].end }
  proved require are_in_order(replacements) and are_ties_in_order(ties)

  claim every found in result {
    occurrences.has(found) and is_unaccounted_for(found, replacements, ties, keep)
  }

  claim every found in occurrences {
    if is_unaccounted_for(found, replacements, ties, keep) { result.has(found) }
  }

  kept = Set.of(keep.map(place => (place.start, place.end)))
  var passed = List<Occurrence>(), next_replaced = 0, next_tie = 0
  for index, found in occurrences {
    invariant every earlier in replacements[..next_replaced] {
      index > 0 and earlier.place.end < occurrences[index - 1].end
    }

    invariant every earlier in ties[..next_tie] {
      index > 0 and earlier.place.end < occurrences[index - 1].end
    }

    invariant every done in occurrences[..index] {
      if is_unaccounted_for(done, replacements, ties, keep) { passed.has(done) }
    }

    // Of each list, only the first place that reaches its end can hold it.
    while replacements.get(next_replaced) is some(replaced) and replaced.place.end < found.end {
      next_replaced += 1
    }

    while ties.get(next_tie) is some(tie) and tie.place.end < found.end { next_tie += 1 }

    is_inside = (replacements.get(next_replaced) is some(replaced)
        and replaced.place.start <= found.start)
      or (ties.get(next_tie) is some(tie) and tie.place.start <= found.start)
    if not is_inside and not kept.has((found.start, found.end)) { passed.push(found) }
  }

  // The sort is stable, so those with the same start stay in order of their ends.
  passed.sort_by_int(found => found.start)
  passed
}

// Whether an occurrence is neither inside a replacement or a tie nor exactly a kept place.
spec fn is_unaccounted_for(
  found: Occurrence,
  replacements: [Replacement],
  ties: [Ambiguity],
  keep: [Place],
) -> Bool {
  not is_inside_any(found.start, found.end, replacements, ties)
    and every place in keep { not is_exactly(place, found.start, found.end) }
}

// Whether the caller has to be told of a span: it holds the value of a variable that's left there,
// is long or doesn't cut through letters or digits, and isn't exactly a kept place.
pub spec fn needs_report(
  start: Size,
  end: Size,
  text: Str,
  variables: [Variable],
  keep: [Place],
  decisions: [Decision],
) -> Bool {
  opaque

  holds_a_value(start, end, text, variables, decisions)
    and is_reportable(text, start, end)
    and every place in keep { not is_exactly(place, start, end) }
}

// Whether these are just the reportable spans that hold the value of a variable that's left.
pub spec fn are_those_not_turned_down(
  occurrences: [Occurrence],
  text: Str,
  targets: [Target],
  variables: [Variable],
  decisions: [Decision],
) -> Bool {
  opaque

  (every found in occurrences {
    is_genuine(found, text, targets)
      and holds_a_value(found.start, found.end, text, variables, decisions)
      and is_reportable(text, found.start, found.end)
  })
    and every place: Place {
      if holds_a_value(place.start, place.end, text, variables, decisions)
          and is_reportable(text, place.start, place.end) {
        any found in occurrences { is_exactly(place, found.start, found.end) }
      }
    }
}

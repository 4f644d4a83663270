// Finds the values that the replacements and the ties don't account for.

import ./boundaries { cuts_nothing }
import ./cover { Match }
import ./places { Locator, Place, is_exactly }
import ./search { are_the_occurrences }
import ./template { Ambiguity, PassedOver, Replacement, is_inside_any }
import ./turned_down { TurnedDown }
import ./variables { Target, Variable, are_top_names, have_same_values }

// Lists the places that need a report, and aren't inside a replacement or a tie.
pub fn report_passed_over(
  text: Str,
  targets: [Target],
  occurrences: [Match],
  replacements: [Replacement],
  ties: [Ambiguity],
  keep: [Place],
  turned_down: TurnedDown,
  variables: ProofOnly<[Variable]>,
) -> List<PassedOver> {
  proved require have_same_values(targets, variables)
  proved require every found in occurrences { cuts_nothing(text, found.start, found.end) }

  claim if are_the_occurrences(occurrences, text, targets) {
    every place: Place {
      if needs_report(place.start, place.end, text, variables, keep) {
        is_inside_any(place.start, place.end, replacements, ties)
          or any passed in result { is_exactly(passed.place, place.start, place.end) }
      }
    }
  }

  claim if are_the_occurrences(occurrences, text, targets) {
    every passed in result {
      needs_report(passed.place.start, passed.place.end, text, variables, keep)
        and not is_inside_any(passed.place.start, passed.place.end, replacements, ties)
        and text.slice(passed.place.start, passed.place.end) is some(value)
        and are_top_names(passed.names, value, variables)
    }
  }

  entries_for(find_passed_over(occurrences, replacements, ties, keep), text, targets, turned_down)
}

fn entries_for(
  passed: [Match],
  text: Str,
  targets: [Target],
  turned_down: TurnedDown,
) -> List<PassedOver> {
  claim result.size == passed.size
  claim every i, entry in result { is_exactly(entry.place, passed[i].start, passed[i].end) }

  var locator = Locator(text)
  passed.map(found => PassedOver {
    names: turned_down.top_names(found, targets),
    place: locator.place(found.start, found.end),
  })
}

// Returns the occurrences that are neither wholly inside a replacement or a tie nor exactly a kept
// place, in order of their starts and then their ends.
fn find_passed_over(
  occurrences: [Match],
  replacements: [Replacement],
  ties: [Ambiguity],
  keep: [Place],
) -> List<Match> {
  require every i in 1..occurrences.size { occurrences[i - 1].end <= occurrences[i].end }

  claim every found in result {
    occurrences.has(found) and is_left(found, replacements, ties, keep)
  }

  claim every found in occurrences {
    if is_left(found, replacements, ties, keep) { result.has(found) }
  }

  kept = Set.of(keep.map(place => (place.start, place.end)))
  var passed = List<Match>(), next_replaced = 0, next_tie = 0
  for index, found in occurrences {
    invariant every earlier in replacements[..next_replaced] {
      index > 0 and earlier.place.end < occurrences[index - 1].end
    }

    invariant every earlier in ties[..next_tie] {
      index > 0 and earlier.place.end < occurrences[index - 1].end
    }

    invariant every done in occurrences[..index] {
      if is_left(done, replacements, ties, keep) { passed.has(done) }
    }

    // Of each list, only the first place that reaches its end can hold it.
    while replacements.get(next_replaced) is some(replaced) and replaced.place.end < found.end {
      next_replaced += 1
    }

    while ties.get(next_tie) is some(tie) and tie.place.end < found.end { next_tie += 1 }

    is_inside = (replacements.get(next_replaced) is some(replaced)
        and replaced.place.start <= found.start)
      or (ties.get(next_tie) is some(tie) and tie.place.start <= found.start)
    if not is_inside and not kept.has((found.start, found.end)) { passed.push(found) }
  }

  // The sort is stable, so those with the same start stay in order of their ends.
  passed.sort_by_int(found => found.start)
  passed
}

spec fn is_left(
  found: Match,
  replacements: [Replacement],
  ties: [Ambiguity],
  keep: [Place],
) -> Bool {
  not is_inside_any(found.start, found.end, replacements, ties)
    and every place in keep { not is_exactly(place, found.start, found.end) }
}

// Whether the caller has to be told of a span: it holds some variable's value, doesn't cut through
// letters or digits, and isn't exactly a kept place.
pub spec fn needs_report(
  start: Size,
  end: Size,
  text: Str,
  variables: [Variable],
  keep: [Place],
) -> Bool {
  opaque

  start < end
    and (any variable in variables { text.slice(start, end) == variable.value })
    and cuts_nothing(text, start, end)
    and every place in keep { not is_exactly(place, start, end) }
}

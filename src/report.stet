// Turns the picked matches and the caller's choices into a template's replacements and ties.

import ./cover { are_apart, covered }
import ./decisions { Decision, variables_at }
import ./doubts { Judge }
import ./places { Locator, is_exactly, overlaps }
import ./search { Occurrence, is_genuine }
import ./template { Ambiguity, Replacement, are_in_order, are_ties_in_order, picked_bytes }
import ./turned_down { TurnedDown, are_names_at, is_dropped }
import ./variables { Target, Variable, are_targets_of, has_priority, sole_name_has_priority }

// Makes a replacement of each match that has one name, and a tie of each that has several.
pub fn report_picked(
  text: Str,
  picked: [Occurrence],
  targets: [Target],
  turned_down: TurnedDown,
  variables: ProofOnly<[Variable]>,
  decisions: ProofOnly<[Decision]>,
) -> (List<Replacement>, List<Ambiguity>) {
  proved require are_targets_of(targets, variables) and turned_down.is_from(decisions)
  proved require are_apart(picked) and every found in picked {
    is_genuine(found, text, targets) and not is_dropped(found, targets, decisions)
  }

  claim are_reports_of(result.0, result.1, picked)
  claim every replaced in result.0 {
    not replaced.is_chosen and is_settled(replaced, text, variables, decisions)
  }

  claim every tie in result.1 {
    tie.names.size >= 2
      and are_names_at(tie.names, tie.place.start, tie.place.end, text, variables, decisions)
  }

  var replacements = List<Replacement>(), ties = List<Ambiguity>()
  var locator = Locator(text), judge = Judge(text)
  for index, found in picked {
    invariant are_reports_of(replacements, ties, picked[..index])
    invariant every replaced in replacements {
      not replaced.is_chosen and is_settled(replaced, text, variables, decisions)
    }

    invariant every tie in ties {
      tie.names.size >= 2
        and are_names_at(tie.names, tie.place.start, tie.place.end, text, variables, decisions)
    }

    names = turned_down.top_names(found, targets, variables, decisions)
    place = locator.place(found.start, found.end)
    if names.size > 1 {
      ties.push(Ambiguity { names, place })
    } else {
      proof sole_name_has_priority(
        names,
        targets[found.target].value,
        variables_at(found.start, found.end, variables, decisions),
      )
      doubts = judge.doubts_about(found.start, found.end, names[0])
      replacements.push(Replacement { name: names[0], place, doubts })
    }
  }

  (replacements, ties)
}

// Makes a replacement of each of the caller's choices.
pub fn report_choices(text: Str, choices: [Decision]) -> List<Replacement> {
  claim result.size == choices.size
  claim every i, replaced in result {
    choices[i].is_about(replaced.name, replaced.place.start, replaced.place.end)
      and replaced.is_chosen
      and replaced.doubts.is_empty()
  }

  var locator = Locator(text)
  choices.map(choice => Replacement {
    name: choice.name,
    place: locator.place(choice.place.start, choice.place.end),
    doubts: [],
    is_chosen: true,
  })
}

// Puts both kinds of replacement in one list, in the order of the text.
pub fn merged(
  take settled: List<Replacement>,
  take chosen: List<Replacement>,
) -> List<Replacement> {
  proved require are_in_order(settled) and are_in_order(chosen)
  proved require every replaced in settled {
    every choice in chosen {
      not overlaps(choice.place, replaced.place.start, replaced.place.end)
    }
  }

  claim are_in_order(result) and is_permutation(result, old settled + old chosen)

  settled.append(chosen)
  settled.sort_by_int(replaced => replaced.place.start)
  settled
}

// Whether the replacements and the ties share out the matches' places between them.
spec fn are_reports_of(
  replacements: [Replacement],
  ties: [Ambiguity],
  picked: [Occurrence],
) -> Bool {
  are_in_order(replacements)
    and are_ties_in_order(ties)
    and picked_bytes(replacements) + ties.sum(tie => tie.place.end - tie.place.start)
      == covered(picked)
    and (every replaced in replacements {
      any found in picked { is_exactly(replaced.place, found.start, found.end) }
    })
    and (every tie in ties {
      any found in picked { is_exactly(tie.place, found.start, found.end) }
    })
    and (every found in picked {
      (any replaced in replacements { is_exactly(replaced.place, found.start, found.end) })
        or any tie in ties { is_exactly(tie.place, found.start, found.end) }
    })
    and every tie in ties {
      every replaced in replacements {
        not overlaps(tie.place, replaced.place.start, replaced.place.end)
      }
    }
}

// Whether the place holds the variable's value, and no other that's left there is its equal.
pub spec fn is_settled(
  replaced: Replacement,
  text: Str,
  variables: [Variable],
  decisions: [Decision],
) -> Bool {
  left = variables_at(replaced.place.start, replaced.place.end, variables, decisions)
  any variable in left {
    variable.name == replaced.name
      and text.slice(replaced.place.start, replaced.place.end) == variable.value
      and has_priority(variable, left)
  }
}

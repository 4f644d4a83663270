// Which variables are left at a place, once the caller has turned some down.

import ./decisions {
  BadDecision, Decision, check_place, holds_a_value, is_turned_down, variables_at,
}
import ./places { Place }
import ./reportable { is_reportable }
import ./search { Occurrence, is_genuine }
import ./variables {
  Target, Values, Variable, are_targets_of, are_top_names, are_values_of, is_distinct,
}

// Each entry is a start, an end and a name.
pub type TurnedDown { entries: Set<(Size, Size, Str)> }

pub spec fn TurnedDown.is_from(self, decisions: [Decision]) -> Bool {
  (every made in decisions {
    made.kind is :choose or @entries.has((made.place.start, made.place.end, made.name[..]))
  })
    and every entry in @entries {
      any made in decisions {
        made.kind is :turn_down and entry == (made.place.start, made.place.end, made.name[..])
      }
    }
}

// Whether every variable that has the occurrence's value is turned down there.
pub spec fn is_dropped(found: Occurrence, targets: [Target], decisions: [Decision]) -> Bool {
  targets.get(found.target) is some(target) and every holder in target.holders {
    is_turned_down(holder.name, found.start, found.end, decisions)
  }
}

pub proof fn dropped_unless_held(
  found: Occurrence,
  text: Str,
  targets: [Target],
  variables: [Variable],
  decisions: [Decision],
) {
  require are_targets_of(targets, variables) and is_genuine(found, text, targets)

  claim is_dropped(found, targets, decisions)
    != holds_a_value(found.start, found.end, text, variables, decisions)
}

// Whether these names share the top priority among the variables that are left at a place.
pub spec fn are_names_at(
  names: [Text],
  start: Int,
  end: Int,
  text: Str,
  variables: [Variable],
  decisions: [Decision],
) -> Bool {
  text.slice(start, end) is some(value)
    and are_top_names(names, value, variables_at(start, end, variables, decisions))
}

// Refuses a decision that turns down at a wrong place, and a choice that's also turned down.
pub fn TurnedDown.checked(
  decisions: [Decision],
  text: Str,
  values: Values,
  targets: [Target],
  occurrences: [Occurrence],
  variables: ProofOnly<[Variable]>,
) -> TurnedDown fails BadDecision {
  proved require are_values_of(values, variables) and are_targets_of(targets, variables)
  proved require every found in occurrences { is_reportable(text, found.start, found.end) }

  claim if succeeds {
    result.is_from(decisions) and every made in decisions {
      made.kind is :turn_down
        or not is_turned_down(made.name, made.place.start, made.place.end, decisions)
    }
  }

  claim if succeeds and every found in occurrences { is_genuine(found, text, targets) } {
    every made in decisions { made.kind is :choose or made.is_well_placed(text, variables) }
  }

  claim if fails BadDecision(bad) {
    decisions.has(bad.decision)
      and bad.reason is not :kept
      and bad.decision.has_fault(bad.reason, text, variables, [], decisions)
  }

  var entries = Set<(Size, Size, Str)>()
  if decisions.all(decision => decision.kind is :choose) { return TurnedDown { entries } }

  sightings = Sightings.at(decisions, targets, occurrences)
  for index, decision in decisions {
    invariant TurnedDown { entries }.is_from(decisions[..index])
    invariant if every found in occurrences { is_genuine(found, text, targets) } {
      every made in decisions[..index] {
        made.kind is :choose or made.is_well_placed(text, variables)
      }
    }

    if decision.kind is :turn_down {
      if not sightings.confirm(decision) { check_place(decision, text, values, variables) }
      entries.put((decision.place.start, decision.place.end, decision.name[..]))
    }
  }

  for decision in decisions {
    if decision.kind is :choose
        and entries.has((decision.place.start, decision.place.end, decision.name[..])) {
      fail BadDecision { decision, reason: :chosen_and_turned_down }
    }
  }

  TurnedDown { entries }
}

fn TurnedDown.has(self, name: Str, found: Occurrence) -> Bool {
  @entries.has((found.start, found.end, name))
}

// Drops the occurrences where no variable is left.
pub fn TurnedDown.drop_from(
  self,
  edit occurrences: List<Occurrence>,
  targets: [Target],
  decisions: ProofOnly<[Decision]>,
) {
  proved require @is_from(decisions) and every target in targets { target.holders.size > 0 }

  claim every found in occurrences {
    (old occurrences).has(found) and not is_dropped(found, targets, decisions)
  }

  claim every found in old occurrences {
    is_dropped(found, targets, decisions) or occurrences.has(found)
  }

  if @entries.is_empty() { return }
  occurrences.retain(
    found => targets[found.target].holders.any(holder => not @has(holder.name, found))
  )
}

// Returns the names that share the top priority among the variables that are left. Many may have
// the value, so this reads no further than those.
pub fn TurnedDown.top_names(
  self,
  found: Occurrence,
  targets: [Target],
  variables: ProofOnly<[Variable]>,
  decisions: ProofOnly<[Decision]>,
) -> List<Text> {
  proved require @is_from(decisions) and are_targets_of(targets, variables)
  proved require not is_dropped(found, targets, decisions)

  claim targets.get(found.target) is some(target)
    and are_top_names(
      result,
      target.value,
      variables_at(found.start, found.end, variables, decisions),
    )

  holders = targets[found.target].holders
  var names = List<Text>(), top = Int.min_value()

  // Most places have one name, and a report may list millions.
  names.reserve_exact(1)
  for index, holder in holders {
    invariant is_distinct(names) and (names.size > 0 or top == Int.min_value())
    invariant every name in names {
      any done in holders[..index] {
        done.name == name
          and done.priority == top
          and not is_turned_down(name, found.start, found.end, decisions)
      }
    }

    invariant every done in holders[..index] {
      is_turned_down(done.name, found.start, found.end, decisions)
        or (done.priority == top and names.has(done.name))
    }

    if holder.priority < top { break }
    if not @has(holder.name, found) {
      top = holder.priority
      names.push(holder.name)
    }
  }

  names
}

// What the search found at the decisions' places. To read those again would take quadratic time,
// since long values can overlap at every byte, and each can be turned down.
type Sightings { target_of: Map<Str, Size>, found: Set<Occurrence> }

fn Sightings.at(decisions: [Decision], targets: [Target], occurrences: [Occurrence]) -> Sightings {
  claim every found in result.found { occurrences.has(found) }
  claim every name, index in result.target_of {
    targets.get(index) is some(target) and any holder in target.holders { holder.name == name }
  }

  var target_of = Map<Str, Size>()
  for index, target in targets {
    for holder in target.holders { target_of.put(holder.name[..], index) }
  }

  spans = Set.of(decisions.map(decision => (decision.place.start, decision.place.end)))
  Sightings {
    target_of,
    found: Set.of(occurrences.filter(found => spans.has((found.start, found.end)))),
  }
}

// Whether the search found the variable's value at the decision's place.
fn Sightings.confirm(self, decision: Decision) -> Bool {
  Place { start, end, .. } = decision.place
  start < end
    and @target_of.get(decision.name[..]) is some(target)
    and @found.has(Occurrence { start, end, target })
}

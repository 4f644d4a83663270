// Which variables are left at a place, once the caller has turned some down.

import ./cover { Match }
import ./decisions { BadDecision, Decision, check_place }
import ./places { Place }
import ./variables { Target, Values }

// Each entry is a start, an end and a name.
pub type TurnedDown { entries: Set<(Size, Size, Str)> }

pub fn TurnedDown.checked(
  decisions: [Decision],
  text: Str,
  values: Values,
  targets: [Target],
  occurrences: [Match],
) -> TurnedDown fails BadDecision {
  var entries = Set<(Size, Size, Str)>()
  if decisions.all(decision => decision.kind is :choose) { return TurnedDown { entries } }

  sightings = Sightings.at(decisions, targets, occurrences)
  for decision in decisions {
    if decision.kind is :turn_down {
      if not sightings.confirm(decision) { check_place(decision, text, values) }
      entries.put((decision.place.start, decision.place.end, decision.name[..]))
    }
  }

  for decision in decisions {
    if decision.kind is :choose
        and entries.has((decision.place.start, decision.place.end, decision.name[..])) {
      fail BadDecision { decision, reason: :chosen_and_turned_down }
    }
  }

  TurnedDown { entries }
}

fn TurnedDown.has(self, name: Str, found: Match) -> Bool {
  @entries.has((found.start, found.end, name))
}

// Drops the occurrences where no variable is left.
pub fn TurnedDown.drop_from(self, edit occurrences: List<Match>, targets: [Target]) {
  if @entries.is_empty() { return }
  occurrences.retain(
    found => targets[found.target].holders.any(holder => not @has(holder.name, found))
  )
}

// Returns the names that share the top priority among the variables that are left. Many may have
// the value, so this reads no further than those.
pub fn TurnedDown.top_names(self, found: Match, targets: [Target]) -> List<Text> {
  var names = List<Text>(), top = Int.min_value()

  // Most places have one name, and a report may list millions.
  names.reserve_exact(1)
  for holder in targets[found.target].holders {
    if holder.priority < top { break }
    if not @has(holder.name, found) {
      top = holder.priority
      names.push(holder.name)
    }
  }

  names
}

// What the search found at the decisions' places. To read those again would take quadratic time,
// since long values can overlap at every byte, and each can be turned down.
type Sightings { target_of: Map<Str, Size>, found: Set<Match> }

fn Sightings.at(decisions: [Decision], targets: [Target], occurrences: [Match]) -> Sightings {
  var target_of = Map<Str, Size>()
  for index, target in targets {
    for holder in target.holders { target_of.put(holder.name[..], index) }
  }

  spans = Set.of(decisions.map(decision => (decision.place.start, decision.place.end)))
  Sightings {
    target_of,
    found: Set.of(occurrences.filter(found => spans.has((found.start, found.end)))),
  }
}

// Whether the search found the variable's value at the decision's place.
fn Sightings.confirm(self, decision: Decision) -> Bool {
  Place { start, end, .. } = decision.place
  start < end
    and @target_of.get(decision.name[..]) is some(target)
    and @found.has(Match { start, end, target })
}

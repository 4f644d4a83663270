// Which variables are left at a place, once the caller has turned some down.

import ./cover { Match }
import ./decisions { BadDecision, Decision, check_place }
import ./variables { Target, Values }

// Each entry is a start, an end and a name.
pub type TurnedDown { entries: Set<(Size, Size, Str)> }

pub fn TurnedDown.checked(decisions: [Decision], text: Str, values: Values) -> TurnedDown
    fails BadDecision {
  var entries = Set<(Size, Size, Str)>()
  for decision in decisions {
    if decision.kind is :turn_down {
      check_place(decision, text, values)
      entries.put((decision.place.start, decision.place.end, decision.name[..]))
    }
  }

  for decision in decisions {
    if decision.kind is :choose
        and entries.has((decision.place.start, decision.place.end, decision.name[..])) {
      fail BadDecision { decision, reason: :chosen_and_turned_down }
    }
  }

  TurnedDown { entries }
}

fn TurnedDown.has(self, name: Str, found: Match) -> Bool {
  @entries.has((found.start, found.end, name))
}

// Drops the occurrences where no variable is left.
pub fn TurnedDown.drop_from(self, edit occurrences: List<Match>, targets: [Target]) {
  if @entries.is_empty() { return }
  occurrences.retain(
    found => targets[found.target].holders.any(holder => not @has(holder.name, found))
  )
}

// Returns the names that share the top priority among the variables that are left. Many may have
// the value, so this reads no further than those.
pub fn TurnedDown.top_names(self, found: Match, targets: [Target]) -> List<Text> {
  var names = List<Text>(), top = Int.min_value()
  for holder in targets[found.target].holders {
    if holder.priority < top { break }
    if not @has(holder.name, found) {
      top = holder.priority
      names.push(holder.name)
    }
  }

  names
}

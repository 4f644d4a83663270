// Picks the places that a template lists, and says in the caller's terms which those could be.

import ./boundaries { is_between_boundaries, is_whole }
import ./cover { are_apart, covered }
import ./decisions { Decision, are_choices_of, holds_a_value, overlaps_no_choice }
import ./places { Place, is_clear, overlaps }
import ./search { Occurrence, is_genuine }
import ./turned_down { dropped_unless_held, is_dropped }
import ./variables { Target, Variable, are_targets_of }

// Returns the matches to replace or report besides the choices, in order.
pub fn pick(
  text: Str,
  targets: [Target],
  occurrences: [Occurrence],
  keep: [Place],
  choices: [Decision],
  variables: ProofOnly<[Variable]>,
  decisions: ProofOnly<[Decision]>,
) -> List<Occurrence> {
  proved require are_targets_of(targets, variables) and are_choices_of(choices, decisions)
  proved require every found in occurrences { not is_dropped(found, targets, decisions) }

  claim are_apart(result) and every found in result {
    is_genuine(found, text, targets)
      and not is_dropped(found, targets, decisions)
      and is_whole(text, found.start, found.end)
      and is_candidate(found.start, found.end, text, variables, keep, decisions)
  }

  claim if has_every_candidate(occurrences, text, variables, keep, decisions) {
    every rival: List<Place> {
      if is_rival(rival, text, variables, keep, decisions) {
        rival.sum(place => place.end - place.start) <= covered(result)
      }
    }
  }

  claim if has_every_candidate(occurrences, text, variables, keep, decisions) {
    every place: Place {
      if is_candidate(place.start, place.end, text, variables, keep, decisions) {
        any found in result { overlaps(place, found.start, found.end) }
      }
    }
  }

  avoided = keep + choices.map(choice => choice.place)
  prove every place: Place {
    is_clear(place.start, place.end, avoided)
      == (is_clear(place.start, place.end, keep)
        and overlaps_no_choice(place.start, place.end, decisions))
  }

  matches = search.avoiding(search.at_boundaries(occurrences, text), avoided)
  picked = cover.best_cover(matches)
  if not picked.all(found => is_genuine(found, text, targets)) {
    panic("the search only finds real matches")
  }

  prove every found in picked {
    is_candidate(found.start, found.end, text, variables, keep, decisions)
  } by {
    dropped_unless_held(found, text, targets, variables, decisions)
  }

  prove if has_every_candidate(occurrences, text, variables, keep, decisions) {
    has_every_candidate(matches, text, variables, keep, decisions)
  }

  prove every rival: List<Place> {
    if has_every_candidate(occurrences, text, variables, keep, decisions)
        and is_rival(rival, text, variables, keep, decisions) {
      rival.sum(place => place.end - place.start) <= covered(picked)
    }
  } by {
    prove cover.is_cover(matches_at(rival, matches), matches)
  }

  picked
}

// Whether a span holds the value of a variable that's left there, starts and ends at boundaries,
// and is clear of the places that are kept or chosen. These are the places of README.md's matches.
pub spec fn is_candidate(
  start: Size,
  end: Size,
  text: Str,
  variables: [Variable],
  keep: [Place],
  decisions: [Decision],
) -> Bool {
  holds_a_value(start, end, text, variables, decisions)
    and is_between_boundaries(text, start, end)
    and is_clear(start, end, keep)
    and overlaps_no_choice(start, end, decisions)
}

// Some candidates, in order and without overlaps.
pub spec fn is_rival(
  places: [Place],
  text: Str,
  variables: [Variable],
  keep: [Place],
  decisions: [Decision],
) -> Bool {
  (every place in places {
    is_candidate(place.start, place.end, text, variables, keep, decisions)
  }) and every i in 1..places.size { places[i - 1].end <= places[i].start }
}

// Whether there's an occurrence for each candidate.
pub spec fn has_every_candidate(
  occurrences: [Occurrence],
  text: Str,
  variables: [Variable],
  keep: [Place],
  decisions: [Decision],
) -> Bool {
  every place: Place {
    if is_candidate(place.start, place.end, text, variables, keep, decisions) {
      any found in occurrences { found.start == place.start and found.end == place.end }
    }
  }
}

// The matches at some places.
spec fn matches_at(places: [Place], matches: [Occurrence]) -> [Occurrence] {
  require every place in places {
    any found in matches { found.start == place.start and found.end == place.end }
  }

  claim result.size == places.size
  claim every i, found in result {
    matches.has(found) and found.start == places[i].start and found.end == places[i].end
  }

  claim covered(result) == places.sum(place => place.end - place.start)

  last = places.last() else return []
  found =
    matches.first_where(found => found.start == last.start and found.end == last.end) else return []
  matches_at(places[..places.size - 1], matches) + [found]
}

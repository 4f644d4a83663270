// Picks the places that a template lists, and says in the caller's terms which those could be.

import ./boundaries { is_between_boundaries, is_whole }
import ./cover { Match, are_apart, covered }
import ./places { Place, is_clear, overlaps }
import ./search { has_every_match, is_genuine }
import ./variables { Target, Variable, have_same_values }

// Returns the matches to replace or report, in order.
pub fn pick(
  text: Str,
  targets: [Target],
  occurrences: [Match],
  keep: [Place],
  variables: ProofOnly<[Variable]>,
) -> List<Match> {
  proved require have_same_values(targets, variables)

  claim are_apart(result) and every found in result {
    is_genuine(found, text, targets)
      and is_whole(text, found.start, found.end)
      and is_candidate(found.start, found.end, text, variables, keep)
  }

  claim if has_every_match(occurrences, text, targets) {
    every rival: List<Place> {
      if is_rival(rival, text, variables, keep) {
        rival.sum(place => place.end - place.start) <= covered(result)
      }
    }
  }

  claim if has_every_match(occurrences, text, targets) {
    every place: Place {
      if is_candidate(place.start, place.end, text, variables, keep) {
        any found in result { overlaps(place, found.start, found.end) }
      }
    }
  }

  matches = search.avoiding(search.at_boundaries(occurrences, text), keep)
  picked = cover.best_cover(matches)
  if not picked.all(found => is_genuine(found, text, targets)) {
    panic("the search only finds real matches")
  }

  prove if has_every_match(occurrences, text, targets) {
    has_every_candidate(matches, text, variables, keep)
  }

  prove every rival: List<Place> {
    if has_every_match(occurrences, text, targets) and is_rival(rival, text, variables, keep) {
      rival.sum(place => place.end - place.start) <= covered(picked)
    }
  } by {
    prove cover.is_choice(matches_at(rival, matches), matches)
  }

  picked
}

// Whether a span holds some variable's value, starts and ends at boundaries, and isn't kept.
pub spec fn is_candidate(
  start: Size,
  end: Size,
  text: Str,
  variables: [Variable],
  keep: [Place],
) -> Bool {
  start < end
    and (any variable in variables { text.slice(start, end) == variable.value })
    and is_between_boundaries(text, start, end)
    and is_clear(start, end, keep)
}

// Some candidates, in order and without overlaps.
pub spec fn is_rival(places: [Place], text: Str, variables: [Variable], keep: [Place]) -> Bool {
  (every place in places { is_candidate(place.start, place.end, text, variables, keep) })
    and every i in 1..places.size { places[i - 1].end <= places[i].start }
}

// Whether there's a match for each candidate.
spec fn has_every_candidate(
  matches: [Match],
  text: Str,
  variables: [Variable],
  keep: [Place],
) -> Bool {
  every place: Place {
    if is_candidate(place.start, place.end, text, variables, keep) {
      any found in matches { found.start == place.start and found.end == place.end }
    }
  }
}

// The matches at some places.
spec fn matches_at(places: [Place], matches: [Match]) -> [Match] {
  require every place in places {
    any found in matches { found.start == place.start and found.end == place.end }
  }

  claim result.size == places.size
  claim every i, found in result {
    matches.has(found) and found.start == places[i].start and found.end == places[i].end
  }

  claim covered(result) == places.sum(place => place.end - place.start)

  last = places.last() else return []
  found =
    matches.first_where(found => found.start == last.start and found.end == last.end) else return []
  matches_at(places[..places.size - 1], matches) + [found]
}

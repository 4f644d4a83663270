// Finds the values that the replacements and the ties don't account for.

import ./cover { Match }
import ./places { Place }

// Returns the occurrences that are neither wholly inside a chosen match nor exactly a kept place,
// in order of their starts and then their ends.
pub fn find_passed_over(occurrences: [Match], chosen: [Match], keep: [Place]) -> List<Match> {
  require every i in 1..occurrences.size { occurrences[i - 1].end <= occurrences[i].end }

  kept = Set.of(keep.map(place => (place.start, place.end)))
  var passed = List<Match>(), next = 0
  for found in occurrences {
    // Only the first chosen match that reaches its end can hold it.
    while next < chosen.size and chosen[next].end < found.end { next += 1 }
    is_inside = next < chosen.size and chosen[next].start <= found.start
    if not is_inside and not kept.has((found.start, found.end)) { passed.push(found) }
  }

  // The sort is stable, so those with the same start stay in order of their ends.
  passed.sort_by_int(found => found.start)
  passed
}

// Finds every place where a value is written out.

import extra/multi_search
import ./boundaries { Boundaries, is_whole }
import ./cover { Match }
import ./places { Place }
import ./variables { Target }

// The search's tables are limited to 4 GB, which it takes megabytes of values to fill.
pub data ValuesTooLarge {}

pub ValuesTooLarge is Shown {
  fn text(self) -> Text { "searching for these values would take more than 4 GB" }
}

// Returns the matches that start and end at boundaries, even those that overlap, in order of their
// ends.
pub fn find_matches(text: Str, targets: [Target]) -> List<Match> fails ValuesTooLarge {
  claim if succeeds {
    every found in result { is_whole(text, found.start, found.end) }
  }

  var needles = List<[u8]>()
  for target in targets { needles.push(target.value.bytes) }
  searcher = multi_search.compile(needles, :overlapping, ignore_case: false)
    else fail ValuesTooLarge {}

  boundaries = Boundaries(text)
  var matches = List<Match>()
  searcher.each_end(text, (end, target) => {
    invariant every found in matches { is_whole(text, found.start, found.end) }

    start = end - targets[target].value.size
    if boundaries.has(start) and boundaries.has(end) { matches.push(Match { start, end, target }) }
  })

  matches
}

// Whether the span really holds its target's value, which the library's search isn't proved to
// give.
pub fn is_genuine(found: Match, text: Str, targets: [Target]) -> Bool {
  targets.get(found.target) is some(target) and text.slice(found.start, found.end) == target.value
}

// Drops the matches that overlap any of the places. `matches` has to be in order of their ends.
pub fn avoiding(matches: [Match], avoided: [Place]) -> List<Match> {
  claim every found in result { matches.has(found) }

  by_start = avoided.sorted_by(place => place.start)
  var left = List<Match>(), passed = 0, avoided_until = 0
  for found in matches {
    while passed < by_start.size and by_start[passed].start < found.end {
      avoided_until = max(avoided_until, by_start[passed].end)
      passed += 1
    }

    if found.start >= avoided_until { left.push(found) }
  }

  left
}

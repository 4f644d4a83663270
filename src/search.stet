// Finds every place where a value is written out.

import extra/multi_search
import ./boundaries { Boundaries }
import ./cover { Match }
import ./variables { Target }

// The search's tables are limited to 4 GB, which it takes megabytes of values to fill.
pub data ValuesTooLarge {}

pub ValuesTooLarge is Shown {
  fn text(self) -> Text { "searching for these values would take more than 4 GB" }
}

// Returns the matches that start and end at boundaries, even those that overlap, in order of their
// ends.
pub fn find_matches(text: Str, targets: [Target]) -> List<Match> fails ValuesTooLarge {
  var needles = List<[u8]>()
  for target in targets { needles.push(target.value.bytes) }
  searcher = multi_search.compile(needles, :overlapping, ignore_case: false)
    else fail ValuesTooLarge {}

  boundaries = Boundaries(text)
  var matches = List<Match>()
  searcher.each_end(text, (end, target) => {
    start = end - targets[target].value.size
    if boundaries.has(start) and boundaries.has(end) { matches.push(Match { start, end, target }) }
  })

  matches
}

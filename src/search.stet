// Finds every place where a value is written out.

import extra/multi_search
import ./boundaries { Boundaries, is_between_boundaries, is_whole }
import ./places { Place, is_clear }
import ./reportable { can_report, is_reportable }
import ./variables { Target }

// A span of the text that holds the value of the target with this index. It's only a match if it
// also starts and ends at boundaries, and overlaps no kept or chosen place.
pub data Occurrence { start: Size, end: Size, target: Size } where start < end

// The search's tables are limited to 4 GB, which it takes megabytes of values to fill.
pub data ValuesTooLarge {}

pub ValuesTooLarge is Shown {
  fn text(self) -> Text { "searching for these values would take more than 4 GB" }
}

// Returns the spans that hold a value and can be reported, even those that overlap, in order of
// their ends.
pub fn find_occurrences(text: Str, targets: [Target]) -> List<Occurrence> fails ValuesTooLarge {
  claim if succeeds {
    every found in result { is_reportable(text, found.start, found.end) }
  }

  // The library doesn't prove its search. assumptions.stet says what rests on each of these.
  tested claim if succeeds { has_all_at_boundaries(result, text, targets) }
  tested claim if succeeds { are_exact(result, text, targets) }

  var needles = List<[u8]>()
  for target in targets { needles.push(target.value.bytes) }
  searcher = multi_search.compile(needles, :overlapping, ignore_case: false)
    else fail ValuesTooLarge {}

  var occurrences = List<Occurrence>()
  searcher.each_end(text, (end, target) => {
    invariant every found in occurrences { is_reportable(text, found.start, found.end) }

    start = end - targets[target].value.size
    if can_report(text, start, end) { occurrences.push(Occurrence { start, end, target }) }
  })

  occurrences
}

// Whether each span that holds a value between boundaries is among them. There may be others.
pub spec fn has_all_at_boundaries(occurrences: [Occurrence], text: Str, targets: [Target]) -> Bool {
  every target in targets {
    every start in 0..text.size {
      end = start + target.value.size
      if text.slice(start, end) == target.value and is_between_boundaries(text, start, end) {
        any found in occurrences {
          found.start == start and found.end == end and is_genuine(found, text, targets)
        }
      }
    }
  }
}

// Whether each of them holds its value, and each reportable span that holds a value is among them.
pub spec fn are_exact(occurrences: [Occurrence], text: Str, targets: [Target]) -> Bool {
  opaque

  (every found in occurrences { is_genuine(found, text, targets) }) and every target in targets {
    every start in 0..text.size {
      end = start + target.value.size
      if text.slice(start, end) == target.value and is_reportable(text, start, end) {
        any found in occurrences { found.start == start and found.end == end }
      }
    }
  }
}

// Whether the span really holds its target's value, which the library's search isn't proved to
// give.
pub fn is_genuine(found: Occurrence, text: Str, targets: [Target]) -> Bool {
  targets.get(found.target) is some(target) and text.slice(found.start, found.end) == target.value
}

// Returns the occurrences that start and end at boundaries.
pub fn at_boundaries(occurrences: [Occurrence], text: Str) -> List<Occurrence> {
  claim every found in result {
    occurrences.has(found)
      and is_whole(text, found.start, found.end)
      and is_between_boundaries(text, found.start, found.end)
  }

  claim every found in occurrences {
    if is_between_boundaries(text, found.start, found.end) { result.has(found) }
  }

  boundaries = Boundaries(text)
  var whole = List<Occurrence>()
  for index, found in occurrences {
    // With a filter in place of this loop, the proof takes a long search.
    invariant every done in occurrences[..index] {
      if is_between_boundaries(text, done.start, done.end) { whole.has(done) }
    }

    if boundaries.has(found.start) and boundaries.has(found.end) { whole.push(found) }
  }

  whole
}

// Drops the occurrences that overlap any of the places.
pub fn avoiding(occurrences: [Occurrence], avoided: [Place]) -> List<Occurrence> {
  require every i in 1..occurrences.size { occurrences[i - 1].end <= occurrences[i].end }

  claim every found in result {
    occurrences.has(found) and is_clear(found.start, found.end, avoided)
  }

  claim every found in occurrences {
    if is_clear(found.start, found.end, avoided) { result.has(found) }
  }

  by_start = avoided.sorted_by(place => place.start)
  var clear = List<Occurrence>(), reached = 0, avoided_until = 0
  for found in occurrences {
    invariant 0 <= reached <= by_start.size and is_furthest_end(avoided_until, by_start[..reached])

    while reached < by_start.size and by_start[reached].start < found.end {
      invariant every place in by_start[..reached] { place.start < found.end }

      avoided_until = max(avoided_until, by_start[reached].end)
      reached += 1
    }

    if found.start >= avoided_until { clear.push(found) }
  }

  clear
}

spec fn is_furthest_end(end: Int, places: [Place]) -> Bool {
  (every place in places { place.end <= end })
    and (end == 0 or any place in places { place.end == end })
}

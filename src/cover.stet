// Picks among overlapping matches, by weighted interval scheduling.

part cover_proofs

import ./search { Occurrence }

// Returns the matches that cover the most bytes without overlapping, in order. Of covers that
// are as large, it takes one with the fewest matches.
pub fn best_cover(matches: [Occurrence]) -> List<Occurrence> {
  require every i in 1..matches.size { matches[i - 1].end <= matches[i].end }

  claim is_cover(result, matches) and are_apart(result)
  claim every other: List<Occurrence> {
    if is_cover(other, matches) { covered(other) <= covered(result) }
  }

  claim every found in matches {
    any taken in result { taken.start < found.end and found.start < taken.end }
  }

  best = best_scores(matches)
  var backward = List<Occurrence>(), unread = matches.size
  while unread > 0 {
    decreases unread
    invariant covered(backward) + best[unread].bytes == best[matches.size].bytes
    invariant every found in backward { matches.has(found) }
    invariant every i in 1..backward.size { backward[i].end <= backward[i - 1].start }
    invariant if unread > 0 and backward.size > 0 {
      matches[unread - 1].end <= backward[backward.size - 1].start
    }

    if best[unread] == best[unread - 1] {
      unread -= 1
    } else {
      backward.push(matches[unread - 1])
      unread = count_ending_by(matches, matches[unread - 1].start)
    }
  }

  prove every other: List<Occurrence> {
    if is_cover(other, matches) { covered(other) <= best[matches.size].bytes }
  } by {
    if is_cover(other, matches) { no_cover_beats(other, matches, best, matches.size) }
  }

  in_order = backward.reversed()
  prove every found in matches {
    any taken in in_order { taken.start < found.end and found.start < taken.end }
  } by {
    leaves_no_room(in_order, matches, best, found)
  }

  in_order
}

// A cover is some of the matches, in order and without overlaps.
pub spec fn is_cover(cover: [Occurrence], matches: [Occurrence]) -> Bool {
  (every found in cover { matches.has(found) })
    and every i in 1..cover.size { cover[i - 1].end <= cover[i].start }
}

pub spec fn are_apart(cover: [Occurrence]) -> Bool {
  every j in 0..cover.size {
    every i in 0..j { cover[i].end <= cover[j].start }
  }
}

pub spec fn covered(cover: [Occurrence]) -> Int { cover.sum(found => found.end - found.start) }

type Score { bytes: Int, count: Int }

fn Score.beats(self, other: Score) -> Bool {
  @bytes > other.bytes or (@bytes == other.bytes and @count < other.count)
}

// Item n of the result is the best score that the first n matches can make.
fn best_scores(matches: [Occurrence]) -> List<Score> {
  proved require is_by_end(matches)

  claim result.size == matches.size + 1 and are_best(result, matches)

  var best: List<Score> = [Score { bytes: 0, count: 0 }]
  for index, found in matches {
    before = best[count_ending_by(matches, found.start)]
    if_taken = Score { bytes: before.bytes + found.end - found.start, count: before.count + 1 }
    best.push(if if_taken.beats(best[index]) { if_taken } else { best[index] })
  }

  best
}

fn count_ending_by(matches: [Occurrence], at: Size) -> Size {
  proved require is_by_end(matches)

  claim result == ending_by(matches, at)

  matches.partition_point(found => found.end <= at)
}

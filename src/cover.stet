// Chooses among overlapping matches, by weighted interval scheduling.

part cover_proofs

import ./search { Occurrence }

// Returns the matches that cover the most bytes without overlapping, in order. Of choices that
// cover as much, it takes one with the fewest matches.
pub fn best_cover(matches: [Occurrence]) -> List<Occurrence> {
  require every i in 1..matches.size { matches[i - 1].end <= matches[i].end }

  claim is_choice(result, matches) and are_apart(result)
  claim every other: List<Occurrence> {
    if is_choice(other, matches) { covered(other) <= covered(result) }
  }

  claim every found in matches {
    any taken in result { taken.start < found.end and found.start < taken.end }
  }

  best = best_scores(matches)
  var chosen = List<Occurrence>(), left = matches.size
  while left > 0 {
    decreases left
    invariant covered(chosen) + best[left].bytes == best[matches.size].bytes
    invariant every found in chosen { matches.has(found) }
    invariant every i in 1..chosen.size { chosen[i].end <= chosen[i - 1].start }
    invariant if left > 0 and chosen.size > 0 {
      matches[left - 1].end <= chosen[chosen.size - 1].start
    }

    if best[left] == best[left - 1] {
      left -= 1
    } else {
      chosen.push(matches[left - 1])
      left = count_ending_by(matches, matches[left - 1].start)
    }
  }

  prove every other: List<Occurrence> {
    if is_choice(other, matches) { covered(other) <= best[matches.size].bytes }
  } by {
    if is_choice(other, matches) { no_choice_beats(other, matches, best, matches.size) }
  }

  in_order = chosen.reversed()
  prove every found in matches {
    any taken in in_order { taken.start < found.end and found.start < taken.end }
  } by {
    leaves_no_room(in_order, matches, best, found)
  }

  in_order
}

// Some of the matches, in order and without overlaps.
pub spec fn is_choice(choice: [Occurrence], matches: [Occurrence]) -> Bool {
  (every found in choice { matches.has(found) })
    and every i in 1..choice.size { choice[i - 1].end <= choice[i].start }
}

pub spec fn are_apart(choice: [Occurrence]) -> Bool {
  every j in 0..choice.size {
    every i in 0..j { choice[i].end <= choice[j].start }
  }
}

pub spec fn covered(choice: [Occurrence]) -> Int { choice.sum(found => found.end - found.start) }

type Score { bytes: Int, count: Int }

fn Score.beats(self, other: Score) -> Bool {
  @bytes > other.bytes or (@bytes == other.bytes and @count < other.count)
}

// Item n of the result is the best score that the first n matches can make.
fn best_scores(matches: [Occurrence]) -> List<Score> {
  proved require is_by_end(matches)

  claim result.size == matches.size + 1 and are_best(result, matches)

  var best: List<Score> = [Score { bytes: 0, count: 0 }]
  for index, found in matches {
    before = best[count_ending_by(matches, found.start)]
    if_taken = Score { bytes: before.bytes + found.end - found.start, count: before.count + 1 }
    best.push(if if_taken.beats(best[index]) { if_taken } else { best[index] })
  }

  best
}

fn count_ending_by(matches: [Occurrence], at: Size) -> Size {
  proved require is_by_end(matches)

  claim result == ending_by(matches, at)

  matches.partition_point(found => found.end <= at)
}

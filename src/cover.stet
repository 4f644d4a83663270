// Chooses among overlapping matches, by weighted interval scheduling.

// A span of the text that holds the value of the target with this index.
pub data Match { start: Size, end: Size, target: Size } where start < end

// Returns the matches that cover the most bytes without overlapping, in order. Of choices that
// cover as much, it takes one with the fewest matches. `matches` has to be in order of their ends.
pub fn best_cover(matches: [Match]) -> List<Match> {
  best = best_scores(matches)
  var chosen = List<Match>(), left = matches.size
  while left > 0 {
    if best[left] == best[left - 1] {
      left -= 1
    } else {
      chosen.push(matches[left - 1])
      left = count_ending_by(matches, matches[left - 1].start)
    }
  }

  chosen.reversed()
}

type Score { bytes: Int, count: Int }

fn Score.beats(self, other: Score) -> Bool {
  @bytes > other.bytes or (@bytes == other.bytes and @count < other.count)
}

// Item n of the result is the best score that the first n matches can make.
fn best_scores(matches: [Match]) -> List<Score> {
  var best: List<Score> = [Score { bytes: 0, count: 0 }]
  for index, found in matches {
    before = best[count_ending_by(matches, found.start)]
    if_taken = Score { bytes: before.bytes + found.end - found.start, count: before.count + 1 }
    best.push(if if_taken.beats(best[index]) { if_taken } else { best[index] })
  }

  best
}

fn count_ending_by(matches: [Match], at: Size) -> Size {
  matches.partition_point(found => found.end <= at)
}

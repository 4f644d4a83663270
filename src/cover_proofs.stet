// Why the table of best scores bounds every cover.

part of cover

spec fn is_by_end(matches: [Occurrence]) -> Bool {
  every j in 0..matches.size {
    every i in 0..j { matches[i].end <= matches[j].end }
  }
}

spec fn ending_by(matches: [Occurrence], at: Int) -> Int {
  claim 0 <= result <= matches.size
  claim every i in 0..result { matches[i].end <= at }
  claim result == matches.size or matches[result].end > at

  matches.find_where(found => found.end > at) else matches.size
}

// Each score is the better of leaving a match out and taking it.
spec fn are_best(best: [Score], matches: [Occurrence]) -> Bool {
  1 <= best.size <= matches.size + 1 and best[0].bytes == 0 and every i in 0..best.size - 1 {
    before = ending_by(matches, matches[i].start)
    before <= i
      and best[i + 1].bytes
        == max(best[i].bytes, best[before].bytes + matches[i].end - matches[i].start)
      and (best[i + 1] == best[i]
        or best[i + 1].bytes == best[before].bytes + matches[i].end - matches[i].start)
  }
}

// No cover from the first `count` matches covers more than the table says.
proof fn no_cover_beats(cover: [Occurrence], matches: [Occurrence], best: [Score], count: Int) {
  require is_by_end(matches) and best.size == matches.size + 1 and are_best(best, matches)
  require is_cover(cover, matches) and 0 <= count <= matches.size
  require cover.size == 0 or matches[..count].has(cover[cover.size - 1])
  decreases count

  claim covered(cover) <= best[count].bytes

  if count == 0 { return }
  if cover.size > 0 and cover[cover.size - 1] == matches[count - 1] {
    earlier = cover[..cover.size - 1]
    no_cover_beats(earlier, matches, best, ending_by(matches, matches[count - 1].start))
  } else {
    no_cover_beats(cover, matches, best, count - 1)
  }
}

// A best cover has no room for another match, since adding that one would cover more.
proof fn leaves_no_room(
  cover: [Occurrence],
  matches: [Occurrence],
  best: [Score],
  found: Occurrence,
) {
  require is_by_end(matches) and best.size == matches.size + 1 and are_best(best, matches)
  require is_cover(cover, matches) and covered(cover) == best[matches.size].bytes
  require matches.has(found)

  claim any taken in cover { taken.start < found.end and found.start < taken.end }

  at = ending_by(cover, found.start)
  if at == cover.size or found.end <= cover[at].start {
    // This would beat the best score, which no cover does. So there's no such gap.
    larger = cover[..at] + [found] + cover[at..]
    no_cover_beats(larger, matches, best, matches.size)
  }
}

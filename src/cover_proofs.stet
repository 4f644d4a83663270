// Why the table of best scores bounds every choice of matches.

part of cover

spec fn is_by_end(matches: [Occurrence]) -> Bool {
  every j in 0..matches.size {
    every i in 0..j { matches[i].end <= matches[j].end }
  }
}

spec fn ending_by(matches: [Occurrence], at: Int) -> Int {
  claim 0 <= result <= matches.size
  claim every i in 0..result { matches[i].end <= at }
  claim result == matches.size or matches[result].end > at

  matches.find_where(found => found.end > at) else matches.size
}

// Each score is the better of leaving a match out and taking it.
spec fn are_best(best: [Score], matches: [Occurrence]) -> Bool {
  1 <= best.size <= matches.size + 1 and best[0].bytes == 0 and every i in 0..best.size - 1 {
    before = ending_by(matches, matches[i].start)
    before <= i
      and best[i + 1].bytes
        == max(best[i].bytes, best[before].bytes + matches[i].end - matches[i].start)
      and (best[i + 1] == best[i]
        or best[i + 1].bytes == best[before].bytes + matches[i].end - matches[i].start)
  }
}

// No choice from the first `count` matches covers more than the table says.
proof fn no_choice_beats(choice: [Occurrence], matches: [Occurrence], best: [Score], count: Int) {
  require is_by_end(matches) and best.size == matches.size + 1 and are_best(best, matches)
  require is_choice(choice, matches) and 0 <= count <= matches.size
  require choice.size == 0 or matches[..count].has(choice[choice.size - 1])
  decreases count

  claim covered(choice) <= best[count].bytes

  if count == 0 { return }
  if choice.size > 0 and choice[choice.size - 1] == matches[count - 1] {
    earlier = choice[..choice.size - 1]
    no_choice_beats(earlier, matches, best, ending_by(matches, matches[count - 1].start))
  } else {
    no_choice_beats(choice, matches, best, count - 1)
  }
}

// A best choice has no room for another match, since adding that one would cover more.
proof fn leaves_no_room(
  chosen: [Occurrence],
  matches: [Occurrence],
  best: [Score],
  found: Occurrence,
) {
  require is_by_end(matches) and best.size == matches.size + 1 and are_best(best, matches)
  require is_choice(chosen, matches) and covered(chosen) == best[matches.size].bytes
  require matches.has(found)

  claim any taken in chosen { taken.start < found.end and found.start < taken.end }

  at = ending_by(chosen, found.start)
  if at == chosen.size or found.end <= chosen[at].start {
    larger = chosen[..at] + [found] + chosen[at..]

    // These two contradict each other, so there's no such gap.
    prove covered(larger) > covered(chosen)
    no_choice_beats(larger, matches, best, matches.size)
  }
}

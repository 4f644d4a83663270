fn best_spans(spans: [(Size, Size)]) -> List<(Size, Size)> {
  matches = spans.map(((start, end)) => Occurrence { start, end, target: 0 })
  best_cover(matches.sorted_by(found => found.end)).map(found => (found.start, found.end))
}

test "two matches beat a longer one that covers less" {
  expect best_spans([(0, 4), (2, 7), (5, 9)]) == [(0, 4), (5, 9)]
}

test "a later match beats the leftmost if it covers more" {
  expect best_spans([(0, 3), (2, 9)]) == [(2, 9)]
}

test "one match beats two that cover the same" {
  expect best_spans([(0, 2), (2, 4), (0, 4)]) == [(0, 4)]
}

test "the earlier of two equal matches wins" { expect best_spans([(0, 3), (2, 5)]) == [(0, 3)] }

test "no matches make an empty cover" { expect best_spans([]).is_empty() }

type Offset = Int where 0 <= it < 10
type Length = Int where 1 <= it <= 5

test "no subset covers more, or as much with fewer matches" (drawn: [(Offset, Length); 8]) {
  spans: List<(Size, Size)> = drawn.map(((start, length)) => (start, start + length))
  best = best_spans(spans)
  expect is_disjoint(best) and best.all(span => spans.has(span))

  var subsets: List<List<(Size, Size)>> = [[]]
  for span in spans { subsets.append(subsets.map(subset => subset + [span])) }
  for subset in subsets.filter(is_disjoint) { expect score(subset) <= score(best) }
}

fn is_disjoint(spans: [(Size, Size)]) -> Bool {
  spans.all(a => spans.count(b => a.0 < b.1 and b.0 < a.1) == 1)
}

fn score(spans: [(Size, Size)]) -> (Int, Int) { (spans.sum(span => span.1 - span.0), -spans.size) }

test "a span is genuine only if it holds its own target's value" {
  targets = [Target { value: "ab", holders: [] }, Target { value: "b", holders: [] }]
  expect is_genuine(Occurrence { start: 0, end: 2, target: 0 }, "ab", targets)
  expect not is_genuine(Occurrence { start: 0, end: 2, target: each(1, 2) }, "ab", targets)
  expect not is_genuine(Occurrence { start: 1, end: 3, target: 1 }, "ab", targets)
}

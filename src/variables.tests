fn variable(name: Str, value: Str, priority: Int = 0) -> Variable {
  Variable { name, value, priority }
}

test "a name that no reference could spell is refused" {
  expect values_by_name([variable("db port", "1")]) fails :bad_name("db port")
}

test "a name may be repeated only with the same value" {
  expect values_by_name([variable("A", "1"), variable("A", "1")]).size == 1
  expect values_by_name([variable("A", "1"), variable("A", "2")]) fails :conflicting_values("A")
}

test "a value belongs to the names with its highest priority" {
  targets = targets_of([
    variable("A", "x", -1),
    variable("B", "x"),
    variable("C", "y", 2),
    variable("D", "y", 1),
    variable("E", "y", 2),
  ])

  expect targets == [Target { value: "x", names: ["B"] }, Target { value: "y", names: ["C", "E"] }]
}

test "a repeated variable doesn't tie with itself" {
  expect targets_of([variable("A", "x"), variable("A", "x")])
    == [Target { value: "x", names: ["A"] }]
}

test "an empty value isn't looked for" { expect targets_of([variable("A", "")]).is_empty() }

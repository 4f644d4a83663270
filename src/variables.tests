fn variable(name: Str, value: Str, priority: Int = 0) -> Variable {
  Variable { name, value, priority }
}

test "a name that no reference could spell is refused" {
  expect values_by_name([variable("db port", "1")]) fails :bad_name("db port")
}

test "a name may be repeated only with the same value" {
  expect values_by_name([variable("A", "1"), variable("A", "1")]).size == 1
  expect values_by_name([variable("A", "1"), variable("A", "2")]) fails :conflicting_values("A")
}

test "a value's variables are ranked by priority, and then as they were given" {
  targets = targets_of([
    variable("A", "x", -1),
    variable("B", "x"),
    variable("C", "y", 2),
    variable("D", "y", 1),
    variable("E", "y", 2),
  ])

  expect targets.map(target => target.value) == ["x", "y"]
  expect targets[0].holders.map(holder => holder.name) == ["B", "A"]
  expect targets[1].holders.map(holder => holder.name) == ["C", "E", "D"]
}

test "a repeated variable doesn't tie with itself" {
  expect targets_of([variable("A", "x", each(-1, 0)), variable("A", "x")])
    == [Target { value: "x", holders: [variable("A", "x")] }]
}

test "an empty value isn't looked for" { expect targets_of([variable("A", "")]).is_empty() }

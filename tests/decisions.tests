import unexpand { Ambiguity, BadDecision, Decision, Fault, Place, Replacement, Syntax, Template }
import ./helpers { choose, is_done, passed, span, template_of, turn_down, variables_of }

const folders: List<Str> = ["HOME=/home/ann", "APP=/home/ann/app"]

fn decided(text: Str, settings: [Str], decisions: [Decision]) -> Template {
  template_of(text, settings, decisions: decisions)
}

fn refusal(
  text: Str,
  settings: [Str],
  decisions: [Decision],
  keep: [Place] = [],
) -> (Decision, Fault) {
  _ = template_of(text, settings, keep, decisions) catch BadDecision(bad) {
    return (bad.decision, bad.reason)
  }

  panic("expected a refusal")
}

test "a tie is settled by choosing one variable, or by turning the other down" {
  text = "serve --port 8080 --admin-port 8080"
  settings = ["PORT=8080", "ADMIN_PORT=8080"]
  template = decided(text, settings, [choose("ADMIN_PORT", 31, 35)])
  expect template.text == "serve --port 8080 --admin-port $ADMIN_PORT"
  expect template.ambiguities == [Ambiguity { names: ["PORT", "ADMIN_PORT"], place: span(13, 17) }]

  done = decided(text, settings, [choose("ADMIN_PORT", 31, 35), turn_down("ADMIN_PORT", 13, 17)])
  expect done.text == "serve --port $PORT --admin-port $ADMIN_PORT" and is_done(done)
  expect done.replacements.map(found => found.is_chosen) == [false, true]
}

test "a shorter value takes over from one that's turned down" {
  template = decided("/home/ann/app-old", folders, [turn_down("APP", 0, 13)])
  expect template.text == "$HOME/app-old" and is_done(template)
}

test "a choice beats a longer value, which is then passed over" {
  template = decided("/home/ann/app-old", folders, [choose("HOME", 0, 9)])
  expect template.text == "$HOME/app-old"
  expect template.passed_over == [passed(["APP"], 0, 13)]
}

test "a choice confirms a coincidence" {
  template = decided("/home/ann/app-old", folders, [choose("APP", 0, 13)])
  expect template.text == "$APP-old" and is_done(template)
  expect template.replacements
    == [Replacement { name: "APP", place: span(0, 13), doubts: [], is_chosen: true }]
}

test "a choice takes a place inside a longer word or number" {
  text = `prod_db ${PORT:-8080} 80,443`
  settings = ["ENV=prod", "PORT=8080", "HTTP=80", "HTTPS=443"]
  choices = [choose("ENV", 0, 4), choose("PORT", 16, 20), choose("HTTP", 22, 24)]
  template = decided(text, settings, choices)
  expect template.text == `${ENV}_db $${PORT:-$PORT} $HTTP,443`
  expect template.coincidences().is_empty()
  expect template.passed_over == [passed(["HTTPS"], 25, 28)]

  done = decided(text, settings, choices + [turn_down("HTTPS", 25, 28)])
  expect done.text == template.text and is_done(done)
}

test "the others go by their priorities where one is turned down, and nowhere else" {
  var variables = variables_of(["A=5000", "B=5000", "C=5000"])
  variables[0].priority = 1
  decisions = [turn_down("A", 0, 4), choose("C", 5, 9)]
  template = unexpand.make_template("5000 5000 5000", variables, Syntax.dollar(), [], decisions)
  expect template.text == "5000 $C $A"
  expect template.ambiguities == [Ambiguity { names: ["B", "C"], place: span(0, 4) }]
  expect template.coincidences().map(found => (found.name, found.place)) == [("A", span(10, 14))]
  expect template.passed_over.is_empty()
}

test "a lower priority takes over with its own doubts, however far apart they are" {
  var variables = variables_of(["B=5000", "A=5000", "A=5000"])
  variables[0].priority = Int.min_value()
  variables[2].priority = Int.max_value()
  decisions = [turn_down("A", 2, 6), turn_down("A", 9, 13), turn_down("A", 15, 19)]
  text = "a=5000 b=5000 _5000"
  template = unexpand.make_template(text, variables, Syntax.dollar(), [], decisions)
  expect template.text == "a=$B b=$B _5000"
  expect template.coincidences().map(found => found.place) == [span(2, 6)]
  expect template.passed_over == [passed(["B"], 15, 19)]
}

test "a variable may be turned down inside a kept or a chosen place" {
  decisions = [turn_down("HOME", 0, 9)]
  kept = template_of("/home/ann/app", folders, [span(0, 13)], decisions)
  expect kept.text == "/home/ann/app" and is_done(kept)
  expect decided("/home/ann/app", folders, decisions + [choose("APP", 0, 13)]).text == "$APP"
}

test "the rest of the text gets the best cover that a choice leaves" {
  text = "/srv/app/data/logs"
  settings = ["A=/srv/app/data", "B=data/logs", "C=/srv"]
  expect decided(text, settings, []).text == "$A/logs"

  template = decided(text, settings, [choose("B", 9, 18)])
  expect template.text == "$C/app/$B"
  expect template.replacements.map(found => found.is_chosen) == [false, true]
  expect template.passed_over == [passed(["A"], 0, 13)]
}

test "a decision's line and column aren't read" {
  choices = [Decision.choose("ENV", Place { start: 6, end: 10, line: 9, column: 9 })]
  variables = variables_of(["ENV=prod"])
  template = unexpand.make_template(`café_prod {x}`, variables, Syntax.python_format(), [], choices)
  expect template.text == `café_{ENV} {{x}}`
  expect template.replacements.map(found => found.place)
    == [Place { start: 6, end: 10, line: 1, column: 6 }]
}

test "a decision fails unless its variable's value stands at its place" {
  (name, start, end, reason) = each(
    ("HOST", 5, 9, Fault.unknown_variable),
    ("PART", 5, 9, Fault.value_not_there),
    ("PORT", 4, 8, Fault.value_not_there),
    ("PORT", 9, 5, Fault.value_not_there),
    ("PORT", 20, 24, Fault.value_not_there),
    ("PORT", 5, 5, Fault.value_not_there),
    ("EMPTY", 5, 5, Fault.value_not_there),
    ("PORT", 11, 15, Fault.cuts_letters_or_digits),
    ("PART", 0, 2, Fault.cuts_letters_or_digits),
  )

  decision = each(choose(name, start, end), turn_down(name, start, end))
  settings = ["PORT=8080", "EMPTY=", "PART=po"]
  expect refusal("port 8080 18080", settings, [decision]) == (decision, reason)
}

test "a place that cuts a character in two doesn't hold a value" {
  decision = each(choose("A", 1, 3), turn_down("A", 1, 3))
  expect refusal("éé", ["A=é"], [decision]) == (decision, :value_not_there)
}

test "different choices may touch, but not overlap" {
  choices = [choose("HOME", 0, 9), choose("APP", 0, 13)]
  expect refusal("/home/ann/app", folders, choices) == (choices[1], :overlaps_choice)

  rivals = [choose("A", 0, 1), choose("B", 0, 1)]
  expect refusal("--", ["A=-", "B=-"], rivals) == (rivals[1], :overlaps_choice)
  expect decided("--", ["A=-", "B=-"], [choose("B", 1, 2), choose("A", 0, 1)]).text == "$A$B"
}

test "a choice isn't blamed for overlapping one that's misplaced" {
  misplaced = choose("APP", each(0, 1, 2), 5)
  expect refusal(" /home/ann", folders, [choose("HOME", 1, 10), misplaced])
    == (misplaced, :value_not_there)
}

test "a choice fails just where a kept place would block a match" {
  choice = choose("HOME", 0, 9)
  blocking = each(span(6, 9), span(0, 9), span(8, 13), span(3, 3))
  expect refusal("/home/ann/app", folders, [choice], [blocking]) == (choice, :kept)

  beside = [span(0, 0), span(9, 9), span(9, 13)]
  expect template_of("/home/ann/app", folders, beside, [choice]).text == "$HOME/app"
}

test "a variable can't be both chosen and turned down at one place" {
  both = [choose("HOME", 0, 9), turn_down("HOME", 0, 9)]
  expect refusal("/home/ann/app", folders, each(both[..], both.reversed()[..]))
    == (both[0], :chosen_and_turned_down)
}

test "a choice may be repeated" {
  again = Decision.choose("HOME", Place { start: 0, end: 9, line: each(1, 2), column: 1 })
  template = decided("/home/ann/app", folders, [choose("HOME", 0, 9), again])
  expect template.text == "$HOME/app" and template.replacements.size == 1
}

test "a reserved name can't be chosen" {
  variables = variables_of(["self=prod"])
  expect unexpand.make_template(
    "a_prod",
    variables,
    Syntax.jinja(),
    [],
    [choose("self", 2, 6)],
  ) fails :reserved_name("self")
}

test "a reserved name may be turned down" {
  variables = variables_of(["self=prod"])
  decisions = [turn_down("self", 0, 4)]
  expect unexpand.make_template("prod", variables, Syntax.jinja(), [], decisions).text == "prod"
}

test "bad variables are refused before bad decisions" {
  expect decided("x", ["1A=x"], [choose("B", 0, 1)]) fails :bad_name("1A")
}

import unexpand {
  Ambiguity, BadDecision, Decision, Fault, PassedOver, Place, Replacement, Syntax, Template,
}
import ./helpers { choose, span, template_of, variables_of }

const folders: List<Str> = ["HOME=/home/ann", "APP=/home/ann/app"]

fn decided(text: Str, settings: [Str], decisions: [Decision]) -> Template {
  template_of(text, settings, decisions: decisions)
}

fn refusal(
  text: Str,
  settings: [Str],
  decisions: [Decision],
  keep: [Place] = [],
) -> (Decision, Fault) {
  _ = template_of(text, settings, keep, decisions) catch BadDecision(bad) {
    return (bad.decision, bad.reason)
  }

  panic("expected a refusal")
}

fn passed(names: [Text], start: Size, end: Size) -> PassedOver {
  PassedOver { names, place: span(start, end) }
}

fn is_done(template: Template) -> Bool {
  template.coincidences().is_empty()
    and template.ambiguities.is_empty()
    and template.passed_over.is_empty()
}

test "a choice settles one tie, and leaves another" {
  text = "serve --port 8080 --admin-port 8080"
  settings = ["PORT=8080", "ADMIN_PORT=8080"]
  template = decided(text, settings, [choose("ADMIN_PORT", 31, 35)])
  expect template.text == "serve --port 8080 --admin-port $ADMIN_PORT"
  expect template.ambiguities == [Ambiguity { names: ["PORT", "ADMIN_PORT"], place: span(13, 17) }]
}

test "a choice beats a longer value, which is then passed over" {
  template = decided("/home/ann/app-old", folders, [choose("HOME", 0, 9)])
  expect template.text == "$HOME/app-old"
  expect template.passed_over == [passed(["APP"], 0, 13)]
}

test "a choice confirms a coincidence" {
  template = decided("/home/ann/app-old", folders, [choose("APP", 0, 13)])
  expect template.text == "$APP-old" and is_done(template)
  expect template.replacements
    == [Replacement { name: "APP", place: span(0, 13), doubts: [], is_chosen: true }]
}

test "a choice takes a place inside a longer word or number" {
  text = `prod_db ${PORT:-8080} 80,443`
  settings = ["ENV=prod", "PORT=8080", "HTTP=80", "HTTPS=443"]
  choices = [choose("ENV", 0, 4), choose("PORT", 16, 20), choose("HTTP", 22, 24)]
  template = decided(text, settings, choices)
  expect template.text == `${ENV}_db $${PORT:-$PORT} $HTTP,443`
  expect template.coincidences().is_empty()
  expect template.passed_over == [passed(["HTTPS"], 25, 28)]
}

test "the rest of the text gets the best cover that a choice leaves" {
  text = "/srv/app/data/logs"
  settings = ["A=/srv/app/data", "B=data/logs", "C=/srv"]
  expect decided(text, settings, []).text == "$A/logs"

  template = decided(text, settings, [choose("B", 9, 18)])
  expect template.text == "$C/app/$B"
  expect template.replacements.map(found => found.is_chosen) == [false, true]
  expect template.passed_over == [passed(["A"], 0, 13)]
}

test "a decision's line and column aren't read" {
  choices = [Decision.choose("ENV", Place { start: 6, end: 10, line: 9, column: 9 })]
  variables = variables_of(["ENV=prod"])
  template = unexpand.make_template(`café_prod {x}`, variables, Syntax.python_format(), [], choices)
  expect template.text == `café_{ENV} {{x}}`
  expect template.replacements.map(found => found.place)
    == [Place { start: 6, end: 10, line: 1, column: 6 }]
}

test "a decision fails unless its variable's value stands at its place" {
  (name, start, end, reason) = each(
    ("HOST", 5, 9, Fault.unknown_variable),
    ("PORT", 4, 8, Fault.value_not_there),
    ("PORT", 9, 5, Fault.value_not_there),
    ("PORT", 20, 24, Fault.value_not_there),
    ("PORT", 5, 5, Fault.value_not_there),
    ("EMPTY", 5, 5, Fault.value_not_there),
    ("PORT", 11, 15, Fault.cuts_letters_or_digits),
    ("PART", 0, 2, Fault.cuts_letters_or_digits),
  )

  decision = choose(name, start, end)
  settings = ["PORT=8080", "EMPTY=", "PART=po"]
  expect refusal("port 8080 18080", settings, [decision]) == (decision, reason)
}

test "a place that cuts a character in two doesn't hold a value" {
  decision = choose("A", 1, 3)
  expect refusal("éé", ["A=é"], [decision]) == (decision, :value_not_there)
}

test "different choices may touch, but not overlap" {
  choices = [choose("HOME", 0, 9), choose("APP", 0, 13)]
  expect refusal("/home/ann/app", folders, choices) == (choices[1], :overlaps_choice)

  rivals = [choose("A", 0, 1), choose("B", 0, 1)]
  expect refusal("--", ["A=-", "B=-"], rivals) == (rivals[1], :overlaps_choice)
  expect decided("--", ["A=-", "B=-"], [choose("B", 1, 2), choose("A", 0, 1)]).text == "$A$B"
}

test "a choice isn't blamed for overlapping one that's misplaced" {
  misplaced = choose("APP", each(0, 1, 2), 5)
  expect refusal(" /home/ann", folders, [choose("HOME", 1, 10), misplaced])
    == (misplaced, :value_not_there)
}

test "a choice fails just where a kept place would block a match" {
  choice = choose("HOME", 0, 9)
  blocking = each(span(6, 9), span(0, 9), span(8, 13), span(3, 3))
  expect refusal("/home/ann/app", folders, [choice], [blocking]) == (choice, :kept)

  beside = [span(0, 0), span(9, 9), span(9, 13)]
  expect template_of("/home/ann/app", folders, beside, [choice]).text == "$HOME/app"
}

test "a choice may be repeated" {
  again = Decision.choose("HOME", Place { start: 0, end: 9, line: each(1, 2), column: 1 })
  template = decided("/home/ann/app", folders, [choose("HOME", 0, 9), again])
  expect template.text == "$HOME/app" and template.replacements.size == 1
}

test "a reserved name can't be chosen" {
  variables = variables_of(["self=prod"])
  expect unexpand.make_template(
    "a_prod",
    variables,
    Syntax.jinja(),
    [],
    [choose("self", 2, 6)],
  ) fails :reserved_name("self")
}

test "bad variables are refused before bad decisions" {
  expect decided("x", ["1A=x"], [choose("B", 0, 1)]) fails :bad_name("1A")
}

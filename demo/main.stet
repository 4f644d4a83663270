// Turns a settings file into a template. It shows what needs a second look, decides each of those
// places, and makes the template again until nothing is left to check.

import unexpand { Decision, Place, Syntax, Template, Variable }

const settings = """
  root = /home/ann/shop
  log = /home/ann/logs/shop.log
  backup = /mnt/home/ann
  host = db.example.com
  db_port = 5000
  timeout = 5000
  max_rows = 50000
  owner = ann
  socket = /run/db_5000.sock
  banner = Everything is $5
  """

const variables: List<Variable> = [
  Variable { name: "HOME", value: "/home/ann" },
  Variable { name: "APP_DIR", value: "/home/ann/shop", priority: 1 },
  Variable { name: "PWD", value: "/home/ann/shop" },
  Variable { name: "DB_HOST", value: "db.example.com" },
  Variable { name: "DB_PORT", value: "5000" },
  Variable { name: "USER", value: "ann" },
  Variable { name: "DB_USER", value: "ann" },
]

// A real program would ask its user. This is the variable that's meant on each line in doubt.
table meant_on(line: Int) -> Str? {
  3    => "USER"
  8    => "DB_USER"
  9    => "DB_PORT"
  else => none
}

// Chooses the name that's meant, or else turns them all down.
fn decide(names: [Text], place: Place) -> List<Decision> {
  if names.first_where(name => name == meant_on(place.line)) is some(name) {
    Console.print("  Choose {name}.")
    return [Decision.choose(name, place)]
  }

  Console.print("  Turn down {names.join(" and ")}.")
  names.map(name => Decision.turn_down(name, place))
}

// Returns the decisions about all that a report leaves to check.
fn review(report: Template) -> List<Decision> {
  var decisions = List<Decision>()
  for tie in report.ambiguities {
    Console.print("Line {tie.place.line} could be {tie.names.join(" or ")}.")
    decisions += decide(tie.names, tie.place)
  }

  for found in report.coincidences() {
    reasons = found.doubts.map(doubt => doubt.description).join(", and ")
    Console.print("Line {found.place.line} may not be {found.name}: {reasons}.")
    decisions += decide([found.name], found.place)
  }

  for passed in report.passed_over {
    Console.print("Line {passed.place.line} still has the value of {passed.names.join(" or ")}.")
    decisions += decide(passed.names, passed.place)
  }

  decisions
}

fn main() {
  var decisions = List<Decision>()
  loop {
    template = unexpand.make_template(settings, variables, Syntax.dollar(), decisions: decisions)

    // Turning a variable down can bring up another, so it may take several rounds.
    answers = review(template)
    if answers.is_empty() {
      Console.print("Nothing is left to check.\n\n{template.text}")
      return
    }

    decisions += answers
  }
}

// Turns a settings file into a template, shows what needs a second look, and then makes the
// template again without the coincidences, and shows what that one passes over.

import unexpand { Syntax, Variable }

const settings = """
  root = /home/ann/shop
  log = /home/ann/logs/shop.log
  backup = /mnt/home/ann
  host = db.example.com
  db_port = 5000
  timeout = 5000
  max_rows = 50000
  owner = ann
  socket = /run/db_5000.sock
  banner = Everything is $5
  """

const variables: List<Variable> = [
  Variable { name: "HOME", value: "/home/ann" },
  Variable { name: "APP_DIR", value: "/home/ann/shop", priority: 1 },
  Variable { name: "PWD", value: "/home/ann/shop" },
  Variable { name: "DB_HOST", value: "db.example.com" },
  Variable { name: "DB_PORT", value: "5000" },
  Variable { name: "USER", value: "ann" },
  Variable { name: "DB_USER", value: "ann" },
]

fn main() {
  draft = unexpand.make_template(settings, variables, Syntax.dollar())
  for tie in draft.ambiguities {
    Console.print("Line {tie.place.line} could be {tie.names.join(" or ")}.")
  }

  doubted = draft.coincidences()
  for found in doubted {
    reasons = found.doubts.map(doubt => doubt.description).join(", and ")
    Console.print("Line {found.place.line} may not be {found.name}: {reasons}.")
  }

  keep = doubted.map(found => found.place)
  template = unexpand.make_template(settings, variables, Syntax.dollar(), keep)
  for passed in template.passed_over {
    Console.print("Line {passed.place.line} still has the value of {passed.names.join(" or ")}.")
  }

  Console.print("\n{template.text}")
}

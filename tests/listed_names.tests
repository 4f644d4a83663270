// The envsubst syntax, with a list of names.

import unexpand { Decision, Syntax, Template }
import ./helpers { choose, turn_down, variables_of }

fn expanded(template: Str, settings: [Str], names: [Text]) -> Text {
  unexpand.expand(template, variables_of(settings), Syntax.envsubst_only(names))
}

fn made(text: Str, settings: [Str], names: [Text], decisions: [Decision] = []) -> Template {
  unexpand.make_template(text, variables_of(settings), Syntax.envsubst_only(names), [], decisions)
}

test "an entry that isn't a name is refused" {
  entry = each("$PORT", "9X", "", "PORT ROOT", "é")
  expect Syntax.envsubst_only(["ROOT", entry, "-"]) fails :bad_list_entry(refused)
    and refused == entry
}

test "the list's order and repeats don't matter, but an empty list isn't the same as none" {
  expect Syntax.envsubst_only(["ROOT", "PORT", "ROOT"]) == Syntax.envsubst_only(["PORT", "ROOT"])
  expect Syntax.envsubst_only([]) != Syntax.envsubst()
}

test "only a whole listed name is expanded" {
  template = `$PORT ${PORT} $PORTS $port ${PORT_2} ${PORT:-80} $uri`
  expect expanded(template, ["PORT=9090", "uri=x"], ["PORT"])
    == `9090 9090 $PORTS $port ${PORT_2} ${PORT:-80} $uri`
}

test "a reference is expanded inside what only looks like markup" {
  expect expanded(`$$A ${$A} ${${A}} ${B:-$A} $B$A ${A`, ["A=1"], ["A"])
    == `$1 ${1} ${1} ${B:-1} $B1 ${A`
}

test "a listed name needs a variable, and an empty list expands nothing" {
  expect expanded("$PORT $ROOT", ["PORT=9090"], ["PORT", "ROOT"]) fails :unknown_variable("ROOT")
  expect expanded("$PORT", ["PORT=9090"], ["PORT", "ROOT"]) == "9090"
  expect expanded("$PORT $ROOT", ["PORT=9090"], []) == "$PORT $ROOT"
}

test "a name that isn't listed is refused where it would be written" {
  settings = ["PORT=8080", "ROOT=/srv"]
  expect made("8080 /srv", settings, ["PORT"]) fails :unlisted_name("ROOT")
  expect made("8080", settings, []) fails :unlisted_name("PORT")
  expect made("a_8080", settings, ["ROOT"], [choose("PORT", 2, 6)]) fails :unlisted_name("PORT")
  expect made("8080 /srvs", settings, ["PORT"]).text == "$PORT /srvs"
  expect made("8080 /srv", settings, ["PORT"], [turn_down("ROOT", 5, 9)]).text == "$PORT /srv"
}

test "a name that isn't listed still ties, and is passed over" {
  template = made("8080 a_prod", ["PORT=8080", "WAIT=8080", "ENV=prod"], ["PORT"])
  expect template.text == "8080 a_prod"
  expect template.ambiguities.map(tie => tie.names) == [["PORT", "WAIT"]]
  expect template.passed_over.map(passed => passed.names) == [["ENV"]]
}

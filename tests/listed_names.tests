// The envsubst syntax, with a list of names.

import unexpand { CannotEscape, Decision, Place, Syntax, Template }
import ./helpers { choose, span, turn_down, variables_of }

fn expanded(template: Str, settings: [Str], names: [Text]) -> Text {
  unexpand.expand(template, variables_of(settings), Syntax.envsubst_only(names))
}

fn made(text: Str, settings: [Str], names: [Text], decisions: [Decision] = []) -> Template {
  unexpand.make_template(text, variables_of(settings), Syntax.envsubst_only(names), [], decisions)
}

test "an entry that isn't a name is refused" {
  entry = each("$PORT", "9X", "", "PORT ROOT", "é")
  expect Syntax.envsubst_only(["ROOT", entry, "-"]) fails :bad_list_entry(refused)
    and refused == entry
}

test "the list's order and repeats don't matter, but an empty list isn't the same as none" {
  expect Syntax.envsubst_only(["ROOT", "PORT", "ROOT"]) == Syntax.envsubst_only(["PORT", "ROOT"])
  expect Syntax.envsubst_only([]) != Syntax.envsubst()
}

test "only a whole listed name is expanded" {
  template = `$PORT ${PORT} $PORTS $port ${PORT_2} ${PORT:-80} $uri`
  expect expanded(template, ["PORT=9090", "uri=x"], ["PORT"])
    == `9090 9090 $PORTS $port ${PORT_2} ${PORT:-80} $uri`
}

test "a reference is expanded inside what only looks like markup" {
  expect expanded(`$$A ${$A} ${${A}} ${B:-$A} $B$A ${A`, ["A=1"], ["A"])
    == `$1 ${1} ${1} ${B:-1} $B1 ${A`
}

test "a listed name needs a variable, and an empty list expands nothing" {
  expect expanded("$PORT $ROOT", ["PORT=9090"], ["PORT", "ROOT"]) fails :unknown_variable("ROOT")
  expect expanded("$PORT", ["PORT=9090"], ["PORT", "ROOT"]) == "9090"
  expect expanded("$PORT $ROOT", ["PORT=9090"], []) == "$PORT $ROOT"
}

test "nginx's own variables are copied, but only if there's a list" {
  text = "listen 8080; root /srv/shop; try_files $uri $uri/ =404;"
  settings = ["PORT=8080", "ROOT=/srv/shop"]
  template = made(text, settings, ["PORT", "ROOT"])
  expect template.text == "listen $PORT; root $ROOT; try_files $uri $uri/ =404;"
  expect template.coincidences().map(found => found.name) == ["PORT"]
  expect made(text, settings, ["ROOT", "PORT", "ROOT"]) == template
  expect unexpand.make_template(
    text,
    variables_of(settings),
    Syntax.envsubst(),
  ) fails CannotEscape { place: Place { line: 1, column: 45, .. } }
}

test "a reference needs no braces before a name that isn't listed" {
  text = `return 301 https://shop.example.com${request_uri};`
  expect made(text, ["HOST=shop.example.com"], ["HOST"]).text
    == `return 301 https://$HOST${request_uri};`
}

test "what only looks like markup is copied, and values are found in it" {
  expect made(`${DIR:-/srv/shop} $1 $$ ${} ${x $`, ["ROOT=/srv/shop"], ["ROOT"]).text
    == `${DIR:-$ROOT} $1 $$ ${} ${x $`
  expect made(`$prod ${prod}`, ["ENV=prod"], ["ENV"]).text == `$$ENV ${$ENV}`
}

test "a value in a longer word is passed over, and gets braces if it's chosen" {
  text = "proxy_pass http://prod_app$request_uri;"
  draft = made(text, ["ENV=prod"], ["ENV"])
  expect draft.text == text
  expect draft.passed_over.map(passed => (passed.names[0], passed.place)) == [("ENV", span(18, 22))]
  expect made(text, ["ENV=prod"], ["ENV"], [choose("ENV", 18, 22)]).text
    == `proxy_pass http://${ENV}_app$request_uri;`
}

test "a text that nearly has a listed reference is copied" {
  text =
    each("$PORTS", "$POR", "$port", `${PORT`, `${PORT_2}`, `${PORT:-80}`, `${{PORT}}`, "$ PORT")
  expect made(text, [], ["PORT"]).text == text
}

test "a text's own reference to a listed name is refused, even if it has no variable" {
  text = each("a $PORT", `a ${PORT}x`, "a $PORTé", "a $PORT $uri", "$$$PORT", `${$PORT}`)
  expect made(text, [], ["PORT"]) fails CannotEscape { place: Place { start: 2, end: 3, .. } }
}

test "it's the template that mustn't have that reference, whatever the text has" {
  expect made("pa$PORT", ["KEY=pa$PORT"], ["KEY", "PORT"]).text == "$KEY"
  expect made(`${PORT}`, ["KEY=PORT"], ["KEY", "PORT"]).text == `${$KEY}`
  expect made("$PORT8080", ["PORT=8080"], ["PORT"]).text == "$PORT8080"
  expect made("$PORT8080", ["PORT=8080"], ["PORT"], [choose("PORT", 5, 9)]) fails CannotEscape {
    place: Place { start: 0, .. },
  }
}

test "a name that isn't listed is refused where it would be written" {
  settings = ["PORT=8080", "ROOT=/srv"]
  expect made("8080 /srv", settings, ["PORT"]) fails :unlisted_name("ROOT")
  expect made("8080", settings, []) fails :unlisted_name("PORT")
  expect made("a_8080", settings, ["ROOT"], [choose("PORT", 2, 6)]) fails :unlisted_name("PORT")
  expect made("8080 /srvs", settings, ["PORT"]).text == "$PORT /srvs"
  expect made("8080 /srv", settings, ["PORT"], [turn_down("ROOT", 5, 9)]).text == "$PORT /srv"
}

test "a name that isn't listed fails the call, until it's turned down" {
  text = "listen 8080; root /srv/shop;"
  settings = ["PORT=8080", "ROOT=/srv/shop"]
  expect made(text, settings, ["ROOT"]) fails :unlisted_name("PORT")
  expect made(text, settings, ["ROOT"], [turn_down("PORT", 7, 11)]).text
    == "listen 8080; root $ROOT;"
}

test "a name that isn't listed still ties, and is passed over" {
  template = made("8080 a_prod", ["PORT=8080", "WAIT=8080", "ENV=prod"], ["PORT"])
  expect template.text == "8080 a_prod"
  expect template.ambiguities.map(tie => tie.names) == [["PORT", "WAIT"]]
  expect template.passed_over.map(passed => passed.names) == [["ENV"]]
}

test "a password that's chosen inside a name is refused if that leaves a listed name" {
  settings = ["PASSWORD=hunter2x"]
  choices = [choose("PASSWORD", 3, 11)]
  expect made("$DBhunter2x", settings, ["PASSWORD"], choices).text == "$DB$PASSWORD"
  expect made("$DBhunter2x", settings, ["PASSWORD", "DB"], choices) fails CannotEscape {
    place: Place { line: 1, column: 1, .. },
  }
}

import unexpand { Ambiguity, CannotEscape, Place, Syntax }
import ./helpers { template_of, variables_of }

test "values become references, and their places are listed" {
  template =
    template_of("cd /home/ann\né db.test:8080", ["HOME=/home/ann", "HOST=db.test", "PORT=8080"])
  expect template.text == "cd $HOME\né $HOST:$PORT"
  expect template.replacements.map(found => found.name) == ["HOME", "HOST", "PORT"]
  expect template.replacements[1].place == Place { start: 16, end: 23, line: 2, column: 3 }
}

test "a value isn't matched inside a longer number or word" {
  text = "8080 3.80 80,000 -80 planning /home/anna 10.0.0.15"
  expect template_of(text, ["PORT=80", "USER=ann", "HOME=/home/ann", "IP=10.0.0.1"]).text == text
}

test "nor inside a number that's written with other marks or digits" {
  text = each("limit = 500'000", "1’500", "1\u{202f}500", "−500", "1e−500", "٣٫١٤", "-١٤", "३.५००")
  expect template_of(text, ["LIMIT=500", "A=١٤", "B=५००"]).text == text
}

test "nor inside a word that has other punctuation in it" {
  text = each("col·legi", "Hawai‘i", "צה\u{5f4}ל", "prod＿db", "b’nai")
  expect template_of(text, ["A=col", "B=Hawai", "C=צה", "D=prod", "E=nai"]).text == text
}

test "a value that ends in punctuation may have a word after it" {
  expect template_of("/opt/bin", ["ROOT=/opt/"]).text == `${ROOT}bin`
}

test "the longest of nested values is used" {
  settings = ["USER=ann", "HOME=/home/ann", "APP=/home/ann/app"]
  expect template_of("/home/ann/app /home/ann/apple ann", settings).text == "$APP $HOME/apple $USER"
}

test "two values beat a longer one that overlaps both" {
  settings = ["WEB=/srv/www", "SITE=www/example/logs", "LOG=logs/error.txt"]
  expect template_of("/srv/www/example/logs/error.txt", settings).text == "$WEB/example/$LOG"
}

test "a tie is reported and left literal, along with the shorter values inside it" {
  template = template_of("/home/ann ann", ["HOME=/home/ann", "PWD=/home/ann", "USER=ann"])
  expect template.text == "/home/ann $USER"
  place = Place { start: 0, end: 9, line: 1, column: 1 }
  expect template.ambiguities == [Ambiguity { names: ["HOME", "PWD"], place }]
}

test "a tie inside a longer value doesn't matter" {
  template = template_of("/home/ann", ["HOME=/home/ann", "USER=ann", "LOGNAME=ann"])
  expect template.text == "$HOME" and template.ambiguities.is_empty()
}

test "priority settles a tie, whatever the order" {
  var variables = variables_of(["A=x", "B=x", "C=x"])
  winner = each(0..3)
  variables[winner].priority = 1
  template = unexpand.make_template("x", variables, Syntax.dollar())
  expect template.text == "$" + variables[winner].name and template.ambiguities.is_empty()
}

test "an empty text, an empty value and no variables are all allowed" {
  expect template_of("", ["A=x"]).text == ""
  expect template_of("a $", ["A="]).text == "a $$"
  expect template_of("a $", []).text == "a $$"
}

test "bad variables are refused" {
  expect template_of("x", ["1A=x"]) fails :bad_name("1A")
  expect template_of("x", ["A=x", "A="]) fails :conflicting_values("A")
}

test "markup needs no escape if it's part of a value" {
  variables = variables_of(["PASSWORD=pa$sword"])
  expect unexpand.make_template("pa$sword", variables, Syntax.envsubst()).text == "$PASSWORD"
  expect unexpand.make_template("$sword", variables, Syntax.envsubst()) fails CannotEscape { .. }
}

test "a name that Jinja reserves is refused where it would be written" {
  name = each("true", "false", "none", "True", "False", "None", "not", "self")
  variables = variables_of(["{name}=8080"])
  expect unexpand.make_template("x 8080", variables, Syntax.jinja()) fails :reserved_name(refused)
    and refused == name
  expect unexpand.make_template("x 80", variables, Syntax.jinja()).text == "x 80"
  expect unexpand.make_template("x 8080", variables, Syntax.dollar()).text == "x ${name}"
}

test "a syntax of the caller's own may reserve names" {
  syntax = Syntax.new(`${`, `}`, braces: :where_needed, reserved: ["end"])
  variables = variables_of(["end=1", "END=2", "ending=3"])
  expect unexpand.make_template("2 3", variables, syntax).text == "$END $ending"
  expect unexpand.make_template("2 1", variables, syntax) fails :reserved_name("end")
  expect unexpand.expand(each("$end", `${end}`), variables, syntax) fails :bad_markup(_)
}

test "ordinary punctuation isn't taken for markup outside ASCII" {
  variables = variables_of(["PORT=8080"])
  expect unexpand.make_template("ポート 8080 です。", variables, Syntax.new("【", "】")).text
    == "ポート 【PORT】 です。"
  expect unexpand.expand("it’s ‹PORT› — or…", variables, Syntax.new("‹", "›")) == "it’s 8080 — or…"
}

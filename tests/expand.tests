import unexpand { Place, Syntax, Variable }

fn expanded(template: Str, syntax: Syntax) -> Text {
  variables = [
    Variable { name: "A", value: "é" },
    Variable { name: "A_1", value: "$A" },
    Variable { name: "EMPTY", value: "" },
  ]

  unexpand.expand(template, variables, syntax)
}

test "each syntax's references and escapes are read" {
  expect expanded(`$A ${A}x $$A $EMPTY.`, Syntax.dollar()) == "é éx $A ."
  expect expanded(`\$A \\$A \n`, Syntax.shell()) == `$A \é \n`
  expect expanded(`$$A $1`, Syntax.envsubst()) == "$é $1"
  expect expanded("$(A) $$(A)", Syntax.make()) == "é $(A)"
  expect expanded("%A%%A% 5%%", Syntax.batch()) == "éé 5%"
  expect expanded(`{{{A}}}`, Syntax.python_format()) == `{é}`
  expect expanded(`{a} {{ '{' }}{{ A }}}`, Syntax.jinja()) == `{a} {é}`
  expect expanded("«A»", Syntax.new("«", "»")) == "é"
}

test "a bare name is as long as it can be, and its value isn't expanded again" {
  expect expanded("$A_1", Syntax.dollar()) == "$A"
}

test "an unknown variable is an error" {
  expect expanded("$AB", Syntax.dollar()) fails :unknown_variable("AB")
}

test "other markup is an error" {
  markup = each("$", "$1", `${A`, `${}`, `${A:-x}`, "$(date)", "`date`", "\\\n")
  expect expanded("a\nb {markup}", Syntax.shell()) fails :bad_markup(Place {
    line: 2,
    column: 3,
    ..,
  })
}

import unexpand { Ambiguity }
import ./helpers { digits, letters, others, passed, span, template_of }

test "nothing is passed over where every value is replaced" {
  text = "db.host = localhost --db-port 5432 port = 8080"
  template = template_of(text, ["DB_HOST=localhost", "DB_PORT=5432", "PORT=8080"])
  expect template.text == "db.host = $DB_HOST --db-port $DB_PORT port = $PORT"
  expect template.coincidences().is_empty() and template.passed_over.is_empty()
}

test "a list that reads as one number is passed over" {
  template = template_of("listen 80,443", ["HTTP=80", "HTTPS=443"])
  expect template.text == "listen 80,443"
  expect template.passed_over == [passed(["HTTP"], 7, 9), passed(["HTTPS"], 10, 13)]
}

test "a number is passed over after a sign or a letter, but not after a digit" {
  template = template_of(`${PORT:-8080} -p8080 18080 8080`, ["PORT=8080"])
  expect template.text == `$${PORT:-8080} -p8080 18080 $PORT`
  expect template.passed_over == [passed(["PORT"], 8, 12), passed(["PORT"], 16, 20)]
}

test "a word is passed over after an underscore or an apostrophe, but not beside a letter" {
  text = "shop_prod production N'ann' channel"
  template = template_of(text, ["ENV=prod", "USER=ann"])
  expect template.text == text
  expect template.passed_over == [passed(["ENV"], 5, 9), passed(["USER"], 23, 26)]
}

test "a tie that loses to another tie is passed over" {
  settings = ["A=/srv/app/data", "B=/srv/app/data", "C=data/logs", "D=data/logs"]
  template = template_of("/srv/app/data/logs", settings)
  expect template.text == "/srv/app/data/logs"
  expect template.ambiguities == [Ambiguity { names: ["A", "B"], place: span(0, 13) }]
  expect template.passed_over == [passed(["C", "D"], 9, 18)]
}

test "so is a tie that loses to a replacement" {
  template = template_of("/srv/app/data/logs", ["A=/srv/app/data", "C=data/logs", "D=data/logs"])
  expect template.text == "$A/logs" and template.ambiguities.is_empty()
  expect template.passed_over == [passed(["C", "D"], 9, 18)]
}

test "a tie that's wholly inside a replacement isn't passed over" {
  template = template_of("/home/ann", ["HOME=/home/ann", "USER=ann", "LOGNAME=ann"])
  expect template.text == "$HOME"
  expect template.ambiguities.is_empty() and template.passed_over.is_empty()
}

test "I'm told of a value beside any character, unless it cuts through letters or digits" {
  for first in letters + digits + others {
    for second in letters + digits + others {
      is_cut = [letters, digits].any(kind => kind.has(first) and kind.has(second))
      for value in ["#{first}", "{second}#"] {
        template = template_of("#{first}{second}#", ["A={value}"])
        reports = template.replacements.size + template.passed_over.size
        expect (first, second, reports) == (first, second, if is_cut { 0 } else { 1 })
      }
    }
  }
}

import unexpand { Doubt }
import ./doubt_model { model_doubts }
import ./helpers { is_done, template_of }

fn doubts(text: Str, setting: Str) -> List<Doubt> {
  [only] = template_of(text, [setting]).replacements else panic("expected one replacement")
  only.doubts
}

test "a distinctive value that stands alone isn't doubted" {
  expect doubts("cd /home/ann/app", "HOME=/home/ann") == []
  expect doubts("Mail ann@example.com.", "DOMAIN=example.com") == []
  expect doubts("ping 10.0.0.1", "HOST=10.0.0.1") == []
}

test "short values, numbers and words are doubted" {
  expect doubts("width = 80", "PORT=80") == [:short]
  expect doubts("timeout = 5000", "PORT=5000") == [:plain_number]
  expect doubts("ratio = 3.12", "PYTHON=3.12") == [:plain_number]
  expect doubts("# ask the admin", "USER=admin") == [:plain_word]
}

test "a word is plain with accents or an apostrophe" {
  word = each("José", "Jose\u{301}", "O'Brien", "O’Brien", "अनिल")
  expect doubts("ask {word}", "USER={word}") == [:plain_word]
}

test "a number is plain with commas, an exponent or any size" {
  number = each("1,500", "-1,500.25", "1.e-05", "1e999", "9".repeat(400))
  expect doubts("pay {number}", "LIMIT={number}") == [:plain_number]
}

test "a label that is the variable's name settles those doubts" {
  line = each("port = 80", "--port 80", "PORT='80'", `"Port": 80`, "<port>80</port>", "_port 80")
  expect doubts(line, "PORT=80") == []
  expect doubts(each("WEB_PORT='80'", "--web-port 80", "web.port = 80"), "WEB_PORT=80") == []
}

test "a label has to be a whole word, right before the value" {
  expect doubts(each("report = 80", "port\n80", "port_count = 80"), "PORT=80") == [:short]
  expect doubts("= 80", "PORT_=80") == [:short]
  expect doubts("port/a", "PORT=/a") == [:short, :inside_path]
}

test "another setting's label doesn't settle them" {
  expect doubts("write_timeout = 30", "READ_TIMEOUT=30") == [:short]
  expect doubts("--group-id 1000", "USER_ID=1000") == [:plain_number]
  expect doubts("user.name = admin", "DB_NAME=admin") == [:plain_word]
  expect doubts("HTTP_PORT='80'", "WEB_PORT=80") == [:short]
  expect doubts("retry_timeout = 30", "TIMEOUT=30") == [:short]
}

test "another section's setting is listed, since its label is only the end of the name" {
  template = template_of("[db]\nhost = localhost\n[cache]\nhost = localhost", ["DB_HOST=localhost"])
  expect template.text == "[db]\nhost = $DB_HOST\n[cache]\nhost = $DB_HOST"
  expect template.coincidences().map(found => (found.place.line, found.place.column, found.doubts))
    == [(2, 8, [Doubt.plain_word]), (4, 8, [Doubt.plain_word])]
}

test "a label doesn't settle a number that a decimal comma may continue" {
  expect doubts("limit = 500,25", "LIMIT=500") == [:short]
  expect doubts("limit = 500, 25", "LIMIT=500") == []
}

// Every name that up to three of these words make. Some are the ends of others.
fn phrases() -> List<List<Text>> {
  words: List<Text> = ["db", "read", "port", "report"]
  ones = words.map(word => List.filled(1, word))
  twos = ones.flat_map(first => ones.map(rest => first + rest))
  ones + twos + ones.flat_map(first => twos.map(rest => first + rest))
}

test "a label settles a doubt just when its words are the variable's whole name" {
  joint = each("_", "-", ".")
  front = each("", "x --", "x\n\"")
  for name in phrases() {
    for label in phrases() {
      line = "{front}{label.join(joint)} = 80"
      setting = "{name.join("_").upper_ascii()}=80"
      is_settled = doubts(line, setting).is_empty()
      expect (line, setting, is_settled) == (line, setting, name == label)
    }
  }
}

test "no part of a name settles a doubt, wherever it's cut" {
  name = each("DB_HOST", "A_A_A", "_PORT", "__DB__PORT_", "HOST2")
  front = each("", "--", "x\n.")
  for end in 1..=name.size {
    for start in 0..end {
      line = "{front}{name[start..end]} = 80"
      is_settled = doubts(line, "{name}=80").is_empty()
      expect (line, name, is_settled) == (line, name, end - start == name.size)
    }
  }
}

test "part of a longer name is doubted, even with a label" {
  expect doubts("domain = api.example.com", "DOMAIN=example.com") == [:part_of_name]
  expect doubts("example.com.au", "DOMAIN=example.com") == [:part_of_name]
  expect doubts("/home/ann-marie", "HOME=/home/ann") == [:part_of_name]
  expect doubts("node-80", "PORT=80") == [:short, :part_of_name]
}

test "an absolute path inside another is doubted" {
  expect doubts(each("/mnt", "..", "~", `${ROOT}`) + "/home/ann", "HOME=/home/ann")
    == [:inside_path]
}

test "part of a longer address, time or version is doubted" {
  expect doubts(each("peer = fd00::1:2", "2001:fd00::1"), "HOST=fd00::1") == [:part_of_name]
  expect doubts("at 01:12:30", "START=12:30") == [:part_of_name]
  expect doubts("mary+ann@example.com", "MAIL=ann@example.com") == [:part_of_name]
  expect doubts(each("1.2.3+b5", "1.2.3~rc1"), "VERSION=1.2.3") == [:part_of_name]
}

test "a path is doubted after a quoted or a batch variable, or a doubled slash" {
  front = each(`"$DESTDIR"`, "%ROOT%", "/mnt/", "/opt/c++")
  expect doubts("{front}/usr/local", "PREFIX=/usr/local") == [:inside_path]
}

test "a doubted match is still replaced, and only those are listed" {
  template = template_of("port=5000\nwait=5000", ["PORT=5000"])
  expect template.text == "port=$PORT\nwait=$PORT"
  expect template.coincidences().map(found => found.place.line) == [2]
}

test "a path is doubted in a URL's host, a closing tag or any other path" {
  (before, value, after) = each(
    ("proxy_pass http:/", "/app", ":3000;"),
    ("<", "/config", ">"),
    (".", "./build", "/x"),
    ("/mnt/", "srv/shop", ""),
    (`D:\backup`, `\Users\ann`, ""),
    ("`pwd`", "/home/ann", ""),
    ("file://", "/home/ann", "/.profile"),
  )

  text = before + value + after
  expect template_of(text, ["DIR={value}"]).text == "{before}$DIR{after}"
  expect doubts(text, "DIR={value}") == [:inside_path]
}

test "a path's doubts are the model's, whichever two characters come before it" {
  value = each("/a/b", "../b", `\a\b`, "#a#b")
  chars = List.filled_by(95, code => "{Char(u8(32 + code))}") + ["", "é", "😀", "\u{fe0f}"]
  for first in chars {
    for second in chars {
      before = first + second
      expect (before, doubts(before + value, "DIR={value}"))
        == (before, model_doubts(before, value, "", "DIR"))
    }
  }
}

test "a path that stands alone isn't doubted, nor is a host after its slashes" {
  template = template_of(`cd /app; cp "/app/a" b; run -v ./src:/app`, ["DIR=/app"])
  expect template.replacements.size == 3 and is_done(template)
  expect doubts("https://example.com/x", "DIR=example.com") == []
}

test "part of a longer name is doubted when the value has the dot or the hyphen" {
  (before, value, after, expected) = each(
    ("source prod", ".env", "", "source prod$V"),
    ("", "www.", "example.com", `${V}example.com`),
    ("cp not", "-prod-", "db x", `cp not${V}db x`),
  )

  text = before + value + after
  expect template_of(text, ["V={value}"]).text == expected
  expect doubts(text, "V={value}") == [:part_of_name]
}

test "a value's own dot isn't doubted unless it's between words" {
  template = template_of("source .env ./.env", ["V=.env"])
  expect template.text == "source $V ./$V" and is_done(template)
}

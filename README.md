# unexpand
A Stet package that turns a working script or settings file into a template. It finds where your variables' values were written out, puts references there, and adds the braces and escapes that make the template expand back exactly.

Add it with `stet add PATH/TO/THIS/FOLDER text/unexpand`.

```stet
import text/unexpand { Decision, Syntax, Variable }

fn main() {
  text = "/home/ann/bin/serve --port 5000 --wait 5000 --rows 50000 --log web_5000 --fee $2"
  variables = [
    Variable { name: "HOME", value: "/home/ann" },
    Variable { name: "PORT", value: "5000" },
  ]

  template = unexpand.make_template(text, variables, Syntax.dollar())
  Console.print(template.text)
  for found in template.coincidences() {
    Console.print("Check {found.name} at column {found.place.column}.")
  }

  for tie in template.ambiguities {
    Console.print("Column {tie.place.column} could be {tie.names.join(" or ")}.")
  }

  for passed in template.passed_over {
    Console.print("Column {passed.place.column} still has {passed.names.join(" or ")}.")
  }

  // The wait isn't a port, but the log's name has one.
  decisions = [
    Decision.turn_down("PORT", template.coincidences()[0].place),
    Decision.choose("PORT", template.passed_over[0].place),
  ]

  done = unexpand.make_template(text, variables, Syntax.dollar(), decisions: decisions)
  Console.print(done.text)
  left = done.coincidences().size + done.ambiguities.size + done.passed_over.size
  Console.print("{left} left to check.")
}
```
This prints:
```
$HOME/bin/serve --port $PORT --wait $PORT --rows 50000 --log web_5000 --fee $$2
Check PORT at column 40.
Column 68 still has PORT.
$HOME/bin/serve --port $PORT --wait 5000 --rows 50000 --log web_$PORT --fee $$2
0 left to check.
```
demo/main.stet does the same for a settings file, in several rounds.

## Calls
`make_template(text, variables, syntax, keep = [], decisions = [])` matches nothing in the places in `keep`, follows the [decisions](#decisions), and returns:

| Part | What it holds |
|-|-|
| `text` | The template. |
| `replacements` | Each reference's `name`, `place` and `doubts`, and whether it `is_chosen` by you. |
| `coincidences()` | The replacements that have doubts. They **are** in the template, so check them. |
| `ambiguities` | Each `place` that was left literal because several `names` have its value. To settle one, decide it, or give a Variable a higher `priority` (the default is 0). |
| `passed_over` | Each other `place` that holds a value, and the `names` that share the top priority for it. They have no reference, so check them too. |

A place is in the original text. It has byte offsets `start` and `end`, and a `line` and `column` that count from 1.

Any place that holds a value, byte for byte, is passed over unless:
- it has under eight characters, and starts or ends between two letters or between two digits, of any script, where an accent counts as a letter;
- it lies wholly inside one replacement or one tie;
- it's exactly a place in `keep`; or
- every variable with that value is turned down there.

So the list has `prod` in `shop_prod`, `8080` in `${PORT:-8080}`, a shorter value inside a kept place, and a value or a tie that lost to one that overlaps part of it. Its entries may overlap, and are in order of their starts and then their ends. An empty value is never listed.

A value of **eight characters or more** is listed whatever is beside it, as `hunter2x` is in `mysql -phunter2x`, and `/home/ann` in `/home/anna`. You can choose it or turn it down there, and it's never replaced there unless you choose it.

The call fails for a name that isn't an ASCII identifier, is given two values, or would be written in a syntax that reserves it or doesn't list it (`VariableError`), for a decision that can't be followed (`BadDecision`), for markup in the text that the syntax can't escape (`CannotEscape`), and for values whose search tables would pass 4 GB (`ValuesTooLarge`).

`expand(template, variables, syntax)` goes the other way. It fails with an `ExpandError` for an unknown variable, or for any markup besides references and escapes. With [envsubst's list](#envsubsts-list-of-names), there is no other markup.

| Doubt | Example |
|-|-|
| `short` | A value of under four characters |
| `plain_number`, `plain_word` | `5000`, `admin` |
| `part_of_name` | `example.com` in `api.example.com`, `ann` in `ann-marie`, `.env` in `prod.env`, `fd00::1` in `fd00::1:2` |
| `inside_path` | `/home/ann` in `/mnt/home/ann` or `"$ROOT"/home/ann`, `/app` in `http://app:3000`, `./build` in `../build` |

The first three are dropped after a label that is the variable's whole name, such as `db.port =` or `--db-port` for DB_PORT. Any other label leaves them, even `port =`, and so do a comma and a digit after the value, as in `rate = 3,14`.

A value that holds a slash or a backslash is `inside_path` if the character just before it is part of a word, or is a slash, a backslash, a dot, `<` or a backtick. That also doubts `/app` in `file:///app`. A value that begins with a slash is doubted after `~`, `*`, `+`, `%`, `)` or `}` too, and after a quote or a slash that follows one of those, a word or a dot. No label drops this doubt.

## Decisions
Each has a variable's name and a place, such as one from an earlier report. Only the place's `start` and `end` are read. Repeating a decision is harmless, and their order never changes a result that succeeds.

`Decision.choose(name, place)` makes the place a reference to that variable, whatever the priorities and however little it covers. That settles a tie, confirms a coincidence or takes a passed-over place, and it's the only way to put a reference inside a longer word or number. The replacement has no doubts, and no other replacement or tie overlaps it. The rest of the text gets the best cover that's left, and its boundaries and doubts are still judged on the original text. A value that loses to the choice is passed over, unless it's wholly inside it.

`Decision.turn_down(name, place)` acts as if the variable didn't exist, at exactly that place. Any others with the value go by their priorities there. If none is left, the place is neither a match nor passed over, and shorter or overlapping values compete for it as usual. It may be inside a kept or a chosen place.

A decision can bring up something new to check, so carry on until the report is empty, and pass all of your decisions each time.

No decision is ever skipped or moved. `BadDecision` has one `decision` that's at fault, and its `reason`:

| `Fault` | Meaning |
|-|-|
| `unknown_variable` | No variable has that name. |
| `value_not_there` | The place doesn't hold that variable's value exactly, or is empty, backward or outside the text. |
| `cuts_letters_or_digits` | The value has under eight characters, and the place starts or ends between two letters or two digits, as for places passed over. |
| `overlaps_choice` | It's a choice, and overlaps a different choice. |
| `kept` | It's a choice, and a place in `keep` would block a match there. |
| `chosen_and_turned_down` | The same variable is both chosen and turned down at that place. |

Choosing a name that the syntax reserves or doesn't list is a `VariableError`.

## Syntaxes
| `Syntax.` | Reference | Escapes | For |
|-|-|-|-|
| `dollar()` | `$A`, `${A}` | `$$` | Python's string.Template, Docker Compose |
| `shell()` | `$A`, `${A}` | `\$`, `\\`, `` \` `` | An unquoted here-document |
| `envsubst()` | `$A`, `${A}` | None | envsubst |
| `envsubst_only(names)` | `$A`, `${A}`, if A is listed | None | envsubst with a list of names |
| `make()` | `$(A)` | `$$` | Make |
| `batch()` | `%A%` | `%%` | Batch files |
| `python_format()` | `{A}` | `{{`, `}}` | Python's str.format |
| `jinja()` | `{{ A }}` | `{{ '{' }}`, `{{ '\r' }}` | Jinja, Ansible |

`jinja()` reserves the names that Jinja doesn't read as variables: `true`, `false`, `none`, `True`, `False`, `None`, `not` and `self`.

`Syntax.new(open, close, escapes = [], braces = :always, reserved = [])` describes another, and fails with a `SyntaxError` if it could be read in two ways. This is Go's text/template:
```stet
brace = unexpand.Escape { char: '{', written: `{{"{"}}`, when: :before(`{`) }
go = Syntax.new(`{{.`, `}}`, [brace])
```

### envsubst's list of names
nginx has variables of its own, such as `$uri`, which `envsubst()` refuses. Give `envsubst_only` the names that you give to envsubst, without the `$`:
```stet
settings = "listen 8080; root /srv/shop; try_files $uri $uri/ =404;"
variables = [
  Variable { name: "PORT", value: "8080" },
  Variable { name: "ROOT", value: "/srv/shop" },
]

syntax = Syntax.envsubst_only(["PORT", "ROOT"])
Console.print(unexpand.make_template(settings, variables, syntax).text)
```
This prints:
```
listen $PORT; root $ROOT; try_files $uri $uri/ =404;
```
Save that as site.conf.template, and expand it with the same list:
```sh
PORT=9090 ROOT=/srv/blog envsubst '$PORT $ROOT' < site.conf.template > site.conf
```
- `$NAME` and `${NAME}` are references only where the whole NAME is listed, in the same case. Everything else is plain text, both to `make_template` and to `expand`. That includes `$PORTS`, `${PORT:-80}`, `$1`, `$$` and an unclosed `${`.
- The list's order and repeats don't matter, and with an empty list nothing is a reference. An entry that isn't a name fails with the `SyntaxError` `bad_list_entry`, which gives it.
- List each variable that you want used. If the template would use another, the call fails with the `VariableError` `unlisted_name`, since envsubst wouldn't expand it.
- If the text's own `$PORT` or `${PORT}` would be left in the template, and PORT is listed, the call fails with `CannotEscape`, since envsubst would expand it.

### Where a real tool differs
- Jinja drops a template's last line feed unless you set `keep_trailing_newline`.
- envsubst expands a variable that isn't set to nothing, where `expand` fails.
- Shells and Make can't hold a NUL character.
- A tool ignores your value for a variable that it sets itself, such as a shell's `RANDOM`, `PWD` and `IFS`, or Make's `SHELL` and `CURDIR`. Batch files don't tell `a` from `A`.
- A makefile's own line rules still apply: Make joins continued lines, and drops comments and a carriage return at a line's end. It also expands a `$` in a value, so double that where you define the variable.

## Limits
- Decisions belong to one text. After an edit, a decision that no longer lands on its value fails, but one that lands on another copy of the value can't be noticed, and is followed there.
- A script's own references are escaped like any other text, so `$1` becomes `$$1`. Its template is for expanding, and not for running.
- A label is trusted wherever it stands. Sections aren't read, so `host =` is trusted for HOST anywhere. It's even trusted for PORT in `port > 1024`, and for a PRICE of 12 in `price = 12 500`.
- Some longer names raise no doubt, as with `example.com` in `${SUB}.example.com`.
- Underscores and apostrophes join a word, and a comma that could group thousands joins a number. So nothing is replaced in `shop_prod`, `N'ann'` or the list `80,443`. Values there are passed over, unless you choose them.
- A value of under eight characters isn't reported at all where it cuts through letters or digits, and can't be chosen there. So **a short password can stay in a template with an empty report,** as `hunter2` does in `mysql -phunter2`. The same goes for one in unspaced Chinese, or straight after a written `\n`.
- No value is found where it's spelled another way, such as in another case, escaped, encoded or split across lines.
- Hyphens, dots, symbols (even with the U+FE0F that makes one an emoji) and invisible direction marks don't join a word, and other commas don't join a number. So a piece of `ann-marie` or `3,14` can be replaced.
- The Mongolian vowel separator, U+180E, doesn't join a word, so a piece of a word that has one can be replaced.
- Marks after a symbol other than U+FE0F, such as U+FE0E or the keycap in `#️⃣`, count as part of a word. So a hyphen after one isn't a sign, and the 5000 of `-5000` is replaced there, and listed as a coincidence.
- `inside_path` only reads what's just before a value that has a slash or a backslash. So it misses `shop_v2` in `/srv/shop_v2`, `\Users\ann` in `D:\Users\ann` or `%ROOT%\Users\ann`, `srv/shop` in `${ROOT}srv/shop`, and `/home/ann` in `/home/ann@corp`.
- A tie competes with overlapping values like any other match. If it wins, the shorter values inside it stay literal too, with no entries of their own.
- Text that only begins like markup is refused if the syntax has no escape for it. `envsubst()` refuses `${A:-x}`, though `envsubst_only` doesn't, and an opening of `env(` refuses the word `open`.
- A Jinja template of a CRLF file is exact, so each of its lines ends with `{{ '\r' }}`.

## Cost
Time and memory grow with the text, the result and the number of places that hold a value, counting those that overlap or are inside words. An 11 MB file with 10,000 variables takes about a second, and about as long with 100,000 decisions. Each place that's passed over takes about 150 bytes, and more for a tie. A long value such as `00000000` is passed over at every byte of a run of zeros. The search tables take up to a kilobyte for each byte of the values.

## What's proved
These hold for every call of `make_template` that returns or fails, in every syntax, including your own, and whatever you decide. They're about how `expand` reads a template, and not about the real tools. A variable doesn't count at a place where you turned it down.
- Expanding a template with the same variables succeeds, and gives the original text exactly.
- The template's references are exactly its `replacements`. Expanding it with other values changes those places and no others.
- Nothing inside a longer word or number is replaced or reported as a tie, unless you chose it. That's proved for a run of ASCII letters, digits and underscores, for the point in `1.5` and the sign in `1e-5`, and for the sign in `-5` at the start of the text or after a space, a tab, a line feed or `=`. Other words and numbers, such as `café`, `ann's` and `1,500`, are only tested.
- A variable is used only if you chose it, or it outranks every other variable with that value.
- A reported tie is left literal. It has two or more names, which are exactly those that share the top priority for the value there.
- The replacements and the ties are in order, and none of them overlaps another, or a place in `keep`.
- Each choice is a replacement that's marked as chosen and has no doubts, and no other is marked. No variable is used, or named in a tie, where it was turned down.
- A choice that has any of the six faults is refused. A `BadDecision` gives one of your decisions, and a reason that's true of it.
- Bad names and conflicting values are refused. Apart from those, a bad decision and `ValuesTooLarge`, a call can only be refused for:
  - a variable whose name the syntax reserves or doesn't list. That this only happens if the template would use it, and that the failure gives the right name, are only tested.
  - a character that has no escape, and begins with the same byte as the syntax's opening or one of its escapes. That it really looks like markup is only tested.

With envsubst's list of names:
- `envsubst_only` refuses a list exactly when an entry isn't a name, and gives such an entry. Otherwise it lists exactly the names given.
- `expand` succeeds on any template, if the variables are valid and each listed name has one.
- `make_template` only refuses a character where the text has `$NAME` or `${NAME}`, for a listed NAME. That it accepts a longer name such as `$PORTS` is only tested. It does refuse one that a choice cuts down to a listed name, as when you choose `8080` in `$PORT8080`.

The rest are proved **provided that the search finds the right places**: all that hold a value, but for those of under eight characters that cut through letters or digits, and no others. That's only tested, because the search library doesn't prove it. A *match* is such a place that isn't inside a longer word or number, and overlaps no kept or chosen place.
- Your choices aside, no other set of nonoverlapping matches covers more of the text than the replacements and the ties do.
- Every match is a replacement or a tie, or overlaps one. So a tie is in `ambiguities` unless another match overlaps it.
- Wherever the text has a variable's value, that place is a replacement or a tie, lies inside one, or is passed over. The only exceptions are an empty value, one of under eight characters that cuts through letters or digits, and exactly a place in `keep`.
- Nothing else is passed over. Each entry really holds a value, and its names are exactly those that share the top priority for it.
- A decision that turns a variable down is refused if it has any of the faults.

Two terms in those rules are only partly proved, and otherwise tested:
- **Inside a longer word or number.** A value that stands apart is proved not to count as inside one, if the characters on both sides of each of its ends are ASCII, and aren't `.`, `,`, `+`, `-` or `'`. So finding `ann` in `user=ann` is proved, but finding it in `'ann'` is only tested.
- **Cuts through letters or digits.** This is proved to be judged rightly between two ASCII characters, and beside any ASCII character that's neither a letter nor a digit.

## What's checked on every call
That each tie, and each replacement that you didn't choose, really holds its value, which the proofs above rely on. The matches' order and the output's UTF-8 are checked too. A failed check would be a panic.

## What's only tested
- That no call panics, that the search misses nothing and invents nothing, and that ordinary values aren't `ValuesTooLarge`.
- The other boundaries: other scripts, accents, emoji selectors, apostrophes, thousands, and the other signs and points. They're compared with a slow model on every short text made from some sets of fragments. Every script's digits are tried too. Every punctuation mark is compared with Unicode's rules for words, and every space with its list of no-break spaces.
- The doubts and labels, lines and columns, the order of `passed_over` and its names, and which of two equal covers wins. They're compared with a slow model on generated texts, along with the places in all three lists. The doubts are rules of thumb, so a replacement that has none can still be a coincidence.
- That neither repeats nor the order of the decisions change a result, and that answering each report leads to one with nothing to check. They're tried on generated texts, where decisions and their faults are compared with the slow model too.
- What counts as a name, what each syntax takes for markup, that the presets but envsubst's can escape any text, and that `expand` refuses a bad template.
- What's a reference under a list of names, and that a list changes no report. Both directions are compared with a slow model on generated texts.
- That real tools read the templates the same way. test/real_tools.py tries Python's two formats, dash, bash, envsubst, Make and Jinja, if they're installed. It uses random texts with and without choices, every ASCII character but NUL, and about a hundred names. With a list, it also compares envsubst with `expand` on random templates that the package didn't make. Batch files, Compose and Ansible haven't been tried.
- The time. test/large_texts.py limits it on large texts, with 100,000 decisions, with 10,000 listed names, and on long runs of each kind of character.

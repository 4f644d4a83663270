# unexpand
unexpand is a Stet package that turns a working script or settings file into a template. You give it the text, your variables with their values, and the syntax of a reference, such as `$NAME`. It finds where the values were written out and puts references there, with the braces and escapes that make the template expand back to exactly your text. It also reports the places that a person should check.

## Making a template
Add the package to your project with `stet add PATH/TO/THIS/FOLDER text/unexpand`. Then save this program as src/main.stet, and run it with `stet run src/main.stet`.

```stet
import text/unexpand { Syntax, Variable }

fn main() {
  text = "/home/ann/bin/serve --port 5000 --fee $2"
  variables = [
    Variable { name: "HOME", value: "/home/ann" },
    Variable { name: "PORT", value: "5000" },
  ]

  template = unexpand.make_template(text, variables, Syntax.dollar())
  Console.print(template.text)
  Console.print(unexpand.expand(template.text, variables, Syntax.dollar()))

  others = [Variable { name: "HOME", value: "/home/bob" }, Variable { name: "PORT", value: "80" }]
  Console.print(unexpand.expand(template.text, others, Syntax.dollar()))
}
```
It prints the template, then the original text, and then the text with the other values:
```
$HOME/bin/serve --port $PORT --fee $$2
/home/ann/bin/serve --port 5000 --fee $2
/home/bob/bin/serve --port 80 --fee $2
```
A value is never replaced inside a longer word or number, unless you ask for that. Where values overlap, the package replaces those that cover the most text.

## Checking a template
The package can't always tell what a value means, so a template comes with a report of three lists.
- A **coincidence** is a value that was replaced, but might be there by chance, like a 5000 that isn't a port. `coincidences()` lists them.
- A **tie** is a place where several variables have the value, and none of them has priority. It's left as it was written, and is an entry of `ambiguities`.
- A place is **passed over** if it still holds a value for some other reason, such as being part of a longer word. It's an entry of `passed_over`.

To settle an entry, make the template again with a **decision**, which either chooses a variable at that place or turns it down there. This program has one entry in each list.

```stet
import text/unexpand { Decision, Syntax, Variable }

fn main() {
  text = "serve --port 5000 --wait 5000 --log web_5000 --user ann"
  variables = [
    Variable { name: "PORT", value: "5000" },
    Variable { name: "USER", value: "ann" },
    Variable { name: "OWNER", value: "ann" },
  ]

  draft = unexpand.make_template(text, variables, Syntax.dollar())
  Console.print(draft.text)

  doubted = draft.coincidences()[0]
  tie = draft.ambiguities[0]
  passed = draft.passed_over[0]
  Console.print("Column {doubted.place.column} may not be {doubted.name}.")
  Console.print("Column {tie.place.column} could be {tie.names.join(" or ")}.")
  Console.print("Column {passed.place.column} still has {passed.names.join(" or ")}.")

  // The wait isn't a port, but the log's name has one.
  decisions = [
    Decision.turn_down("PORT", doubted.place),
    Decision.choose("USER", tie.place),
    Decision.choose("PORT", passed.place),
  ]

  done = unexpand.make_template(text, variables, Syntax.dollar(), decisions: decisions)
  Console.print(done.text)
}
```
It prints:
```
serve --port $PORT --wait $PORT --log web_5000 --user ann
Column 26 may not be PORT.
Column 53 could be USER or OWNER.
Column 41 still has PORT.
serve --port $PORT --wait 5000 --log web_$PORT --user $USER
```
demo/main.stet does the same for a settings file, in several rounds. Read the [limits](#limits) before you rely on an empty report, and see [what's proved](#whats-proved) and [what's only tested](#whats-only-tested).

## Calls
`make_template(text, variables, syntax, keep = [], decisions = [])` matches nothing in the places in `keep`, and follows the [decisions](#decisions). Values match byte for byte, and an empty value never matches. The call returns a `Template` with these parts:

| Part | What it holds |
|-|-|
| `text` | The template. |
| `replacements` | Each reference's `name`, `place` and `doubts`, and whether it `is_chosen` by you. |
| `coincidences()` | The replacements that have [doubts](#doubts). They **are** in the template, so check them. |
| `ambiguities` | The ties. Each has a `place` that was left literal, and the `names` that share the top priority for its value. To settle one, decide it, or give a Variable a higher `priority` (the default is 0). |
| `passed_over` | Each other `place` that holds a value, and the `names` that share the top priority for it. They have no reference, so check them too. |

A place is in the original text. It has byte offsets `start` and `end`, and a `line` and `column` that count from 1. An entry's names are in the order that you gave the variables.

The call fails with:
- a `VariableError` for a name that isn't an ASCII identifier, is given two values, or would be written in a syntax that reserves it or doesn't list it;
- a `BadDecision` for a decision that can't be followed;
- `CannotEscape` for markup in the text that the syntax can't escape; or
- `ValuesTooLarge` for values whose search tables would pass 4 GB.

`expand(template, variables, syntax)` goes the other way. It fails with an `ExpandError` for an unknown variable, or for any markup besides references and escapes. With [envsubst's list](#envsubsts-list-of-names), there is no other markup.

### Places that are passed over
Any place that holds a value is passed over unless:
- the value is empty;
- it has under eight characters, and starts or ends between two letters or between two digits, of any script, where an accent counts as a letter;
- it lies wholly inside one replacement or one tie;
- it's exactly a place in `keep`; or
- every variable with that value is turned down there.

So the list has `prod` in `shop_prod`, `8080` in `${PORT:-8080}`, a shorter value inside a kept place, and a value or a tie that lost to one that overlaps part of it. Its entries may overlap, and are in order of their starts and then their ends.

A value of **eight characters or more** is listed whatever is beside it, as `hunter2x` is in `mysql -phunter2x`, and `/home/ann` in `/home/anna`. You can choose it or turn it down there, and it's never replaced there unless you choose it.

### Doubts
A doubt is a reason why a replacement might be a coincidence.

| Doubt | Example |
|-|-|
| `short` | A value of under four characters |
| `plain_number`, `plain_word` | `5000`, `admin` |
| `part_of_name` | `example.com` in `api.example.com`, `ann` in `ann-marie`, `.env` in `prod.env`, `fd00::1` in `fd00::1:2` |
| `inside_path` | `/home/ann` in `/mnt/home/ann` or `"$ROOT"/home/ann`, `/app` in `http://app:3000`, `./build` in `../build` |

The first three are dropped after a label that is the variable's whole name, such as `db.port =` or `--db-port` for DB_PORT. Any other label leaves them, even `port =`, and so do a comma and a digit after the value, as in `rate = 3,14`.

A value that holds a slash or a backslash is `inside_path` if the character just before it is part of a word, or is a slash, a backslash, a dot, `<` or a backtick. That also doubts `/app` in `file:///app`. A value that begins with a slash is doubted after `~`, `*`, `+`, `%`, `)` or `}` too, and after a quote that follows one of those, a word or a dot, even in `f"/home/ann"`. No label drops this doubt.

## Decisions
A decision has a variable's name and a place, such as one from an earlier report. Only the place's `start` and `end` are read. Repeating a decision is harmless, and their order never changes a result that succeeds.

`Decision.choose(name, place)` makes the place a reference to that variable, whatever the priorities and however little it covers. That settles a tie, confirms a coincidence or takes a passed-over place, and it's the only way to put a reference inside a longer word or number. The replacement has no doubts, and no other replacement or tie overlaps it. The rest of the text gets the best cover that's left, and its boundaries and doubts are still judged on the original text. A value that loses to the choice is passed over, unless it's wholly inside it.

`Decision.turn_down(name, place)` acts as if the variable didn't exist, at exactly that place. Any others with the value go by their priorities there. If none is left, the place is neither a match nor passed over, and shorter or overlapping values compete for it as usual. It may be inside a kept or a chosen place.

A decision can bring up something new to check, so carry on until the report is empty, and pass all of your decisions each time.

No decision is ever skipped or moved. `BadDecision` has one `decision` that's at fault, and its `reason`:

| `Fault` | Meaning |
|-|-|
| `unknown_variable` | No variable has that name. |
| `value_not_there` | The place doesn't hold that variable's value exactly, or is empty, backward or outside the text. |
| `cuts_letters_or_digits` | The value has under eight characters, and the place starts or ends between two letters or two digits, as for places passed over. |
| `overlaps_choice` | It's a choice, and overlaps a different choice. |
| `kept` | It's a choice, and a place in `keep` would block a match there. |
| `chosen_and_turned_down` | The same variable is both chosen and turned down at that place. |

Choosing a name that the syntax reserves or doesn't list is a `VariableError`.

## Syntaxes
The package comes with these syntaxes.

| `Syntax.` | Reference | Escapes | For |
|-|-|-|-|
| `dollar()` | `$A`, `${A}` | `$$` | Python's string.Template, Docker Compose |
| `shell()` | `$A`, `${A}` | `\$`, `\\`, `` \` `` | An unquoted here-document |
| `envsubst()` | `$A`, `${A}` | None | envsubst |
| `envsubst_only(names)` | `$A`, `${A}`, if A is listed | None | envsubst with a list of names |
| `make()` | `$(A)` | `$$` | Make |
| `batch()` | `%A%` | `%%` | Batch files |
| `python_format()` | `{A}` | `{{`, `}}` | Python's str.format |
| `jinja()` | `{{ A }}` | `{{ '{' }}`, `{{ '\r' }}` | Jinja, Ansible |

`jinja()` reserves the names that Jinja doesn't read as variables: `true`, `false`, `none`, `True`, `False`, `None`, `not` and `self`.

`Syntax.new(open, close, escapes = [], braces = :always, reserved = [])` describes another, and fails with a `SyntaxError` if it could be read in two ways. This is Go's text/template:
```stet
brace = unexpand.Escape { char: '{', written: `{{"{"}}`, when: :before(`{`) }
go = Syntax.new(`{{.`, `}}`, [brace])
```

### envsubst's list of names
nginx has variables of its own, such as `$uri`, which `envsubst()` refuses. Give `envsubst_only` the names that you give to envsubst, without the `$`:
```stet
settings = "listen 8080; root /srv/shop; try_files $uri $uri/ =404;"
variables = [
  Variable { name: "PORT", value: "8080" },
  Variable { name: "ROOT", value: "/srv/shop" },
]

syntax = Syntax.envsubst_only(["PORT", "ROOT"])
Console.print(unexpand.make_template(settings, variables, syntax).text)
```
It prints:
```
listen $PORT; root $ROOT; try_files $uri $uri/ =404;
```
Save that as site.conf.template, and expand it with the same list:
```sh
PORT=9090 ROOT=/srv/blog envsubst '$PORT $ROOT' < site.conf.template > site.conf
```
- `$NAME` and `${NAME}` are references only where the whole NAME is listed, in the same case. Everything else is plain text, both to `make_template` and to `expand`. That includes `$PORTS`, `${PORT:-80}`, `$1`, `$$` and an unclosed `${`.
- The list's order and repeats don't matter, and with an empty list nothing is a reference. An entry that isn't a name fails with the `SyntaxError` `bad_list_entry`, which gives it.
- List each variable that you want used. If the template would use another, the call fails with the `VariableError` `unlisted_name`, since envsubst wouldn't expand it.
- If the text's own `$PORT` or `${PORT}` would be left in the template, and PORT is listed, the call fails with `CannotEscape`, since envsubst would expand it. So it does if a choice cuts a longer name down to a listed one, as when you choose `8080` in `$PORT8080`.

### Where a real tool differs
- Jinja drops a template's last line feed unless you set `keep_trailing_newline`.
- envsubst expands a variable that isn't set to nothing, where `expand` fails.
- Shells and Make can't hold a NUL character.
- A tool ignores your value for a variable that it sets itself, such as a shell's `RANDOM`, `PWD` and `IFS`, or Make's `SHELL` and `CURDIR`. Batch files don't tell `a` from `A`.
- A makefile's own line rules still apply: Make joins continued lines, and drops comments and a carriage return at a line's end. It also expands a `$` in a value, so double that where you define the variable.

## Limits
- Decisions belong to one text. After an edit, a decision that no longer lands on its value fails, but one that lands on another copy of the value can't be noticed, and is followed there.
- The text is plain text, whose quoting isn't parsed. A script's own references are escaped, as when `$1` becomes `$$1`, or they're refused if the syntax has no escape. So its template is for expanding, and not for running.
- A label is trusted wherever it stands. Sections aren't read, so `host =` is trusted for HOST anywhere. It's even trusted for PORT in `port > 1024`, and for a PRICE of 12 in `price = 12 500`.
- Some longer names raise no doubt, as with `example.com` in `${SUB}.example.com`.
- Underscores and apostrophes join a word, and a comma that could group thousands joins a number. So nothing is replaced in `shop_prod`, `N'ann'` or the list `80,443`. Values there are passed over, unless you choose them.
- A value of under eight characters isn't reported at all where it cuts through letters or digits, and can't be chosen there. So **a short password can stay in a template with an empty report,** as `hunter2` does in `mysql -phunter2`. The same goes for one in unspaced Chinese, or straight after a written `\n`.
- No value is found where it's spelled another way, such as in another case, escaped, encoded or split across lines.
- Hyphens, dots, symbols (even with the U+FE0F that makes one an emoji) and invisible direction marks don't join a word, and other commas don't join a number. So a piece of `ann-marie` or `3,14` can be replaced.
- The Mongolian vowel separator, U+180E, doesn't join a word, so a piece of a word that has one can be replaced.
- Apart from U+FE0F, a mark after a symbol counts as part of a word, as U+FE0E and the keycap in `#️⃣` do. So a hyphen after one isn't a sign, and the 5000 of `-5000` is replaced there, and listed as a coincidence.
- `inside_path` only reads what's just before a value that has a slash or a backslash. So it misses `shop_v2` in `/srv/shop_v2`, `\Users\ann` in `D:\Users\ann` or `%ROOT%\Users\ann`, `srv/shop` in `${ROOT}srv/shop`, and `/home/ann` in `/home/ann@corp`.
- A tie competes with overlapping values like any other match. If it wins, the shorter values inside it stay literal too, with no entries of their own.
- Text that only begins like markup is refused if the syntax has no escape for it. `envsubst()` refuses `${A:-x}`, though `envsubst_only` doesn't, and an opening of `env(` refuses the word `open`.
- A Jinja template of a CRLF file is exact, so each of its lines ends with `{{ '\r' }}`.

## Cost
Time and memory grow with the text, the result and the number of places that hold a value, counting those that overlap or are inside words. An 11 MB file with 10,000 variables takes about a second, and about as long with 100,000 decisions. Each place that's passed over takes about 150 bytes, and more for a tie. A long value such as `00000000` is passed over at every byte of a run of zeros. The search tables take up to a kilobyte for each byte of the values.

## What's proved
The compiler proves these promises for every template that `make_template` returns, in every syntax, including your own, and whatever you decide. They're about how `expand` reads a template, and not about the real tools. A variable doesn't count at a place where you turned it down.

1. **The template expands back.** Expanding it with the same variables succeeds, and gives the original text exactly.
2. **Its references are exactly its `replacements`.** Expanding it with other values changes those places and no others.
3. **A tie is never settled by guessing.** A variable is used only if you chose it, or it outranks every other variable with that value. A reported tie is left literal, and its two or more names are exactly those that share the top priority there.
4. **Your decisions are followed.** Each choice is a replacement that's marked as chosen and has no doubts, and no other is marked. No variable is used, or named in a tie, where you turned it down.
5. **Nothing overlaps.** The replacements and the ties are in order, and none of them overlaps another, or a place in `keep`.
6. **Simple words and numbers stay whole.** Nothing is replaced or reported as a tie inside a run of ASCII letters, digits and underscores, or inside a number such as `1.5`, unless you chose it.

Two more are proved provided that the search for values works, which is only tested.

7. **The template covers as much as it can.** Your choices aside, no other set of nonoverlapping matches covers more of the text than the replacements and the ties do. Every match is one of those, or overlaps one, so a tie is in `ambiguities` unless another match overlaps it.
8. **You're told of the values that stay in the template.** Every place that holds a value is a replacement or a tie, lies inside one, or is passed over, apart from the [exceptions above](#places-that-are-passed-over). Nothing else is passed over, and each entry's names are exactly those that share the top priority for its value.

A *match* is a place that holds a value, isn't inside a longer word or number, and overlaps no kept or chosen place.

### What's assumed of the search
The search library has no proofs, so there are two assumptions about it. The second includes the first.
- Promise 7 only assumes that the search misses no value that starts and ends outside any longer word or number.
- Promise 8 assumes that the search is exact. That is, it finds every place that holds a value, but for those of under eight characters that cut through letters or digits, and it finds no others.

### Where the proofs stop
- Of a number's marks, promise 6 is proved for the point in `1.5` and the sign in `1e-5`, and for the sign in `-5` at the start of the text or after a space, a tab, a line feed or `=`. Other words and numbers, such as `café`, `ann's` and `1,500`, are only tested.
- Promise 7 depends on what counts as inside a longer word or number. A value that stands apart is proved not to, if the characters on both sides of each of its ends are ASCII, and aren't `.`, `,`, `+`, `-` or `'`. So finding `ann` in `user=ann` is proved, but finding it in `'ann'` is only tested.
- Promise 8 depends on what cuts through letters or digits. That's proved to be judged rightly between two ASCII characters, and beside any ASCII character that's neither a letter nor a digit. The rest is only tested.

### What's proved about failures
- Bad names and conflicting values are refused.
- A choice that has any of the six faults is refused. So is a decision that turns a variable down, provided that the search is exact. A `BadDecision` gives one of your decisions, and a reason that's true of it.
- Apart from those and `ValuesTooLarge`, there are only two reasons to refuse a call.
  - A variable has a name that the syntax reserves or doesn't list. That this only happens if the template would use it, and that the failure gives the right name, are only tested.
  - A character has no escape, and begins with the same byte as the syntax's opening or one of its escapes. That it really looks like markup is only tested.
- `envsubst_only` refuses a list exactly when an entry isn't a name, and gives such an entry. Otherwise it lists exactly the names given.
- With such a list, `expand` succeeds on any template, if the variables are valid and each listed name has one.
- With such a list, `make_template` only refuses a character where the text has `$NAME` or `${NAME}`, for a listed NAME. That it accepts a longer name such as `$PORTS` is only tested.

## What's checked on every call
Each call checks that each tie, and each replacement that you didn't choose, really holds its value. The proofs above rely on that. It also checks the matches' order and the output's UTF-8. A failed check would be a panic.

## What's only tested
- Tests show that calls don't panic, that both assumptions about the search hold, and that ordinary values aren't `ValuesTooLarge`.
- The other boundaries are compared with a slow model, on every short text made from some sets of fragments. Those are other scripts, accents, emoji selectors, apostrophes, thousands, and the other signs and points. Every script's digits are tried too. Every punctuation mark is compared with Unicode's rules for words, and every space with its list of no-break spaces.
- The doubts and labels, lines and columns, the order of `passed_over`, the order of each entry's names, and which of two equal covers wins are compared with a slow model on generated texts. So are the places in all three lists, and the decisions and their faults. The doubts are rules of thumb, so a replacement that has none can still be a coincidence.
- Generated texts also show that neither repeats nor the order of the decisions change a result, and that answering each report leads to one with nothing to check.
- Tests cover what counts as a name and what each syntax takes for markup. They show that the presets but envsubst's can escape any text, and that `expand` refuses a bad template.
- Under envsubst's list of names, both calls are compared with a slow model on generated texts. That covers what's a reference, and that a list changes no report.
- test/real_tools.py checks that real tools read the templates the same way. It tries Python's two formats, dash, bash, envsubst, Make and Jinja, if they're installed. It uses random texts with and without choices, every ASCII character but NUL, and about a hundred names. With a list, it also compares envsubst with `expand` on random templates that the package didn't make. Batch files, Compose and Ansible haven't been tried.
- test/large_texts.py limits the time on large texts, with 100,000 decisions, with 10,000 listed names, and on long runs of each kind of character.

To check all of this yourself, run `stet prove --thorough` and then `stet test --thorough --scripts` in this folder.

# unexpand
A Stet package that turns a working script or settings file into a template. It finds where your variables' values were written out, puts references there, and adds the braces and escapes that make the template expand back exactly.

Add it with `stet add PATH/TO/THIS/FOLDER text/unexpand`.

```stet
import text/unexpand { Syntax, Variable }

fn main() {
  text = "/home/ann/bin/serve --port 5000 --wait 5000 --rows 50000 --fee $2"
  variables = [
    Variable { name: "HOME", value: "/home/ann" },
    Variable { name: "PORT", value: "5000" },
  ]

  template = unexpand.make_template(text, variables, Syntax.dollar())
  Console.print(template.text)
  for found in template.coincidences() {
    Console.print("Check {found.name} at column {found.place.column}.")
  }

  for tie in template.ambiguities {
    Console.print("Column {tie.place.column} could be {tie.names.join(" or ")}.")
  }
}
```
This prints:
```
$HOME/bin/serve --port $PORT --wait $PORT --rows 50000 --fee $$2
Check PORT at column 40.
```
demo/main.stet goes on to leave the coincidences out.

## Calls
`make_template(text, variables, syntax, keep = [])` matches nothing in the places in `keep`, and returns:

| Part | What it holds |
|-|-|
| `text` | The template. |
| `replacements` | Each reference's `name`, `place` and `doubts`. |
| `coincidences()` | The replacements that have doubts. They **are** in the template, so check them. |
| `ambiguities` | Each `place` that was left literal because several `names` have its value. To settle one, give a Variable a higher `priority` (the default is 0). |

A place is in the original text. It has byte offsets `start` and `end`, and a `line` and `column` that count from 1.

The call fails for a name that isn't an ASCII identifier or is given two values (`VariableError`), for markup in the text that the syntax can't escape (`CannotEscape`), and for values whose search tables would pass 4 GB (`ValuesTooLarge`).

`expand(template, variables, syntax)` goes the other way. It fails with an `ExpandError` for an unknown variable, or for any markup besides references and escapes.

| Doubt | Example |
|-|-|
| `short` | A value of under four characters |
| `plain_number`, `plain_word` | `5000`, `admin` |
| `part_of_name` | `example.com` in `api.example.com`, `ann` in `ann-marie` |
| `inside_path` | `/home/ann` in `/mnt/home/ann` |

The first three are dropped after a label that ends with the same word as the variable's name, such as `port =` for DB_PORT.

## Syntaxes
| `Syntax.` | Reference | Escapes | For |
|-|-|-|-|
| `dollar()` | `$A`, `${A}` | `$$` | Python's string.Template, Docker Compose |
| `shell()` | `$A`, `${A}` | `\$`, `\\`, `` \` `` | An unquoted here-document |
| `envsubst()` | `$A`, `${A}` | None | envsubst |
| `make()` | `$(A)` | `$$` | Make |
| `batch()` | `%A%` | `%%` | Batch files |
| `python_format()` | `{A}` | `{{`, `}}` | Python's str.format |
| `jinja()` | `{{ A }}` | `{{ '{' }}` | Jinja, Ansible |

`Syntax.new(open, close, escapes = [], braces = :always)` describes another, and fails with a `SyntaxError` if it could be read in two ways. This is Go's text/template:
```stet
brace = unexpand.Escape { char: '{', written: `{{"{"}}`, when: :before(`{`) }
go = Syntax.new(`{{.`, `}}`, [brace])
```

## Cost
Time and memory grow with the text and the number of matches, counting those that overlap. An 11 MB file with 10,000 variables takes under a second. The search tables take up to a kilobyte for each byte of the values.

## What's proved
These hold for every call that returns, in every syntax, including your own.
- Expanding a template with the same variables succeeds, and gives the original text exactly.
- No replacement starts or ends between two ASCII letters, digits or underscores, or beside a point that's between two digits.
- A variable is used only where the text has its value, and only if it outranks every other variable with that value.
- Of the matches that were found, no nonoverlapping set covers more than the one that's chosen. Ties count as matches. Finding the matches, and carrying each chosen one into the result, are only tested.

The first and third rely on a check that's made on every call, that each span from the search really holds its variable's value. The matches' order and the output's UTF-8 are checked on every call too. A failed check would be a panic.

## What's only tested
- That good input isn't refused and doesn't panic, that every match is found, and that ties are reported. These are compared with a slow model on generated texts.
- The other boundaries (other scripts, apostrophes, signs, exponents and thousands), doubts, `keep`, and lines and columns.
- That real tools read the templates the same way. test/real_tools.py tries Python's two formats, dash, bash, envsubst, Make and Jinja. Batch files, Compose and Ansible haven't been tried.

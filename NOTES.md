# Notes

## Open questions
- **What is a longer word?** For now, underscores and apostrophes join a word, so `prod` isn't matched in `prod_db`. Hyphens and dots don't, so `ann` in `ann-marie` is replaced and listed as a coincidence. Nor do symbols or invisible direction marks, though Unicode's word rules keep some of those in a word.
- **What is a longer number?** A comma is taken for a list's unless it groups digits in threes. So `3,14` and `12,34,567` come apart, and a piece of one is replaced and listed as a coincidence, as is the exponent in `0x1p-5` or `1.5d-5`.
- **Should a value that was passed over be reported?** It isn't, so it silently stays literal where it could be read as part of a number or word. That includes the lists `80,443`, `web01,443` and `2024-01-15,500`, the port in `${PORT:-8080}`, and the name in SQL's `N'ann'`.
- **How much should a label be trusted?** Only the label is read, and not its section. So `port = 5432` under `[cache]` becomes DB_PORT, and isn't listed.
- **Should a possible coincidence be replaced?** It is, since the spec asks to cover the most text. The caller can pass its place in `keep`. That blocks the shorter values in it too, so keeping `/home/ann/app` in `/home/ann/app-old` also leaves `/home/ann` literal.
- **What if a tie overlaps another value?** It competes like any other match. If it's chosen, all of it stays literal, even a shorter value inside it. If it loses, as `ann` does to `/home/ann`, it isn't reported, even if the winner is another tie or only overlaps part of it.
- **Does rule 5 cover a tool's own settings and limits?** For now it doesn't, and README.md lists them under "Where a real tool differs". Escaping the last line feed for Jinja would mark nearly every template, refusing `PWD` for a shell would stop a fair use, and a NUL still expands back here.
- **Should text that only begins like markup be refused?** It is, if there's no escape, since the real tool may have other markup that begins so. envsubst's syntax refuses `${A:-x}`, and an opening of `env(` refuses the word `open`.
- **Should a Jinja template of a CRLF file be readable or exact?** It's exact, so each line ends with `{{ '\r' }}`.

## Rules that must always hold
1. Expanding my template with the same variables gives my text back exactly.
2. A value is never matched inside a longer number or word.
3. When two variables have the same value and neither has priority, the place is reported and left literal.
4. Where values overlap, no other choice of places would cover more of my text.
5. The real tool reads my template as this package does.
6. A replacement that could be a coincidence is listed for me to check.
7. The template has a reference at each listed replacement, and nowhere else.

## Other rules
- Values match byte for byte, with no folding of case or accents. An empty value never matches.
- Coverage is counted in bytes. Of choices that cover as much, the one with fewer matches wins, and then the one that ends earlier.
- Priority only decides between variables with the same value.
- A variable may be listed twice with the same value, and doesn't tie with itself.
- Letters and digits of every script make words, along with their accents. So nothing is matched inside unspaced Chinese, in `-p8080`, or straight after a written `\n`.
- Between letters, punctuation joins a word wherever Unicode's word rules say so, as in `col·legi`. Dots, colons, hyphens and double quotes are the exceptions.
- The straight quote in `b'text'` (or after `f`, `r`, `u`, `br`, `rb`, `fr` or `rf`) and in `-p'text'` isn't an apostrophe. Nor is one between a digit and a letter, as in `80's`.
- A number includes its sign, points, exponent and thousands commas, as in `1.e-05` and `-1,500.25`, and an apostrophe or a no-break or thin space between digits, as in `1'500`. That goes for any script's digits, the minus sign `−`, and the Arabic and full-width marks. A hyphen after a word or a closing bracket isn't a sign.
- A plain word may have accents and marks such as apostrophes, and a plain number may have any of a number's marks, and commas between any of its digits.
- A `.`, `-`, `+` or `~` between words makes a longer name. A colon only does for a value made of colons and hexadecimal digits, so a host isn't doubted for its port.
- A path is doubted after a quote that follows a word, so also in `f"/home/ann"`.
- A label's words may be joined by `_`, `-` or `.`, and ASCII case is ignored. At least one space, tab, `=`, `:`, quote or `>` comes between it and the value, and nothing else does.
- Only a line feed ends a line. An accent that's a character of its own takes a column.
- An empty place in `keep` blocks a match that it's inside.
- The text is plain text. Its own quoting isn't parsed, and the references that it already has are escaped. So a script's template is for expanding, and not for running as it is.
- A bare reference gets braces before a letter, a digit, an underscore or anything outside ASCII.
- A shell's backslash is also doubled before the characters 1 and 127, which bash uses as marks of its own.
- Markup is recognized by its first two characters, or by its first alone if that isn't ASCII, and the end of the text counts as a line end. So a syntax with a longer opening may escape or refuse more than its real tool would need.
- If several characters can't be escaped, the failure names the last.

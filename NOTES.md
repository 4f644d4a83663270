# Notes

## Rules that must always hold
1. Expanding my template with the same variables gives my text back exactly, whatever I decide.
2. The template has a reference at each listed replacement, and nowhere else.
3. The real tool reads my template as this package does, apart from its own settings and limits. The real envsubst does so for any template, given the same list of names and a value for each name in it.
4. A value is never matched inside a longer number or word, unless I chose it there.
5. When two variables have the same value and neither has priority, the place is reported and left literal, unless my decisions settle it.
6. Where values overlap, no other set of places that my decisions allow would cover more of my text.
7. A replacement that could be a coincidence is listed for me to check, unless I chose it. A label that's only part of a variable's name never hides one.
8. Wherever my text has a value, I'm told of it: as a replacement, as a tie, as part of one of those, or as passed over. The only exceptions are a value of under eight characters that cuts through letters or through digits, a place that I kept, and a place where I turned down every variable that has the value. A place that's passed over really holds the value of each name given.
9. Every decision is followed exactly, or the call fails and tells me of one that's at fault. A place that I chose becomes a reference to that variable, with no doubts, and no other replacement or tie overlaps it. Where I turned a variable down, it's as if it didn't exist, and its other places are untouched.
10. Repeating a decision is harmless, and their order never changes a result that succeeds.
11. By deciding, I can always reach a report with nothing left to check.

## Other rules
These are the rules that neither SPEC.md nor README.md gives.

### Variables and places
- Coverage is counted in bytes. Of covers that are as large, the one with fewer matches wins, and then the one that ends earlier.
- Priority only decides between variables with the same value.
- A variable may be listed twice with the same value. It doesn't tie with itself, and turning it down turns down both entries, whatever their priorities.
- A value's length and a column are counted in Unicode characters, so an accent that's a character of its own counts as one. Only a line feed ends a line.
- A place in `keep` blocks every match that overlaps it, and an empty one blocks a match that it's inside. Only its `start` and `end` are read.

### Words and numbers
- Letters and digits of every script make words, along with their accents. So nothing is replaced in `-p8080`, unless it's chosen.
- Between letters, punctuation joins a word wherever Unicode's word rules say so, as in `col·legi`. The exceptions are dots, colons, hyphens, double quotes, and the straight quote in `b'text'` (or after `f`, `r`, `u`, `br`, `rb`, `fr` or `rf`) and in `-p'text'`. A quote between a digit and a letter, as in `80's`, doesn't join them.
- An emoji's selector, U+FE0F, is part of a word only if what it follows is, so not at the start of the text. That goes for signs, quotes, labels and doubts too. Either way, it's only parted from what it follows by a choice.
- A number includes its sign, points and exponent, as in `1.e-05`, and an apostrophe or a no-break, figure or thin space between digits, as in `1'500`. That goes for any script's digits, the minus sign `−`, and the Arabic and full-width marks. A hyphen after a word or a closing bracket isn't a sign.
- A comma is only part of a number if it groups digits in threes, as in `-1,500.25`. So a piece of `12,34,567` is replaced and listed as a coincidence, as is the exponent in `0x1p-5` or `1.5d-5`.
- For what's passed over, a digit is a decimal digit, so `²` and `Ⅷ` are neither digits nor letters. An accent is any combining mark, but not an invisible character such as a joiner, a soft hyphen or an emoji's variation selector.

### Doubts
- A plain word may have accents and marks such as apostrophes, and a plain number may have any of a number's marks, and commas between any of its digits.
- A `.`, `-`, `+` or `~` between words makes a longer name, whether it's just outside the value or is its first or last character. A colon only does for a value made of colons and hexadecimal digits, so a host isn't doubted for its port.
- A label's words may be joined by `_`, `-` or `.`, and ASCII case is ignored. Those marks are ignored in front of it, but underscores that begin the name have to be there: `_port` is the label of PORT and of _PORT, and `--port` only of PORT. At least one space, tab, `=`, `:`, quote or `>` comes between a label and the value, and nothing else does.

### Decisions and failures
- Two decisions are the same if their kinds, names, starts and ends are. So two names that are chosen at one place are choices that overlap.
- A variable whose name is reserved, or isn't in envsubst's list, may be turned down. It still ties with others, outranks them and is passed over.
- Bad variables are refused before bad decisions. If several decisions or reasons are at fault, the failure may give any one, but a choice is never blamed for overlapping one that has the wrong name or place.
- If several entries of envsubst's list aren't names, the failure gives the first. If several characters can't be escaped, it names the last.
- A text's own reference to a listed name is refused at its `$`, unless a replacement takes part of it away.

### Writing a template
- A bare reference gets braces before a letter, a digit, an underscore or anything outside ASCII.
- A shell's backslash is also doubled before the characters 1 and 127, which bash uses as marks of its own.
- Without a list of names, markup is recognized by its first two characters, or by its first alone if that isn't ASCII, and the end of the text counts as a line end. So a syntax with a longer opening may escape or refuse more than its real tool would need.

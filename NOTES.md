# Notes

## Rules that must always hold
1. Expanding my template with the same variables gives my text back exactly, whatever I decide.
2. A value is never matched inside a longer number or word, unless I chose it there.
3. When two variables have the same value and neither has priority, the place is reported and left literal, unless my decisions settle it.
4. Where values overlap, no other set of places that my decisions allow would cover more of my text.
5. The real tool reads my template as this package does, apart from its own settings and limits.
6. A replacement that could be a coincidence is listed for me to check, unless I chose it.
7. The template has a reference at each listed replacement, and nowhere else.
8. Wherever my text has a value, I'm told of it: as a replacement, as a tie, as part of one of those, or as passed over. The only exceptions are a value of under eight characters that cuts through letters or through digits, a place that I kept, and a place where I turned down every variable that has the value.
9. Every place that's listed as passed over really holds the value of each name given.
10. A label that's only part of a variable's name never hides a coincidence.
11. Every decision is followed exactly, or the call fails and tells me of one that's at fault.
12. A place that I chose becomes a reference to that variable, with no doubts, and no other replacement or tie overlaps it.
13. Where I turned a variable down, it's as if it didn't exist. Its other places are untouched.
14. Repeating a decision is harmless, and their order never changes a result that succeeds.
15. By deciding, I can always reach a report with nothing left to check.
16. Given the same list of names, and a value for each name in it, the real envsubst expands any template just as this package does.

## Other rules
- Values match byte for byte, with no folding of case or accents. An empty value never matches.
- Coverage is counted in bytes. Of covers that are as large, the one with fewer matches wins, and then the one that ends earlier.
- Priority only decides between variables with the same value.
- A variable may be listed twice with the same value, and doesn't tie with itself.
- A tie competes with overlapping values like any other match. If it wins, all of it stays literal, even a shorter value inside it. If it loses, it's passed over, unless it lies wholly inside the winner, as `ann` does in `/home/ann`.
- A possible coincidence is replaced, and listed.
- Letters and digits of every script make words, along with their accents. So nothing is replaced inside unspaced Chinese, in `-p8080`, or straight after a written `\n`, unless it's chosen.
- Underscores and apostrophes join a word. Hyphens and dots don't, so `ann` in `ann-marie` is replaced and listed as a coincidence. Nor do symbols or invisible direction marks.
- An emoji's selector, U+FE0F, is part of a word only if what it follows is, so not after a symbol or at the start of the text. That goes for signs, quotes, labels and doubts too. Either way, it's only parted from what it follows by a choice.
- Between letters, punctuation joins a word wherever Unicode's word rules say so, as in `col·legi`. Dots, colons, hyphens and double quotes are the exceptions.
- The straight quote in `b'text'` (or after `f`, `r`, `u`, `br`, `rb`, `fr` or `rf`) and in `-p'text'` isn't an apostrophe. Nor is one between a digit and a letter, as in `80's`.
- A number includes its sign, points, exponent and thousands commas, as in `1.e-05` and `-1,500.25`, and an apostrophe or a no-break, figure or thin space between digits, as in `1'500`. That goes for any script's digits, the minus sign `−`, and the Arabic and full-width marks. A hyphen after a word or a closing bracket isn't a sign.
- A comma is a list's unless it groups digits in threes. So `3,14` and `12,34,567` come apart, and a piece of one is replaced and listed as a coincidence, as is the exponent in `0x1p-5` or `1.5d-5`.
- For what's passed over, a digit is a decimal digit, so `²` and `Ⅷ` are neither digits nor letters. An accent is any combining mark, but not an invisible character such as a joiner, a soft hyphen or an emoji's variation selector.
- A value's length is counted in Unicode characters, so an accent that's a character of its own counts as one.
- A plain word may have accents and marks such as apostrophes, and a plain number may have any of a number's marks, and commas between any of its digits.
- A `.`, `-`, `+` or `~` between words makes a longer name, whether it's just outside the value or is its first or last character. A colon only does for a value made of colons and hexadecimal digits, so a host isn't doubted for its port.
- A path that begins with a slash is doubted after any quote that follows a word, so also in `f"/home/ann"`.
- A label's words may be joined by `_`, `-` or `.`, and ASCII case is ignored. At least one space, tab, `=`, `:`, quote or `>` comes between it and the value, and nothing else does.
- A label drops a doubt only if it's the variable's whole name. A `_`, `-` or `.` in front of the label is ignored, but underscores that begin the name have to be there: `_port` is the label of PORT and of _PORT, and `--port` only of PORT.
- Only a line feed ends a line. An accent that's a character of its own takes a column.
- A place in `keep` blocks every match that overlaps it, and an empty one blocks a match that it's inside. Only its `start` and `end` are read.
- Two decisions are the same if their kinds, names, starts and ends are. So two names that are chosen at one place are choices that overlap.
- Turning down a variable that's listed twice turns down both entries, whatever their priorities.
- A decision about a variable whose value is empty always fails, since no place holds that value.
- Bad variables are refused before bad decisions. If several decisions or reasons are at fault, the failure may give any one, but a choice is never blamed for overlapping one that has the wrong name or place.
- A reserved name may be turned down, since the template doesn't write it there. So may one that isn't in envsubst's list.
- A variable that isn't in envsubst's list fails the call with its name, but only if the template would use it. It still ties with others, outranks them and is passed over.
- A text's own reference to a listed name is refused, since envsubst has no escape for it, unless a replacement takes part of it away. So is one that a choice would make, as when `8080` is chosen in `$PORT8080`. That's a `CannotEscape` at the `$`, and not a `BadDecision`.
- If several entries of envsubst's list aren't names, the failure gives the first.
- The text is plain text. Its own quoting isn't parsed, and the references that it already has are escaped, or refused if there's no escape.
- A bare reference gets braces before a letter, a digit, an underscore or anything outside ASCII.
- A shell's backslash is also doubled before the characters 1 and 127, which bash uses as marks of its own.
- Markup is recognized by its first two characters, or by its first alone if that isn't ASCII, and the end of the text counts as a line end. So a syntax with a longer opening may escape or refuse more than its real tool would need. With envsubst's list, only a whole reference is markup.
- Text that only begins like markup is refused if there's no escape, since the real tool may have other markup that begins so. With envsubst's list, it's copied.
- A Jinja template of a CRLF file is exact, so each line ends with `{{ '\r' }}`.
- If several characters can't be escaped, the failure names the last.

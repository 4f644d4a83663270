# Reviews

## 2027-01-09, at e5ca903
One small bug was found. Every template that was made expanded back exactly, and nothing panicked.

### Bug: an emoji such as ⚠️ or ❄️ acts as the end of a word
These emoji are a symbol followed by U+FE0F, which is how a keyboard types them. Each call is `make_template(text, [variable], Syntax.dollar())`.

| Text | Variable | The right template | What it gave |
|-|-|-|-|
| `❄️-5000` (`"\u{2744}\u{fe0f}-5000"`) | N=5000 | The text as it is, with N passed over | `❄️-$N`, listed as a coincidence |
| `➡️example.com` (`"\u{27a1}\u{fe0f}example.com"`) | HOST=example.com | `➡️$HOST` | The text as it is, with HOST passed over |
| `⚠️prod` (`"\u{26a0}\u{fe0f}prod"`) | ENV=prod | `⚠️$ENV` | The text as it is, with ENV passed over |

README.md and NOTES.md say that symbols don't join a word. So the first row has a match inside the number -5000, which SPEC.md rules out, and the other two cover less than they could. The same texts without U+FE0F give the right answers, as do those with 🔥, 👉 or ✅. Each place is still in the report, so the harm is small.

### For the owner to decide
README.md or NOTES.md allows each of these, but they could hurt a user. The worst is first.
1. **A value can stay in the template with no report, even a password.** With PASSWORD=hunter2x, `mysql -uroot -phunter2x` and `printf "db:\nhunter2x"` (with a written `\n`) come back unchanged, and all three lists are empty. So do `example.com` in `服务器地址是example.com请访问`, and `prod` in `prodDb` or `1️⃣prod`. Such a place can't be chosen either. Should a long value be listed as passed over, even where it cuts through letters?
2. **Some coincidences are replaced with no doubt,** so they aren't in `coincidences()`:
   - with PORT=5432, the `port = 5432` of both `[db]` and `[cache]`, and also `"max port": 5432`;
   - `shop.netlify.app` in `pr-42--shop.netlify.app`, and `example.com` in `${SUB}.example.com`;
   - `srv/shop` in `/mnt/srv/shop`, `\Users\ann` in `D:\backup\Users\ann`, and `/home/ann` in `` `pwd`/home/ann `` or `/home/ann@corp`.
3. **A real tool can give another text, with no warning.** With PWD=/home/ann, `shell()` makes `cd $PWD`, and bash puts its own folder there. With H=`pa$word`, `make()` makes `$(H)`, which Make expands to `paord`. Should those presets reserve the names that their tools set, as `jinja()` does?
4. **With envsubst's list, two failures are hard to act on.** A variable that isn't listed fails the call with its name but no place, so there's no report to turn it down from (this is NOTES.md's open question). And choosing `8080` in `$PORT8080` fails with "the syntax has no escape for this character", which doesn't say that a decision is the cause.
5. **A number with a decimal comma comes apart.** With PRICE=1.234, `price = 1.234,56` becomes `price = $PRICE,56`, though SPEC.md says never inside a longer number. It's listed as a coincidence.

### What was tried
All of it was through a separate project that added the package with `stet add`.
- 100,000 generated calls, against a model in Python, with ties, extreme priorities, kept places, repeated and shuffled decisions, every preset and two other syntaxes. The cover's size, the names, the passed-over places, and the lines and columns all agreed. That model has the same slip as the bug above, which was found by hand.
- 300,000 calls with random syntaxes, many of them invalid, and with places that are backward, inside a character or far outside the text.
- The real envsubst with a list, on the package's templates and on 8,000 arbitrary ones. Also bash and dash in a UTF-8 locale, and README.md's syntax for Go on the real text/template, with 2,500 texts each. All agreed.
- About 70 texts by hand, with paths, addresses, numbers, labels and many scripts. Also a template of a template, the same text twice, README.md's first example, and answering each report until it was empty.
- Large inputs. An 11 MB text with 10,000 variables takes 0.3 s. Neither 300,000 variables with one value nor 500,000 kept places slowed it much. One 7 MB value takes 2.5 s and 2.1 GB, which is within README.md's figure.

## 2027-01-09, at 8e0b201
A second review of the same code, looking where the first didn't. Three small bugs were found, and the first review's is still open. Every template that was made expanded back exactly, and nothing panicked. Each call below is `make_template(text, [variable], Syntax.dollar())`.

### Bug 1: part of a longer name isn't listed if the value includes the dot or hyphen
| Text | Variable | What it gave, with nothing to check |
|-|-|-|
| `source prod.env` | ENV_FILE=`.env` | `source prod$ENV_FILE` |
| `cp nginx.config x` | CONFIG=`.config` | `cp nginx$CONFIG x` |
| `www.example.com` | P=`www.` | `${P}example.com` |
| `cp not-prod-db x` | P=`-prod-` | `cp not${P}db x` |

Each replacement should be in `coincidences()`, with the doubt `part_of_name`. NOTES.md says that a `.`, `-`, `+` or `~` between words makes a longer name, and its rule 6 says that a possible coincidence is listed. It does work if the dot is outside the value, as for `env.local` in `prod.env.local`. A user whose report is empty ships the first template, and with ENV_FILE=`/etc/shop.env` it gives `source prod/etc/shop.env`.

### Bug 2: a number that's grouped with figure spaces comes apart
With PRICE=12, `"price = 12\u{2007}500"` gives `"price = ${PRICE}\u{2007}500"`, with nothing to check. The text should stay as it is, with PRICE passed over, as it does for U+00A0, U+202F and U+2009. SPEC.md rules out a match inside a longer number, and NOTES.md says that a no-break space between digits is part of the number. U+2007 is the no-break space that Unicode has for numbers.

### Bug 3: a word in Mongolian script comes apart
With W=`"\u{182c}\u{1820}\u{1837}"`, the one word `"\u{182c}\u{1820}\u{1837}\u{180e}\u{1820}"` (qara, "black") gives `"${W}\u{180e}\u{1820}"`. The text should stay as it is, with W passed over, as it does with the joiner U+200C in that place. SPEC.md rules out a match inside a longer word. U+180E, the vowel separator, is part of the word's ordinary spelling, and isn't one of the symbols or direction marks that NOTES.md leaves out. The replacement is listed as a coincidence, so the harm is slight.

### For the owner to decide
README.md or NOTES.md allows each of these, and the first review doesn't have them. The worst is first.
1. **A path is replaced with no doubt in a URL's host, a closing tag or another relative path.** With APP_DIR=/app, which is usual in Docker, `proxy_pass http://app:3000;` becomes `proxy_pass http:/$APP_DIR:3000;`, with nothing to check. So `/config` in `</config>` makes `<$DIR>`, and `./build` in `../build/x` makes `.$OUT/x`. Each breaks once the value changes. Should those be `inside_path`?
2. **A label drops the doubt about a number that goes on after a plain space, or is only compared.** With PRICE=12, `price = 12 500` becomes `price = $PRICE 500`, and with PORT=1024, `if (port > 1024)` becomes `if (port > $PORT)`. Neither is listed, though `price = 12,5` would be.
3. **The name in one of the text's own references is replaced with no doubt.** With KEY=http_host, and KEY in envsubst's list, nginx's `$http_host` becomes `$$KEY`. TICKET.md asks for values to be found there, but should that be a coincidence?
4. **An apostrophe in the middle of a word is taken for a string's quote** if it follows one letter such as `r` or `u` that follows another apostrophe. With REGION=us, `Toys'r'us` becomes `Toys'r'$REGION`, while `Toys'R'us` is left alone. It's listed as a coincidence.

### What was tried
All of it was through a separate project that added the package with `stet add`. Nothing but the above went wrong.
- Which of two equal covers wins, against trying every cover of short texts. Also 60,000 calls made again with the variables shuffled, and with unused ones added.
- The search, which isn't proved, against a plain one: 150 texts with up to 3,000 overlapping values, of up to 300 characters, including NUL. All 368,000 places were accounted for, and each cover was as large as it could be.
- `expand` on templates that the package didn't make, in the presets that have no list. It accepted over 5,000 for each of string.Template, str.format, Jinja, bash, dash, envsubst and Make, and the real tool agreed on all of them. So it did on 280 names of built-in functions and filters.
- 113 real scripts and source files, 2 MB in all, expanded back by both of Python's formats, Jinja, bash, dash and envsubst with a list.
- About 100 texts by hand, mostly with values that begin or end with punctuation. Also every space between digits, and every invisible format character between letters.
- Both sides of `ValuesTooLarge`. A 5 MB value with many different bytes takes 6 s and 4 GB, and an 8 MB one is refused at once. So are 500,000 URLs of 45 bytes each, after 3 s.
- 400,000 decisions in three orders, 300,000 at one place, 200 names tied at 100,000 places, and a single line of 12 MB. None took over 2 s.
- A caller's `stet test`, `stet run` and `stet release`, and 50 tasks that share one syntax. The package's slow `tested claim`s don't hold up a caller's tests.

# Reviews

## 2027-01-09, at e5ca903
One small bug was found. Every template that was made expanded back exactly, and nothing panicked.

### Bug: an emoji such as ⚠️ or ❄️ acts as the end of a word
These emoji are a symbol followed by U+FE0F, which is how a keyboard types them. Each call is `make_template(text, [variable], Syntax.dollar())`.

| Text | Variable | The right template | What it gave |
|-|-|-|-|
| `❄️-5000` (`"\u{2744}\u{fe0f}-5000"`) | N=5000 | The text as it is, with N passed over | `❄️-$N`, listed as a coincidence |
| `➡️example.com` (`"\u{27a1}\u{fe0f}example.com"`) | HOST=example.com | `➡️$HOST` | The text as it is, with HOST passed over |
| `⚠️prod` (`"\u{26a0}\u{fe0f}prod"`) | ENV=prod | `⚠️$ENV` | The text as it is, with ENV passed over |

README.md and NOTES.md say that symbols don't join a word. So the first row has a match inside the number -5000, which SPEC.md rules out, and the other two cover less than they could. The same texts without U+FE0F give the right answers, as do those with 🔥, 👉 or ✅. Each place is still in the report, so the harm is small.

### For the owner to decide
README.md or NOTES.md allows each of these, but they could hurt a user. The worst is first.
1. **A value can stay in the template with no report, even a password.** With PASSWORD=hunter2x, `mysql -uroot -phunter2x` and `printf "db:\nhunter2x"` (with a written `\n`) come back unchanged, and all three lists are empty. So do `example.com` in `服务器地址是example.com请访问`, and `prod` in `prodDb` or `1️⃣prod`. Such a place can't be chosen either. Should a long value be listed as passed over, even where it cuts through letters?
2. **Some coincidences are replaced with no doubt,** so they aren't in `coincidences()`:
   - with PORT=5432, the `port = 5432` of both `[db]` and `[cache]`, and also `"max port": 5432`;
   - `shop.netlify.app` in `pr-42--shop.netlify.app`, and `example.com` in `${SUB}.example.com`;
   - `srv/shop` in `/mnt/srv/shop`, `\Users\ann` in `D:\backup\Users\ann`, and `/home/ann` in `` `pwd`/home/ann `` or `/home/ann@corp`.
3. **A real tool can give another text, with no warning.** With PWD=/home/ann, `shell()` makes `cd $PWD`, and bash puts its own folder there. With H=`pa$word`, `make()` makes `$(H)`, which Make expands to `paord`. Should those presets reserve the names that their tools set, as `jinja()` does?
4. **With envsubst's list, two failures are hard to act on.** A variable that isn't listed fails the call with its name but no place, so there's no report to turn it down from (this is NOTES.md's open question). And choosing `8080` in `$PORT8080` fails with "the syntax has no escape for this character", which doesn't say that a decision is the cause.
5. **A number with a decimal comma comes apart.** With PRICE=1.234, `price = 1.234,56` becomes `price = $PRICE,56`, though SPEC.md says never inside a longer number. It's listed as a coincidence.

### What was tried
All of it was through a separate project that added the package with `stet add`.
- 100,000 generated calls, against a model in Python, with ties, extreme priorities, kept places, repeated and shuffled decisions, every preset and two other syntaxes. The cover's size, the names, the passed-over places, and the lines and columns all agreed. That model has the same slip as the bug above, which was found by hand.
- 300,000 calls with random syntaxes, many of them invalid, and with places that are backward, inside a character or far outside the text.
- The real envsubst with a list, on the package's templates and on 8,000 arbitrary ones. Also bash and dash in a UTF-8 locale, and README.md's syntax for Go on the real text/template, with 2,500 texts each. All agreed.
- About 70 texts by hand, with paths, addresses, numbers, labels and many scripts. Also a template of a template, the same text twice, README.md's first example, and answering each report until it was empty.
- Large inputs. An 11 MB text with 10,000 variables takes 0.3 s. Neither 300,000 variables with one value nor 500,000 kept places slowed it much. One 7 MB value takes 2.5 s and 2.1 GB, which is within README.md's figure.

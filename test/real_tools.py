#!/usr/bin/env python3
"""Has the real tools expand the package's templates of random texts, and of awkward ones."""

import keyword
import random
import re
import shutil
import string

from driver.client import built_driver, expansions_for, output_of, templates_for

MARKUP = list("$$\\\\`%#{{}}()//  \n\n'\"_-.:") + ["a", "A", "é", "1", "80", "A1"]
FRAGMENTS = MARKUP + ["\r", "\r\n", "\t", "\f", "\x01", "\x7f", "\x85", "\u2028", "\ufeff", "😀"]

# All of ASCII but NUL, which shells and Make can't hold, and the bytes that dash uses inside.
CHARACTERS = [chr(code) for code in [*range(1, 0x8A), 0xA0, 0x2028, 0x2029, 0xFEFF]]

# Usual names, and the keywords, functions and built-in names of Python, Jinja, the shells and Make.
# Those that a shell or Make sets for itself, such as RANDOM, can't be given a value to compare.
NAMES = keyword.kwlist + """
    A A1 _ a __ _1 HOME PATH DB_PORT db_port TRUE NONE Self
    true false none self super loop caller varargs kwargs context environment missing undefined
    range dict lipsum cycler joiner namespace raw endraw block endif set macro filter recursive
    do done case esac fi then time function select export echo
    shell info error dir value eval call word define endef include CC RM
""".split()
JINJA_RESERVED = {"true", "false", "none", "True", "False", "None", "not", "self"}


def by_python(template, variables):
    return string.Template(template).substitute(variables)


def by_shell(shell):
    return lambda template, variables: output_of(
        [shell], f"command -p cat <<END\n{template}\nEND\n", variables
    )[:-1]


def by_envsubst(template, variables):
    return output_of(["envsubst"], template, variables)


def by_make(template, variables):
    # Make joins continued lines and drops a carriage return at a line's end before it expands
    # anything, so each line is wrapped. It also expands the values from the environment.
    lines = template.split("\n")
    makefile = "".join(f"define line\n«{line}»\nendef\n$(info $(line))\n" for line in lines)
    values = {name: value.replace("$", "$$") for name, value in variables.items()}
    printed = output_of(["make", "-f", "-"], makefile + "all: ; @:\n", values)
    return printed.replace("«", "").replace("»", "")[:-1]


def installed_tools():
    yield "string.Template", "dollar", by_python
    yield "str.format", "python_format", str.format_map
    for program, syntax, expand in [
        ("dash", "shell", by_shell("dash")),
        ("bash", "shell", by_shell("bash")),
        ("envsubst", "envsubst", by_envsubst),
        ("make", "make", by_make),
    ]:
        if shutil.which(program):
            yield program, syntax, expand
        else:
            print(f"{program}: not installed")
    try:
        import jinja2
    except ImportError:
        print("Jinja: not installed")
        return
    jinja = jinja2.Environment(keep_trailing_newline=True)
    yield "Jinja", "jinja", lambda template, values: jinja.from_string(template).render(values)


def random_job(rng, syntax):
    parts = rng.choices(rng.choice([MARKUP, FRAGMENTS]), k=30)
    names = rng.choice([["A", "A1", "_", "a"], rng.sample(NAMES, 4)])
    starts = {name: rng.randrange(30) for name in names}
    variables = {name: "".join(parts[at:at + rng.randint(1, 3)]) for name, at in starts.items()}
    return {"syntax": syntax, "text": "".join(parts), "variables": variables}


def chosen_job(rng, syntax):
    """Chooses a value in each place that allows it, which may be inside a word or a number."""
    job = random_job(rng, syntax)
    name, value = rng.choice(list(job["variables"].items()))
    text, choices = job["text"], []
    for found in re.finditer(re.escape(value), text):
        if not any(is_cut(text, at) for at in found.span()):
            choices.append([name, *(len(text[:at].encode()) for at in found.span())])
    return job | {"choose": choices}


def is_cut(text, at):
    pair = text[max(at - 1, 0):at + 1]
    return len(pair) == 2 and (pair.isalpha() or pair.isdigit())


def character_job(char, syntax):
    """Puts a character on each side of a reference, and of everything that could be markup."""
    text = " ".join(char + other + char for other in [*"\\`%#{}(\n$", "/x/"])
    return {"syntax": syntax, "text": text, "variables": {"A": "/x/"}}


def name_job(name, syntax):
    return {"syntax": syntax, "text": "x /srv/ /srv/www", "variables": {name: "/srv/"}}


def is_rightly_refused(job):
    if job["syntax"] == "jinja":
        return not JINJA_RESERVED.isdisjoint(job["variables"])
    return job["syntax"] == "envsubst" and re.search(r"\$[A-Za-z_{]", job["text"])


def check_tools(driver):
    rng = random.Random(1)
    for tool, syntax, expand in installed_tools():
        jobs = [random_job(rng, syntax) for _ in range(1000)]
        jobs += [chosen_job(rng, syntax) for _ in range(300)]
        jobs += [character_job(char, syntax) for char in CHARACTERS]
        jobs += [name_job(name, syntax) for name in NAMES]
        for job, template in zip(jobs, templates_for(driver, jobs), strict=True):
            if template is None:
                assert is_rightly_refused(job), (tool, job)
            else:
                assert expand(template, job["variables"]) == job["text"], (tool, job, template)
        print(f"{tool}: agrees")


def by_listed_envsubst(template, job):
    listed = " ".join(f"${name}" for name in job["names"])
    return output_of(["envsubst", listed], template, job["variables"])


def listed_job(rng):
    """Makes a text with many near misses of references, and lists some of its variables."""
    names = rng.choice([["A", "A1", "_", "a"], rng.sample(NAMES, 4)])
    pieces = ["$", "${", "}"] * 4 + names * 2 + rng.sample(FRAGMENTS, 8) + [":-", "\0"]
    parts = rng.choices(pieces, k=30)
    variables = {name: "".join(rng.choices(parts, k=2)).replace("\0", "") for name in names}
    return {
        "syntax": "envsubst_only",
        "names": rng.choices(names, k=rng.randrange(6)),
        "text": "".join(parts),
        "variables": variables,
    }


def listed_character_job(char):
    """Puts a character in each gap of a reference."""
    forms = ["$A", "${A}", "$B", "${B}"]
    text = " ".join(form[:at] + char + form[at:] for form in forms for at in range(len(form) + 1))
    variables = {"A": "<$A>", "B": "<$B>"}
    return {"syntax": "envsubst_only", "names": ["A"], "text": text, "variables": variables}


def check_listed_names(driver):
    rng = random.Random(1)

    # These aren't templates that the package made, since envsubst has to agree on any.
    jobs = [listed_job(rng) for _ in range(2000)]
    jobs += [listed_character_job(char) for char in ["\0", *CHARACTERS]]
    for job, text in zip(jobs, expansions_for(driver, jobs), strict=True):
        assert by_listed_envsubst(job["text"], job) == text, (job, text)

    jobs = [listed_job(rng) for _ in range(1000)]
    jobs += [chosen_job(rng, "envsubst_only") for _ in range(300)]
    jobs = [job | {"names": list(job["variables"])} for job in jobs]
    for job, template in zip(jobs, templates_for(driver, jobs), strict=True):
        if template is None:
            # A choice can end a bare name anywhere.
            end = "" if job.get("choose") else r"\b"
            forms = [rf"\${name}{end}|\$\{{{name}\}}" for name in job["names"]]
            assert re.search("|".join(forms), job["text"], re.ASCII), job
        else:
            assert by_listed_envsubst(template, job) == job["text"], (job, template)
    print("envsubst with a list: agrees")


with built_driver() as built:
    check_tools(built)
    if shutil.which("envsubst"):
        check_listed_names(built)

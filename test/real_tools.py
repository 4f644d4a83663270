#!/usr/bin/env python3
"""Has the real tools expand the package's templates, for random texts and for large ones."""

import json
import random
import shutil
import string
import subprocess
import tempfile
import time

FRAGMENTS = list("$$\\\\`%#{{}}()//  \n\n'\"_-.:") + ["a", "A", "é", "1", "80", "A1"]


def output_of(command, text, variables=None):
    done = subprocess.run(
        [shutil.which(command[0]), *command[1:]],
        input=text.encode(), env=variables, stdout=subprocess.PIPE, check=True, timeout=60,
    )
    return done.stdout.decode()


def by_python(template, variables):
    return string.Template(template).substitute(variables)


def by_shell(shell):
    return lambda template, variables: output_of(
        [shell], f"command -p cat <<END\n{template}\nEND\n", variables
    )[:-1]


def by_envsubst(template, variables):
    return output_of(["envsubst"], template, variables)


def by_make(template, variables):
    # Make joins continued lines, and expands the values that it takes from the environment.
    lines = template.split("\n")
    makefile = "".join(f"define line\n<{line}>\nendef\n$(info $(line))\n" for line in lines)
    values = {name: value.replace("$", "$$") for name, value in variables.items()}
    printed = output_of(["make", "-f", "-"], makefile + "all: ; @:\n", values)
    return printed.replace("<", "").replace(">", "")[:-1]


def installed_tools():
    yield "string.Template", "dollar", by_python
    yield "str.format", "python_format", str.format_map
    for program, syntax, expand in [
        ("dash", "shell", by_shell("dash")),
        ("bash", "shell", by_shell("bash")),
        ("envsubst", "envsubst", by_envsubst),
        ("make", "make", by_make),
    ]:
        if shutil.which(program):
            yield program, syntax, expand
        else:
            print(f"{program}: not installed")
    try:
        import jinja2
    except ImportError:
        print("Jinja: not installed")
        return
    jinja = jinja2.Environment(keep_trailing_newline=True)
    yield "Jinja", "jinja", lambda template, values: jinja.from_string(template).render(values)


def random_job(rng, syntax):
    parts = rng.choices(FRAGMENTS, k=30)
    starts = {name: rng.randrange(30) for name in ["A", "A1", "_", "a"]}
    variables = {name: "".join(parts[at:at + rng.randint(1, 3)]) for name, at in starts.items()}
    return {"syntax": syntax, "text": "".join(parts), "variables": variables}


def templates_for(driver, jobs):
    return json.loads(output_of([driver], json.dumps(jobs)))


def check_random_texts(driver):
    rng = random.Random(1)
    for tool, syntax, expand in installed_tools():
        jobs = [random_job(rng, syntax) for _ in range(500)]
        for job, template in zip(jobs, templates_for(driver, jobs), strict=True):
            if template is None:
                assert syntax == "envsubst" and any("$" + c in job["text"] for c in "aA_{"), job
            else:
                assert expand(template, job["variables"]) == job["text"], (tool, job, template)
        print(f"{tool}: agrees")


def large_cases():
    """Yields a title, a text of several megabytes, its variables and the expected template."""
    hosts = {f"H{n}": f"host{n}.example.com" for n in range(10_000)}
    lines = "".join(f"url = http://{host}:8080/$id\n" for host in hosts.values())
    expected = "".join(f"url = http://${name}:$PORT/$$id\n" for name in hosts)
    yield "10,000 variables", lines * 25, hosts | {"PORT": "8080"}, expected * 25

    n = 1_000_000
    yield "overlaps at every byte", "---" * n, {"A": "-", "B": "--", "C": "---"}, "$C" * n
    yield "one long number", "1" + ",111" * n, {"A": "111"}, "1" + ",111" * n
    yield "one long word", "a" * 5 * n + "'s", {"A": "a", "B": "s"}, "a" * 5 * n + "'s"
    yield "a long value", "a " * 2 * n, {"A": "a " * 50_000}, "$A" * 40


def check_large_texts(driver):
    for title, text, variables, expected in large_cases():
        began = time.monotonic()
        job = {"syntax": "dollar", "text": text, "variables": variables}
        assert templates_for(driver, [job]) == [expected], title
        print(f"{title}: {len(text) / 1e6:.0f} MB in {time.monotonic() - began:.1f} s")


with tempfile.TemporaryDirectory() as folder:
    built = f"{folder}/driver"
    subprocess.run(["stet", "build", "test/driver/main.stet", "-o", built], check=True)
    check_random_texts(built)
    check_large_texts(built)

#!/usr/bin/env python3
"""Has the real tools expand the package's templates of random texts."""

import random
import shutil
import string

from driver.client import built_driver, output_of, templates_for

FRAGMENTS = list("$$\\\\`%#{{}}()//  \n\n'\"_-.:") + ["a", "A", "é", "1", "80", "A1"]


def by_python(template, variables):
    return string.Template(template).substitute(variables)


def by_shell(shell):
    return lambda template, variables: output_of(
        [shell], f"command -p cat <<END\n{template}\nEND\n", variables
    )[:-1]


def by_envsubst(template, variables):
    return output_of(["envsubst"], template, variables)


def by_make(template, variables):
    # Make joins continued lines, and expands the values that it takes from the environment.
    lines = template.split("\n")
    makefile = "".join(f"define line\n<{line}>\nendef\n$(info $(line))\n" for line in lines)
    values = {name: value.replace("$", "$$") for name, value in variables.items()}
    printed = output_of(["make", "-f", "-"], makefile + "all: ; @:\n", values)
    return printed.replace("<", "").replace(">", "")[:-1]


def installed_tools():
    yield "string.Template", "dollar", by_python
    yield "str.format", "python_format", str.format_map
    for program, syntax, expand in [
        ("dash", "shell", by_shell("dash")),
        ("bash", "shell", by_shell("bash")),
        ("envsubst", "envsubst", by_envsubst),
        ("make", "make", by_make),
    ]:
        if shutil.which(program):
            yield program, syntax, expand
        else:
            print(f"{program}: not installed")
    try:
        import jinja2
    except ImportError:
        print("Jinja: not installed")
        return
    jinja = jinja2.Environment(keep_trailing_newline=True)
    yield "Jinja", "jinja", lambda template, values: jinja.from_string(template).render(values)


def random_job(rng, syntax):
    parts = rng.choices(FRAGMENTS, k=30)
    starts = {name: rng.randrange(30) for name in ["A", "A1", "_", "a"]}
    variables = {name: "".join(parts[at:at + rng.randint(1, 3)]) for name, at in starts.items()}
    return {"syntax": syntax, "text": "".join(parts), "variables": variables}


def check_random_texts(driver):
    rng = random.Random(1)
    for tool, syntax, expand in installed_tools():
        jobs = [random_job(rng, syntax) for _ in range(500)]
        for job, template in zip(jobs, templates_for(driver, jobs), strict=True):
            if template is None:
                assert syntax == "envsubst" and any("$" + c in job["text"] for c in "aA_{"), job
            else:
                assert expand(template, job["variables"]) == job["text"], (tool, job, template)
        print(f"{tool}: agrees")


with built_driver() as built:
    check_random_texts(built)

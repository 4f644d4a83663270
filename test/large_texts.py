#!/usr/bin/env python3
"""Checks the templates of large texts, and that their time grows only as the text does.

Each limit is a multiple of the processor time that a plain text takes on this machine, so a slow
or busy machine doesn't fail. Work that's quadratic passes the limits many times over.
"""

import itertools
import random
import resource

from driver.client import built_driver, outcomes_for

SLOWEST_RATIO = 15

# This is against the same text with no decisions, and includes reading them from JSON.
SLOWEST_DECIDED_RATIO = 3

# One of each kind that the boundaries, the doubts or the escapes treat differently.
PIECES = ["=", " ", "'", "a", "1", ",111", ".", "-", "/", "_", "$", "\n", "é", "\u0301", "\ufe0f"]


def timed(driver, text, variables, **more):
    """Returns the outcome, and the processor time for each byte of the text."""
    def used():
        return resource.getrusage(resource.RUSAGE_CHILDREN).ru_utime

    began = used()
    job = {"syntax": "dollar", "text": text, "variables": variables, **more}
    [outcome] = outcomes_for(driver, [job])
    return outcome, (used() - began) / len(text.encode())


def large_cases():
    """Yields a title, a text of a megabyte or more, its variables, the expected template and the
    number of places that are passed over."""
    hosts = {f"H{n}": f"host{n}.example.com" for n in range(10_000)}
    lines = "".join(f"url = http://{host}:8080/$id\n" for host in hosts.values())
    expected = "".join(f"url = http://${name}:$PORT/$$id\n" for name in hosts)
    yield "10,000 variables", lines * 25, hosts | {"PORT": "8080"}, expected * 25, 0

    n = 1_000_000
    dashes = {"A": "-", "B": "--", "C": "---"}
    yield "overlaps at every byte", "---" * n, dashes, "$C" * n, 3 * (n - 1)
    yield "one long number", "1" + ",111" * n, {"A": "111"}, "1" + ",111" * n, n
    yield "one long word", "a" * 5 * n + "'s", {"A": "a", "B": "s"}, "a" * 5 * n + "'s", 1
    yield "a long value", "a " * 2 * n, {"A": "a " * 50_000}, "$A" * 40, 39 * 49_999
    word = "é" * n
    yield "a long value inside a word", word, {"A": word[: n // 2]}, word, n // 2 + 1
    yield "matches in a label's separators", "=" * n, {"A": "="}, "$A" * n, 0
    yield "a label's long front", "_" * n + "a" + "=" * n, {"A": "="}, "_" * n + "a" + "$A" * n, 0

    endings = {f"A{k}": "'s" + "-" * k for k in range(5000)}
    text = "é" * 5 * n + endings["A4999"]
    yield "many matches at one apostrophe", text, endings, text, 5000

    endings = {f"A{k}": "-" * (k + 1) for k in range(2000)}
    emoji = "❄" + "\ufe0f" * 3 * n
    yield "many matches after one emoji", emoji + endings["A1999"], endings, emoji + "$A1999", 0


def check_large_texts(driver, plain):
    for title, text, variables, expected, passed_over in large_cases():
        outcome, cost = timed(driver, text, variables)
        print(f"{title}: {cost * 1e9:.0f} ns a byte")
        assert outcome["template"] == expected, title
        assert outcome["passed_over_count"] == passed_over, title
        assert cost < SLOWEST_RATIO * plain, title


def decided_cases():
    """Yields a title, a text, its variables, their priorities, 100,000 decisions, the expected
    template and the number of places that are passed over."""
    n = 100_000
    filler = " # The rest of this line is only here to make it as long as a real one.\n"

    line = "8080 a_prod" + filler
    starts = range(0, n * len(line), len(line))
    decisions = {
        "choose": [("ENV", at + 7, at + 11) for at in starts[: n // 2]],
        "turn_down": [("B", at, at + 4) for at in starts[: n // 2]],
    }
    variables = {"A": "8080", "B": "8080", "ENV": "prod"}
    expected = ("$A a_$ENV" + filler) * (n // 2) + line * (n // 2)
    yield "both kinds", line * n, variables, {}, decisions, expected, n // 2

    crowd = {f"V{i}": "8080" for i in range(10_000)}
    decisions = {"turn_down": [("V0", at, at + 4) for at in starts]}
    expected = ("$V1 a_prod" + filler) * n
    yield "many lower priorities", line * n, crowd, {"V0": 2, "V1": 1}, decisions, expected, 0

    variables, expected = crowd | {"ALL": "8080 a_prod"}, ("$ALL" + filler) * n
    yield "a large tie inside a longer value", line * n, variables, {}, decisions, expected, 0

    size = 1_000_000
    decisions = {"turn_down": [("A", at, at + size) for at in range(2, 2 * n + 2, 2)]}
    text, variables = "a " * 2 * size, {"A": "a " * (size // 2)}
    yield "a long value that overlaps itself", text, variables, {}, decisions, "$A" * 4, 1_399_997


def check_decisions(driver):
    rng = random.Random(1)
    for title, text, variables, priorities, decisions, expected, passed_over in decided_cases():
        shuffled = {kind: rng.sample(spots, len(spots)) for kind, spots in decisions.items()}
        _, undecided = timed(driver, text, variables, priorities=priorities)
        outcome, cost = timed(driver, text, variables, priorities=priorities, **shuffled)
        print(f"{title}: {cost / undecided:.1f} times as long with decisions")
        assert outcome["template"] == expected, title
        assert outcome["passed_over_count"] == passed_over, title
        assert cost < SLOWEST_DECIDED_RATIO * undecided, title


def listed_cases():
    """Yields a title, a text, its variables, envsubst's list of names and the expected template."""
    hosts = {f"H{n}": f"host{n}.example.com" for n in range(10_000)}
    lines = "".join(f"proxy_pass http://{host}$uri$H;\n" for host in hosts.values())
    expected = "".join(f"proxy_pass http://${name}$uri$H;\n" for name in hosts)
    yield "10,000 listed names", lines * 25, hosts, list(hosts), expected * 25

    n = 1_000_000
    name = "a" * n
    for title, text in [
        ("many names that begin like a long listed one", "$a" * n),
        ("many unclosed references", "${" * n + "${a" * n),
        ("long names that aren't listed", f"${name}b ${{{name} ${{{name}b}}" * 3),
    ]:
        yield title, text, {}, [name], text


def check_listed_names(driver, plain):
    for title, text, variables, names, expected in listed_cases():
        outcome, cost = timed(driver, text, variables, syntax="envsubst_only", names=names)
        print(f"{title}: {cost * 1e9:.0f} ns a byte")
        assert outcome["template"] == expected, title
        assert cost < SLOWEST_RATIO * plain, title


def check_long_runs(driver, plain):
    """Looks for a rule that reads a long run again for each match in it or beside it."""
    n = 50_000
    for first, second in itertools.product(PIECES, repeat=2):
        text = first * n + second * n + (first + second) * n
        variables = {f"V{i}": value for i, value in enumerate({first, second})}
        _, cost = timed(driver, text, variables)
        assert cost < SLOWEST_RATIO * plain, (first, second, cost / plain)


with built_driver() as built:
    _, plain_cost = timed(built, "* " * 1_000_000, {"A": "*"})
    print(f"a plain text: {plain_cost * 1e9:.0f} ns a byte")
    check_large_texts(built, plain_cost)
    check_decisions(built)
    check_listed_names(built, plain_cost)
    check_long_runs(built, plain_cost)

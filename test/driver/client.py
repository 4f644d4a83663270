"""Builds the driver, and passes jobs to it."""

import contextlib
import json
import shutil
import subprocess
import tempfile


def output_of(command, text, variables=None):
    done = subprocess.run(
        [shutil.which(command[0]), *command[1:]],
        input=text.encode(), env=variables, stdout=subprocess.PIPE, check=True, timeout=60,
    )
    return done.stdout.decode()


@contextlib.contextmanager
def built_driver():
    with tempfile.TemporaryDirectory() as folder:
        built = f"{folder}/driver"
        subprocess.run(["stet", "build", "test/driver/main.stet", "-o", built], check=True)
        yield built


def outcomes_for(driver, jobs):
    return json.loads(output_of([driver], json.dumps(jobs, ensure_ascii=False)))


def templates_for(driver, jobs):
    return [outcome and outcome["template"] for outcome in outcomes_for(driver, jobs)]


def expansions_for(driver, jobs):
    return json.loads(output_of([driver, "expand"], json.dumps(jobs, ensure_ascii=False)))

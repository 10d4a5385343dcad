# What the scripts in this folder share. With no #! line, it isn't run as one of them.
import os
import re
import subprocess

PROGRAM = os.environ["PROGRAM"]


def run(*args, text=None, code=0):
    """Returns what the built program prints. It has to exit with this code, and print no error."""
    command = [PROGRAM, *map(str, args)]
    done = subprocess.run(command, input=text, capture_output=True, text=True, timeout=30)
    assert (done.returncode, done.stderr) == (code, ""), (args, done.returncode, done.stderr)
    return done.stdout


def read_book(text):
    targets, endings = {}, set()
    for line in text.splitlines():
        if line.startswith("=="):
            here = int(line.split()[1])
            targets[here] = []
        elif line.startswith("->"):
            targets[here].append(int(line.split()[1]))
        elif line == "@start":
            start = here
        elif line == "@ending":
            endings.add(here)
    return targets, start, endings


def write_book(targets, start, endings, prose=()):
    lines = []
    for here, choices in targets.items():
        lines += [f"== {here}"] + ["@start"] * (here == start) + ["@ending"] * (here in endings)
        lines += prose
        lines += [f"-> {target}" for target in choices]
    return "\n".join(lines)


def numbers(words):
    """Returns the numbers of a list such as "3, 7-12"."""
    ranges = re.findall(r"(\d+)(?:-(\d+))?", words)
    return {n for low, high in ranges for n in range(int(low), int(high or low) + 1)}

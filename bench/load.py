#!/usr/bin/env python3
# Times builds of gamebook on the books of README.md's table of speeds, and checks that they all
# write the same reports:
#
#     bench/load.py tmp/old tmp/main
import hashlib
import os
import random
import statistics
import subprocess
import sys
import tempfile
import time

WORDS = """the a of and you your into through old dark door stone light wind road tower river cold
    long narrow see hear walk stands beyond silent lantern shadow forest gate water""".split()


def words(rng, fewest, most):
    return " ".join(rng.choices(WORDS, k=rng.randint(fewest, most))).capitalize()


def paragraph(rng):
    return " ".join(words(rng, 8, 16) + "." for _ in range(rng.randint(4, 7)))


def plot(rng, shape, size):
    """Returns each passage's choices, and the endings, in the story's order."""
    story = size - 4
    spacing, look_back = (100, 2) if shape == "tangled" else (10, 30)
    endings = set(range(spacing - 1, story, spacing)) | {story - 1}
    targets = [[] for _ in range(story)]
    for at in range(1, story):
        hosts = [host for host in range(max(at - look_back, 0), at) if host not in endings]
        targets[rng.choice([host for host in hosts if len(targets[host]) < 2] or hosts)].append(at)

    for at in sorted(set(range(story)) - endings):
        low, high = (0, story - 1) if shape == "tangled" else (at + 1, min(at + 30, story - 1))
        targets[at] += [rng.randint(low, high) for _ in range(rng.randint(2, 3) - len(targets[at]))]
        rng.shuffle(targets[at])

    # The mistakes are an unreachable passage, a loop of two and a dead end.
    hosts = rng.sample(sorted(set(range(story)) - endings), 3)
    targets[hosts[0]].append(story + 1)
    targets[hosts[1]].append(story + 3)
    return targets + [[hosts[2]], [story + 2], [story + 1], []], endings


def book(shape, size):
    rng = random.Random(1)
    targets, endings = plot(rng, shape, size)
    numbers = [1] + rng.sample(range(2, size + 1), size - 1)
    lines = []
    for at in sorted(range(size), key=numbers.__getitem__):
        lines += [f"== {numbers[at]} {words(rng, 2, 4)}"] + ["@start"] * (at == 0)
        lines += [paragraph(rng) + "\n" for _ in range(1 if shape == "tangled" else 3)]
        lines += [f"-> {numbers[target]} {words(rng, 3, 6)}" for target in targets[at]]
        lines += ["@ending"] * (at in endings) + [""]
    return "\n".join(lines).encode()


def milliseconds(program, book_path, report_path):
    with open(report_path, "wb") as report:
        start = time.perf_counter()
        code = subprocess.call([program, "check", book_path], stdout=report)
        elapsed = time.perf_counter() - start
    assert code == 1, f"{program} exited with {code}"
    return 1000 * elapsed


def main(programs):
    load = [(shape, 5000, 200) for shape in ["generated", "tangled", "forward"]]
    load += [(shape, 50000, 1) for shape in ["generated", "tangled"]]
    totals = [0] * len(programs)
    with tempfile.TemporaryDirectory() as folder:
        book_path, report_path = f"{folder}/book", f"{folder}/report"
        for shape, size, runs in load:
            with open(book_path, "wb") as file:
                generate = [programs[0], "generate", "--passages", str(size)]
                is_generated = shape == "generated"
                file.write(subprocess.check_output(generate) if is_generated else book(shape, size))

            times, digests = [[] for _ in programs], set()
            for run in range(runs):
                for at, program in enumerate(programs):
                    times[at].append(milliseconds(program, book_path, report_path))
                    if run == 0:
                        with open(report_path, "rb") as report:
                            digests.add(hashlib.sha256(report.read()).digest())
                    os.remove(report_path)

            assert len(digests) == 1, f"the reports on the {shape} book differ"
            totals = [total + sum(ms) for total, ms in zip(totals, times)]
            print(f"{shape:9} {size:6,}", *(f"{statistics.median(ms):9.2f} ms" for ms in times))

    print(f"{'the whole load':16}", *(f"{total:9.0f} ms" for total in totals))


if __name__ == "__main__":
    main(sys.argv[1:])

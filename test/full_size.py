#!/usr/bin/env python3
# Runs the built program on books of 5,000 to 50,000 passages, with its real vector code,
# and compares every list in each report with what plain searches find.
import random
import re

from helpers import numbers, read_book, run, write_book

SIZE = 5000


def search(targets, origins):
    reached, pending = set(origins), list(origins)
    while pending:
        for target in targets[pending.pop()]:
            if target not in reached:
                reached.add(target)
                pending.append(target)
    return reached


def expected_findings(targets, start, endings):
    sources = {here: [] for here in targets}
    for here, choices in targets.items():
        for target in choices:
            sources[target].append(here)

    open_from = {here: set() for here in targets}
    for ending in endings:
        for here in search(sources, [ending]):
            open_from[here].add(ending)

    stuck = {here for here in targets if not open_from[here]}
    loops, looping = [], set()
    for here in sorted(stuck):
        if here not in looping and here in (onward := search(targets, targets[here])):
            loops.append(onward & search(sources, [here]))
            looping |= loops[-1]

    unreachable = set(targets) - search(targets, [start])
    heads = sorted(here for here in unreachable if set(sources[here]) <= {here})
    no_way_in, told = [], search(targets, heads)
    for here in sorted(unreachable):
        if here not in told and (loop := search(sources, [here])) <= search(targets, [here]):
            no_way_in.append((loop, search(targets, loop) & unreachable - loop))
            told |= search(targets, loop)

    return {
        "unreachable": unreachable,
        "heads": [(head, search(targets, [head]) & unreachable - {head}) for head in heads],
        "loops with no way in": no_way_in,
        "loops": loops,
        "dead ends": {here for here in stuck if not targets[here]},
        "doomed": {here for here in stuck - looping if targets[here]},
        "choices": [
            (at, open_from[at]) for here in sorted(targets) if targets[here]
            for at in [here, *targets[here]]
        ],
    }


def reported_findings(report):
    report = report.replace("\n      ", " ")

    def section(heading):
        return report.partition(heading)[2].partition("\n\n")[0]

    choices = []
    for line in section("each of its choices:\n").splitlines():
        label, words = line.split(": ")
        if not label.startswith("  ->"):
            before = numbers(words)
        after = before - numbers(words) if words.startswith("the same") else numbers(words)
        choices.append((int(re.search(r"\d+", label)[0]), after))

    cut_off = section("no reader can reach:")
    heads = re.findall(r"^  (\d+)(?:, and behind it (.+))?$", cut_off, re.MULTILINE)
    no_way_in = re.findall(r"no way in: (.+)(?:\n    and behind it (.+))?", cut_off)
    return {
        "unreachable": numbers(cut_off),
        "heads": [(int(head), numbers(behind)) for head, behind in heads],
        "loops with no way in": [(numbers(loop), numbers(behind)) for loop, behind in no_way_in],
        "loops": [numbers(words) for words in re.findall(r"Loop of (.*)", report)],
        "dead ends": numbers(section("no @ending:")),
        "doomed": numbers(section("only to loops and dead ends:")),
        "choices": choices,
    }


def check(name, text):
    expected = expected_findings(*read_book(text))
    has_mistakes = any(expected[kind] for kind in ["unreachable", "loops", "dead ends"])
    reported = reported_findings(run("check", "-", text=text, code=int(has_mistakes)))
    for kind in expected:
        assert reported[kind] == expected[kind], f"{name}: the report is wrong about {kind}"
    return reported


def check_cut_off(name, cut_off, lines):
    report = run("check", "-", "--brief", text=write_book({0: [], **cut_off}, 0, {0}), code=1)
    assert report.split("\n\n")[1].splitlines()[1:] == lines, f"{name}: the lines are wrong"


def test_generated_books():
    text = run("generate")
    assert len(read_book(text)[0]) == SIZE
    found = check("generated", text)
    key = [numbers(line) for line in text.splitlines()[1:5]]
    assert key == [found["unreachable"], *sorted(found["loops"], key=len)[::-1], found["dead ends"]]

    check("ten times the size", run("generate", "--passages", 10 * SIZE))


def test_one_choice_deleted():
    targets, start, endings = read_book(run("generate"))

    # Without one choice, a head and 69 passages behind it are cut off.
    severed = {**targets, 3360: [target for target in targets[3360] if target != 4267]}
    found = check("one choice deleted", write_book(severed, start, endings))
    assert len(dict(found["heads"])[4267]) == 69

    # Without another, the part that's cut off begins on a loop of five.
    severed = {**targets, 4178: [target for target in targets[4178] if target != 1789]}
    found = check("a choice into a loop deleted", write_book(severed, start, endings))
    assert [len(loop) for loop, _ in found["loops with no way in"] if 1789 in loop] == [5]


def test_renumbered_book(rng):
    targets, start, endings = read_book(run("generate"))
    new = dict(zip(targets, rng.sample(range(10 * SIZE), SIZE)))
    renumbered = {new[here]: [new[to] for to in choices] for here, choices in targets.items()}
    check("renumbered", write_book(renumbered, new[start], {new[ending] for ending in endings}))


def test_random_choices(rng):
    for most in [2, 3, 6]:
        tangle = {here: rng.sample(range(SIZE), rng.randint(0, most)) for here in range(SIZE)}
        check(f"up to {most} random choices", write_book(tangle, 0, set(range(0, SIZE, 50))))


def test_long_stories(rng):
    order = rng.sample(range(SIZE), SIZE)
    loop = {here: [after] for here, after in zip(order, order[1:] + order[:1])}
    check("one long loop", write_book(loop, order[0], set()))
    check("one long route", write_book({**loop, order[-1]: []}, order[0], {order[-1]}))

    # Nearly every passage of this one has a long list of endings of its own.
    forward = {
        here: [order[rng.randint(at + 1, min(at + 30, SIZE - 1))] for _ in range(3)]
        for at, here in enumerate(order[:-1])
    }
    prose = ["You walk on. " * 30, "", "“Wait,” she says.", "  - and so on" * 9, ""]
    check("forward", write_book({**forward, order[-1]: []}, order[0], set(order[9::10]), prose))


def test_half_endings():
    # A set of these endings takes more than 64 words, and the first passage's list has them all.
    tree = {here: [2 * here, 2 * here + 1] if here < SIZE else [] for here in range(1, 2 * SIZE)}
    check("half endings", write_book(tree, 1, set(range(SIZE, 2 * SIZE))))


def test_all_go_to_one_ending():
    # Every row is waiting at once, and most have to give their memory back.
    funnel = {here: [0, here + 1] if here + 1 < SIZE else [0] for here in range(1, SIZE)}
    check("all go to one ending", write_book({0: [], **funnel}, 1, {0}))


def test_many_cut_off_parts():
    chain = {here: [here + 1] for here in range(SIZE, 2 * SIZE)}
    check_cut_off(
        "every head leads to one long route",
        {**{head: [SIZE + head] for head in range(1, SIZE - 1)}, **chain, 2 * SIZE: [0]},
        [f"  {head}, and behind it {SIZE + head}-{2 * SIZE}" for head in range(1, SIZE - 1)]
        + [f"  {SIZE}, and behind it {SIZE + 1}-{2 * SIZE}"],
    )

    # These lines take many writes.
    odd = range(1, 10 * SIZE, 2)
    check_cut_off(
        "every other passage is a head",
        {**{head: [head + 1] for head in odd}, **{head + 1: [0] for head in odd}},
        [f"  {head}, and behind it {head + 1}" for head in odd],
    )

    firsts = range(1, 10 * SIZE, 3)
    check_cut_off(
        "thousands of loops have no way in",
        {at + k: to for at in firsts for k, to in enumerate([[at + 1], [at, at + 2], [0]])},
        [
            line for at in firsts
            for line in [f"  Loop with no way in: {at}, {at + 1}", f"    and behind it {at + 2}"]
        ],
    )


def main():
    rng = random.Random(1)
    test_generated_books()
    test_one_choice_deleted()
    test_renumbered_book(rng)
    test_random_choices(rng)
    test_long_stories(rng)
    test_half_endings()
    test_all_go_to_one_ending()
    test_many_cut_off_parts()


if __name__ == "__main__":
    main()

#!/usr/bin/env python3
# Runs the built program's route command on books of 50,000 passages and more. The shapes are those
# that would be slow if a search were made for each goal, or if it recursed along a route.
import re
import time

from helpers import numbers, read_book, run, write_book

SIZE = 50_000


def route(text, *options, code=0, seconds=5):
    began = time.monotonic()
    entries = run("route", "-", *options, text=text, code=code)
    assert time.monotonic() - began < seconds, f"route took over {seconds} s"
    return entries


def distances(targets, origin, avoided=None):
    found, queue = {origin: 0}, [origin]
    for here in queue:
        for target in targets[here]:
            if target not in found and target != avoided:
                found[target] = found[here] + 1
                queue.append(target)
    return found


def test_generated_book():
    text = run("generate", "--passages", SIZE)
    targets, _, _ = read_book(text)
    distance = distances(targets, 1)
    entries = route(text, seconds=1).split("\n\n")
    assert len(entries) == text.count("@ending") + 3
    for index, entry in enumerate(entries):
        taken = [(int(a), int(b)) for a, b in re.findall(r"\n  (\d+) .* -> (\d+)", entry)]
        stops = [1] + [to for _, to in taken]
        assert taken == list(zip(stops, stops[1:])) and all(b in targets[a] for a, b in taken)
        assert len(taken) == distance[stops[-1]]
        assert entry.startswith("To the loop") or stops[-1] == int(re.search(r"\d+", entry)[0])

        # This takes a search for each passage on the route, so only the first and last get it.
        if index in (0, len(entries) - 1):
            needed = {at for at in stops[1:-1] if stops[-1] not in distances(targets, 1, at)}
            assert numbers(entry.partition("passes through")[2]) == needed


def steps(stops, mark=""):
    return "".join(f"  {here} -> {to}{mark}\n" for here, to in zip(stops, stops[1:]))


def test_one_long_route():
    # Each passage also has a choice back to the start.
    size = 10 * SIZE
    book = write_book({**{at: [1, at + 1] for at in range(1, size)}, size: []}, 1, {size})
    assert route(book) == (
        f"To ending {size}: {size - 1:,} choices\n{steps(range(1, size + 1))}"
        f"  every route passes through 2-{size - 1}\n"
    )
    assert route(book, "--avoid", SIZE, code=1) == f"To ending {size}: NO ROUTE\n"


def test_one_passage_offers_every_goal():
    goals = range(2, 4 * SIZE)
    book = write_book({1: goals, **{at: [] for at in goals}}, 1, ())
    entries = [f"To dead end {at}: 1 choice\n  1 -> {at}: NO ENDING\n" for at in goals]
    assert route(book) == "\n".join(entries)


def test_long_way_to_a_long_loop():
    # Each passage of the second half of the way is an entrance to the loop.
    way = {at: [at + 1] + [SIZE + at] * (2 * at >= SIZE) for at in range(1, SIZE + 1)}
    loop = {at: [at + 1] for at in range(SIZE + 1, 2 * SIZE)}
    stops = [*range(1, SIZE // 2 + 1), SIZE + SIZE // 2]
    assert route(write_book({**way, **loop, 2 * SIZE: [SIZE + 1]}, 1, ())) == (
        f"To the loop with {SIZE + 1}: {SIZE // 2:,} choices\n{steps(stops, ': NO ENDING')}"
        f"  every route passes through 2-{SIZE // 2}\n"
    )


def main():
    test_generated_book()
    test_one_long_route()
    test_one_passage_offers_every_goal()
    test_long_way_to_a_long_loop()


if __name__ == "__main__":
    main()

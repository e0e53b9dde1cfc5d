#!/usr/bin/env python3
"""Checks that `why` takes about as long as its query, however the choices tie."""
import functools
import random
import resource

from program import run


def timed(*arguments):
    """Returns what a command prints, and its CPU time, which a busy machine changes little."""
    before = resource.getrusage(resource.RUSAGE_CHILDREN).ru_utime
    printed = run(*arguments)
    return printed.splitlines(), resource.getrusage(resource.RUSAGE_CHILDREN).ru_utime - before


def beats(a, b):
    """Each is a fee, a shelter and a depth. A blank depth makes a maybe."""
    return a[0] <= b[0] and a[1] >= b[1] and a[:2] != b[:2] and (a[2] != "" or b[2] == "")


def reasons(harbors, least_fee):
    first_ids = {}
    for i, harbor in enumerate(harbors, 1):
        first_ids.setdefault(harbor, i)

    @functools.cache
    def verdict(harbor):
        rivals = [other for other in first_ids if beats(other, harbor)]
        if not rivals:
            return "unbeaten" if harbor[2] else "unbeaten, but check depth >= 2"
        winner = next(rival for rival in rivals if verdict(rival).startswith("unbeaten"))
        margins = [f"{name} {a} vs {b}" for name, a, b in zip(("fee", "shelter"), winner, harbor) if a != b]
        return f"beaten by {first_ids[winner]} [harbors {first_ids[winner]}] on {', '.join(margins)}"

    return [f"{i} [harbors {i}]: {verdict(harbor)}" for i, harbor in enumerate(harbors, 1) if harbor[0] >= least_fee]


def check(name, harbors, least_fee, *options, measures="fee min, shelter max"):
    query = f"select id from harbors where depth >= 2 skyline of {measures} with maybes"
    rows = "".join(f"{i},{fee},{shelter},{depth}\n" for i, (fee, shelter, depth) in enumerate(harbors, 1))
    run("load", "harbors", "-", "--replace", stdin="id,fee,shelter,depth\n" + rows)
    _, query_time = timed("query", query, *options)
    lines, why_time = timed("why", query, f"fee >= {least_fee}", *options)
    assert lines == reasons(harbors, least_fee), name
    assert why_time < 6 * query_time + 1, f"{name}: why took {why_time:.1f} s, and the query {query_time:.1f} s"


run("create", "harbors", "id:number", "fee:number", "shelter:number", "depth:number")

# Shuffled ties at a few points, with and without maybes, and many choices that only the last beats.
rng = random.Random(1)
for points, depths, buffer in [(1, [3], 50), (5, [3, ""], 100_000), (60, [3, ""], 50)]:
    ties = [(point, point, rng.choice(depths)) for point in rng.choices(range(points), k=40_000)]
    losers = [(rng.randrange(101, 500), 99, rng.choice(depths)) for _ in range(40_000)]
    harbors = rng.sample(ties + losers, k=80_000) + [(100, 100, 3)]
    check(f"ties at {points} points", harbors, 0, f"--buffer={buffer}")

check("free harbors", [(0, 1, 3)] * 100_000, 0, measures="fee min")

dear = [(101 + i % 400, 4, 3) for i in range(50_000)]
check("a winner that comes after the ties", [(0, 1, 3)] * 50_000 + dear + [(100, 5, 3)], 101)

# Here it's the beaten choices that tie, and their winner is the last of a large answer.
trade_offs = [(i, i, 3) for i in range(10_000)]
check("tied losers", [(20_000, 9_999, 3)] * 200_000 + trade_offs, 20_000, "--strategy=presort", "--window=10000")

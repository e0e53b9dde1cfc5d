#!/usr/bin/env python3
"""Runs the built program on large tables, with real kills and real concurrent processes."""
import os
import random
import signal
import subprocess

from program import run, start

HARBORS, MOORINGS, LOADS = 50_000, 400_000, 4
QUERY = """select id, mooring from harbors join moorings on id = harbor where depth >= 200
           skyline of fee min, distance min, depth max, shelter max"""


def write_csv(path, header, rows):
    with open(path, "w") as file:
        file.write(header + "\n")
        file.writelines(",".join(map(str, row)) + "\n" for row in rows)


def unbeaten(choices):
    """Each choice is its costs and its label. Sorted by total cost, a winner precedes its losers."""
    found = []
    for costs, label in sorted(choices, key=lambda choice: sum(choice[0])):
        a, b, c, d = costs
        if not any(w[0] <= a and w[1] <= b and w[2] <= c and w[3] <= d and w != costs for w, _ in found):
            found.append((costs, label))
    return sorted(label for _, label in found)


def pairs(printed):
    return sorted(tuple(map(int, line.split(","))) for line in printed.splitlines()[1:])


rng = random.Random(1)
harbors = [(i, rng.randrange(900), rng.randrange(500)) for i in range(HARBORS)]
moorings = [(i, rng.randrange(HARBORS), rng.randrange(900), rng.randrange(99)) for i in range(MOORINGS)]
expected = unbeaten(
    ((*harbors[harbor][1:], -depth, -shelter), (harbor, mooring))
    for mooring, harbor, depth, shelter in moorings
    if depth >= 200
)

run("create", "harbors", "id:number", "fee:number", "distance:number")
run("create", "moorings", "mooring:number", "harbor:number", "depth:number", "shelter:number")
write_csv("harbors.csv", "id,fee,distance", harbors)
run("load", "harbors", "harbors.csv")

# Loads that run at once all arrive whole.
for part in range(LOADS):
    write_csv(f"{part}.csv", "mooring,harbor,depth,shelter", moorings[part::LOADS])
loads = [start("load", "moorings", f"{part}.csv") for part in range(LOADS)]
assert [load.wait() for load in loads] == [0] * LOADS
assert f"moorings ({MOORINGS:,} rows)" in run("tables")

# Runs of one query take turns, and every way of running it prints the same.
ways = [[], ["--strategy=presort", "--window=50"], ["--strategy=passes", "--window=20"], ["--no-prune", "--buffer=999"]]
queries = [start("query", QUERY, *way, stdout=subprocess.PIPE) for way in ways]
answers = [query.communicate()[0].decode() for query in queries]
assert [query.returncode for query in queries] == [0] * len(ways)
assert pairs(answers[0]) == expected and len(set(answers)) == 1

# Every pair gets a reason, and the unbeaten ones are the answer.
reasons = run("why", QUERY, "id >= 0").splitlines()
assert len(reasons) == MOORINGS
assert sum(reason.endswith(": unbeaten") for reason in reasons) == len(expected)
assert len(expected) > 100

# A query that's killed in its third pass or later resumes. It has over a hundred passes to make, and
# their lines don't fit in the pipe, so it can't finish first.
doomed = start("query", QUERY, "-v", "--strategy=presort", "--window=1", stderr=subprocess.PIPE, bufsize=0, pipesize=4096)
next(line for line in doomed.stderr if line.startswith(b"pass 3 "))
doomed.send_signal(signal.SIGSTOP)
cleaned = run("clean")
doomed.kill()
doomed.wait()
assert cleaned == "discarded 0 unfinished queries\n", "it was still running"
resumed = start("query", QUERY, "-v", stdout=subprocess.PIPE, stderr=subprocess.PIPE)
printed, log = resumed.communicate()
assert resumed.returncode == 0 and log.startswith(b"resuming after pass ") and printed.decode() == answers[0]
assert os.listdir("db/checkpoints") == []

# Some depths are uncharted. The best of those are added to the answer, and take nothing from it.
uncharted = [(MOORINGS + i, rng.randrange(HARBORS), "", rng.randrange(120)) for i in range(50_000)]
write_csv("uncharted.csv", "mooring,harbor,depth,shelter", uncharted)
run("load", "moorings", "uncharted.csv")
UNMEASURED = QUERY.replace("depth max, ", "")
sure, maybes = (
    [((*harbors[harbor][1:], 0, -shelter), (harbor, mooring)) for mooring, harbor, _, shelter in rows]
    for rows in ([row for row in moorings if row[2] >= 200], uncharted)
)
best, best_of_all = unbeaten(sure), unbeaten(sure + maybes)
listed = [f"{harbor},{mooring}," for harbor, mooring in best]
listed += [f"{harbor},{mooring},depth >= 200" for harbor, mooring in best_of_all if mooring >= MOORINGS]
assert len(listed) > len(best) and not set(best) <= set(best_of_all), "a maybe should beat a suitable choice"
for way in ways:
    assert sorted(run("query", f"{UNMEASURED} with maybes", *way).splitlines()[1:]) == sorted(listed), way

# Far more exact ties than the window holds are all kept.
write_csv("ties.csv", "n,fee", ((i, 300) for i in range(200_000)))
run("create", "ties", "n:number", "fee:number")
run("load", "ties", "ties.csv")
with open("ties.csv") as ties:
    assert run("query", "select * from ties skyline of fee min", "--window=10") == ties.read()

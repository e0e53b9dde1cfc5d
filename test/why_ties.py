#!/usr/bin/env python3
"""Checks that `why` takes about as long as its query, however many choices tie."""
import os
import resource
import subprocess

PROGRAM = os.environ["PROGRAM"]


def timed(*arguments, **options):
    """Returns what a command prints, and its CPU time, which a busy machine changes little."""
    before = resource.getrusage(resource.RUSAGE_CHILDREN).ru_utime
    printed = subprocess.run([PROGRAM, "db", *arguments], check=True, stdout=subprocess.PIPE, text=True, **options).stdout
    return printed.splitlines(), resource.getrusage(resource.RUSAGE_CHILDREN).ru_utime - before


def check(name, harbors, query, about, expected, *options):
    """Each harbor is a fee, a shelter and a depth, and its id counts from 1."""
    rows = "".join(f"{i},{fee},{shelter},{depth}\n" for i, (fee, shelter, depth) in enumerate(harbors, 1))
    timed("load", "harbors", "-", "--replace", input="id,fee,shelter,depth\n" + rows)
    _, query_time = timed("query", query, *options)
    lines, why_time = timed("why", query, about, *options)
    assert lines == expected, name
    assert why_time < 6 * query_time + 1, f"{name}: why took {why_time:.1f} s, and the query {query_time:.1f} s"


timed("create", "harbors", "id:number", "fee:number", "shelter:number", "depth:number")

check(
    "free harbors",
    [(0, 1, 3)] * 100_000,
    "select id from harbors skyline of fee min",
    "fee = 0",
    [f"{i} [harbors {i}]: unbeaten" for i in range(1, 100_001)],
)

dear = [(101 + i % 400, 4, 3) for i in range(50_000)]
check(
    "a winner that comes after the ties",
    [(0, 1, 3)] * 50_000 + dear + [(100, 5, 3)],
    "select id from harbors skyline of fee min, shelter max",
    "fee > 100",
    [
        f"{i} [harbors {i}]: beaten by 100001 [harbors 100001] on fee 100 vs {fee}, shelter 5 vs 4"
        for i, (fee, _, _) in enumerate(dear, 50_001)
    ],
)

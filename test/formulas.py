#!/usr/bin/env python3
"""Works out every formula for every pair in Python, loads the results as one table, and checks that
`let` gives the same values and the same choices."""
import decimal
import math
import random
from decimal import Decimal

from program import run

HARBORS, MOORINGS = 4_000, 40_000
UNKNOWN = Decimal("NaN")
decimal.setcontext(decimal.Context(prec=17, rounding=decimal.ROUND_HALF_UP, traps=[]))

NAMES = "m,away,enough,third,cost,ratio"
SOURCE = """harbors join moorings on id = harbor
            let away = distance(59.3, 18.85, lat, lon), cost = fee + per_meter * 1.1,
                enough = least(depth, 2.5), ratio = cost / depth - away, third = round(per_meter / 3, 1)"""


def cell(value):
    value = Decimal(value)
    return format(value.normalize() + 0, "f") if value.is_finite() else ""


def load(table, header, rows):
    text = header + "\n" + "".join(",".join(map(cell, row)) + "\n" for row in rows)
    run("create", table, *(f"{name}:number" for name in header.split(",")))
    run("load", table, "-", stdin=text)
    return text


def point(latitude, longitude):
    north, east = math.radians(latitude), math.radians(longitude)
    return math.cos(north) * math.cos(east), math.cos(north) * math.sin(east), math.sin(north)


def miles_away(latitude, longitude):
    """This goes by the chords to the place and to its antipode, which isn't how the program does it."""
    if not (abs(latitude) <= 90 and abs(longitude) <= 180):
        return UNKNOWN
    here, there = point(59.3, 18.85), point(latitude, longitude)
    angle = 2 * math.atan2(math.dist(here, there), math.dist(here, [-x for x in there]))
    return Decimal(math.degrees(angle) * 60).quantize(Decimal("0.01"))


def worked_out(harbor, mooring):
    (_, fee, latitude, longitude), (number, _, depth, per_meter) = harbor, mooring
    away = miles_away(latitude, longitude)
    enough = UNKNOWN if depth.is_nan() else min(depth, Decimal("2.5"))
    cost = fee + per_meter * Decimal("1.1")
    return number, away, enough, (per_meter / 3).quantize(Decimal("0.1")), cost, cost / depth - away


def draw(low, high, places):
    return UNKNOWN if rng.randrange(20) == 0 else Decimal(rng.randrange(low * 10**places, high * 10**places)).scaleb(-places)


rng = random.Random(1)
harbors = [(i, draw(0, 900, 0), draw(-95, 95, 4), draw(-185, 185, 4)) for i in range(HARBORS)]
moorings = [(i, rng.randrange(HARBORS), draw(0, 6, 1), draw(-5, 60, 2)) for i in range(MOORINGS)]
load("harbors", "id,fee,lat,lon", harbors)
load("moorings", "m,harbor,depth,per_meter", moorings)
pairs = load("pairs", NAMES, (worked_out(harbors[each[1]], each) for each in sorted(moorings, key=lambda each: each[1])))

# Every pair ties, so every value is printed.
assert run("query", f"select {NAMES} from {SOURCE}, tie = 0 skyline of tie min") == pairs

for rest in [
    "skyline of away min, enough max, third min",
    "where away > 3000 and enough < third skyline of away min, enough max, third min",
    "where cost > 500 skyline of away min, enough max, third min",
    "where enough > 1 skyline of cost min, away min, ratio max, enough max",
]:
    expected = run("query", f"select {NAMES} from pairs {rest}")
    assert expected.count("\n") > 3, "there should be several choices"
    for way in [[], ["--no-prune"], ["--strategy=presort", "--window=20", "--buffer=500"]]:
        assert run("query", f"select {NAMES} from {SOURCE} {rest}", *way) == expected, (rest, way)

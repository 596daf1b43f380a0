#!/usr/bin/env python3
"""Checks the rules in NOTES.md on what the built program prints, with exact fractions.

It shares nothing with the program, and drives each road one leg at a time.
"""
import bisect
import csv
import math
import os
import random
import subprocess
from fractions import Fraction


def run(*arguments, text=""):
    done = subprocess.run([os.environ["PROGRAM"], *arguments], input=text, text=True, capture_output=True)
    assert done.returncode == 0, (arguments, done.stderr)
    return done.stdout.splitlines()


def decimal(number):
    whole, thousandths = divmod(int(abs(number) * 1000), 1000)
    return f"{'-' if number < 0 else ''}{whole}.{thousandths:03}"


def draw(rng, low, high):
    return Fraction(rng.randint(int(low * 1000), int(high * 1000)), 1000)


def energy(truck, points, hills=0):
    flat, climb, regen = truck
    used = hills * climb - hills * regen
    for (x0, h0), (x1, h1) in zip(points, points[1:]):
        used += flat * abs(x1 - x0) / 1000 + (h1 - h0) * (climb if h1 > h0 else regen)
    return used


def round_up(watt_hours):
    return Fraction(math.ceil(watt_hours * 1000), 1000)


def make_roads(rng, longest_run, roughness):
    junctions = [rng.getrandbits(rng.choice([4, 20, 63])) for _ in range(12)]
    roads = {}
    for _ in range(30):
        samples = [(0, draw(rng, -roughness, roughness))]
        for _ in range(rng.randint(1, 40)):
            distance, height = samples[-1]
            height = max(-100_000, min(100_000, height + draw(rng, -roughness, roughness)))
            samples.append((distance + draw(rng, Fraction(1, 1000), longest_run), height))
        roads[rng.getrandbits(rng.choice([8, 63]))] = (rng.choice(junctions), rng.choice(junctions), samples)
    return roads


def make_long_road(rng, tolerance):
    """Level stretches that swing by the whole tolerance, on which the search for a longer span gives up."""
    heights = [0]
    for _ in range(3):
        heights += [tolerance * (-1) ** i for i in range(rng.randint(50, 200))] + [0] * rng.randint(1, 30)
    return list(enumerate(heights))


def between(samples, start, end):
    return samples[bisect.bisect_left(samples, (start, -math.inf)) : bisect.bisect_right(samples, (end, math.inf))]


def check_road(truck, step, tolerance, samples, points, hills, row):
    assert (points[0][0], points[-1][0]) == (0, samples[-1][0])
    assert Fraction(row["length_m"]) == samples[-1][0] and Fraction(row["hidden_climb_m"]) == hills

    margins = []
    for direction, order in ("forward", 1), ("backward", -1):
        before, after = energy(truck, samples[::order]), energy(truck, points[::order], hills)
        assert after >= before
        assert Fraction(row[f"{direction}_wh"]) == round_up(after)
        assert Fraction(row[f"{direction}_extra_wh"]) == round_up(after - before)
        margins.append(energy(truck, points[::order], hills - step) - before)
    assert hills == 0 or min(margins) < 0

    for (x0, h0), (x1, h1) in zip(points, points[1:]):
        assert x0 < x1
        for x, h in between(samples[1:-1], x0, x1):
            assert abs(h0 + (h1 - h0) * (x - x0) / (x1 - x0) - h) <= tolerance


def check_hills(step, samples, points, shares):
    """Up to each bend, a road has recorded the hills that it has passed, or else all that it has."""
    passed, recorded, total = 0, 0, sum(shares)
    for (x0, _), (x1, _), share in zip(points, points[1:-1], shares):
        heights = [h for _, h in between(samples, x0, x1)]
        travelled = sum(abs(h1 - h0) for h0, h1 in zip(heights, heights[1:]))
        passed += Fraction(travelled - abs(heights[-1] - heights[0]), 2)
        recorded += share
        assert recorded == min(math.ceil(passed / step) * step, total)


def check_network(seed):
    rng = random.Random(seed)
    roughness = rng.choice([Fraction(1, 100), 1, 30, 100_000])
    roads = make_roads(rng, rng.choice([Fraction(1, 100), 50, 100_000]), roughness)
    tolerance = draw(rng, Fraction(1, 1000), min(3 * roughness, 100_000))
    step = draw(rng, Fraction(1, 1000), min(2 * tolerance, 100_000))
    roads[1000] = (1000, 1001, make_long_road(rng, tolerance))
    climb = draw(rng, 1, rng.choice([200, 100_000]))
    regen = rng.choice([0, draw(rng, 0, climb - 1), climb - Fraction(1, 1000)])
    truck = (draw(rng, 0, 100_000), climb, regen)

    options = dict(zip(["flat", "climb", "regen", "step", "tolerance"], [*truck, step, tolerance]))
    text = "".join(
        f"{road} {start} {finish} {' '.join(f'{decimal(x)}:{decimal(h)}' for x, h in samples)}\n"
        for road, (start, finish, samples) in roads.items()
    )
    report = run("pack", "-", "-o", "net", *(f"--{name}={decimal(n)}" for name, n in options.items()), text=text)
    listed = [line.split() for line in run("unpack", "net") if line.startswith("road ")]
    assert [int(words[1]) for words in listed] == sorted(roads)

    heights = {}
    for words, row in zip(listed, csv.DictReader(report), strict=True):
        start, finish, samples = roads[int(row["road"])]
        assert words[1:4] == [row["road"], str(start), str(finish)]
        points = [tuple(map(Fraction, word.split(":"))) for word in words if ":" in word]
        shares = [Fraction(then[1:]) if "~" in then else 0 for word, then in zip(words, words[1:]) if ":" in word]
        assert heights.setdefault(start, points[0][1]) == points[0][1]
        assert heights.setdefault(finish, points[-1][1]) == points[-1][1]
        check_road(truck, step, tolerance, samples, points, sum(shares), row)
        check_hills(step, samples, points, shares)


for seed in range(100):
    print("seed", seed, flush=True)
    check_network(seed)

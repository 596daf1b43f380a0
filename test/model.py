#!/usr/bin/env python3
"""Checks the rules in NOTES.md on what the built program prints, with exact fractions.

It shares nothing with the program, and drives each road one leg at a time.
"""
import bisect
import csv
import math
import os
import random
import statistics
import subprocess
from fractions import Fraction


def run(*arguments, text=""):
    done = subprocess.run([os.environ["PROGRAM"], *arguments], input=text, text=True, capture_output=True)
    assert done.returncode == 0, (arguments, done.stderr)
    return done.stdout.splitlines(), done.stderr.splitlines()


def decimal(number):
    whole, thousandths = divmod(int(abs(number) * 1000), 1000)
    return f"{'-' if number < 0 else ''}{whole}.{thousandths:03}"


def draw(rng, low, high):
    return Fraction(rng.randint(int(low * 1000), int(high * 1000)), 1000)


def energy(truck, points, hills=0):
    flat, climb, regen = truck
    used = hills * climb - hills * regen
    for (x0, h0), (x1, h1) in zip(points, points[1:]):
        used += flat * abs(x1 - x0) / 1000 + (h1 - h0) * (climb if h1 > h0 else regen)
    return used


def round_up(watt_hours):
    return Fraction(math.ceil(watt_hours * 1000), 1000)


def make_roads(rng, longest_run, roughness):
    junctions = [rng.getrandbits(rng.choice([4, 20, 63])) for _ in range(12)]
    roads = {}
    for _ in range(30):
        samples = [(0, draw(rng, -roughness, roughness))]
        for _ in range(rng.randint(1, 40)):
            distance, height = samples[-1]
            height = max(-100_000, min(100_000, height + draw(rng, -roughness, roughness)))
            samples.append((distance + draw(rng, Fraction(1, 1000), longest_run), height))
        roads[rng.getrandbits(rng.choice([8, 63]))] = (rng.choice(junctions), rng.choice(junctions), samples)
    return roads


def make_long_road(rng, tolerance):
    """Level stretches that swing by the whole tolerance, on which the search for a longer span gives up."""
    heights = [0]
    for _ in range(3):
        heights += [tolerance * (-1) ** i for i in range(rng.randint(50, 200))] + [0] * rng.randint(1, 30)
    return list(enumerate(heights))


def between(samples, start, end):
    return samples[bisect.bisect_left(samples, (start, -math.inf)) : bisect.bisect_right(samples, (end, math.inf))]


def check_road(truck, step, tolerance, samples, points, hills, row):
    assert (points[0][0], points[-1][0]) == (0, samples[-1][0])
    assert Fraction(row["length_m"]) == samples[-1][0] and Fraction(row["hidden_climb_m"]) == hills

    margins, energies = [], {}
    for direction, order in ("forward", 1), ("backward", -1):
        before, after = energy(truck, samples[::order]), energy(truck, points[::order], hills)
        assert after >= before
        energies[direction] = before, after
        assert Fraction(row[f"{direction}_wh"]) == round_up(after)
        assert Fraction(row[f"{direction}_extra_wh"]) == round_up(after - before)
        margins.append(energy(truck, points[::order], hills - step) - before)
    assert hills == 0 or min(margins) < 0

    for (x0, h0), (x1, h1) in zip(points, points[1:]):
        assert x0 < x1
        for x, h in between(samples[1:-1], x0, x1):
            assert abs(h0 + (h1 - h0) * (x - x0) / (x1 - x0) - h) <= tolerance
    return energies


def check_hills(step, samples, points, shares):
    """Up to each bend, a road has recorded the hills that it has passed, or else all that it has."""
    passed, recorded, total = 0, 0, sum(shares)
    for (x0, _), (x1, _), share in zip(points, points[1:-1], shares):
        heights = [h for _, h in between(samples, x0, x1)]
        travelled = sum(abs(h1 - h0) for h0, h1 in zip(heights, heights[1:]))
        passed += Fraction(travelled - abs(heights[-1] - heights[0]), 2)
        recorded += share
        assert recorded == min(math.ceil(passed / step) * step, total)


def road_ends(roads):
    """Each end's road, junction and sampled height, in the order that the report has them."""
    for road, (start, finish, samples) in sorted(roads.items()):
        yield road, start, samples[0][1]
        yield road, finish, samples[-1][1]


def check_junctions(step, roads, heights, listing):
    assert [line for line in listing if line.startswith("junction ")] == [
        f"junction {junction} {decimal(height)}" for junction, height in sorted(heights.items())
    ]
    for junction, height in heights.items():
        median = statistics.median(h for _, at, h in road_ends(roads) if at == junction)
        assert height % step == 0 and abs(height - median) <= step / 2


def expected_summary(roads, heights, breakpoints, energies):
    samples = sum(len(samples) for _, _, samples in roads.values())
    size = f"{os.path.getsize('net'):,} bytes, with {breakpoints:,} breakpoints for {samples:,} samples"
    lines = [f"{len(roads)} roads and {len(heights)} junctions in {size}"]
    for direction in "forward", "backward":
        before, after = map(sum, zip(*(road[direction] for road in energies)))
        total, extra = decimal(round_up(after)), decimal(round_up(after - before))
        lines.append(f"{direction}: {total} Wh, which is {extra} Wh more than the samples give")

    changes = [(abs(heights[junction] - h), road, junction) for road, junction, h in road_ends(roads)]
    change, road, junction = max(changes, key=lambda change: change[0])
    if change > 0:
        lines.append(f"largest change at a junction: {decimal(change)} m, to road {road} at junction {junction}")
    return lines


def check_network(seed):
    rng = random.Random(seed)
    roughness = rng.choice([Fraction(1, 100), 1, 30, 100_000])
    roads = make_roads(rng, rng.choice([Fraction(1, 100), 50, 100_000]), roughness)
    tolerance = draw(rng, Fraction(1, 1000), min(3 * roughness, 100_000))
    step = draw(rng, Fraction(1, 1000), min(2 * tolerance, 100_000))
    roads[1000] = (1000, 1001, make_long_road(rng, tolerance))
    climb = draw(rng, 1, rng.choice([200, 100_000]))
    regen = rng.choice([0, draw(rng, 0, climb - 1), climb - Fraction(1, 1000)])
    truck = (draw(rng, 0, 100_000), climb, regen)

    options = dict(zip(["flat", "climb", "regen", "step", "tolerance"], [*truck, step, tolerance]))
    text = "".join(
        f"{road} {start} {finish} {' '.join(f'{decimal(x)}:{decimal(h)}' for x, h in samples)}\n"
        for road, (start, finish, samples) in roads.items()
    )
    flags = [f"--{name}={decimal(n)}" for name, n in options.items()]
    report, summary = run("pack", "-", "-o", "net", *flags, text=text)
    listing, _ = run("unpack", "net")
    listed = [line.split() for line in listing if line.startswith("road ")]
    assert [int(words[1]) for words in listed] == sorted(roads)

    heights, breakpoints, energies = {}, 0, []
    for words, row in zip(listed, csv.DictReader(report), strict=True):
        start, finish, samples = roads[int(row["road"])]
        assert words[1:4] == [row["road"], str(start), str(finish)]
        points = [tuple(map(Fraction, word.split(":"))) for word in words if ":" in word]
        shares = [Fraction(then[1:]) if "~" in then else 0 for word, then in zip(words, words[1:]) if ":" in word]
        assert heights.setdefault(start, points[0][1]) == points[0][1]
        assert heights.setdefault(finish, points[-1][1]) == points[-1][1]
        energies.append(check_road(truck, step, tolerance, samples, points, sum(shares), row))
        check_hills(step, samples, points, shares)
        assert (int(row["samples"]), int(row["breakpoints"])) == (len(samples), len(points))
        assert (words[5], words[7]) == (row["forward_wh"], row["backward_wh"])
        breakpoints += len(points)

    check_junctions(step, roads, heights, listing)
    assert summary == expected_summary(roads, heights, breakpoints, energies)


for seed in range(100):
    print("seed", seed, flush=True)
    check_network(seed)

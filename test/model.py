#!/usr/bin/env python3
"""Checks the rules in NOTES.md on what the built program prints, with exact fractions.

It shares nothing with the program, and drives each road one leg at a time.
"""
import bisect
import collections
import csv
import itertools
import math
import os
import random
import statistics
import subprocess
from fractions import Fraction


def run(*arguments, text=""):
    done = subprocess.run([os.environ["PROGRAM"], *arguments], input=text, text=True, capture_output=True)
    assert done.returncode == 0, (arguments, done.stderr)
    return done.stdout.splitlines(), done.stderr.splitlines()


def decimal(number):
    whole, thousandths = divmod(int(abs(number) * 1000), 1000)
    return f"{'-' if number < 0 else ''}{whole}.{thousandths:03}"


def draw(rng, low, high):
    return Fraction(rng.randint(int(low * 1000), int(high * 1000)), 1000)


def energy(truck, points, hills=0):
    flat, climb, regen = truck
    used = hills * climb - hills * regen
    for (x0, h0), (x1, h1) in zip(points, points[1:]):
        used += flat * abs(x1 - x0) / 1000 + (h1 - h0) * (climb if h1 > h0 else regen)
    return used


def round_up(watt_hours):
    return Fraction(math.ceil(watt_hours * 1000), 1000)


def make_roads(rng, longest_run, roughness):
    junctions = [rng.getrandbits(rng.choice([4, 20, 63])) for _ in range(12)]
    roads = {}
    for _ in range(30):
        samples = [(0, draw(rng, -roughness, roughness))]
        for _ in range(rng.randint(1, 40)):
            distance, height = samples[-1]
            height = max(-100_000, min(100_000, height + draw(rng, -roughness, roughness)))
            samples.append((distance + draw(rng, Fraction(1, 1000), longest_run), height))
        roads[rng.getrandbits(rng.choice([8, 63]))] = (rng.choice(junctions), rng.choice(junctions), samples)
    return roads


def make_long_road(rng, tolerance):
    """Level stretches that swing by the whole tolerance, on which the search for a longer span gives up."""
    heights = [0]
    for _ in range(3):
        heights += [tolerance * (-1) ** i for i in range(rng.randint(50, 200))] + [0] * rng.randint(1, 30)
    return list(enumerate(heights))


def between(samples, start, end):
    return samples[bisect.bisect_left(samples, (start, -math.inf)) : bisect.bisect_right(samples, (end, math.inf))]


def check_road(truck, step, tolerance, samples, points, hills, row):
    assert (points[0][0], points[-1][0]) == (0, samples[-1][0])
    assert Fraction(row["length_m"]) == samples[-1][0] and Fraction(row["hidden_climb_m"]) == hills

    margins, energies = [], {}
    for direction, order in ("forward", 1), ("backward", -1):
        before, after = energy(truck, samples[::order]), energy(truck, points[::order], hills)
        assert after >= before
        energies[direction] = before, after
        assert Fraction(row[f"{direction}_wh"]) == round_up(after)
        assert Fraction(row[f"{direction}_extra_wh"]) == round_up(after - before)
        margins.append(energy(truck, points[::order], hills - step) - before)
    assert hills == 0 or min(margins) < 0

    for (x0, h0), (x1, h1) in zip(points, points[1:]):
        assert x0 < x1
        for x, h in between(samples[1:-1], x0, x1):
            assert abs(h0 + (h1 - h0) * (x - x0) / (x1 - x0) - h) <= tolerance
    return energies


def check_hills(step, samples, points, shares):
    """Up to each bend, a road has recorded the hills that it has passed, or else all that it has."""
    passed, recorded, total = 0, 0, sum(shares)
    for (x0, _), (x1, _), share in zip(points, points[1:-1], shares):
        heights = [h for _, h in between(samples, x0, x1)]
        travelled = sum(abs(h1 - h0) for h0, h1 in zip(heights, heights[1:]))
        passed += Fraction(travelled - abs(heights[-1] - heights[0]), 2)
        recorded += share
        assert recorded == min(math.ceil(passed / step) * step, total)


def road_ends(roads):
    """Each end's road, junction and sampled height, in the order that the report has them."""
    for road, (start, finish, samples) in sorted(roads.items()):
        yield road, start, samples[0][1]
        yield road, finish, samples[-1][1]


def check_junctions(step, roads, heights, listing):
    assert [line for line in listing if line.startswith("junction ")] == [
        f"junction {junction} {decimal(height)}" for junction, height in sorted(heights.items())
    ]
    for junction, height in heights.items():
        median = statistics.median(h for _, at, h in road_ends(roads) if at == junction)
        assert height % step == 0 and abs(height - median) <= step / 2


def expected_summary(roads, heights, breakpoints, energies):
    samples = sum(len(samples) for _, _, samples in roads.values())
    size = f"{os.path.getsize('net'):,} bytes, with {breakpoints:,} breakpoints for {samples:,} samples"
    lines = [f"{len(roads)} roads and {len(heights)} junctions in {size}"]
    for direction in "forward", "backward":
        before, after = map(sum, zip(*(road[direction] for road in energies)))
        total, extra = decimal(round_up(after)), decimal(round_up(after - before))
        lines.append(f"{direction}: {total} Wh, which is {extra} Wh more than the samples give")

    changes = [(abs(heights[junction] - h), road, junction) for road, junction, h in road_ends(roads)]
    change, road, junction = max(changes, key=lambda change: change[0])
    if change > 0:
        lines.append(f"largest change at a junction: {decimal(change)} m, to road {road} at junction {junction}")
    return lines


def round_down(watt_hours):
    return Fraction(math.floor(watt_hours * 1000), 1000)


def make_trip(rng, roads, capacity):
    """Returns the start, and each step's road or "charge", its direction or amount, and where it ends."""
    start = at = rng.choice([junction for _, junction, _ in road_ends(roads)])
    steps = []
    while all(road == "charge" for road, _, _ in steps) or rng.random() < 0.8:
        if rng.random() < 0.3:
            steps.append(("charge", draw(rng, 0, rng.choice([capacity / 4, 100_000_000])), at))
        else:
            road = rng.choice([road for road, junction, _ in road_ends(roads) if junction == at])
            first, second, _ = roads[road]
            order, at = (1, second) if at == first else (-1, first)
            steps.append((road, order, at))
    return start, steps


def cost_and_recovery(truck, points, hills):
    flat, climb, regen = truck
    cost = energy((flat, climb, 0), points, hills)
    return cost, cost - energy(truck, points, hills)


def doubtful_recovery(truck, packed_for, points, hills):
    """What the truck loses if moved junctions made up as much descent as the road's climbing can pay for."""
    (_, climb, regen), (_, packed_climb, packed_regen) = truck, packed_for
    up, down = cost_and_recovery((0, 1, 1), points, hills)
    made_up_descent = min(down, up * packed_climb / packed_regen) if packed_regen else down
    made_up_climb = made_up_descent * packed_regen / packed_climb
    return Fraction(math.ceil(max(0, made_up_descent * regen - made_up_climb * climb) * 10**9), 10**9)


def estimated_levels(truck, packed_for, profiles, steps, capacity, charge):
    """Each step's lowest and the charge after it, by the formulas for a trip in README.md."""
    for road, how, _ in steps:
        if road == "charge":
            lowest, charge = charge, min(capacity, charge + how)
        else:
            points, hills = profiles[road]
            cost, recovery = cost_and_recovery(truck, points[::how], hills)
            recovery -= doubtful_recovery(truck, packed_for, points[::how], hills)
            lowest, charge = charge - cost, min(capacity, charge + recovery) - cost
        yield lowest, charge


def held_back(truck, profiles, steps, estimates):
    """The truck's regen for all that it descends, less what the estimates recovered with no limit on room."""
    total = 0
    for (road, how, _), (lowest, after) in zip(steps, estimates):
        if road != "charge":
            points, hills = profiles[road]
            descent = hills + sum(max(h0 - h1, 0) for (_, h0), (_, h1) in itertools.pairwise(points[::how]))
            total += truck[2] * descent - (after - lowest)
    return total


def true_levels(truck, roads, steps, capacity, charge):
    """The same two, for a truck that drives from each of the original samples to the next."""
    for road, how, _ in steps:
        lowest = charge
        if road == "charge":
            charge = min(capacity, charge + how)
        else:
            for leg in itertools.pairwise(roads[road][2][::how]):
                charge = min(capacity, charge - energy(truck, leg))
                lowest = min(lowest, charge)
        yield lowest, charge


def drive(text, capacity, charge, reserve, rates):
    flags = [f"--battery={decimal(capacity)}", f"--charge={decimal(charge)}", f"--reserve={decimal(reserve)}"]
    flags += [f"--{name}={decimal(rate)}" for name, rate in rates.items()]
    command = [os.environ["PROGRAM"], "drive", "net", "-", *flags]
    done = subprocess.run(command, input=text, text=True, capture_output=True)
    return done.returncode, done.stdout.splitlines(), done.stderr.splitlines()


def truck_with(rates, packed_for):
    return tuple(rates.get(name, own) for name, own in zip(["flat", "climb", "regen"], packed_for))


def make_rates(rng, packed_for):
    """Any of the three options, for a possible truck whose ratio may be just either side of the network's."""
    while True:
        climb = rng.choice([packed_for[1], draw(rng, Fraction(1, 1000), rng.choice([200, 100_000]))])
        level = climb * packed_for[2] / packed_for[1]
        regen = rng.choice([round_down(level), round_up(level), draw(rng, 0, climb), draw(rng, level, climb)])
        drawn = {"flat": draw(rng, 0, 100_000), "climb": climb, "regen": regen}
        rates = {name: rate for name, rate in drawn.items() if rng.random() < 0.7}
        _, climb, regen = truck_with(rates, packed_for)
        if regen < climb:
            return rates


def check_trip(rng, packed_for, roads, profiles, rates):
    """Returns how the trip turned out. The battery is sized to a few roads, so that it fills and empties."""
    truck = truck_with(rates, packed_for)
    typical, _ = cost_and_recovery(truck, *profiles[rng.choice(list(roads))])
    capacity = draw(rng, Fraction(1, 1000), min(round_up(8 * typical), 100_000_000))
    charge, reserve = rng.choice([capacity, draw(rng, 0, capacity)]), rng.choice([0, draw(rng, 0, capacity / 4)])
    start, steps = make_trip(rng, roads, capacity)
    lines = [f"charge {decimal(how)}" if road == "charge" else f"road {road}" for road, how, _ in steps]
    text = "\n".join([f"start {start}", *lines, ""])
    code, rows, verdict = drive(text, capacity, charge, reserve, rates)

    estimates = list(estimated_levels(truck, packed_for, profiles, steps, capacity, charge))
    distances = itertools.accumulate(0 if road == "charge" else roads[road][2][-1][0] for road, _, _ in steps)
    assert rows == ["road,junction,distance_m,lowest_wh,charge_wh"] + [
        f"{road},{junction},{decimal(distance)},{decimal(round_down(lowest))},{decimal(round_down(after))}"
        for (road, _, junction), distance, (lowest, after) in zip(steps, distances, estimates)
    ]

    lowests = [(estimates[i][0], i + 2, road) for i, (road, _, _) in enumerate(steps) if road != "charge"]
    least, _, lowest_road = min(lowests)
    failures = [f"below the reserve on road {road}, line {line}" for lowest, line, road in lowests if lowest < reserve]
    assert verdict[0] == f"lowest charge: {decimal(round_down(least))} Wh, on road {lowest_road}"
    lost = held_back(truck, profiles, steps, estimated_levels(truck, packed_for, profiles, steps, math.inf, charge))
    hint = f"held back {decimal(round_up(lost))} Wh of recovery: pack for this truck to count more of it"
    assert (code, verdict[2:]) == (4 if failures else 0, failures[:1] + ([hint] if lost > 0 else []))

    for row, (lowest, after) in zip(csv.DictReader(rows), true_levels(truck, roads, steps, capacity, charge)):
        assert Fraction(row["lowest_wh"]) <= lowest and Fraction(row["charge_wh"]) <= after
        assert code == 4 or row["road"] == "charge" or lowest >= reserve

    if verdict[1] == "no starting charge is enough":
        assert drive(text, capacity, capacity, reserve, rates)[0] == 4
        return "never passes"
    needed = Fraction(verdict[1].removeprefix("needs ").removesuffix(" Wh at the start"))
    assert drive(text, capacity, needed, reserve, rates)[0] == 0
    assert needed == 0 or drive(text, capacity, needed - Fraction(1, 1000), reserve, rates)[0] == 4
    return "needs more" if failures else "passes"


def check_network(seed):
    rng = random.Random(seed)
    roughness = rng.choice([Fraction(1, 100), 1, 30, 100_000])
    roads = make_roads(rng, rng.choice([Fraction(1, 100), 50, 100_000]), roughness)
    tolerance = draw(rng, Fraction(1, 1000), min(3 * roughness, 100_000))
    step = draw(rng, Fraction(1, 1000), min(2 * tolerance, 100_000))
    roads[1000] = (1000, 1001, make_long_road(rng, tolerance))
    climb = draw(rng, 1, rng.choice([200, 100_000]))
    regen = rng.choice([0, draw(rng, 0, climb - 1), climb - Fraction(1, 1000)])
    truck = (draw(rng, 0, 100_000), climb, regen)

    options = dict(zip(["flat", "climb", "regen", "step", "tolerance"], [*truck, step, tolerance]))
    text = "".join(
        f"{road} {start} {finish} {' '.join(f'{decimal(x)}:{decimal(h)}' for x, h in samples)}\n"
        for road, (start, finish, samples) in roads.items()
    )
    flags = [f"--{name}={decimal(n)}" for name, n in options.items()]
    report, summary = run("pack", "-", "-o", "net", *flags, text=text)
    listing, _ = run("unpack", "net")
    listed = [line.split() for line in listing if line.startswith("road ")]
    assert [int(words[1]) for words in listed] == sorted(roads)

    heights, breakpoints, energies, profiles = {}, 0, [], {}
    for words, row in zip(listed, csv.DictReader(report), strict=True):
        start, finish, samples = roads[int(row["road"])]
        assert words[1:4] == [row["road"], str(start), str(finish)]
        points = [tuple(map(Fraction, word.split(":"))) for word in words if ":" in word]
        shares = [Fraction(then[1:]) if "~" in then else 0 for word, then in zip(words, words[1:]) if ":" in word]
        assert heights.setdefault(start, points[0][1]) == points[0][1]
        assert heights.setdefault(finish, points[-1][1]) == points[-1][1]
        energies.append(check_road(truck, step, tolerance, samples, points, sum(shares), row))
        check_hills(step, samples, points, shares)
        assert (int(row["samples"]), int(row["breakpoints"])) == (len(samples), len(points))
        assert (words[5], words[7]) == (row["forward_wh"], row["backward_wh"])
        breakpoints += len(points)
        profiles[int(row["road"])] = points, sum(shares)

    check_junctions(step, roads, heights, listing)
    assert summary == expected_summary(roads, heights, breakpoints, energies)

    outcomes = [("own", check_trip(rng, truck, roads, profiles, {})) for _ in range(5)]
    for _ in range(15):
        rates = make_rates(rng, truck)
        _, other_climb, other_regen = truck_with(rates, truck)
        ratio = "higher" if other_regen / other_climb > regen / climb else "no higher"
        outcomes.append((ratio, check_trip(rng, truck, roads, profiles, rates)))
    return outcomes


outcomes = collections.Counter()
for seed in range(100):
    print("seed", seed, flush=True)
    outcomes.update(check_network(seed))
kinds = itertools.product(["own", "higher", "no higher"], ["passes", "needs more", "never passes"])
assert all(outcomes[kind] >= 25 for kind in kinds), outcomes

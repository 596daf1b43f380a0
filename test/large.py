#!/usr/bin/env python3
"""Packs and unpacks a grid of a million roads, with 51 samples each, and drives a million of them."""
import math
import os
import subprocess

SIDE = 708
ROADS = 2 * SIDE * (SIDE - 1)
program = os.environ["PROGRAM"]

shapes = [
    " ".join(f"{10 * i}:{100 + math.sin(i / 16) * size / 9 + math.sin(i * size) / 5:.2f}" for i in range(51))
    for size in range(97)
]

with open("report", "w") as report:
    command = [program, "pack", "-", "-o", "net", "--flat", "1000", "--climb", "125", "--regen", "75"]
    pack = subprocess.Popen(command, stdin=subprocess.PIPE, stdout=report, text=True)
    road = 0
    for junction in range(SIDE * SIDE):
        for neighbor, exists in (junction + 1, (junction + 1) % SIDE), (junction + SIDE, junction // SIDE < SIDE - 1):
            if exists:
                road += 1
                pack.stdin.write(f"{road} {junction} {neighbor} {shapes[road % len(shapes)]}\n")
    pack.stdin.close()
    assert pack.wait() == 0

assert os.path.getsize("net") < 10 * ROADS

with open("listing", "w") as listing:
    subprocess.run([program, "unpack", "net"], stdout=listing, check=True)

with open("report") as report, open("listing") as listing:
    next(report)
    listed = (line.split() for line in listing if line.startswith("road "))
    for road, row, words in zip(range(1, ROADS + 1), report, listed, strict=True):
        name, length, samples, _, _, forward, forward_extra, backward, backward_extra = row.split(",")
        assert (name, length, samples) == (str(road), "500.000", "51")
        assert float(forward_extra) >= 0 and float(backward_extra) >= 0
        assert (words[1], words[5], words[7]) == (name, forward, backward)

# Along the grid's first row and back, again and again, filling up each time.
LAPS = 708
row_of_roads = [f"road {2 * junction + 1}\n" for junction in range(SIDE - 1)]
trip = "start 0\n" + LAPS * "".join([*row_of_roads, *reversed(row_of_roads), "charge 100000000\n"])
command = [program, "drive", "net", "-", "--battery", "100000000", "--charge", "100000000"]
rows = subprocess.run(command, input=trip, text=True, capture_output=True, check=True).stdout.splitlines()[1:]

lap = 2 * (SIDE - 1) + 1
assert len(rows) == LAPS * lap
assert rows[-1].startswith(f"charge,0,{LAPS * (lap - 1) * 500}.000,") and rows[-1].endswith(",100000000.000")
assert all(row.split(",")[3:] == earlier.split(",")[3:] for earlier, row in zip(rows, rows[lap:]))

# Better regen never leaves less, and here it's worked out with the extra caution that a higher ratio takes.
better = subprocess.run([*command, "--regen", "100"], input=trip, text=True, capture_output=True, check=True)
for row, better_row in zip(rows, better.stdout.splitlines()[1:], strict=True):
    assert float(better_row.rsplit(",", 1)[1]) >= float(row.rsplit(",", 1)[1])
assert better.stderr.splitlines()[-1].startswith("held back ")

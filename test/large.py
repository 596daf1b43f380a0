#!/usr/bin/env python3
"""Packs and unpacks a grid of a million roads, with 51 samples each."""
import math
import os
import subprocess

SIDE = 708
ROADS = 2 * SIDE * (SIDE - 1)
program = os.environ["PROGRAM"]

shapes = [
    " ".join(f"{10 * i}:{100 + math.sin(i / 16) * size / 9 + math.sin(i * size) / 5:.2f}" for i in range(51))
    for size in range(97)
]

with open("report", "w") as report:
    command = [program, "pack", "-", "-o", "net", "--flat", "1000", "--climb", "125", "--regen", "75"]
    pack = subprocess.Popen(command, stdin=subprocess.PIPE, stdout=report, text=True)
    road = 0
    for junction in range(SIDE * SIDE):
        for neighbor, exists in (junction + 1, (junction + 1) % SIDE), (junction + SIDE, junction // SIDE < SIDE - 1):
            if exists:
                road += 1
                pack.stdin.write(f"{road} {junction} {neighbor} {shapes[road % len(shapes)]}\n")
    pack.stdin.close()
    assert pack.wait() == 0

assert os.path.getsize("net") < 10 * ROADS

with open("listing", "w") as listing:
    subprocess.run([program, "unpack", "net"], stdout=listing, check=True)

with open("report") as report, open("listing") as listing:
    next(report)
    listed = (line.split() for line in listing if line.startswith("road "))
    for road, row, words in zip(range(1, ROADS + 1), report, listed, strict=True):
        name, length, samples, _, _, forward, forward_extra, backward, backward_extra = row.split(",")
        assert (name, length, samples) == (str(road), "500.000", "51")
        assert float(forward_extra) >= 0 and float(backward_extra) >= 0
        assert (words[1], words[5], words[7]) == (name, forward, backward)

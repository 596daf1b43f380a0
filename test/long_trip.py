#!/usr/bin/env python3
"""Drives a road of two million breakpoints a million times. That only ends in time if it's measured just once."""
import os
import subprocess


def run(*arguments, text):
    done = subprocess.run([os.environ["PROGRAM"], *arguments], input=text, text=True, capture_output=True)
    return done.returncode, done.stdout.splitlines()


samples = " ".join(f"{i}:0.{i % 2}" for i in range(2_000_001))
options = ["--flat=1000", "--climb=125", "--regen=75", "--step=0.001", "--tolerance=0.001"]
code, rows = run("pack", "-", "-o", "net", *options, text=f"1 1 2 0:0 5:0\n2 2 3 {samples}\n3 3 4 0:0 7:0\n")
assert code == 0 and rows[2].startswith("2,2000000.000,2000001,2000001,")

# Each pass costs 14,500,000 Wh and recovers 7,500,000, except the first, which starts full.
code, rows = run("drive", "net", "-", "--battery=1000", "--charge=1000", text="start 2\n" + 1_000_000 * "road 2\n")
assert code == 4 and rows[-1] == "2,2,2000000000000.000,-7000014999000.000,-7000007499000.000"

#!/usr/bin/env python3
"""Sends pack's three outputs to every mix of places. Each has to arrive whole, or pack has to refuse."""
import itertools
import os
import subprocess
from pathlib import Path

Path("roads").write_text("1 10 11 0:5 100:5.5 200:5\n")
Path("link").symlink_to("a")


def pack(out, stdout, stderr):
    """Returns the exit code, and what arrived at each place."""
    read_end, write_end = os.pipe()
    with open("a", "wb") as a, open("b", "wb") as b, open("c", "wb") as c:
        with open(write_end, "wb") as pipe:
            streams = {"a": a, "b": b, "c": c, "pipe": pipe, "nowhere": subprocess.DEVNULL}
            command = [os.environ["PROGRAM"], "pack", "roads", "-o", out, "--flat=1", "--climb=2", "--regen=1"]
            code = subprocess.run(command, stdout=streams[stdout], stderr=streams[stderr]).returncode
    with open(read_end, "rb") as pipe:
        return code, {"pipe": pipe.read(), **{name: Path(name).read_bytes() for name in "abc"}}


code, apart = pack("a", "b", "c")
network, report, summary = apart["a"], apart["b"], apart["c"]
assert code == 0 and network and report and summary

for stdout, stderr in itertools.product(["a", "b", "pipe", "nowhere"], repeat=2):
    names = {"a": "a", "link": "a", "c": "c", "/dev/null": "nowhere", "/dev/stdout": stdout, "/dev/stderr": stderr}
    for out, place in names.items():
        case = f"-o {out} > {stdout} 2> {stderr}"
        code, arrived = pack(out, stdout, stderr)
        for name, contents in arrived.items():
            if code == 0:
                sent = [(network, place), (report, stdout), (summary, stderr)]
                assert contents == b"".join(output for output, to in sent if to == name), case
                assert name != place or contents == network, case
            else:
                assert code == 2 and place != "nowhere" and place in (stdout, stderr), case
                refusal = b"roadclimb: --out is also where the report goes\n"
                assert contents == (refusal if name == stderr else b""), case

# Where drive's two outputs share a file, the verdict comes after the rows.
rates = ["--flat=1000", "--climb=125", "--regen=75"]
subprocess.run([os.environ["PROGRAM"], "pack", "roads", "-o", "net", *rates], capture_output=True, check=True)
with open("both", "wb") as both:
    command = [os.environ["PROGRAM"], "drive", "net", "-", "--battery=1000", "--charge=1000"]
    subprocess.run(command, input=b"start 10\nroad 1\n", stdout=both, stderr=both, check=True)
rows_and_verdict = Path("both").read_text().splitlines()
assert rows_and_verdict[1:3] == ["1,11,200.000,737.500,737.500", "lowest charge: 737.500 Wh, on road 1"]

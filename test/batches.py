#!/usr/bin/env python3
"""Packs surveys that are longer than the batch of 4 MiB that pack reads at a time, from a file and from a pipe."""
import os
import subprocess
from pathlib import Path

BATCH = 1 << 22


def pack_each_way(survey, out):
    """Packs the survey by its name, redirected to standard input and through a pipe, and yields each result."""
    Path("survey").write_bytes(survey)
    with open("survey", "rb") as redirected:
        for name, how in ("survey", {}), ("-", {"stdin": redirected}), ("-", {"input": survey}):
            command = [os.environ["PROGRAM"], "pack", name, "-o", out, "--flat=1000", "--climb=125", "--regen=75"]
            yield subprocess.run(command, capture_output=True, **how)


def check_packed(survey, rows):
    networks = set()
    for done in pack_each_way(survey, "net"):
        assert done.returncode == 0 and done.stdout.decode().splitlines()[1:] == rows, done
        networks.add(Path("net").read_bytes())
    assert len(networks) == 1


def check_refused(survey, beginning, ending=""):
    """The refusal has to leave an old network as it was, and make no new one."""
    before = Path("net").read_bytes()
    for out in "net", "never":
        for done in pack_each_way(survey, out):
            message = done.stderr.decode()
            assert (done.returncode, done.stdout) == (1, b""), done
            assert message.startswith(f"roadclimb: {beginning}") and message.endswith(f"{ending}\n"), message
            assert Path("net").read_bytes() == before and not Path("never").exists()


# Less than one batch.
check_packed(b"# one road\n1 10 11 0:5 100:5.5 200:5\n", ["1,200.000,3,2,0.500,225.000,0.000,225.000,0.000"])

# One line that's several times the size of a batch.
samples = " ".join(f"{i}:0.{i % 2}" for i in range(2_000_001))
long_line = f"1 1 2 0:0 5:0\n2 2 3 {samples}\n3 3 4 0:0 7:0\n".encode()
check_packed(
    long_line,
    [
        "1,5.000,2,2,0.000,5.000,0.000,5.000,0.000",
        "2,2000000.000,2000001,2,100000.000,7000000.000,0.000,7000000.000,0.000",
        "3,7.000,2,2,0.000,7.000,0.000,7.000,0.000",
    ],
)

# A mistake that comes several batches in is reported at its own line.
lines = [b"%d 1 2 0:0 5:0\r\n" % road for road in range(1, 600_001)] + [b"0 1 2 0:0 5:high\n"]
late_mistake = b"".join(lines)
check_refused(late_mistake, "line 600001, column 11: ")

# A cut is noticed on either side of a batch's end, and in a line that's longer than a batch.
cuts = [late_mistake[:size] for size in (BATCH - 1, BATCH, BATCH + 1, 2 * BATCH)] + [long_line[:9_000_000]]
for cut in cuts:
    last_line = cut.count(b"\n") + 1
    check_refused(cut, f"line {last_line}, ", " cut short")

# Several batches of comments are still no roads.
check_refused(b"".join(b"# " + line for line in lines), "the input has no roads")

#!/usr/bin/env python3
"""Breaks each command's two streams in every mix of ways. It may only exit with 0 or 4 if nothing was lost."""
import itertools
import os
import resource
import signal
import subprocess
from pathlib import Path

Path("roads").write_text("1 10 11 0:5 100:5.5 200:5\n")
Path("trip").write_text("start 10\nroad 1\n")
FULL_FILE = 1 << 16
KEPT, LOST = ["file", "discarded"], ["full", "no room for the last byte", "closed", "reader gone"]


def open_stream(name, way, size):
    if way == "reader gone":
        read_end, write_end = os.pipe()
        os.close(read_end)
        return write_end
    Path(name).write_bytes(bytes(FULL_FILE - size + 1 if way == "no room for the last byte" else 0))
    return os.open({"discarded": "/dev/null", "full": "/dev/full"}.get(way, name), os.O_WRONLY | os.O_APPEND)


def as_in_a_shell(code):
    return 141 if code == -signal.SIGPIPE else code


def run(command, ways, sizes=(0, 0)):
    """Returns the exit code as a shell gives it, and what's in the two streams' files."""

    def prepare():
        resource.setrlimit(resource.RLIMIT_FSIZE, (FULL_FILE, FULL_FILE))
        for number, way in enumerate(ways, 1):
            if way == "closed":
                os.close(number)

    stdout, stderr = map(open_stream, ["out", "err"], ways, sizes)
    arguments = [os.environ["PROGRAM"], *command.split()]
    code = subprocess.run(arguments, stdout=stdout, stderr=stderr, preexec_fn=prepare).returncode
    os.close(stdout)
    os.close(stderr)
    return as_in_a_shell(code), [Path("out").read_bytes(), Path("err").read_bytes()]


rates = "--flat=1000 --climb=125 --regen=75"
drive = "drive net trip --battery=1000"
assert run(f"pack roads -o net {rates}", ["file", "file"])[0] == 0

for command, own_code in [
    (f"pack roads -o saved {rates}", 0),
    ("unpack net", 0),
    (f"{drive} --charge=1000", 0),
    (f"{drive} --charge=1000 --regen=100", 0),
    (f"{drive} --charge=1000 --reserve=1000", 4),
    (f"{drive} --charge=0", 4),
    (f"{drive} --charge=0 --regen=100", 4),
    (f"{drive} --charge=1001", 2),
    (f"pack trip -o refused {rates}", 1),
    (f"pack roads -o trip {rates}", 2),
    (f"pack roads -o gone/net {rates}", 3),
    ("unpack roads", 1),
    ("unpack gone", 2),
]:
    _, whole = run(command, ["file", "file"])
    for ways in itertools.product(KEPT + LOST, repeat=2):
        Path("saved").unlink(missing_ok=True)
        code, arrived = run(command, ways, map(len, whole))
        case = (command, ways, code)
        losses = [way for way, output in zip(ways, whole) if output and way in LOST]
        if own_code in (0, 4) and losses:
            assert code == (141 if losses[0] == "reader gone" else 3), case
            assert code == 3 or arrived[1].strip(b"\0") == b"", case
        else:
            assert code == own_code, case
            assert all(got == output for way, got, output in zip(ways, arrived, whole) if way == "file"), case
        assert "saved" not in command or Path("saved").read_bytes() == Path("net").read_bytes(), case

# A reader that stops partway through a long output, as head does, ends any command quietly. The network has
# been saved by then, so the other two can read it.
Path("many").write_text("".join(f"{i} 1 2 0:0 5:0\n" for i in range(1, 50_001)))
Path("laps").write_text("start 1\n" + 50_000 * "road 1\n")
for command, beginning in [
    (f"pack many -o early {rates}", b"road,"),
    ("unpack early", b"truck "),
    ("drive early laps --battery=1000 --charge=1000", b"road,"),
]:
    arguments = [os.environ["PROGRAM"], *command.split()]
    with subprocess.Popen(arguments, stdout=subprocess.PIPE, stderr=subprocess.PIPE) as process:
        assert process.stdout.readline().startswith(beginning), command
        process.stdout.close()
        assert process.stderr.read() == b"" and as_in_a_shell(process.wait()) == 141, command

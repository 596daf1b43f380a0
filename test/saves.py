#!/usr/bin/env python3
"""Names one file as --out in many ways, and saves with and without room for the network.

However it's named, the file has to end up as it was or as the whole new network, and a reader that
already has it open has to go on seeing the old one. A file of samples has to be left as it is.
"""
import itertools
import os
import pty
import resource
import subprocess
import tempfile
from pathlib import Path

Path("roads").write_text("".join(f"{i} {i} {i + 1} 0:{i % 97} 100:{(i + 1) % 97}\n" for i in range(50)))


def pack(out, *options, roads="roads", has_room=True, **how):
    def fill_the_disk():
        resource.setrlimit(resource.RLIMIT_FSIZE, (20, 20))

    command = [os.environ["PROGRAM"], "pack", roads, "-o", out, "--flat=1", "--climb=2", "--regen=1", *options]
    return subprocess.run(command, capture_output=True, preexec_fn=None if has_room else fill_the_disk, **how)


assert pack("old", "--step=2").returncode == 0
report = pack("new").stdout
old, new = Path("old").read_bytes(), Path("new").read_bytes()
assert old != new and len(new) > 20


def spellings(path):
    """The path with needless dots and slashes, and a link to it, and a link to that."""
    links = Path(tempfile.mkdtemp(dir="."))
    (links / "first").symlink_to(path)
    (links / "second").symlink_to("first")
    return [path, path.replace("/", "//"), path.replace("/", "/./"), f"{links}/first", f"{links}/second"]


def check(file, before, out, has_room, held, codes):
    case = f"-o {out} for {file}, with {before and len(before)} bytes, and room: {has_room}"
    done = pack(out, has_room=has_room, stdin=held[0], pass_fds=held)
    assert (file.read_bytes() if file.exists() else None) == (new if done.returncode == 0 else before), case
    assert before is None or os.pread(held[0], 1 << 16, 0) == before, case
    assert done.returncode == codes[has_room], (case, done)
    assert done.stdout == (report if done.returncode == 0 else b""), case
    assert (b"give the file's own name" in done.stderr) == (done.returncode == 2), case


# The exit codes without room, and with it.
SAVED, REFUSED, NOT_WRITTEN = (3, 0), (2, 2), (3, 3)
FILE, FOLDER = 20, 21


def check_folder(folder):
    file = folder / "net"
    os.dup2(os.open(folder, os.O_RDONLY), FOLDER)
    by_name = [*spellings(str(file)), f"/dev/..{file}", os.path.relpath(file)]
    in_held_folder = spellings(f"/dev/fd/{FOLDER}/net")[:3]
    descriptors = ["/dev/stdin", f"/dev/fd/{FILE}", f"/proc/self/fd/{FILE}", f"/dev/../dev/fd/{FILE}"]
    by_descriptor = [*itertools.chain(*map(spellings, descriptors)), *in_held_folder]

    for has_room in False, True:
        for outs, codes in (by_name, SAVED), (by_descriptor, REFUSED):
            for out, before, mode in itertools.product(outs, [old, b""], ["r+b", "rb"]):
                file.write_bytes(before)
                with open(file, mode) as opened:
                    check(file, before, out, has_room, [os.dup2(opened.fileno(), FILE), FOLDER], codes)

        # Nor is a new file left with part of a network.
        for outs, codes in (by_name, SAVED), (in_held_folder, NOT_WRITTEN):
            for out in outs:
                file.unlink(missing_ok=True)
                check(file, None, out, has_room, [FILE, FOLDER], codes)


for place in [".", "/dev/shm"] if os.access("/dev/shm", os.W_OK) else ["."]:
    with tempfile.TemporaryDirectory(dir=place) as name:
        check_folder(Path(name).resolve())

# A device keeps no network, and is written directly.
for out in spellings("/dev/null"):
    assert pack(out).stdout == report, out

screen, terminal = pty.openpty()
assert pack(os.ttyname(terminal)).stdout == report
assert os.read(screen, 1) == new[:1]

# A pipe, a circular link or a place that doesn't exist is output that can't be written.
_, pipe = os.pipe()
Path("circular").symlink_to("circular")
for out in f"/dev/fd/{pipe}", "circular", "/dev/fd/99", "/dev/gone/net", "gone/":
    assert pack(out, pass_fds=[pipe]).returncode == 3, out

# However the samples reach standard input, they aren't written over.
samples = Path("roads").read_bytes()
with open("roads", "rb") as read_only, open("roads", "r+b") as writable, open("roads", "rb", 0) as partly_read:
    partly_read.readline()
    for how in {"stdin": read_only}, {"stdin": writable}, {"stdin": partly_read}, {"input": samples}:
        done = pack("roads", roads="-", **how)
        assert done.returncode == 2 and b"would overwrite" in done.stderr, (how, done)
        assert Path("roads").read_bytes() == samples, how

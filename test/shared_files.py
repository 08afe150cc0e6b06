#!/usr/bin/env python3
# Sends each command's outputs to every file that it uses, under every kind of name. If the outputs
# are apart from the inputs and from each other, each has to arrive whole. Otherwise the command has
# to be refused, with no file changed.
import itertools
import os
import pty
import subprocess
import tempfile
from pathlib import Path

PROGRAM = os.environ["PROGRAM"]
GRID = b"wind 2 2 0\n-3,-1 1,-1\n-3,3 1,3\n"

Path("grid").write_bytes(GRID)
PACK_REPORT = subprocess.check_output([PROGRAM, "pack", "grid", "packed", "-e", "0"])
COMPARE_REPORT = subprocess.check_output([PROGRAM, "compare", "grid", "grid"])
PACKED = Path("packed").read_bytes()
FILES = {"grid": GRID, "other": GRID, "packed": PACKED, "out": b"", "log": b""}


def names_of(file, stdout):
    names = [] if file == "pipe" else [file, f"{file}.symlink", f"{file}.hardlink"]
    return names + (["/dev/stdout", "/dev/fd/1"] if file == stdout else [])


# `stdout` is a file to append to, or "pipe". Returns the exit code, and what each name then holds.
def run(arguments, stdout):
    with tempfile.TemporaryDirectory(dir=".") as name:
        folder = Path(name)
        for file, contents in FILES.items():
            (folder / file).write_bytes(contents)
            os.symlink(file, folder / f"{file}.symlink")
            os.link(folder / file, folder / f"{file}.hardlink")

        with open(os.devnull if stdout == "pipe" else folder / stdout, "ab") as appended:
            result = subprocess.run(
                [PROGRAM, *arguments],
                cwd=folder,
                stdout=subprocess.PIPE if stdout == "pipe" else appended,
                stderr=subprocess.DEVNULL,
            )
        held = {path.name: path.read_bytes() for path in folder.iterdir()}
        held["pipe"] = result.stdout or b""
        held["/dev/stdout"] = held["/dev/fd/1"] = held[stdout]
        return result.returncode, held


# Each output is its file, the name that it's given by, and what it should hold.
def check(arguments, stdout, inputs, outputs):
    code, held = run(arguments, stdout)
    written = [file for file, _, _ in outputs]
    if len({*written}) == len(written) and not {*written} & {*inputs}:
        is_right = code == 0 and all(held[name] == contents for _, name, contents in outputs)
        is_right &= all(held[file] == FILES[file] for file in inputs)
    else:
        is_right = code == 2 and all(held[name] == FILES[name] for name in FILES)
        is_right &= held["pipe"] == b""
    return [] if is_right else [f"{' '.join(arguments)}, printing to {stdout}: exit code {code}"]


def saves(source):
    for stdout in (source, "out", "log", "pipe"):
        for file in dict.fromkeys([source, "out", stdout]):
            for name in names_of(file, stdout):
                yield stdout, file, name


wrong = []
for stdout, file, name in saves("grid"):
    outputs = [(file, name, PACKED), (stdout, stdout, PACK_REPORT)]
    wrong += check(["pack", "grid", name, "-e", "0"], stdout, ["grid"], outputs)

for stdout, file, name in saves("packed"):
    wrong += check(["unpack", "packed", name], stdout, ["packed"], [(file, name, GRID)])

for stdout, suffix in itertools.product(("grid", "other", "log", "pipe"), ("", ".symlink")):
    arguments = ["compare", f"grid{suffix}", f"other{suffix}"]
    wrong += check(arguments, stdout, ["grid", "other"], [(stdout, stdout, COMPARE_REPORT)])

assert not wrong, f"{len(wrong)} went wrong:\n" + "\n".join(wrong)

# The warning about a mark goes to standard error, unless it would land in the grid or the packed field.
MARKED = b"wind 2 1 0\n5,5 999,999\n"
Path("marked").write_bytes(MARKED)
pack_marked = [PROGRAM, "pack", "marked", "-e", "0"]
warned = subprocess.run([*pack_marked, "marked.scp"], capture_output=True, check=True)
assert b"wind 1,0 looks like a mark" in warned.stderr
for output, stderr in (("/dev/stderr", "stderr"), ("again.scp", "marked")):
    with open(stderr, "ab") as appended:
        assert subprocess.check_output([*pack_marked, output], stderr=appended) == warned.stdout
assert Path("stderr").read_bytes() == Path("marked.scp").read_bytes()
assert Path("marked").read_bytes() == MARKED

# /dev/null keeps nothing, so it may take both of pack's outputs.
subprocess.check_call([PROGRAM, "pack", "grid", os.devnull, "-e", "0"], stdout=subprocess.DEVNULL)

# A grid may be typed at the terminal that its comparison is printed on.
keyboard, terminal = pty.openpty()
os.write(keyboard, GRID + b"\x04")
typed = [PROGRAM, "compare", "/dev/stdin", "grid"]
subprocess.check_call(typed, stdin=terminal, stdout=terminal, timeout=60)

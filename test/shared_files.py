#!/usr/bin/env python3
# Sends each command's outputs to every file that it uses, under every kind of name. If the outputs
# are apart from the inputs and from each other, each has to arrive whole. Otherwise the command has
# to be refused, with no file changed.
import itertools
import os
import subprocess
import tempfile
from pathlib import Path

from common import GRID, PACK_REPORT, PACKED, PROGRAM

COMPARE_REPORT = subprocess.check_output([PROGRAM, "compare", "grid", "grid"])
FILES = {"grid": GRID, "other": GRID, "packed": PACKED, "out": b"", "log": b""}


def names_of(file, stdout):
    names = [] if file == "pipe" else [file, f"{file}.symlink", f"{file}.hardlink"]
    return names + (["/dev/stdout", "/dev/fd/1"] if file == stdout else [])


# `stdout` is a file to append to, or "pipe". Returns the exit code, and what each name then holds.
def run(arguments, stdout):
    with tempfile.TemporaryDirectory(dir=".") as name:
        folder = Path(name)
        for file, contents in FILES.items():
            (folder / file).write_bytes(contents)
            os.symlink(file, folder / f"{file}.symlink")
            os.link(folder / file, folder / f"{file}.hardlink")

        with open(os.devnull if stdout == "pipe" else folder / stdout, "ab") as appended:
            result = subprocess.run(
                [PROGRAM, *arguments],
                cwd=folder,
                stdout=subprocess.PIPE if stdout == "pipe" else appended,
                stderr=subprocess.DEVNULL,
            )
        held = {path.name: path.read_bytes() for path in folder.iterdir()}
        held["pipe"] = result.stdout or b""
        held["/dev/stdout"] = held["/dev/fd/1"] = held[stdout]
        return result.returncode, held


# Each output is its file, the name that it's given by, and what it should hold.
def check(arguments, stdout, inputs, outputs):
    code, held = run(arguments, stdout)
    written = [file for file, _, _ in outputs]
    if len({*written}) == len(written) and not {*written} & {*inputs}:
        is_right = code == 0 and all(held[name] == contents for _, name, contents in outputs)
        is_right &= all(held[file] == FILES[file] for file in inputs)
    else:
        is_right = code == 2 and all(held[name] == FILES[name] for name in FILES)
        is_right &= held["pipe"] == b""
    assert is_right, f"{' '.join(arguments)}, printing to {stdout}: exit code {code}"


def saves(source):
    for stdout in (source, "out", "log", "pipe"):
        for file in dict.fromkeys([source, "out", stdout]):
            for name in names_of(file, stdout):
                yield stdout, file, name


def outputs_are_kept_apart():
    for stdout, file, name in saves("grid"):
        outputs = [(file, name, PACKED), (stdout, stdout, PACK_REPORT)]
        check(["pack", "grid", name, "-e", "0"], stdout, ["grid"], outputs)

    for stdout, file, name in saves("packed"):
        check(["unpack", "packed", name], stdout, ["packed"], [(file, name, GRID)])

    for stdout, suffix in itertools.product(("grid", "other", "log", "pipe"), ("", ".symlink")):
        arguments = ["compare", f"grid{suffix}", f"other{suffix}"]
        check(arguments, stdout, ["grid", "other"], [(stdout, stdout, COMPARE_REPORT)])


# A warning is no reason to refuse the command, so it's left out instead.
def a_warning_stays_out_of_the_grid_and_the_packed_field():
    marked = b"wind 2 1 0\n5,5 999,999\n"
    Path("marked").write_bytes(marked)
    pack_marked = [PROGRAM, "pack", "marked", "-e", "0"]
    warned = subprocess.run([*pack_marked, "marked.scp"], capture_output=True, check=True)
    assert b"wind 1,0 looks like a mark" in warned.stderr
    for output, stderr in (("/dev/stderr", "stderr"), ("again.scp", "marked")):
        with open(stderr, "ab") as appended:
            assert subprocess.check_output([*pack_marked, output], stderr=appended) == warned.stdout
    assert Path("stderr").read_bytes() == Path("marked.scp").read_bytes()
    assert Path("marked").read_bytes() == marked


outputs_are_kept_apart()
a_warning_stays_out_of_the_grid_and_the_packed_field()

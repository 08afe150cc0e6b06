# What the scripts about outputs share: a small grid, the names that a descriptor goes by, and a way
# to run the program under a shell's redirections. Importing this makes the files grid and packed.
import os
import subprocess
from pathlib import Path

PROGRAM = os.environ["PROGRAM"]
GRID = b"wind 2 2 0\n-3,-1 1,-1\n-3,3 1,3\n"

Path("grid").write_bytes(GRID)
PACK_REPORT = subprocess.check_output([PROGRAM, "pack", "grid", "packed", "-e", "0"])
PACKED = Path("packed").read_bytes()

# Each command that writes a file, without that file's name, and what it writes.
OUTPUTS = {"pack -e 0 grid": PACKED, "unpack packed": GRID}


def link_to(target):
    name = target.replace("/", "_") + ".link"
    if not os.path.lexists(name):
        os.symlink(target, name)
    return name


def names_in_dev(number):
    return [f"/dev/fd/{number}", f"/dev//fd/./{number}"] + ["/dev/stdin"] * (number == 0)


def descriptor_names(number):
    direct = [f"/dev/fd/{number}", f"/proc/self/fd/{number}"]
    roundabout = [f"{link_to('/dev/fd')}/{number}", os.path.relpath(direct[0])]
    return names_in_dev(number) + direct[1:] + roundabout + [link_to(name) for name in direct]


# The redirections may name the file log, which starts with `held`. Returns the exit code, standard
# error, and what that file then holds.
def run_redirected(command, redirections, held=b"", is_named=True):
    Path("log").write_bytes(held)
    with open("log", "rb") as file:
        script = f'exec {redirections}; {"" if is_named else "rm log;"} exec "$0" {command}'
        result = subprocess.run(["bash", "-c", script, PROGRAM], capture_output=True, text=True)
        return result.returncode, result.stderr, file.read()


def expect_redirected(expected, *case):
    found = run_redirected(*case)
    assert found == expected, f"{case} gave {found}"

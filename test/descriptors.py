#!/usr/bin/env python3
# Hands each command a file as a descriptor, under every kind of number and name. Whatever happens,
# the file has to keep what it held. An empty one has to get the whole output, with no complaint.
import itertools
import os
import pty
import subprocess
from pathlib import Path

PROGRAM = os.environ["PROGRAM"]
GRID = b"wind 2 2 0\n-3,-1 1,-1\n-3,3 1,3\n"
HELD = b"hi\n"

Path("grid").write_bytes(GRID)
subprocess.check_output([PROGRAM, "pack", "grid", "packed", "-e", "0"])
OUTPUTS = {"pack -e 0 grid": Path("packed").read_bytes(), "unpack packed": GRID}
NUMBERS = (0, 3, 9, 63)


def link_to(target):
    name = target.replace("/", "_") + ".link"
    if not os.path.lexists(name):
        os.symlink(target, name)
    return name


def names_in_dev(number):
    return [f"/dev/fd/{number}", f"/dev//fd/./{number}"] + ["/dev/stdin"] * (number == 0)


def names_of(number):
    direct = [f"/dev/fd/{number}", f"/proc/self/fd/{number}"]
    roundabout = [f"{link_to('/dev/fd')}/{number}", os.path.relpath(direct[0])]
    return names_in_dev(number) + direct[1:] + roundabout + [link_to(name) for name in direct]


# Returns the exit code, standard error, and what the file then holds.
def run(command, redirections, held, is_named):
    Path("log").write_bytes(held)
    with open("log", "rb") as file:
        script = f'exec {redirections}; {"" if is_named else "rm log;"} exec "$0" {command}'
        result = subprocess.run(["bash", "-c", script, PROGRAM], capture_output=True, text=True)
        return result.returncode, result.stderr, file.read()


wrong = []


def check(expected, *case):
    if (found := run(*case)) != expected:
        wrong.append(f"{case} gave {found}")


for command, number, is_named in itertools.product(OUTPUTS, NUMBERS, (True, False)):
    for name, mode in itertools.product(names_of(number), (">>", "<>", "<")):
        refusal = f"stormpack: {name.replace('/./', '/')}: the file isn't empty\n"
        check((2, refusal, HELD), f"{command} {name}", f"{number}{mode} log", HELD, is_named)

    for name, mode in itertools.product(names_in_dev(number), (">", ">>", "<>")):
        check((0, "", OUTPUTS[command]), f"{command} {name}", f"{number}{mode} log", b"", is_named)

    # Through a chain of links, the refusal may have other words.
    chained = f"{command} {link_to(link_to(f'/dev/fd/{number}'))}"
    code, _, held = run(chained, f"{number}>> log", HELD, is_named)
    assert (code, held) == (2, HELD), chained

# Standard output and standard error are added to, but not under another number.
for command, name in itertools.product(OUTPUTS, ("/dev/stderr", "/dev/fd/2")):
    check((0, "", HELD + OUTPUTS[command]), f"{command} {name}", "2>> log", HELD, True)

for name in ["/dev/stdout", *names_of(1)]:
    check((0, "", HELD + GRID), f"unpack packed {name}", ">> log", HELD, True)

refusal = "stormpack: /dev/fd/3: the file isn't empty\n"
check((2, refusal, HELD), "unpack packed /dev/fd/3", ">> log 3>&1", HELD, True)

# What's added while the command waits for its input is kept too.
for command in OUTPUTS:
    *words, source = command.split()
    feed = f"<(sleep 0.3; echo hi >> log; cat {source})"
    check((2, refusal, HELD), f"{' '.join(words)} {feed} /dev/fd/3", "3>> log", b"", True)

# A file that's given by its own name or a link to that is replaced, even if it's also open.
os.mkdir("fd")
os.symlink("../log", "fd/3")
for command, name in itertools.product(OUTPUTS, ("log", "fd/3", link_to(link_to("log")))):
    check((0, "", HELD), f"{command} {name}", "3>> log", HELD, True)
    assert Path("log").read_bytes() == OUTPUTS[command], (command, name)

# Both commands take /dev/null and a terminal, however they're reached.
_keyboard, terminal = pty.openpty()
for command, device in itertools.product(OUTPUTS, (os.devnull, os.ttyname(terminal))):
    for name in (device, "/" + device, link_to(device), link_to(link_to(device)), "/dev/fd/3"):
        check((0, "", b""), f"{command} {name}", f"3> {device}", b"", True)

    for name in ("/dev/stdout", link_to("/dev/stdout"), *names_of(1)):
        check((0, "", b""), f"unpack packed {name}", f"> {device}", b"", True)

# A device that takes nothing is still a failure.
for command, name in itertools.product(OUTPUTS, ("/dev/full", link_to("/dev/full"), "/dev/fd/3")):
    assert run(f"{command} {name}", "3> /dev/full", b"", True)[0] == 2, (command, name)

assert not wrong, f"{len(wrong)} went wrong:\n" + "\n".join(wrong)

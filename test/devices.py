#!/usr/bin/env python3
# Gives the commands devices for their files: /dev/null, a terminal and /dev/full.
import os
import pty
import subprocess
from itertools import product

from common import GRID, OUTPUTS, PROGRAM, descriptor_names, expect_redirected, link_to, run_redirected


def null_and_a_terminal_are_taken_under_any_name():
    _keyboard, terminal = pty.openpty()
    for device in (os.devnull, os.ttyname(terminal)):
        names = (device, "/" + device, link_to(device), link_to(link_to(device)), "/dev/fd/3")
        for command, name in product(OUTPUTS, names):
            expect_redirected((0, "", b""), f"{command} {name}", f"3> {device}")

        for name in ("/dev/stdout", link_to("/dev/stdout"), *descriptor_names(1)):
            expect_redirected((0, "", b""), f"unpack packed {name}", f"> {device}")


def null_may_take_both_outputs_of_pack():
    subprocess.check_call([PROGRAM, "pack", "grid", os.devnull, "-e", "0"], stdout=subprocess.DEVNULL)


def a_grid_may_be_typed_where_its_comparison_is_printed():
    keyboard, terminal = pty.openpty()
    os.write(keyboard, GRID + b"\x04")
    typed = [PROGRAM, "compare", "/dev/stdin", "grid"]
    subprocess.check_call(typed, stdin=terminal, stdout=terminal, timeout=60)


def a_device_that_takes_nothing_is_a_failure():
    for command, name in product(OUTPUTS, ("/dev/full", link_to("/dev/full"), "/dev/fd/3")):
        assert run_redirected(f"{command} {name}", "3> /dev/full")[0] == 2, (command, name)


null_and_a_terminal_are_taken_under_any_name()
null_may_take_both_outputs_of_pack()
a_grid_may_be_typed_where_its_comparison_is_printed()
a_device_that_takes_nothing_is_a_failure()

#!/usr/bin/env python3
# Hands each command a file as a descriptor, under every kind of number and name. Whatever happens,
# the file has to keep what it held. An empty one has to get the whole output, with no complaint.
import os
from itertools import product
from pathlib import Path

from common import GRID, OUTPUTS, descriptor_names, expect_redirected, link_to, names_in_dev, run_redirected

HELD = b"hi\n"

# Each command, with each number, for a file that has a name and one that hasn't.
HANDOVERS = list(product(OUTPUTS, (0, 3, 9, 63), (True, False)))


def refusal(name):
    return 2, f"stormpack: {name.replace('/./', '/')}: the file isn't empty\n", HELD


def a_file_that_holds_something_is_refused():
    for command, number, is_named in HANDOVERS:
        for name, mode in product(descriptor_names(number), (">>", "<>", "<")):
            expect_redirected(refusal(name), f"{command} {name}", f"{number}{mode} log", HELD, is_named)

        # Through a chain of links, the refusal may have other words.
        chained = f"{command} {link_to(link_to(f'/dev/fd/{number}'))}"
        code, _, held = run_redirected(chained, f"{number}>> log", HELD, is_named)
        assert (code, held) == (2, HELD), chained


def an_empty_file_gets_the_output():
    for command, number, is_named in HANDOVERS:
        written = 0, "", OUTPUTS[command]
        for name, mode in product(names_in_dev(number), (">", ">>", "<>")):
            expect_redirected(written, f"{command} {name}", f"{number}{mode} log", b"", is_named)


def standard_output_and_error_are_added_to():
    for command, name in product(OUTPUTS, ("/dev/stderr", "/dev/fd/2")):
        expect_redirected((0, "", HELD + OUTPUTS[command]), f"{command} {name}", "2>> log", HELD)

    for name in ["/dev/stdout", *descriptor_names(1)]:
        expect_redirected((0, "", HELD + GRID), f"unpack packed {name}", ">> log", HELD)

    # That doesn't go for the same file under another number.
    expect_redirected(refusal("/dev/fd/3"), "unpack packed /dev/fd/3", ">> log 3>&1", HELD)


def what_is_added_while_the_input_is_read_is_kept():
    for command in OUTPUTS:
        *words, source = command.split()
        feed = f"<(sleep 0.3; echo hi >> log; cat {source})"
        expect_redirected(refusal("/dev/fd/3"), f"{' '.join(words)} {feed} /dev/fd/3", "3>> log")


# The old file, which the descriptor still has open, keeps what it held.
def a_file_that_is_given_by_name_is_replaced():
    os.mkdir("fd")
    os.symlink("../log", "fd/3")
    for command, name in product(OUTPUTS, ("log", "fd/3", link_to(link_to("log")))):
        expect_redirected((0, "", HELD), f"{command} {name}", "3>> log", HELD)
        assert Path("log").read_bytes() == OUTPUTS[command], (command, name)


a_file_that_holds_something_is_refused()
an_empty_file_gets_the_output()
standard_output_and_error_are_added_to()
what_is_added_while_the_input_is_read_is_kept()
a_file_that_is_given_by_name_is_replaced()

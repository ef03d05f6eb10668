#!/usr/bin/env python3
"""Runs each kind of command on the built program with nowhere to print.

It has to fail as README.md says, and running it again has to leave the same book as a good run.
"""
import os
import signal
import subprocess

from program import PATIENCE, run, start

CHANGES = [
    "bond A --rate 12 --pays monthly --matures 2030-05-15",
    "buy A 1000 --settles 2020-04-15 --ref t1",
    "sell A 400 --settles 2020-04-20 --ref t2",
    "accrue 2020-05-20",
    "buy A 300 --settles 2020-04-10 --ref t3 --late",
    "cancel t2 --late",
    "rate A 6",
]


def ending(book, command, stdout):
    """The exit code and the messages of a command that prints to `stdout`."""
    child = start(book, command, stdout=stdout, stderr=subprocess.PIPE)
    _, messages = child.communicate(timeout=PATIENCE)
    return child.returncode, messages


def expect_failure(book, command, stdout):
    code, messages = ending(book, command, stdout)
    assert code == 3 and 'accrual: "standard output"' in messages, (command, code, messages)


full_disk = os.open("/dev/full", os.O_WRONLY)
reader, closed_pipe = os.pipe()
os.close(reader)

for command in CHANGES:
    run("good", command)

for book, stdout in [("full", full_disk), ("closed", closed_pipe)]:
    for command in CHANGES:
        expect_failure(book, command, stdout)
        run(book, command)
        expect_failure(book, command, stdout)  # Now it only has to say that there's nothing to do.
    assert run(book, "postings A") == run("good", "postings A")

for command in ["postings A", "trades A", "--help"]:
    expect_failure("good", command, full_disk)

# A report leaves nothing half done, so it ends quietly when its reader does, as with `| head`.
for command in ["postings A", "trades A"]:
    assert ending("good", command, closed_pipe) == (-signal.SIGPIPE, ""), command

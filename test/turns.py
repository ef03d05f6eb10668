#!/usr/bin/env python3
"""Runs commands at once on the built program, to see that none is kept from its turn.

The simulated machine has no pipe that fills up.
"""
import os
import subprocess
from datetime import date, timedelta

PROGRAM = os.environ["PROGRAM"]
ADD_M = "bond M --rate 4.52 --pays monthly --matures 2130-01-01"
PATIENCE = 60
started = []


def start(book, command, **streams):
    streams = {"stdout": subprocess.PIPE, "text": True, **streams}
    started.append(subprocess.Popen([PROGRAM, "--book", book, *command.split()], **streams))
    return started[-1]


def finish(child):
    printed, _ = child.communicate(timeout=PATIENCE)
    assert child.returncode == 0, child
    return printed


def run(book, command):
    return finish(start(book, command))


def accrual_piped_into_reports():
    run("piped", ADD_M)
    run("piped", "buy M 1000000 --settles 2022-01-01 --ref t1")
    accrual = start("piped", "accrue 2026-12-31")
    days = []

    # A byte at a time, as a shell reads, so that the rest stays in the pipe.
    with open(accrual.stdout.fileno(), "rb", buffering=0, closefd=False) as lines:
        for line in lines:
            _, day, amount, *_ = line.decode().replace(":", "").split()
            assert run("piped", f"postings M --from {day} --to {day}").split()[-2:] == ["total", amount]
            days.append(day)

    finish(accrual)
    assert days == [str(date(2022, 1, 1) + timedelta(days=n)) for n in range(1826)]


try:
    accrual_piped_into_reports()
finally:
    for child in started:
        child.kill()

#!/usr/bin/env python3
"""Runs commands at once on the built program, to see that none is kept from its turn.

The simulated machine has no pipe that fills up, and can't suspend a process.
"""
import fcntl
import os
import signal
import subprocess
import threading
import time
from concurrent.futures import ThreadPoolExecutor
from contextlib import suppress
from datetime import date, timedelta
from pathlib import Path

from program import PATIENCE, finish, run, start

ADD_M = "bond M --rate 4.52 --pays monthly --matures 2130-01-01"


def wait_until(is_so):
    deadline = time.monotonic() + PATIENCE
    while not is_so():
        assert time.monotonic() < deadline, "it never happened"
        time.sleep(0.01)


def start_unread(book, command):
    """Starts a command whose output and messages go to a full pipe.

    Returns a function that reads the pipe at last, and gives the exit code and what was printed.
    """
    reader, writer = os.pipe()
    os.set_blocking(writer, False)
    with suppress(BlockingIOError):
        while True:
            os.write(writer, bytes(4096))
    os.set_blocking(writer, True)
    child = start(book, command, stdout=writer, stderr=writer)
    os.close(writer)

    def read():
        with open(reader) as pipe:
            printed = pipe.read().lstrip("\0")
        return child.wait(), printed

    return read


def accrual_piped_into_reports():
    run("piped", ADD_M)
    run("piped", "buy M 1000000 --settles 2022-01-01 --ref t1")
    accrual = start("piped", "accrue 2026-12-31")
    days = []

    # A byte at a time, as a shell reads, so that the rest stays in the pipe.
    with open(accrual.stdout.fileno(), "rb", buffering=0, closefd=False) as lines:
        for line in lines:
            _, day, amount, *_ = line.decode().replace(":", "").split()
            assert run("piped", f"postings M --from {day} --to {day}").split()[-2:] == ["total", amount]
            days.append(day)

    finish(accrual)
    assert days == [str(date(2022, 1, 1) + timedelta(days=n)) for n in range(1826)]


def unread_output_holds_nobody_up():
    def journal():
        return [file.read_bytes() for file in Path("unread/book").glob("journal.[01]")]

    changes = [
        ADD_M,  # It also says on standard error that it has started a book.
        "buy M 1000000 --settles 2022-01-01 --ref t1",
        "accrue 2026-12-31",
        "sell M 400000 --settles 2022-01-10 --ref t2 --late",
        "buy M 1000000 --settles 1800-01-01 --ref t3 --late",
        "rate M 4.25",
        "cancel t3 --late",
    ]
    others = ["rate M 4.25", "accrue 2026-12-31", "cancel t9", "postings M", "trades M"]
    for number, command in enumerate(changes + others):
        ordinary = start("read/book", command, stderr=subprocess.STDOUT)
        printed = ordinary.communicate()[0].replace("read/book", "unread/book")

        before = journal()
        read = start_unread("unread/book", command)
        if number < len(changes):
            wait_until(lambda: journal() != before)
        else:
            time.sleep(0.3)
        run("unread/book", f"bond other{number} --rate 1 --pays annual --matures 2130-01-01")
        run("unread/book", "trades M")
        assert read() == (ordinary.returncode, printed), command


def stalled_waiter_holds_nobody_up():
    """One command is suspended as it waits, and another is stuck saying that it's waiting."""
    run("stalled", ADD_M)
    folder = os.open("stalled", os.O_RDONLY)
    fcntl.flock(folder, fcntl.LOCK_EX)
    read = start_unread("stalled", "buy M 1 --settles 2022-01-01 --ref unread")
    suspended = start("stalled", "buy M 1 --settles 2022-01-02 --ref suspended")
    time.sleep(2)
    suspended.send_signal(signal.SIGSTOP)
    time.sleep(12)
    os.close(folder)

    assert run("stalled", "trades M") == ""
    suspended.send_signal(signal.SIGCONT)
    finish(suspended)
    code, printed = read()
    assert code == 0 and printed.startswith("waiting for the lock on stalled/"), printed
    assert len(run("stalled", "trades M").splitlines()) == 2


def change_among_endless_reports():
    run("busy", ADD_M)
    run("busy", "buy M 1000000 --settles 1000-01-01 --ref t1")
    run("busy", "accrue 1010-01-01")
    has_ended = threading.Event()

    def report_again_and_again():
        while not has_ended.is_set():
            run("busy", "postings M --from 1010-01-01")

    with ThreadPoolExecutor(8) as pool:
        loops = [pool.submit(report_again_and_again) for _ in range(8)]
        try:
            for number in range(10):
                time.sleep(0.1)
                run("busy", f"buy M 1 --settles 2022-01-01 --ref n{number}")
        finally:
            has_ended.set()
    for loop in loops:
        loop.result()
    assert sorted(os.listdir("busy")) == ["journal.0", "journal.1", "journal.end"]


stalled_waiter_holds_nobody_up()
change_among_endless_reports()
unread_output_holds_nobody_up()
accrual_piped_into_reports()

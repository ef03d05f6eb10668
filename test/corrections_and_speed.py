#!/usr/bin/env python3
"""Books and cancels thousands of late trades on the built program, killing some of the commands.

The book has to open quickly, and each period's total has to be what booking the trades on time
would have given. It checks the same after a run of rate fixes on that book.
"""
import random
import resource
import shutil
import subprocess
import time
from datetime import date

from exact import FIRST, LAST, ONE_DAY, coupon_dates, expected_rows, money, rows_between, total_of
from program import run, start

FIRST_RATE, FIRST_FACE, MATURES = "7.654321", 10**12, date(2030, 1, 31)
CLOSED_REPORT = f"postings L --to {LAST - ONE_DAY}"
rng = random.Random(1)


def run_after_a_kill(book, command):
    """Kills one command in five at a random moment, and sends it again as a user would."""
    if rng.randrange(5) == 0:
        with start(book, command, stdout=subprocess.DEVNULL) as child:
            time.sleep(rng.random() * 0.015)
            child.kill()
    run(book, command)


def check_opens_quickly(book):
    before = resource.getrusage(resource.RUSAGE_CHILDREN).ru_utime
    run(book, "trades L")
    assert resource.getrusage(resource.RUSAGE_CHILDREN).ru_utime - before < 0.5, "the book is slow to open"


def check_corrected(book, rate, trades):
    """Accrues the last day, and compares the residue and each period's total with exact ones."""
    run(book, f"accrue {LAST}")
    rows = expected_rows(rate, 12, MATURES, trades)
    assert run(book, f"postings L --from {LAST}").splitlines()[2].split() == rows[-1], "the residue is wrong"
    coupons = [coupon for coupon in coupon_dates(MATURES, 12) if coupon <= LAST]
    for begins, ends in zip(coupons, coupons[1:]):
        total = total_of(rows_between(rows, begins, ends - ONE_DAY))
        assert run(book, f"postings L --period {begins}").split()[-1] == total, f"{begins} is wrong"
    print(f"{len(coupons) - 1} periods are right in the book called {book}")


def start_book(book):
    """Leaves just the last day to accrue."""
    run(book, f"bond L --rate {FIRST_RATE} --pays monthly --matures {MATURES}")
    run(book, f"buy L {money(FIRST_FACE)} --settles {FIRST} --ref first")
    run(book, f"accrue {LAST - ONE_DAY}")


def make_late_changes(book):
    """Returns the trades that are left standing."""
    closed_report, standing = run(book, CLOSED_REPORT), {}
    for number in range(2000):
        if number % 10 == 9:
            reference = rng.choice(list(standing))
            del standing[reference]
            run_after_a_kill(book, f"cancel {reference} --late")
        else:
            settles = LAST - ONE_DAY * rng.randint(1, rng.choice([7, 30, 400, (LAST - FIRST).days]))
            side, cents = rng.choice(["buy", "sell"]), rng.randrange(1, 10 ** rng.randrange(1, 9))
            standing[f"t{number}"] = (settles, cents if side == "buy" else -cents)
            run_after_a_kill(book, f"{side} L {money(cents)} --settles {settles} --ref t{number} --late")

    assert run(book, CLOSED_REPORT) == closed_report, "a closed range has changed"
    return list(standing.values())


def fix_rates(book):
    """Returns the rate that the bond is left with."""
    closed_rows, trade_list = run(book, CLOSED_REPORT).splitlines()[1:], run(book, "trades L")
    for _ in range(50):
        rate = f"{rng.randrange(100)}.{rng.randrange(10**6):06}"
        run_after_a_kill(book, f"rate L {rate}")

    assert run(book, CLOSED_REPORT).splitlines()[1:] == closed_rows, "a closed range has changed"
    assert run(book, "trades L") == trade_list, "a trade has changed"
    return rate


def main():
    start_book("late")
    trades = [(FIRST, FIRST_FACE), *make_late_changes("late")]
    check_opens_quickly("late")

    # The copy is made while the last day is still open.
    shutil.copytree("late", "fixed")
    check_corrected("late", FIRST_RATE, trades)

    rate = fix_rates("fixed")
    check_opens_quickly("fixed")
    check_corrected("fixed", rate, trades)


main()

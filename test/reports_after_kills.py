#!/usr/bin/env python3
"""Runs the built program on a fund's book, killing it again and again as it accrues.

After each kill, a report has to show each day's posting once, as far as the run got. In the end
every posting is compared with one worked out in exact fractions, and so are the reports for ranges
of dates and for coupon periods.
"""
import os
import random
import select
import time
from datetime import date

from exact import FIRST, LAST, ONE_DAY, PER_YEAR, coupon_dates, expected_rows, money, rows_between, total_of
from program import PATIENCE, run, start

BOOK = "fund"
rng = random.Random(1)


def add_position(name, rate, pays, matures, trades):
    """Returns the position's rows through LAST, and its coupon dates."""
    run(BOOK, f"bond {name} --rate {rate} --pays {pays} --matures {matures}")
    for number, (settles, cents) in enumerate(trades):
        side = "buy" if cents > 0 else "sell"
        run(BOOK, f"{side} {name} {money(abs(cents))} --settles {settles} --ref {name}/{number}")
    return expected_rows(rate, PER_YEAR[pays], matures, trades), coupon_dates(matures, PER_YEAR[pays])


def random_trades():
    trades, held = [], 0
    for offset in sorted(rng.sample(range(1400), 4)):
        cents = rng.choice([rng.randrange(1, 10**9), -held, -held // 3]) or 100_000
        trades.append((FIRST + ONE_DAY * offset, cents))
        held += cents
    return trades


def add_positions():
    """The position called largest is held on every day."""
    positions = {"largest": add_position("largest", "100", "annual", date(9999, 12, 31), [(FIRST, 10**14)])}
    for number in range(40):
        matures = date(rng.randrange(2020, 2025), rng.choice([2, 4, 8]), 28) + ONE_DAY * rng.randrange(5)
        rate = f"{rng.randrange(12)}.{rng.randrange(10**6):06}"
        name = f"B{number}"
        positions[name] = add_position(name, rate, rng.choice(list(PER_YEAR)), matures, random_trades())
    return positions


def check_report(name, rows, first, last, options=""):
    shown = rows_between(rows, first, last)
    printed = [line.split() for line in run(BOOK, f"postings {name} {options}").splitlines()[2:]]
    assert printed == shown + [["total", total_of(shown)]], f"postings {name} {options} is wrong"


def journal_size():
    return max(os.path.getsize(f"{BOOK}/journal.{half}") for half in (0, 1))


def accrue(is_killed):
    """Returns the days that the run announced, and whether it got to the end."""
    size = journal_size()
    child = start(BOOK, f"accrue {LAST}")
    if is_killed:
        while journal_size() <= size and not select.select([child.stdout], [], [], 0.0005)[0]:
            pass
        time.sleep(rng.random() * 0.01)
        child.kill()
    lines = child.communicate(timeout=PATIENCE)[0].splitlines(keepends=True)
    assert child.returncode == 0 or (is_killed and child.returncode == -9), child.returncode
    days = [line.split()[1][:-1] for line in lines if line.startswith("accrued") and line.endswith("\n")]
    return days, child.returncode == 0


def accrued_through():
    heading = run(BOOK, f"postings largest --from {LAST}").splitlines()[0]
    return FIRST - ONE_DAY if heading.endswith("not yet accrued") else date.fromisoformat(heading.split()[-1])


def accrue_with_kills(largest_rows):
    """Checks what a user can see after each run, and returns how many were killed."""
    kills, reached = 0, [FIRST - ONE_DAY]
    while True:
        announced, has_finished = accrue(is_killed=kills < 40)
        before, after = reached[-1], accrued_through()
        assert before <= after, "a day that a report showed has been taken back"
        check_report("largest", largest_rows, FIRST, after)

        # A run announces just the days that it added. A killed one may not get to all of them.
        added = [row[0] for row in rows_between(largest_rows, before + ONE_DAY, after)]
        assert announced == (added if has_finished else added[: len(announced)]), "the wrong days were announced"
        if has_finished:
            break
        kills += 1
        reached.append(after)

    assert any(FIRST <= day < LAST for day in reached), "no run was killed as it posted"
    assert after == LAST and run(BOOK, f"accrue {LAST}") == f"nothing is left to accrue through {LAST}\n"
    return kills


def check_reports(name, rows, coupons):
    check_report(name, rows, FIRST, LAST)
    first, last = sorted(FIRST + ONE_DAY * rng.randrange((LAST - FIRST).days) for _ in range(2))
    check_report(name, rows, first, last, f"--from {first} --to {last}")
    check_report(name, rows, first, LAST, f"--from {first}")
    check_report(name, rows, FIRST, last, f"--to {last}")
    begins, ends = rng.choice([pair for pair in zip(coupons, coupons[1:]) if pair[0] <= LAST])
    check_report(name, rows, begins, ends - ONE_DAY, f"--period {rng.choice([begins, ends - ONE_DAY])}")


def main():
    positions = add_positions()
    kills = accrue_with_kills(positions["largest"][0])
    for name, (rows, coupons) in positions.items():
        check_reports(name, rows, coupons)
    print(f"{sum(len(rows) for rows, _ in positions.values())} postings are right after {kills} kills")


main()

#!/usr/bin/env python3
"""Runs the built program on a fund's book, killing it again and again as it accrues.

Every posting is then compared with one worked out in exact fractions, and so are the reports for
ranges of dates and for coupon periods. Then it books and cancels thousands of late trades, killing
some, and compares each period's total with what booking them on time would have given. It does
the same for a run of rate fixes.
"""
import calendar
import math
import os
import random
import resource
import select
import shutil
import subprocess
import time
from datetime import date, timedelta
from fractions import Fraction

PROGRAM = os.environ["PROGRAM"]
PER_YEAR = {"annual": 1, "semiannual": 2, "quarterly": 4, "monthly": 12}
FIRST, LAST = date(2016, 1, 1), date(2021, 12, 31)
ONE_DAY = timedelta(days=1)
rng = random.Random(1)


def run(*words):
    command = [PROGRAM, *map(str, words)]
    return subprocess.run(command, check=True, stdout=subprocess.PIPE, text=True).stdout


def money(cents):
    return f"{cents // 100}.{cents % 100:02}"


def coupon_dates(matures, per_year):
    is_month_end = matures.day == calendar.monthrange(matures.year, matures.month)[1]
    dates, months = [matures], matures.year * 12 + matures.month - 1
    while dates[0] > FIRST:
        months -= 12 // per_year
        year, month = months // 12, months % 12 + 1
        length = calendar.monthrange(year, month)[1]
        dates.insert(0, date(year, month, length if is_month_end else min(matures.day, length)))
    return dates


def expected_rows(rate, per_year, matures, trades):
    rows, earned = [], Fraction(0)
    dates = coupon_dates(matures, per_year)
    for start, end in zip(dates, dates[1:]):
        if start > LAST:
            break
        days = [start + ONE_DAY * n for n in range((end - start).days)]
        for day in days:
            face = sum(cents for settles, cents in trades if settles <= day)
            if face > 0 and day <= LAST:
                coupon = math.floor(face * Fraction(rate) / 100 / per_year + Fraction(1, 2))
                before = math.floor(earned)
                earned += Fraction(coupon, len(days))
                carried = f"0.{math.floor(earned % 1 * 10_000):04}"
                rows.append([str(day), money(face), money(math.floor(earned) - before), carried])
    return rows


def check_report(name, rows, first, last, *options):
    shown = [row for row in rows if str(first) <= row[0] <= str(last)]
    total = sum(int(row[2].replace(".", "")) for row in shown)
    printed = [line.split() for line in run("postings", name, *options).splitlines()[2:]]
    assert printed == shown + [["total", money(total)]], f"postings {name} {options} is wrong"


def add_position(name, rate, pays, matures, trades):
    run("bond", name, "--rate", rate, "--pays", pays, "--matures", matures)
    for number, (settles, cents) in enumerate(trades):
        side = "buy" if cents > 0 else "sell"
        run(side, name, money(abs(cents)), "--settles", settles, "--ref", f"{name}/{number}")
    return expected_rows(rate, PER_YEAR[pays], matures, trades), coupon_dates(matures, PER_YEAR[pays])


def random_trades():
    trades, held = [], 0
    for offset in sorted(rng.sample(range(1400), 4)):
        cents = rng.choice([rng.randrange(1, 10**9), -held, -held // 3]) or 100_000
        trades.append((FIRST + ONE_DAY * offset, cents))
        held += cents
    return trades


def journal_size():
    return max(os.path.getsize(f"book/journal.{half}") for half in (0, 1))


def accrue_until_killed():
    """Returns the days that the run announced, and whether it got to the end."""
    size = journal_size()
    with subprocess.Popen([PROGRAM, "accrue", str(LAST)], stdout=subprocess.PIPE, text=True) as child:
        while journal_size() <= size and not select.select([child.stdout], [], [], 0.0005)[0]:
            pass
        time.sleep(rng.random() * 0.01)
        child.kill()
        lines = child.stdout.readlines()
    assert child.returncode in (0, -9), child.returncode
    days = [line.split()[1] for line in lines if line.startswith("accrued") and line.endswith("\n")]
    return days, child.returncode == 0


expected = {"largest": add_position("largest", "100", "annual", date(9999, 12, 31), [(FIRST, 10**14)])}
for number in range(40):
    matures = date(rng.randrange(2020, 2025), rng.choice([2, 4, 8]), 28) + ONE_DAY * rng.randrange(5)
    rate = f"{rng.randrange(12)}.{rng.randrange(10**6):06}"
    name = f"B{number}"
    expected[name] = add_position(name, rate, rng.choice(list(PER_YEAR)), matures, random_trades())

announced, kills, reached = [], 0, set()
while kills < 40:
    days, has_finished = accrue_until_killed()
    announced += days
    if has_finished:
        break
    kills += 1
    reached.add(run("postings", "largest", "--from", LAST).splitlines()[0].split()[-1])

announced += [line.split()[1] for line in run("accrue", LAST).splitlines() if line.startswith("accrued")]
assert reached - {"accrued", str(LAST)}, "no run was killed as it posted"
assert announced == sorted(set(announced)), "a day was announced twice"
for name, (rows, coupons) in expected.items():
    check_report(name, rows, FIRST, LAST)
    first, last = sorted(FIRST + ONE_DAY * rng.randrange((LAST - FIRST).days) for _ in range(2))
    check_report(name, rows, first, last, "--from", first, "--to", last)
    check_report(name, rows, first, LAST, "--from", first)
    check_report(name, rows, FIRST, last, "--to", last)
    start, end = rng.choice([pair for pair in zip(coupons, coupons[1:]) if pair[0] <= LAST])
    check_report(name, rows, start, end - ONE_DAY, "--period", rng.choice([start, end - ONE_DAY]))
print(f"{sum(len(rows) for rows, _ in expected.values())} postings are right after {kills} kills")


def run_after_a_kill(*words):
    """Kills one command in five at a random moment, and sends it again as a user would."""
    if rng.randrange(5) == 0:
        with subprocess.Popen([PROGRAM, *map(str, words)], stdout=subprocess.DEVNULL) as child:
            time.sleep(rng.random() * 0.015)
            child.kill()
    run(*words)


def cpu_seconds(*words):
    before = resource.getrusage(resource.RUSAGE_CHILDREN).ru_utime
    run(*words)
    return resource.getrusage(resource.RUSAGE_CHILDREN).ru_utime - before


def check_corrected(rate, matures, trades):
    """Accrues the last day, and compares the residue and each period's total with exact ones."""
    run("accrue", LAST)
    rows = expected_rows(rate, 12, matures, trades)
    assert run("postings", "L", "--from", LAST).splitlines()[2].split() == rows[-1], "the residue is wrong"
    coupons = [coupon for coupon in coupon_dates(matures, 12) if coupon <= LAST]
    for start, end in zip(coupons, coupons[1:]):
        total = sum(int(row[2].replace(".", "")) for row in rows if str(start) <= row[0] < str(end))
        assert run("postings", "L", "--period", start).split()[-1] == money(total), f"{start} is wrong"
    return len(coupons) - 1


os.mkdir("late")
os.chdir("late")
rate, matures, standing = "7.654321", date(2030, 1, 31), {}
add_position("L", rate, "monthly", matures, [(FIRST, 10**12)])
run("accrue", LAST - ONE_DAY)
closed_report = run("postings", "L", "--to", LAST - ONE_DAY)
for number in range(2000):
    if number % 10 == 9:
        reference = rng.choice(list(standing))
        del standing[reference]
        run_after_a_kill("cancel", reference, "--late")
    else:
        settles = LAST - ONE_DAY * rng.randint(1, rng.choice([7, 30, 400, (LAST - FIRST).days]))
        side, cents = rng.choice(["buy", "sell"]), rng.randrange(1, 10 ** rng.randrange(1, 9))
        standing[f"t{number}"] = (settles, cents if side == "buy" else -cents)
        run_after_a_kill(side, "L", money(cents), "--settles", settles, "--ref", f"t{number}", "--late")

assert run("postings", "L", "--to", LAST - ONE_DAY) == closed_report, "a closed range has changed"
assert cpu_seconds("trades", "L") < 0.5, "the book is slow to open"
shutil.copytree("book", "../fixed/book")
trades = [(FIRST, 10**12), *standing.values()]
print(f"{check_corrected(rate, matures, trades)} periods are right after 2000 late changes")

os.chdir("../fixed")
trade_list = run("trades", "L")
for _ in range(50):
    rate = f"{rng.randrange(100)}.{rng.randrange(10**6):06}"
    run_after_a_kill("rate", "L", rate)

closed_rows = run("postings", "L", "--to", LAST - ONE_DAY).splitlines()[1:]
assert closed_rows == closed_report.splitlines()[1:], "a closed range has changed"
assert run("trades", "L") == trade_list, "a trade has changed"
assert cpu_seconds("trades", "L") < 0.5, "the book is slow to open"
print(f"{check_corrected(rate, matures, trades)} periods are right after 50 rate fixes")

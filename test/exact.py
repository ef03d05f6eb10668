"""Works out a position's postings in exact fractions, to compare the built program's with.

A position's trades are pairs of a settlement day and cents, which are negative for a sale.
"""
import calendar
import math
from datetime import date, timedelta
from fractions import Fraction

PER_YEAR = {"annual": 1, "semiannual": 2, "quarterly": 4, "monthly": 12}
FIRST, LAST = date(2016, 1, 1), date(2021, 12, 31)
ONE_DAY = timedelta(days=1)


def money(cents):
    return f"{cents // 100}.{cents % 100:02}"


def coupon_dates(matures, per_year):
    is_month_end = matures.day == calendar.monthrange(matures.year, matures.month)[1]
    dates, months = [matures], matures.year * 12 + matures.month - 1
    while dates[0] > FIRST:
        months -= 12 // per_year
        year, month = months // 12, months % 12 + 1
        length = calendar.monthrange(year, month)[1]
        dates.insert(0, date(year, month, length if is_month_end else min(matures.day, length)))
    return dates


def expected_rows(rate, per_year, matures, trades):
    """Each row of the postings through LAST, as its words."""
    rows, earned = [], Fraction(0)
    dates = coupon_dates(matures, per_year)
    for start, end in zip(dates, dates[1:]):
        if start > LAST:
            break
        days = [start + ONE_DAY * n for n in range((end - start).days)]
        for day in days:
            face = sum(cents for settles, cents in trades if settles <= day)
            if face > 0 and day <= LAST:
                coupon = math.floor(face * Fraction(rate) / 100 / per_year + Fraction(1, 2))
                before = math.floor(earned)
                earned += Fraction(coupon, len(days))
                carried = f"0.{math.floor(earned % 1 * 10_000):04}"
                rows.append([str(day), money(face), money(math.floor(earned) - before), carried])
    return rows


def rows_between(rows, first, last):
    return [row for row in rows if str(first) <= row[0] <= str(last)]


def total_of(rows):
    return money(sum(int(row[2].replace(".", "")) for row in rows))

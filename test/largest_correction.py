#!/usr/bin/env python3
"""Books and cancels the latest trade that there can be: a trillion at 100%, 10,000 years late.

Then it fixes the rate on such a trade, from the highest to the lowest and back.
"""
from program import run


def lines_of(command):
    return run(None, command).splitlines()


run(None, "bond A --rate 0 --pays annual --matures 9999-12-31")
run(None, "buy A 1 --settles 9999-12-01 --ref first")
run(None, "accrue 9999-12-01 --ahead")
run(None, "bond M --rate 100 --pays monthly --matures 9999-12-01")

periods, coupon = 10_000 * 12 - 1, 8_333_333_333_333
amount = f"{coupon // 100}.{coupon % 100:02}"
starts = [f"{month // 12:04}-{month % 12 + 1:02}-01" for month in range(periods)]
booked = [f"correction 9999-12-02 for t1, period from {start}: {amount}" for start in starts]
cancelled = [line.replace(": ", ": -") for line in booked]
total = periods * coupon

assert lines_of("buy M 1000000000000 --settles 0000-01-01 --ref t1 --late")[1:] == booked
assert lines_of("postings M")[-1] == f"total with corrections: {total // 100}.{total % 100:02}"
assert lines_of("cancel t1 --late")[1:] == cancelled
assert lines_of("postings M")[3:] == booked + cancelled + ["total with corrections: 0.00"]
assert lines_of("trades M") == ["t1: buy 1000000000000.00 of M, settling 0000-01-01, cancelled"]

run(None, "buy M 1000000000000 --settles 0000-01-01 --ref t2 --late")
lowered = [line.replace("t1", "rate 0%") for line in cancelled]
raised = [line.replace("t1", "rate 100%") for line in booked]
assert lines_of("rate M 0") == ["M now pays 0%, not 100%"] + lowered
assert lines_of("postings M")[-1] == "total with corrections: 0.00"
assert lines_of("rate M 100") == ["M now pays 100%, not 0%"] + raised
assert lines_of("postings M")[-1] == f"total with corrections: {total // 100}.{total % 100:02}"

#!/usr/bin/env python3
"""Books and cancels the latest trade that there can be: a trillion at 100%, 10,000 years late.

Then it fixes the rate on such a trade, from the highest to the lowest and back.
"""
import os
import subprocess


def run(command):
    words = [os.environ["PROGRAM"], *command.split()]
    return subprocess.run(words, check=True, stdout=subprocess.PIPE, text=True).stdout.splitlines()


run("bond A --rate 0 --pays annual --matures 9999-12-31")
run("buy A 1 --settles 9999-12-01 --ref first")
run("accrue 9999-12-01 --ahead")
run("bond M --rate 100 --pays monthly --matures 9999-12-01")

periods, coupon = 10_000 * 12 - 1, 8_333_333_333_333
amount = f"{coupon // 100}.{coupon % 100:02}"
starts = [f"{month // 12:04}-{month % 12 + 1:02}-01" for month in range(periods)]
booked = [f"correction 9999-12-02 for t1, period from {start}: {amount}" for start in starts]
cancelled = [line.replace(": ", ": -") for line in booked]
total = periods * coupon

assert run("buy M 1000000000000 --settles 0000-01-01 --ref t1 --late")[1:] == booked
assert run("postings M")[-1] == f"total with corrections: {total // 100}.{total % 100:02}"
assert run("cancel t1 --late")[1:] == cancelled
assert run("postings M")[3:] == booked + cancelled + ["total with corrections: 0.00"]
assert run("trades M") == ["t1: buy 1000000000000.00 of M, settling 0000-01-01, cancelled"]

run("buy M 1000000000000 --settles 0000-01-01 --ref t2 --late")
lowered = [line.replace("t1", "rate 0%") for line in cancelled]
raised = [line.replace("t1", "rate 100%") for line in booked]
assert run("rate M 0") == ["M now pays 0%, not 100%"] + lowered
assert run("postings M")[-1] == "total with corrections: 0.00"
assert run("rate M 100") == ["M now pays 100%, not 0%"] + raised
assert run("postings M")[-1] == f"total with corrections: {total // 100}.{total % 100:02}"

// Adding a bond, booking trades, accruing days and printing the postings.
import time
import server/scenarios { CommandResult, run_command }
import ../main { add_a, buy_a, needs_late, output, refused, with_tool }

test "the daily job runs as README.md shows it" with scenarios {
  with_tool(() => {
    expect run_command("bond T30 --rate 4.25 --pays semiannual --matures 2030-05-15")
      == CommandResult {
        stdout: "added bond T30\n",
        stderr: "journal: journal wasn't in book, so a new empty one was created there\n",
      }

    expect output("buy T30 1000000 --settles 2026-05-13 --ref t1")
      == "booked t1: buy 1000000.00 of T30, settling 2026-05-13\n"
    expect output("accrue 2026-05-15") == """
      accrued 2026-05-13: 117.40 on 1 position
      accrued 2026-05-14: 117.40 on 1 position
      accrued 2026-05-15: 115.49 on 1 position

      """

    expect output("postings T30") == """
      T30: 4.25% semiannual, matures 2030-05-15, accrued through 2026-05-15
      date              face  posted  cents carried
      2026-05-13  1000000.00  117.40         0.3314
      2026-05-14  1000000.00  117.40         0.6629
      2026-05-15  1000000.00  115.49         0.5760
      total                   350.29

      """
  })
}

test "bonds and trades are remembered from one command to the next" with scenarios {
  with_tool(() => {
    expect output(add_a) == "added bond A\n"
    expect output(add_a) == "A is already in the book\n"
    expect output(buy_a) == "booked t1: buy 1000.00 of A, settling 2020-04-15\n"
    expect output(buy_a) == "t1 is already booked\n"
    expect output("sell A 600 --settles 2020-04-20 --ref t2")
      == "booked t2: sell 600.00 of A, settling 2020-04-20\n"
    expect run_command("sell A 600 --settles 2020-04-21 --ref t3")
      == refused("that's more than is held, on that day or after a later sale")
  })
}

test "a mistyped folder isn't taken for an empty book" with scenarios {
  with_tool(() => {
    _ = output("--book fund {add_a}")
    expect run_command("--book fnud {buy_a}") == CommandResult {
      exit_code: 3,
      stderr: "accrual: there's no book in fnud. Adding a bond starts one\n",
    }

    _ = output("--book fund {buy_a}")
  })
}

test "accrue catches up on the days that are due, and closes them" with scenarios {
  with_tool(() => {
    for command in [add_a, buy_a] { _ = output(command) }
    expect output("accrue 2020-04-16")
      == "accrued 2020-04-15: 0.33 on 1 position\naccrued 2020-04-16: 0.33 on 1 position\n"
    expect output("accrue 2020-04-16") == "nothing is left to accrue through 2020-04-16\n"
    expect output("accrue 2020-04-17") == "accrued 2020-04-17: 0.34 on 1 position\n"
    expect run_command("sell A 1 --settles 2020-04-17 --ref t2") == refused(needs_late)
  })
}

test "a day after today is only accrued on request" with scenarios {
  with_tool(() => {
    today = time.date(Clock.now())
    tomorrow = today.plus_days(1) else panic("the calendar goes on")
    _ = output("bond A --rate 0 --pays annual --matures 2999-01-01")
    _ = output("buy A 1 --settles {today} --ref t1")

    expect run_command("accrue {tomorrow}")
      == refused("that date is after today. To accrue it anyway, add --ahead")
    expect output("accrue {today}") == "accrued {today}: 0.00 on 1 position\n"
    expect output("accrue {tomorrow} --ahead") == "accrued {tomorrow}: 0.00 on 1 position\n"
  })
}

test "postings shows a range of dates, and their total" with scenarios {
  with_tool(() => {
    for command in [add_a, buy_a, "buy A 2000 --settles 2020-04-18 --ref t2"] {
      _ = output(command)
    }

    expect output("postings A") == """
      A: 12% monthly, matures 2030-05-15, not yet accrued
      date   face  posted  cents carried
      total          0.00

      """

    _ = output("accrue 2020-04-20")
    expect output("postings A --from 2020-04-16 --to 2020-04-18") == """
      A: 12% monthly, matures 2030-05-15, accrued through 2020-04-20
      date           face  posted  cents carried
      2020-04-16  1000.00    0.33         0.6666
      2020-04-17  1000.00    0.34         0.0000
      2020-04-18  3000.00    1.00         0.0000
      total                  1.67

      """
  })
}

test "postings shows a coupon period, which adds up to the coupon" with scenarios {
  with_tool(() => {
    for command in [add_a, buy_a, "accrue 2020-06-20"] { _ = output(command) }
    lines =
      output("postings A --period 2020-06-01").lines().map(line => line.words().list().join(" "))
    expect lines.size == 2 + 31 + 1
    expect lines[2] == "2020-05-15 1000.00 0.32 0.2580"
    expect lines[32..] == ["2020-06-14 1000.00 0.33 0.0000", "total 10.00"]
  })
}

test "postings refuses what it can't show" with scenarios {
  with_tool(() => {
    expect run_command("postings A").exit_code == 3
    _ = output(add_a)
    expect run_command("postings B") == refused("that bond isn't in the book")
    expect run_command("postings A --period 2030-05-15")
      == refused("that date isn't in any of the bond's coupon periods")
    expect run_command("postings A --from 2020-01-02 --to 2020-01-01").exit_code == 2
    expect run_command("postings A --period 2020-01-02 --to 2020-01-03").exit_code == 2
  })
}

// Late trades, cancellations and rate fixes, and the corrections that they post.
import server/scenarios { run_command }
import ../main { add_a, add_m, buy_a, needs_late, output, refused, start_m, total, with_tool }

// A purchase, accrued across a coupon date.
fn start_accrued_m() {
  start_m("6")
  expect output("accrue 2025-02-02") == """
    accrued 2025-01-30: 161.29 on 1 position
    accrued 2025-01-31: 161.29 on 1 position
    accrued 2025-02-01: 178.57 on 1 position
    accrued 2025-02-02: 178.57 on 1 position

    """
}

const buy_m = "buy M 500000 --settles 2025-01-01 --ref t2"

test "a late trade needs --late, and prints its corrections once" with scenarios {
  with_tool(() => {
    start_accrued_m()
    expect run_command(buy_m) == refused(needs_late)
    expect output("{buy_m} --late") == """
      booked t2: buy 500000.00 of M, settling 2025-01-01
      correction 2025-02-03 for t2, period from 2025-01-01: 2500.00
      correction 2025-02-03 for t2, period from 2025-02-01: 178.57

      """

    for again in [buy_m, "{buy_m} --late"] { expect output(again) == "t2 is already booked\n" }
    expect output("accrue 2025-02-03") == "accrued 2025-02-03: 267.86 on 1 position\n"
  })
}

test "a correction is shown with its period, and leaves a closed month's report as it was"
    with scenarios {
  with_tool(() => {
    start_accrued_m()
    _ = output("bond N --rate 6 --pays monthly --matures 2030-01-01")
    reports = [
      "postings M --to 2025-01-31",
      "postings M --to 2025-02-02",
      "postings M --from 2025-02-04",
      "postings N",
    ]
    before = reports.map(report => output(report))
    _ = output("{buy_m} --late")

    expect reports.map(report => output(report)) == before
    expect output("postings M --period 2025-01-31").lines()[4..] == [
      "total                   322.58",
      "correction 2025-02-03 for t2, period from 2025-01-01: 2500.00",
      "total with corrections: 2822.58",
    ]

    expect output("postings M --from 2025-02-03 --to 2025-02-03") == """
      M: 6% monthly, matures 2030-01-01, accrued through 2025-02-02
      date   face  posted  cents carried
      total          0.00
      correction 2025-02-03 for t2, period from 2025-01-01: 2500.00
      correction 2025-02-03 for t2, period from 2025-02-01: 178.57
      total with corrections: 2678.57

      """
  })
}

test "--late lifts no other check, and makes no difference on an open day" with scenarios {
  with_tool(() => {
    start_accrued_m()
    for (command, message) in [
      (
        "sell M 1 --settles 2025-01-29 --ref t2",
        "that's more than is held, on that day or after a later sale",
      ),
      (
        "buy M 1000000000000 --settles 2025-01-29 --ref t2",
        "that would take the position over one trillion",
      ),
      ("buy N 1 --settles 2025-01-29 --ref t2", "that bond isn't in the book"),
      ("buy M 1 --settles 2025-01-29 --ref t1", "that reference belongs to another trade"),
    ] {
      expect run_command("{command} --late") == refused(message)
    }

    expect output("sell M 1 --settles 2025-02-03 --ref t2 --late")
      == "booked t2: sell 1.00 of M, settling 2025-02-03\n"
  })
}

test "a late trade and a cancellation put each period right" with scenarios {
  with_tool(() => {
    start_accrued_m()
    _ = output("{buy_m} --late")
    expect run_command("cancel t1") == refused(needs_late)
    expect output("cancel t1 --late") == """
      cancelled t1: buy 1000000.00 of M, settling 2025-01-30
      correction 2025-02-03 for t1, period from 2025-01-01: -322.58
      correction 2025-02-03 for t1, period from 2025-02-01: -357.14

      """

    expect output("accrue 2025-02-03") == "accrued 2025-02-03: 89.28 on 1 position\n"
    expect output("postings M --period 2025-01-15") == """
      M: 6% monthly, matures 2030-01-01, accrued through 2025-02-03
      date              face  posted  cents carried
      2025-01-30  1000000.00  161.29         0.0322
      2025-01-31  1000000.00  161.29         0.0645
      total                   322.58
      correction 2025-02-03 for t2, period from 2025-01-01: 2500.00
      correction 2025-02-03 for t1, period from 2025-01-01: -322.58
      total with corrections: 2500.00

      """

    expect output("postings M --from 2025-02-02") == """
      M: 6% monthly, matures 2030-01-01, accrued through 2025-02-03
      date              face  posted  cents carried
      2025-02-02  1000000.00  178.57         0.3502
      2025-02-03   500000.00   89.28         0.7142
      total                   267.85
      correction 2025-02-03 for t2, period from 2025-01-01: 2500.00
      correction 2025-02-03 for t2, period from 2025-02-01: 178.57
      correction 2025-02-03 for t1, period from 2025-01-01: -322.58
      correction 2025-02-03 for t1, period from 2025-02-01: -357.14
      total with corrections: 2266.70

      """
  })
}

test "a cancelled reference stays taken, and no repeat needs --late" with scenarios {
  with_tool(() => {
    start_accrued_m()
    _ = output("cancel t1 --late")
    report = output("postings M")

    for option in ["", " --late"] {
      for again in ["cancel t1", "buy M 1000000 --settles 2025-01-30 --ref t1"] {
        expect output("{again}{option}") == "t1 is already cancelled\n"
      }

      expect run_command("buy M 1000000 --settles 2025-02-03 --ref t1{option}")
        == refused("that reference belongs to another trade")
    }

    // The days stay closed, though no trade is left.
    expect output("postings M") == report
    expect run_command(buy_m) == refused(needs_late)
    expect output("accrue 2025-02-03") == "accrued 2025-02-03: 0.00 on 0 positions\n"
  })
}

test "a cancellation is refused if it would take any day's holding out of range" with scenarios {
  with_tool(() => {
    for command in [
      add_a,
      buy_a,
      "sell A 1000 --settles 2020-04-17 --ref t2",
      "buy A 1000000000000 --settles 2020-04-19 --ref t3",
    ] {
      _ = output(command)
    }

    if each(true, false) { _ = output("accrue 2020-04-17") }
    report = output("postings A")
    expect run_command("cancel t1 --late")
      == refused("without that purchase, a sale would be for more than is held")
    expect run_command("cancel t2 --late")
      == refused("that would take the position over one trillion")
    expect run_command("cancel T1 --late") == refused("no trade has that reference")
    expect output("postings A") == report
  })
}

test "accrual begins at the earliest trade that still stands" with scenarios {
  with_tool(() => {
    for command in [add_a, "buy A 1000 --settles 2010-04-15 --ref typo"] { _ = output(command) }
    expect output("cancel typo{each("", " --late")}")
      == "cancelled typo: buy 1000.00 of A, settling 2010-04-15\n"
    expect output("accrue 2020-04-15") == "nothing is left to accrue through 2020-04-15\n"
    _ = output(buy_a)
    expect output("accrue 2020-04-15") == "accrued 2020-04-15: 0.33 on 1 position\n"
  })
}

test "trades lists a bond's trades by day and then by reference" with scenarios {
  with_tool(() => {
    start_accrued_m()
    _ = output(add_a)
    expect output("trades A") == ""
    expect run_command("trades B") == refused("that bond isn't in the book")

    for command in [
      "sell M 2 --settles 2025-02-03 --ref t9",
      "buy M 3 --settles 2025-02-03 --ref t10",
      "buy M 4 --settles 2025-02-03 --ref U",
      "buy A 5 --settles 2025-02-03 --ref other",
      "{buy_m} --late",
      "cancel t1 --late",
    ] {
      _ = output(command)
    }

    expect output("trades M") == """
      t2: buy 500000.00 of M, settling 2025-01-01
      t1: buy 1000000.00 of M, settling 2025-01-30, cancelled
      U: buy 4.00 of M, settling 2025-02-03
      t10: buy 3.00 of M, settling 2025-02-03
      t9: sell 2.00 of M, settling 2025-02-03

      """
  })
}

test "a correction is dated after the last accrued day, even past maturity" with scenarios {
  (last, dated) = each(("9999-12-30", "9999-12-31"), ("9999-12-31", "10000-01-01"))
  with_tool(() => {
    _ = output("bond A --rate 12 --pays monthly --matures 9999-12-29")
    _ = output("buy A 3000 --settles 9999-12-27 --ref t1")
    _ = output("accrue {last} --ahead")
    expect output("sell A 3000 --settles 9999-12-28 --ref t2 --late").lines()[1..]
      == ["correction {dated} for t2, period from 9999-11-29: -1.00"]
    expect run_command("buy A 1 --settles 9999-12-29 --ref t3 --late")
      == refused("that date isn't in any of the bond's coupon periods")
  })
}

test "a rate that's fixed at once is the one that's accrued" with scenarios {
  with_tool(() => {
    start_m("4.52")
    expect output("rate M 4.250") == "M now pays 4.25%, not 4.52%\n"
    expect output("rate M 4.25") == "M already pays 4.25%\n"
    expect run_command(add_m("4.52"))
      == refused("that bond is already in the book, with other terms")
    expect output(add_m("4.25")) == "M is already in the book\n"
    expect run_command("rate X 4.25") == refused("that bond isn't in the book")
    expect output("accrue 2025-02-01") == """
      accrued 2025-01-30: 114.24 on 1 position
      accrued 2025-01-31: 114.25 on 1 position
      accrued 2025-02-01: 126.49 on 1 position

      """

    expect output("postings M") == """
      M: 4.25% monthly, matures 2030-01-01, accrued through 2025-02-01
      date              face  posted  cents carried
      2025-01-30  1000000.00  114.24         0.7419
      2025-01-31  1000000.00  114.25         0.4838
      2025-02-01  1000000.00  126.49         0.3052
      total                   354.98

      """
  })
}

test "a rate that's fixed later leaves the postings, and corrects each period once" with scenarios {
  with_tool(() => {
    start_m("4.52")
    _ = output("accrue 2025-02-01")
    expect output("rate M 4.25") == """
      M now pays 4.25%, not 4.52%
      correction 2025-02-02 for rate 4.25%, period from 2025-01-01: -14.52
      correction 2025-02-02 for rate 4.25%, period from 2025-02-01: -8.03

      """

    expect output("rate M 4.25") == "M already pays 4.25%\n"

    // The total with corrections is the one in the test above.
    expect output("postings M") == """
      M: 4.25% monthly, matures 2030-01-01, accrued through 2025-02-01
      date              face  posted  cents carried
      2025-01-30  1000000.00  121.50         0.5483
      2025-01-31  1000000.00  121.51         0.0967
      2025-02-01  1000000.00  134.52         0.4896
      total                   377.53
      correction 2025-02-02 for rate 4.25%, period from 2025-01-01: -14.52
      correction 2025-02-02 for rate 4.25%, period from 2025-02-01: -8.03
      total with corrections: 354.98

      """

    _ = output("accrue 2025-02-28")
    expect total("postings M --to 2025-02-01") == "377.53"
    expect total("postings M --period 2025-02-01") == "3541.67"
  })
}

test "a rate can be fixed again and again, and no trade or other bond changes" with scenarios {
  with_tool(() => {
    start_m("4.52")
    for command in [
      add_a,
      "buy A 1000 --settles 2025-01-30 --ref t2",
      "sell M 1 --settles 2025-01-31 --ref t3",
      "cancel t3",
      "accrue 2025-02-01",
    ] {
      _ = output(command)
    }

    reports = ["trades M", "trades A", "postings A"]
    before = reports.map(report => output(report))
    var earlier = "4.52"
    for rate in ["4.25", "0", "100", "10", "0.000001", "4.52", "4.25", "4.52"] {
      expect output("rate M {rate}").lines()[0] == "M now pays {rate}%, not {earlier}%"
      expect reports.map(report => output(report)) == before
      earlier = rate
    }

    expect total("postings M") == "377.53"
  })
}

test "a rate fix corrects both sides of a leap-day coupon date, and allows for a sale"
    with scenarios {
  with_tool(() => {
    expect output("bond Q --rate 4.25 --pays quarterly --matures 2024-05-31") == "added bond Q\n"
    expect output("buy Q 1000000 --settles 2024-02-27 --ref t1")
      == "booked t1: buy 1000000.00 of Q, settling 2024-02-27\n"
    expect output("sell Q 250000.50 --settles 2024-03-01 --ref t2")
      == "booked t2: sell 250000.50 of Q, settling 2024-03-01\n"
    expect output("accrue 2024-03-01") == """
      accrued 2024-02-27: 116.75 on 1 position
      accrued 2024-02-28: 116.76 on 1 position
      accrued 2024-02-29: 115.49 on 1 position
      accrued 2024-03-01: 86.62 on 1 position

      """

    expect run_command("sell Q 1 --settles 2024-03-01 --ref t3") == refused(needs_late)
    expect run_command("cancel t1 --late")
      == refused("without that purchase, a sale would be for more than is held")
    expect output("rate Q 4.52") == """
      Q now pays 4.52%, not 4.25%
      correction 2024-03-02 for rate 4.52%, period from 2023-11-30: 14.84
      correction 2024-03-02 for rate 4.52%, period from 2024-02-29: 12.83

      """

    expect output("postings Q --from 2024-02-28 --to 2024-03-02") == """
      Q: 4.52% quarterly, matures 2024-05-31, accrued through 2024-03-01
      date              face  posted  cents carried
      2024-02-28  1000000.00  116.76         0.6483
      2024-02-29  1000000.00  115.49         0.5613
      2024-03-01   749999.50   86.62         0.2353
      total                   318.87
      correction 2024-03-02 for rate 4.52%, period from 2023-11-30: 14.84
      correction 2024-03-02 for rate 4.52%, period from 2024-02-29: 12.83
      total with corrections: 346.54

      """
  })
}

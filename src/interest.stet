// The exact interest that a holding earns. It depends only on what's held on each day, and not on
// when the trades were booked.
part proofs/interest

import time { Date }
import ./accrual { Accrual, Residue, daily_parts, parts_per_cent, split_shares }
import ./bonds { Day, Period, Terms }
import ./holdings { Holdings }
import ./money { Amount, Money }

// The first day of the calendar.
pub const first_day = -719_528

// One day's interest, in parts.
spec fn earned_on(terms: Terms, held: Holdings, day: Int) -> Int {
  opaque

  claim result >= 0

  number = Day.of(day) else return 0
  period = terms.period_on(Date.from_day_number(number)) else return 0
  daily_parts(terms.coupon(held.face_on(number)), period.days)
}

// The interest for all the days before this one, in parts.
pub spec fn earned_before(terms: Terms, held: Holdings, day: Int) -> Int {
  decreases max(day - first_day, 0)
  claim result >= 0

  if day <= first_day { return 0 }
  earned_before(terms, held, day - 1) + earned_on(terms, held, day - 1)
}

// A period's accrual is what the days before `open` have earned. Its total is the growth in the
// whole cents of all the interest so far, and it may be missing only if the period has earned
// nothing.
pub spec fn is_accrued(
  accrual: Accrual?,
  terms: Terms,
  held: Holdings,
  period: Period,
  open: Int,
) -> Bool {
  at_start = earned_before(terms, held, min(period.start, open))
  at_end = earned_before(terms, held, min(period.end(), open))
  found = accrual else return at_start == at_end

  period.start < open
    and found.brought_forward == at_start % parts_per_cent
    and found.total.units == at_end / parts_per_cent - at_start / parts_per_cent
}

// What a period's daily postings come to by the `last` day, and the residue that they leave. Every
// command replays every late trade, so this takes all the days between two trades at once.
pub fn accrue_period(
  terms: Terms,
  held: Holdings,
  period: Period,
  last: Day,
  brought_forward: Residue,
) -> (Money, Residue) {
  proved require terms.has_period(period) and period.start <= last

  spec earned = earned_before(terms, held, min(period.end(), last + 1))
    - earned_before(terms, held, period.start)
  claim result.0.units * parts_per_cent + result.1 == brought_forward + earned

  runs = held.runs(period.start, min(period.end(), last + 1))
  var coupon_days = 0
  for at, run in runs {
    invariant coupon_days * (parts_per_cent / period.days)
      == earned_before(terms, held, if at == 0 { period.start } else { runs[at - 1].until })
        - earned_before(terms, held, period.start)

    proof level_days_earn_alike(terms, held, period, run.face, run.from, run.until)
    coupon_days += terms.coupon(run.face).units * (run.until - run.from)
  }

  split_shares(coupon_days, period.days, brought_forward)
}

// Lemmas on the interest that a holding earns.
part of interest

// The most that one day can earn, in parts.
spec fn most_in_a_day() -> Int { 100_000_000_000_000 * parts_per_cent }

proof fn one_day_earns(terms: Terms, held: Holdings, period: Period, day: Day) {
  require terms.has_period(period), period.has(day)

  claim earned_on(terms, held, day) == daily_parts(terms.coupon(held.face_on(day)), period.days)

  bonds.periods_are_apart(terms, period)
}

// Days in one period with the same face amount each earn the same.
pub proof fn level_days_earn_alike(
  terms: Terms,
  held: Holdings,
  period: Period,
  face: Amount,
  from: Int,
  until: Int,
) {
  require terms.has_period(period), period.start <= from <= until <= period.end()
  require every day: Day {
    if from <= day < until { held.face_on(day) == face }
  }

  decreases until - from

  claim earned_before(terms, held, until)
    == earned_before(terms, held, from)
      + (until - from) * daily_parts(terms.coupon(face), period.days)

  if from < until {
    level_days_earn_alike(terms, held, period, face, from, until - 1)
    one_day_earns(terms, held, period, until - 1)
  }
}

// Nothing is earned while nothing is held, or outside the bond's term.
pub proof fn idle_days_earn_nothing(terms: Terms, held: Holdings, from: Int, until: Int) {
  require from <= until
  require every day: Day {
    if from <= day < until and terms.is_in_term(day) { held.face_on(day) == 0 }
  }

  decreases until - from

  claim every day in from..=until {
    earned_before(terms, held, day) == earned_before(terms, held, from)
  }

  if from < until { idle_days_earn_nothing(terms, held, from, until - 1) }
}

// What's earned before a day doesn't depend on what's held from then on.
pub proof fn same_holding_earns_the_same(terms: Terms, one: Holdings, other: Holdings, until: Int) {
  require every day: Day {
    if day < until { one.face_on(day) == other.face_on(day) }
  }

  decreases max(until - first_day, 0)

  claim every day: Int {
    if day <= until {
      earned_before(terms, one, day) == earned_before(terms, other, day)
    }
  }

  if until > first_day { same_holding_earns_the_same(terms, one, other, until - 1) }
}

// This keeps a period's total from overflowing.
pub proof fn earnings_are_bounded(terms: Terms, held: Holdings, from: Int, until: Int) {
  require from <= until
  decreases until - from

  claim 0
    <= earned_before(terms, held, until) - earned_before(terms, held, from)
    <= (until - from) * most_in_a_day()

  if from < until { earnings_are_bounded(terms, held, from, until - 1) }
}

// Lemmas on the coupon calendar.
part of bonds

// Two coupon dates that are one period apart have a PeriodDays between them, and no other coupon.
proof fn next_coupon_ends_a_period(terms: Terms, start: Date, end: Date) {
  require terms.pays_on(start), terms.pays_on(end)
  require months_apart(start, end) == 12 / terms.frequency.per_year

  claim PeriodDays.of(end.day_number() - start.day_number()) is not none
  claim terms.is_coupon_day(start.day_number()) and terms.is_coupon_day(end.day_number())
  claim every day in start.day_number() + 1..end.day_number() { not terms.is_coupon_day(day) }

  // Each end's day number leads back to its date.
  time.epoch_day_round_trip(start)
  time.epoch_day_round_trip(end)
  period_length(terms, start, end)
  prove every day in start.day_number() + 1..end.day_number() { not terms.is_coupon_day(day) } by {
    nothing_between(terms, start, Date.from_day_number(day), end)
  }
}

proof fn nothing_between(terms: Terms, start: Date, date: Date, end: Date) {
  require terms.pays_on(start), terms.pays_on(end)
  require months_apart(start, end) == 12 / terms.frequency.per_year

  claim if start < date < end { not terms.pays_on(date) }
}

proof fn period_length(terms: Terms, start: Date, end: Date) {
  require terms.pays_on(start), terms.pays_on(end)
  require months_apart(start, end) == 12 / terms.frequency.per_year

  claim PeriodDays.of(end.day_number() - start.day_number()) is not none by {
    cases terms.frequency
    cases start.month
  }
}

// A period is over by maturity, so all of its days are in the bond's term.
pub proof fn period_is_in_term(terms: Terms, period: Period) {
  require terms.has_period(period)

  claim period.end() <= terms.matures.day_number()
  claim every day: Day {
    if period.has(day) { terms.is_in_term(day) }
  }
}

// Each of the bond's other periods is wholly before this one, or wholly after it. So no day earns
// interest towards two coupons.
pub proof fn periods_are_apart(terms: Terms, period: Period) {
  require terms.has_period(period)

  claim every other: Period {
    if terms.has_period(other) {
      other == period or other.end() <= period.start or period.end() <= other.start
    }
  }
}

// A bond has the same periods and the same term at any rate.
pub proof fn rate_leaves_the_calendar(terms: Terms, fixed: Terms) {
  require fixed.frequency == terms.frequency, fixed.matures == terms.matures

  claim every period: Period { fixed.has_period(period) == terms.has_period(period) }
  claim every day: Day { fixed.is_in_term(day) == terms.is_in_term(day) }
}

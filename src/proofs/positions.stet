// Lemmas on a position's accruals.
part of positions

// A position has all that it has earned, even if nothing has been held since it last accounted for
// a day.
pub proof fn idle_days_need_no_posting(position: Position, open: Int) {
  require open >= first_day, position.is_unaccounted_from(open), position.is_accounted_before(open)

  claim position.is_accrued_before(open)

  interest.idle_days_earn_nothing(
    position.terms,
    position.holdings,
    position.first_unaccounted_day(),
    open,
  )
}

// Up to the first day on which something is held, the accruals are right at any rate.
proof fn idle_periods_suit_any_rate(position: Position, fixed: Terms, idle_until: Int, open: Int) {
  require fixed.frequency == position.terms.frequency, fixed.matures == position.terms.matures
  require first_day <= idle_until <= open, position.is_accrued_before(open)
  require every day: Day {
    if day < idle_until { position.face_on(day) == 0 }
  }

  claim earned_before(fixed, position.holdings, idle_until) == 0
  claim if idle_until == open { position.residue == 0 }
  claim every period: Period {
    if fixed.has_period(period)
        and (min(period.end(), open) <= idle_until or period.start >= open) {
      is_accrued(position.accruals.get(period), fixed, position.holdings, period, open)
    }
  }

  bonds.rate_leaves_the_calendar(position.terms, fixed)

  // Those days earn nothing at the old rate, and nothing at the new one.
  interest.idle_days_earn_nothing(position.terms, position.holdings, first_day, idle_until)
  interest.idle_days_earn_nothing(fixed, position.holdings, first_day, idle_until)
}

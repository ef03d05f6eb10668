// Lemmas on a position's accruals.
part of positions

// A position has all that it has earned, even if nothing has been held since its last posting.
pub proof fn idle_days_need_no_posting(position: Position, open: Int) {
  require open >= first_day, position.is_unposted_from(open), position.is_posted_before(open)

  claim position.is_accrued_before(open)

  interest.idle_days_earn_nothing(
    position.terms,
    position.holdings,
    position.first_unposted(),
    open,
  )
}

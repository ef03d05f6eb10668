// A position in one bond: what's held, and the interest that it has accrued.
part proofs/positions

import time { Date }
import ./accrual { Accrual, Posting, Residue, daily_parts, parts_per_cent, split_day }
import ./bonds { Day, Period, Terms }
import ./holdings { Change, Holdings }
import ./interest { accrue_period, earned_before, first_day, is_accrued }
import ./money { Amount, Money, Rate }

// What's added to a period's total to put it right. It's made once the day `made_after` has been
// accrued, and is dated the day after that.
pub data Correction { made_after: Day, period: Period, amount: Money }

pub data LatestPosting { day: Day, period: Period, posting: Posting }

pub type Position {
  pub readonly terms: Terms,
  pub readonly holdings: Holdings,
  pub readonly accruals: Map<Period, Accrual>,
  pub readonly residue: Residue,
  // Earlier postings are only in the journal.
  pub readonly latest: LatestPosting?,
  // The last day whose interest is in the totals and the residue. It's after the latest posting's
  // if a late trade or a rate fix has worked them out again since.
  pub readonly accounted_through: Day?,
}
  // However late its trades came or its rate was fixed, it has what booking them on time, at that
  // rate, would have given.
  claim @is_accrued_before(@first_unaccounted_day())

  claim if @latest is some(latest) {
    @terms.has_period(latest.period) and not @is_unaccounted_from(latest.day)
  }

  // Nothing is held before the bond's first period, so each day that earns interest has one.
  claim every day: Day {
    if @face_on(day) > 0 { @terms.is_in_term(day) }
  }

pub type OutsideTerm {}

pub fn Position.new(terms: Terms) -> Position {
  Position {
    terms,
    holdings: Holdings.new(),
    accruals: Map(),
    residue: 0,
    latest: none,
    accounted_through: none,
  }
}

// A period's postings and corrections together.
pub spec fn Position.total(self, period: Period) -> Money { @accruals.get(period)?.total else 0 }

// Each period's total, and the residue, are just what the holdings have earned before this day.
pub spec fn Position.is_accrued_before(self, open: Int) -> Bool {
  opaque
  @residue == earned_before(@terms, @holdings, open) % parts_per_cent and every period: Period {
    if @terms.has_period(period) {
      is_accrued(@accruals.get(period), @terms, @holdings, period, open)
    }
  }
}

spec fn Position.first_unaccounted_day(self) -> Int {
  if @accounted_through is some(last) { last + 1 } else { first_day }
}

// The bond is redeemed at maturity, so nothing is held from then on.
pub fn Position.face_on(self, day: Day) -> Amount {
  // Other claims rest on this, so it's tied to the calendar: all that's held in the term counts.
  claim result == if @terms.is_in_term(day) { @holdings.face_on(day) } else { 0 }

  if day >= @terms.matures.day_number() { 0 } else { @holdings.face_on(day) }
}

pub spec fn Position.can_trade(self, day: Day, change: Change) -> Bool {
  @terms.is_in_term(day) and @holdings.has_room_for(day, change)
}

pub fn Position.trade(edit self, settles: Date, change: Change) {
  proved require @is_unaccounted_from(settles.day_number())

  claim if fails { identical(self, old self) }
  claim identical(self, Position { ..old self, holdings: @holdings })
  claim succeeds == (old self).can_trade(settles.day_number(), change)

  if @terms.period_on(settles) is none { fail OutsideTerm {} }
  @holdings.change_from(settles.day_number(), change)
  proof interest.same_holding_earns_the_same(@terms, old @holdings, @holdings, settles.day_number())
}

// A trade leaves the terms and the latest posting alone. Only one that's late may move the totals,
// the residue or the day that they're accounted through.
pub spec fn Position.differs_only_by_a_trade(self, before: Position, is_late: Bool) -> Bool {
  @terms == before.terms
    and @latest == before.latest
    and (is_late
      or (identical(@accruals, before.accruals)
        and @residue == before.residue
        and @accounted_through == before.accounted_through))
}

spec fn corrected_cents(corrections: [Correction], period: Period) -> Int {
  corrections.sum(made => if made.period == period { made.amount.units } else { 0 })
}

// These are the corrections, and the only ones, that took the position on from `before`.
pub spec fn Position.is_corrected_by(self, before: Position, corrections: [Correction]) -> Bool {
  every period: Period {
    @total(period).units == before.total(period).units + corrected_cents(corrections, period)
  }
}

// They're dated the day after `last`, and none is zero. A period has one at most, oldest first.
pub spec fn are_well_made(corrections: [Correction], terms: Terms, last: Day) -> Bool {
  is_each_sound = every made in corrections {
    made.made_after == last and made.amount != 0 and terms.has_period(made.period)
  }

  is_each_sound and every i in 1..corrections.size {
    corrections[i - 1].period.end() <= corrections[i].period.start
  }
}

// Makes a change that settles on or before the `last` accrued day, and corrects the periods from
// that one on.
pub fn Position.trade_late(
  edit self,
  settles: Date,
  change: Change,
  last: Day,
) -> List<Correction> {
  proved require settles.day_number() <= last
  proved require @is_unaccounted_from(last + 1) and @is_accounted_before(last + 1)

  claim if fails { identical(self, old self) }
  claim succeeds == (old self).can_trade(settles.day_number(), change)
  claim @terms == old @terms and @latest == old @latest
  claim if succeeds { @accounted_through == last }
  claim if succeeds {
    @is_corrected_by(old self, result) and are_well_made(result, @terms, last)
  }

  first = @terms.period_on(settles) else fail OutsideTerm {}
  proof idle_days_need_no_posting(self, last + 1)
  brought_forward = @residue_before(first, last)
  @holdings.change_from(settles.day_number(), change)
  proof interest.same_holding_earns_the_same(@terms, old @holdings, @holdings, first.start)

  (corrections, residue) =
    correct_periods(edit @accruals, @terms, @holdings, first, last, brought_forward)
  @residue = residue
  @accounted_through = last
  corrections
}

// Gives the bond the rate that it should have had all along, and corrects the days that have been
// accrued.
pub fn Position.fix_rate(edit self, rate: Rate, accrued_through: Day?) -> List<Correction> {
  proved require @is_up_to_date(accrued_through)

  claim @is_up_to_date(accrued_through)
  claim @terms == Terms { ..old @terms, rate }
  claim identical(@holdings, old @holdings) and @latest == old @latest
  claim @is_corrected_by(old self, result)
  claim if accrued_through is some(last) {
    are_well_made(result, @terms, last)
  } else {
    result.is_empty()
  }

  terms = Terms { ..@terms, rate }
  proof bonds.rate_leaves_the_calendar(@terms, terms)
  spec open = if accrued_through is some(last) { last + 1 } else { first_day }
  proof idle_days_need_no_posting(self, open)

  if accrued_through is some(last) and @first_period_held() is some(first) and first.start <= last {
    proof idle_periods_suit_any_rate(self, terms, first.start, open)
    (corrections, residue) =
      correct_periods(edit @accruals, terms, @holdings, first, last, brought_forward: 0)
    @terms = terms
    @residue = residue
    @accounted_through = last
    return corrections
  }

  // Nothing has been earned yet, at either rate.
  proof idle_periods_suit_any_rate(self, terms, @first_unaccounted_day(), @first_unaccounted_day())
  @terms = terms
  []
}

fn Position.first_period_held(self) -> Period? {
  claim if result is some(first) { @terms.has_period(first) }
  claim every day: Day {
    if @face_on(day) > 0 { result is some(first) and first.start <= day }
  }

  @terms.period_on(Date.from_day_number(try @holdings.first_held()))
}

// Works out each period again, from the `first` through the `last` accrued day. It returns the
// corrections, and the residue that's left.
fn correct_periods(
  edit accruals: Map<Period, Accrual>,
  terms: Terms,
  held: Holdings,
  first: Period,
  last: Day,
  brought_forward: Residue,
) -> (List<Correction>, Residue) {
  proved require terms.has_period(first) and first.start <= last
  proved require brought_forward == earned_before(terms, held, first.start) % parts_per_cent
  proved require every other: Period {
    if terms.has_period(other) and (other.start < first.start or other.start > last) {
      is_accrued(accruals.get(other), terms, held, other, last + 1)
    }
  }

  claim result.1 == earned_before(terms, held, last + 1) % parts_per_cent
  claim every other: Period {
    if terms.has_period(other) {
      is_accrued(accruals.get(other), terms, held, other, last + 1)
    }
  }

  claim are_well_made(result.0, terms, last)
  claim every other: Period {
    (accruals.get(other)?.total else 0).units
      == ((old accruals).get(other)?.total else 0).units + corrected_cents(result.0, other)
  }

  spec var reached: Int = first.start
  var corrections = List<Correction>(), carried = brought_forward, next: Period? = first
  while next is some(period) {
    // The periods before `reached` are right, and the rest are untouched.
    invariant terms.is_next_period(next, reached, last)
    invariant carried == earned_before(terms, held, min(reached, last + 1)) % parts_per_cent
    invariant every other: Period {
      if terms.has_period(other) {
        if other.start < reached {
          is_accrued(accruals.get(other), terms, held, other, last + 1)
        } else {
          accruals.get(other) == (old accruals).get(other)
        }
      }
    }

    // Each total has moved by just its correction.
    invariant every other: Period {
      (accruals.get(other)?.total else 0).units
        == ((old accruals).get(other)?.total else 0).units + corrected_cents(corrections, other)
    }

    invariant are_well_made(corrections, terms, last)
    invariant every made in corrections { made.period.end() <= reached }

    proof bonds.periods_are_apart(terms, period)
    (total, residue) = accrue_period(terms, held, period, last, carried)
    accrual = Accrual { brought_forward: carried, total }
    prove is_accrued(accrual, terms, held, period, last + 1)

    amount = total - (accruals.get(period)?.total else 0)
    if amount != 0 {
      corrections.push(Correction { made_after: last, period, amount })
    }

    accruals[period] = accrual
    carried = residue
    next = terms.period_after(period, last)
    spec reached = period.end()
  }

  // If the loop stopped at maturity, there's no later period, and nothing more has been earned.
  proof interest.idle_days_earn_nothing(terms, held, min(reached, last + 1), last + 1)
  prove every other: Period {
    if terms.has_period(other) and other.start >= reached { other.start > last }
  } by {
    bonds.period_is_in_term(terms, other)
  }

  (corrections, carried)
}

// The residue as a period began. It passes unchanged through those that have no accrual.
fn Position.residue_before(self, first: Period, last: Day) -> Residue {
  proved require @terms.has_period(first) and first.start <= last
  proved require @is_accrued_before(last + 1)

  claim result == earned_before(@terms, @holdings, first.start) % parts_per_cent

  spec var reached: Int = first.start
  var next: Period? = first
  while next is some(period) {
    invariant @terms.is_next_period(next, reached, last)
    invariant earned_before(@terms, @holdings, min(reached, last + 1))
      == earned_before(@terms, @holdings, first.start)

    prove is_accrued(@accruals.get(period), @terms, @holdings, period, last + 1)
    if @accruals.get(period) is some(accrual) { return accrual.brought_forward }
    next = @terms.period_after(period, last)
    spec reached = period.end()
  }

  proof interest.idle_days_earn_nothing(@terms, @holdings, min(reached, last + 1), last + 1)
  @residue
}

pub spec fn Position.is_unaccounted_from(self, day: Int) -> Bool {
  if @accounted_through is some(last) { last < day } else { true }
}

// Each earlier day on which something is held has been accounted for.
pub spec fn Position.is_accounted_before(self, day: Int) -> Bool {
  every earlier: Day {
    if earlier < day and @is_unaccounted_from(earlier) { @face_on(earlier) == 0 }
  }
}

// It has accounted for each of the book's accrued days, and for no other.
pub spec fn Position.is_up_to_date(self, accrued_through: Day?) -> Bool {
  last = accrued_through else return @accounted_through is none
  @is_unaccounted_from(last + 1) and @is_accounted_before(last + 1)
}

pub spec fn Position.posting_on(self, day: Day) -> Posting? {
  if @latest is some(latest) and latest.day == day { latest.posting } else { none }
}

// All that accruing a day does to a position.
pub spec fn Position.is_one_day_on(self, before: Position, day: Day) -> Bool {
  if before.face_on(day) == 0 { return identical(self, before) }
  LatestPosting { day: posted, period, posting } = @latest else return false

  // The posting is on what's held that day, in the bond's own period.
  is_for_the_day = posted == day
    and @accounted_through == day
    and posting.face == before.face_on(day)
    and @terms.has_period(period)
    and period.has(day)

  // No fraction is lost or made up, even where a new period begins.
  is_exact = posting.residue == @residue
    and posting.amount.units * parts_per_cent + @residue
      == before.residue + daily_parts(@terms.coupon(posting.face), period.days)

  // It's added to that period's total, and to no other.
  is_counted_once = every other: Period {
    @total(other).units
      == before.total(other).units + if other == period { posting.amount.units } else { 0 }
  }

  @terms == before.terms
    and identical(@holdings, before.holdings)
    and is_for_the_day
    and is_exact
    and is_counted_once
}

// Posts one day's interest, if anything is held that day.
pub fn Position.accrue(edit self, day: Day) -> Posting? {
  // Each posting is for a later day than the one before, so no day is posted twice.
  proved require @is_unaccounted_from(day)
  claim @is_unaccounted_from(day + 1)

  // Nor is any day passed over.
  proved require @is_accounted_before(day)
  claim @is_accounted_before(day + 1)

  claim never panics
  claim @is_one_day_on(old self, day)
  claim result == @posting_on(day)
  claim (result is none) == ((old self).face_on(day) == 0)

  face = @face_on(day)
  if face == 0 { return none }

  period = if @latest is some(latest) and latest.period.has(day) {
    latest.period
  } else {
    @terms.period_on(Date.from_day_number(day))
      else panic("every day from a trade to maturity is in a period")
  }

  proof idle_days_need_no_posting(self, day)
  proof bonds.periods_are_apart(@terms, period)
  proof interest.level_days_earn_alike(@terms, @holdings, period, face, day, day + 1)
  proof interest.earnings_are_bounded(@terms, @holdings, period.start, day)

  (amount, residue) = split_day(@terms.coupon(face), period.days, @residue)
  posting = Posting { face, amount, residue }
  edit accrual = @accruals.get_or_insert(period, Accrual { brought_forward: @residue, total: 0 })
  accrual.total += amount
  @residue = residue
  @latest = LatestPosting { day, period, posting }
  @accounted_through = day
  prove is_accrued(@accruals.get(period), @terms, @holdings, period, day + 1)
  posting
}

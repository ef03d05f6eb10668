// A position in one bond: what's held, and the interest that it has accrued.
import time { Date }
import ./accrual { Accrual, Posting, Residue, daily_parts, parts_per_cent }
import ./bonds { Day, Terms }
import ./holdings { Change, Holdings }
import ./money { Amount }

pub type Position {
  pub readonly terms: Terms,
  pub readonly holdings: Holdings,
  // The period of the latest posting. Earlier periods are only in the journal.
  pub readonly latest: Accrual?,
  pub readonly last_posted: Day?,
}
  claim if @latest is some(current) {
    current.terms == @terms
      and every day, _ in current.postings { @last_posted is some(last) and day <= last }
  }

  // The coupon is spread over one of the bond's own periods, the one with the latest posting.
  claim if @last_posted is some(last) {
    @latest is some(current) and @terms.has_period(current.period) and current.period.has(last)
  } else {
    @latest is none
  }

  // So far in that period, each day on which something was held has a posting on just that amount.
  claim if @latest is some(current) {
    every day: Day {
      if current.period.has(day) and not @is_unposted_from(day) {
        if current.postings.get(day) is some(posting) {
          posting.face == @face_on(day)
        } else {
          @face_on(day) == 0
        }
      }
    }
  }

  // Nothing is held before the bond's first period, so each day that earns interest has one.
  claim every day: Day {
    if @face_on(day) > 0 { @terms.is_in_term(day) }
  }

pub type OutsideTerm {}

pub fn Position.new(terms: Terms) -> Position {
  Position { terms, holdings: Holdings.new(), latest: none, last_posted: none }
}

pub fn Position.residue(self) -> Residue { @latest?.residue else 0 }

// The bond is redeemed at maturity, so nothing is held from then on.
pub fn Position.face_on(self, day: Day) -> Amount {
  // Other claims rest on this, so it's tied to the calendar: all that's held in the term counts.
  claim result == if @terms.is_in_term(day) { @holdings.face_on(day) } else { 0 }

  if day >= @terms.matures.day_number() { 0 } else { @holdings.face_on(day) }
}

pub spec fn Position.can_trade(self, day: Day, change: Change) -> Bool {
  @terms.is_in_term(day) and @holdings.has_room_for(day, change)
}

pub fn Position.trade(edit self, settles: Date, change: Change) {
  proved require @is_unposted_from(settles.day_number())

  claim if fails { identical(self, old self) }
  claim identical(self, Position { ..old self, holdings: @holdings })
  claim succeeds == (old self).can_trade(settles.day_number(), change)

  if @terms.period_on(settles) is none { fail OutsideTerm {} }
  @holdings.change_from(settles.day_number(), change)
}

pub spec fn Position.is_unposted_from(self, day: Int) -> Bool {
  if @last_posted is some(last) { last < day } else { true }
}

// No earlier day on which something is held is still waiting for its posting.
pub spec fn Position.is_posted_before(self, day: Int) -> Bool {
  every earlier: Day {
    if earlier < day and @is_unposted_from(earlier) { @face_on(earlier) == 0 }
  }
}

pub spec fn Position.posting_on(self, day: Day) -> Posting? {
  if @latest is some(current) { current.postings.get(day) } else { none }
}

// All that accruing a day does to a position.
pub spec fn Position.is_one_day_on(self, before: Position, day: Day) -> Bool {
  if before.face_on(day) == 0 { return identical(self, before) }
  current = @latest else return false
  posting = current.postings.get(day) else return false

  // The posting is on what's held that day, in the bond's own period.
  is_for_the_day = @last_posted == day
    and posting.face == before.face_on(day)
    and @terms.has_period(current.period)
    and current.period.has(day)

  // No fraction is lost or made up, even where a new period begins.
  is_exact = posting.residue == @residue()
    and posting.amount.units * parts_per_cent + @residue()
      == before.residue() + daily_parts(@terms.coupon(posting.face), current.period.days)

  // A period's postings stay together, so the rule on their sum covers the whole period.
  keeps_the_period = if before.latest is some(earlier) and earlier.period.has(day) {
    current.period == earlier.period
      and every other, kept in earlier.postings { current.postings.get(other) == kept }
  } else {
    true
  }

  @terms == before.terms
    and identical(@holdings, before.holdings)
    and is_for_the_day
    and is_exact
    and keeps_the_period
}

// Posts one day's interest, if anything is held that day.
pub fn Position.accrue(edit self, day: Day) -> Posting? {
  // Each posting is for a later day than the one before, so no day is posted twice.
  proved require @is_unposted_from(day)
  claim @is_unposted_from(day + 1)

  // Nor is any day passed over.
  proved require @is_posted_before(day)
  claim @is_posted_before(day + 1)

  claim never panics
  claim @is_one_day_on(old self, day)
  claim result == @posting_on(day)
  claim (result is none) == ((old self).face_on(day) == 0)

  face = @face_on(day)
  if face == 0 { return none }

  if not (@latest is some(current) and current.period.has(day)) {
    period = @terms.period_on(Date.from_day_number(day))
      else panic("every day from a trade to maturity is in a period")
    proof if @latest is some(earlier) and @last_posted is some(last) and period.has(last) {
      bonds.periods_never_overlap(@terms, earlier.period, period, last)
    }

    @latest = Accrual.new(@terms, period, @residue())
  }

  edit accrual = @latest else panic("the period has begun")
  posting = accrual.post(day, face)
  @last_posted = day
  posting
}

// Turns a period's coupon into daily postings of whole cents, and carries the fractions forward.
import maps
import ./bonds { Day, Period, PeriodDays, Terms }
import ./money { Amount, Money }

// Fractions of a cent are counted in parts. This is the least number that every PeriodDays divides,
// so a day's share of a coupon is a whole number of parts, and a residue goes from one period into
// a longer or shorter one with no rounding.
pub const parts_per_cent = 48_590_648_746_862_040

// Interest that has been earned but not yet posted, in parts. It's always below one cent.
pub type Residue = Int where 0 <= it < parts_per_cent

// One day's interest on the face amount that was held that day, and the residue that it left.
pub data Posting { face: Amount, amount: Amount, residue: Residue }

// The exact interest for one day, in parts.
pub spec fn daily_parts(coupon: Amount, days: PeriodDays) -> Int {
  claim result * days == coupon.units * parts_per_cent

  coupon.units * (parts_per_cent / days)
}

// Adds a day's share of the coupon to the residue, and takes out the whole cents.
fn split_day(coupon: Amount, days: PeriodDays, carried: Residue) -> (Amount, Residue) {
  claim result.0.units * parts_per_cent + result.1 == carried + daily_parts(coupon, days)

  parts = i128(coupon.units) * (parts_per_cent / days) + carried
  (Money.units(Int(parts / parts_per_cent)), Int(parts % parts_per_cent))
}

// A position's postings in one coupon period.
pub type Accrual {
  pub readonly terms: Terms,
  pub readonly period: Period,
  pub readonly brought_forward: Residue,
  pub readonly residue: Residue,
  pub readonly postings: Map<Day, Posting>,
}
  claim every day, _ in @postings { @period.has(day) }

  // The rule that the book exists for.
  claim every face: Amount {
    if @postings.size == @period.days and @is_unchanged_at(face) {
      @posted_cents() == @terms.coupon(face).units
    }
  }

  // Partway through the period, what's posted and carried is exactly what's been earned.
  claim every face: Amount {
    if @is_unchanged_at(face) {
      @posted_cents() * parts_per_cent + @residue
        == @brought_forward + @postings.size * daily_parts(@terms.coupon(face), @period.days)
    }
  }

spec fn Accrual.is_unchanged_at(self, face: Amount) -> Bool {
  every _, posting in @postings { posting.face == face }
}

pub fn Accrual.posted_cents(self) -> i128 { maps.sum(@postings, posting => posting.amount.units) }

pub fn Accrual.new(terms: Terms, period: Period, brought_forward: Residue) -> Accrual {
  Accrual { terms, period, brought_forward, residue: brought_forward, postings: Map() }
}

pub fn Accrual.post(edit self, day: Day, face: Amount) -> Posting {
  require @period.has(day)
  proved require not @postings.has(day)

  // No fraction is lost or made up.
  claim result.amount.units * parts_per_cent + result.residue
    == old @residue + daily_parts(@terms.coupon(face), @period.days)
  claim result.face == face and result.residue == @residue and @postings.get(day) == result

  (amount, residue) = split_day(@terms.coupon(face), @period.days, @residue)
  posting = Posting { face, amount, residue }
  @postings[day] = posting
  @residue = residue
  posting
}

// Turns a period's coupon into daily postings of whole cents, and carries the fractions forward.
import ./bonds { PeriodDays }
import ./money { Amount, Money }

// Fractions of a cent are counted in parts. This is the least number that every PeriodDays divides,
// so a day's share of a coupon is a whole number of parts, and a residue goes from one period into
// a longer or shorter one with no rounding.
pub const parts_per_cent = 48_590_648_746_862_040

// Interest that has been earned but not yet posted, in parts. It's always below one cent.
pub type Residue = Int where 0 <= it < parts_per_cent

// One day's interest on the face amount that was held that day, and the residue that it left.
pub data Posting { face: Amount, amount: Amount, residue: Residue }

// The exact interest for one day, in parts.
pub spec fn daily_parts(coupon: Amount, days: PeriodDays) -> Int {
  claim result * days == coupon.units * parts_per_cent

  coupon.units * (parts_per_cent / days)
}

// Adds some days' shares of the coupon to the residue, and takes out the whole cents. `coupon_days`
// is the coupon on each of those days' face amounts, added up in cents.
pub fn split_shares(coupon_days: Size, days: PeriodDays, carried: Residue) -> (Money, Residue) {
  parts = i128(coupon_days) * (parts_per_cent / days) + carried
  (Money.units(Int(parts / parts_per_cent)), Int(parts % parts_per_cent))
}

// One day's posting, and the residue that it leaves.
pub fn split_day(coupon: Amount, days: PeriodDays, carried: Residue) -> (Amount, Residue) {
  claim result.0.units * parts_per_cent + result.1 == carried + daily_parts(coupon, days)

  split_shares(coupon.units, days, carried)
}

// A position's interest in one coupon period: the residue that it began with, and its postings and
// corrections together.
pub data Accrual { brought_forward: Residue, total: Money }

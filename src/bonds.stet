// A bond's terms, and the coupons that follow from them.
part proofs/calendar

import time { Date }
import ./money { Amount, Money, Rate }

pub table Frequency | per_year: Int {
  annual            | 1
  semiannual        | 2
  quarterly         | 4
  monthly           | 12
}

// A period is proved to be 12 / per_year months long. With nothing left over, a year has exactly
// per_year periods, so its coupons come to the yearly rate.
claim every frequency: Frequency { 12 % frequency.per_year == 0 }

pub data Terms { rate: Rate, frequency: Frequency, matures: Date }

// A rate of 100%, in the units of a Rate.
const whole_rate = 100_000_000

// What the issuer pays on this face amount for one period.
pub fn Terms.coupon(self, face: Amount) -> Amount {
  claim never panics

  // It's the nearest cent to face × rate ÷ coupons a year, and half a cent goes up.
  spec scale = 100 * 1_000_000 * @frequency.per_year
  claim -scale < 2 * (result.units * scale - face.units * @rate.units) <= scale

  divisor = whole_rate * @frequency.per_year
  exact = i128(face.units) * @rate.units
  Money.units(Int((exact + divisor / 2) / divisor))
}

// A day, as a count from 1970-01-01.
pub type Day = time.DayNumber

// The lengths that 1, 3, 6 and 12 months can have.
pub type PeriodDays = Int where it is 28..=31 | 89..=92 | 181..=184 | 365..=366

// A coupon period. It begins on one coupon date, and ends the day before the next.
pub data Period { start: Day, days: PeriodDays }

pub fn Period.has(self, day: Day) -> Bool { @start <= day < @start + @days }

// The day after its last.
pub fn Period.end(self) -> Int { @start + @days }

spec fn months_apart(earlier: Date, later: Date) -> Int {
  (later.year - earlier.year) * 12 + later.month - earlier.month
}

// The coupon calendar, as NOTES.md gives it. Coupons are paid in every month that's a whole number
// of periods before maturity, on maturity's day of the month or as near as the month allows. If
// maturity is a month's last day, so is every coupon date.
pub spec fn Terms.pays_on(self, date: Date) -> Bool {
  months_left = months_apart(date, @matures)
  month_end = time.days_in_month(date.year, date.month)
  is_at_month_end = @matures.day == time.days_in_month(@matures.year, @matures.month)
  is_coupon_month = match @frequency {
    :annual => months_left % 12 == 0
    :semiannual => months_left % 6 == 0
    :quarterly => months_left % 3 == 0
    :monthly => true
  }

  months_left >= 0
    and is_coupon_month
    and date.day == if is_at_month_end { month_end } else { min(@matures.day, month_end) }
}

pub spec fn Terms.is_coupon_day(self, day: Int) -> Bool {
  opaque
  Day.of(day) is some(number) and @pays_on(Date.from_day_number(number))
}

// One of this bond's periods runs from a coupon date up to the very next one.
pub spec fn Terms.has_period(self, period: Period) -> Bool {
  end = period.start + period.days
  @is_coupon_day(period.start)
    and @is_coupon_day(end)
    and every day in period.start + 1..end { not @is_coupon_day(day) }
}

// The bond has a coupon date on or before this day, and hasn't matured.
pub spec fn Terms.is_in_term(self, day: Int) -> Bool {
  day < @matures.day_number() and any paid: Day { paid <= day and @is_coupon_day(paid) }
}

// The coupon date that is `count` periods before maturity, or none if that's before the year 0.
// Each is counted from maturity, so that a short month doesn't move the ones before it.
fn Terms.coupon_date(self, count: Int) -> Date? {
  proved require 0 <= count <= 120_000
  spec months = count * (12 / @frequency.per_year)
  claim (result is none) == (months >= @matures.year * 12 + @matures.month)
  claim if result is some(date) { @pays_on(date) and months_apart(date, @matures) == months }

  date = try @matures.plus_months(-count * (12 / @frequency.per_year))
  pays_at_month_end = @matures == @matures.year_month().last_day()
  if pays_at_month_end { date.year_month().last_day() } else { date }
}

// The period that includes this date. It's none from maturity on, and if the period would begin
// before the year 0.
pub fn Terms.period_on(self, date: Date) -> Period? {
  claim never panics
  claim if result is some(period) { period.has(date.day_number()) and @has_period(period) }

  // No day is left out, from the first coupon date in the calendar up to maturity.
  claim (result is not none) == @is_in_term(date.day_number())

  // The claims count in days and the code compares dates, which come in the same order.
  proof time.epoch_day_is_monotonic(date, @matures)
  prove every paid: Day {
    if paid <= date.day_number() and @is_coupon_day(paid) {
      @pays_on(Date.from_day_number(paid)) and Date.from_day_number(paid) <= date
    }
  }

  if date >= @matures { return none }
  months_left = date.year_month().months_until(@matures.year_month())
  var count = months_left / (12 / @frequency.per_year)
  if (try @coupon_date(count)) > date { count += 1 }

  start = try @coupon_date(count)
  end = try @coupon_date(count - 1)
  proof next_coupon_ends_a_period(self, start, end)

  // The date lies between the two, so its day number does too.
  proof time.epoch_day_is_monotonic(date, start)
  proof time.epoch_day_is_monotonic(date, end)
  Period { start: start.day_number(), days: time.days_between(start, end) }
}

// This is the period that begins on `start`, or none if that's after `last` or the bond has
// matured.
pub spec fn Terms.is_next_period(self, next: Period?, start: Int, last: Day) -> Bool {
  period = next else return start > last or start >= @matures.day_number()
  @has_period(period) and period.start == start and start <= last
}

// The period that follows one of this bond's, if it begins by the `last` day and before maturity.
pub fn Terms.period_after(self, period: Period, last: Day) -> Period? {
  proved require @has_period(period)

  claim @is_next_period(result, period.end(), last)

  if period.end() > last { return none }
  @period_on(Date.from_day_number(period.end()))
}

// A bond's terms, and the coupons that follow from them.
import time { Date }
import ./money { Amount, Money, Rate }

pub table Frequency | per_year: Int {
  annual            | 1
  semiannual        | 2
  quarterly         | 4
  monthly           | 12
}

pub data Terms { rate: Rate, frequency: Frequency, matures: Date }

// A rate of 100%, in the units of a Rate.
const whole_rate = 100_000_000

// What the issuer pays on this face amount for one period.
pub fn Terms.coupon(self, face: Amount) -> Amount {
  // It's the nearest cent to face × rate ÷ coupons a year, and half a cent goes up.
  spec scale = 100 * 1_000_000 * @frequency.per_year
  claim -scale < 2 * (result.units * scale - face.units * @rate.units) <= scale

  divisor = whole_rate * @frequency.per_year
  exact = i128(face.units) * @rate.units
  Money.units(Int((exact + divisor / 2) / divisor))
}

// A day, as a count from 1970-01-01.
pub type Day = time.DayNumber

// The lengths that 1, 3, 6 and 12 months can have.
pub type PeriodDays = Int where it is 28..=31 | 89..=92 | 181..=184 | 365..=366

// A coupon period. It begins on one coupon date, and ends the day before the next.
pub data Period { start: Day, days: PeriodDays }

pub fn Period.has(self, day: Day) -> Bool { @start <= day < @start + @days }

// The coupon date that is `count` periods before maturity, or none if that's before the year 0.
// Each is counted from maturity, so that a short month doesn't move the ones before it.
fn Terms.coupon_date(self, count: Int) -> Date? {
  date = try @matures.plus_months(-count * (12 / @frequency.per_year))
  pays_at_month_end = @matures == @matures.year_month().last_day()
  if pays_at_month_end { date.year_month().last_day() } else { date }
}

// The period that includes this date. It's none from maturity on, and if the period would begin
// before the year 0.
pub fn Terms.period_on(self, date: Date) -> Period? {
  claim if result is some(period) { period.has(date.day_number()) }

  if date >= @matures { return none }
  months_left = date.year_month().months_until(@matures.year_month())
  var count = months_left / (12 / @frequency.per_year)
  if (try @coupon_date(count)) > date { count += 1 }

  start = try @coupon_date(count)
  end = try @coupon_date(count - 1)
  Period { start: start.day_number(), days: time.days_between(start, end) }
}

// Amounts of money and interest rates. Each range is checked once, where a value is read from the
// command line or the journal.

pub type Money = Decimal(2)

// The limit keeps 10,000 years of interest, which is as long as the calendar, within 64 bits.
pub type Amount = Money where 0 <= it <= 1_000_000_000_000, "must be from 0 to one trillion"

pub type Percent = Decimal(6)

// A yearly rate, in percent.
pub type Rate = Percent where 0 <= it <= 100, "must be from 0 to 100"

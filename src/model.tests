// A plain model of the book, for the tests of other modules. It's written from the rules in
// NOTES.md, and calls none of the book's arithmetic or its calendar.
import time { Date }
import ./bonds { Frequency, Terms }
import ./books { Book, Refusal, Trade }
import ./entries { Entry, Request, advance }
import ./helpers { date }
import ./money { Money, Percent }

// The model's days count from 2028-01-01, so day 59 is a leap day, and day 424 is 2029-02-28.
pub fn model_date(day: Int) -> Date {
  date("2028-01-01").plus_days(day) else panic("it's near 2028")
}

pub const last_day = 460

// Each bond's coupon days are written out, and it matures on the last of them. They pay on the
// 15th, on the 30th or the end of February, at the month's end (two of them), and on 1 March.
pub table ModelBond | rate_in_millionths: Int | frequency: Frequency | per_year: Int
    | coupon_days: [Int] {
  fifteenth  | 12_370_000  | :monthly    | 12 | [-17, 14, 45, 74, 105]
  thirtieth  | 3_141_593   | :monthly    | 12
    | [-2, 29, 59, 89, 120, 150, 181, 211, 242, 273, 303, 334, 364, 395, 424, 454]
  quarterly  | 4_250_000   | :quarterly  | 4  | [-32, 59, 151, 243, 334, 424]
  semiannual | 1_000_000   | :semiannual | 2  | [-123, 59, 243, 424]
  annual     | 100_000_000 | :annual     | 1  | [-306, 60, 425, 790]
}

pub fn ModelBond.maturity(self) -> Int { @coupon_days[@coupon_days.size - 1] }

// The coupon days on or before this day, and after it.
pub fn ModelBond.coupons_around(self, day: Int) -> (Int, Int) {
  next = @coupon_days.count(coupon_day => coupon_day <= day)
  (@coupon_days[next - 1], @coupon_days[next])
}

const most_cents = 100_000_000_000_000

pub type ModelDay = Int where 0 <= it <= last_day
pub type ModelCents = Int where 1 <= it <= most_cents

pub type Step =
  | buy(ModelBond, ModelCents, ModelDay)
  | sell(ModelBond, ModelCents, ModelDay)
  | sell_out(ModelBond, ModelDay)
  | send_last_trade_again
  | accrue(ModelDay)

data ModelTrade { bond: ModelBond, cents: Int, day: Int }

// The residue is the fraction `carried / scale` of a cent.
pub data ModelPosting { day: Int, face: Int, cents: Int, carried: Int }

// Every period's length divides this.
pub const scale = 29 * 30 * 31 * 90 * 91 * 92 * 181 * 365 * 366

// The model, and beside it the real book and its journal.
pub type Run {
  trades: List<ModelTrade> = [],
  pub readonly closed: Int? = none,
  pub readonly book: Book = Book.new(),
  pub readonly journal: List<Entry> = [],
}

fn held(trades: [ModelTrade], bond: ModelBond, day: Int) -> Int {
  trades.sum(trade => if trade.bond == bond and trade.day <= day { trade.cents } else { 0 })
}

// A day's posting is the growth in the whole cents of all the interest that's been earned so far.
pub fn Run.expected_postings(self, bond: ModelBond) -> List<ModelPosting> {
  var earned: i128 = 0, postings = List<ModelPosting>()
  for day in 0..min((@closed else -1) + 1, bond.maturity()) {
    face = held(@trades, bond, day)
    if face == 0 { continue }
    (start, end) = bond.coupons_around(day)
    coupon = (2 * i128(face) * bond.rate_in_millionths / (100_000_000 * bond.per_year) + 1) / 2
    before = earned / scale
    earned += coupon * scale / (end - start)
    cents = Int(earned / scale - before)
    postings.push(ModelPosting { day, face, cents, carried: Int(earned % scale) })
  }

  postings
}

// The days that have been accrued, whether or not anything was held.
pub fn Run.expected_days(self) -> List<Date> {
  first = @trades.map(trade => trade.day).min() else return []
  model_date(first).through(model_date(@closed else -1))
}

fn Run.expected_refusal(self, wanted: ModelTrade) -> Refusal? {
  if @closed is some(last) and wanted.day <= last { return :day_closed }
  if wanted.day >= wanted.bond.maturity() { return :outside_term }
  with_it = @trades + [wanted]
  if with_it.any(trade => held(with_it, trade.bond, trade.day) < 0) { return :oversold }
  if with_it.any(trade => held(with_it, trade.bond, trade.day) > most_cents) { return :too_large }
  none
}

// Carries out a request on the real book, which has to answer as the model does.
fn Run.carry_out(edit self, request: Request, expected: Refusal? = none) {
  var refusal: Refusal? = none
  {
    while advance(edit @book, request) is some(entry) { @journal.push(entry) }
  } catch e {
    refusal = e
  }

  expect refusal == expected
}

fn ModelTrade.request(self, number: Int) -> Request {
  :add_trade(
    Trade {
      reference: "t{number}",
      bond: @bond.name,
      side: if @cents > 0 { :buy } else { :sell },
      face: Money.units(@cents.abs()),
      settles: model_date(@day),
    },
    false,
  )
}

fn Run.trade(edit self, wanted: ModelTrade) {
  refusal = @expected_refusal(wanted)
  @carry_out(wanted.request(@trades.size), refusal)
  if refusal is none { @trades.push(wanted) }
}

// Takes each step in both the model and a real book.
pub fn Run.new(steps: [Step]) -> Run {
  var run = Run {}
  for bond in ModelBond.all {
    rate = Percent.units(bond.rate_in_millionths)
    terms = Terms { rate, frequency: bond.frequency, matures: model_date(bond.maturity()) }
    run.carry_out(:add_bond(bond.name, terms))
  }

  for step in steps {
    match step {
      :buy(bond, cents, day) => run.trade(ModelTrade { bond, cents, day })
      :sell(bond, cents, day) => run.trade(ModelTrade { bond, cents: -cents, day })
      :sell_out(bond, day) => {
        cents = held(run.trades, bond, day)
        if cents > 0 { run.trade(ModelTrade { bond, cents: -cents, day }) }
      }
      :send_last_trade_again => if run.trades.last() is some(last) {
        run.carry_out(last.request(run.trades.size - 1))
      }
      :accrue(day) => {
        run.carry_out(:accrue_through(model_date(day)))
        if run.trades.any(trade => trade.day <= day) { run.closed = max(day, run.closed else day) }
      }
    }
  }

  run
}

// A plain model of the book, for the tests of other modules. It's written from the rules in
// NOTES.md, and calls none of the book's arithmetic or its calendar.
import random
import time { Date }
import ./bonds { Frequency, Terms }
import ./books { Book, Entry, Refusal, Trade }
import ./entries { Request, advance }
import ./helpers { date }
import ./money { Money, Percent }

// The model's days count from 2028-01-01, so day 59 is a leap day, and day 424 is 2029-02-28.
pub fn model_date(day: Int) -> Date {
  date("2028-01-01").plus_days(day) else panic("it's near 2028")
}

pub const last_day = 460

// Each bond's coupon days are written out, and it matures on the last of them. They pay on the
// 15th, on the 30th or the end of February, at the month's end (two of them), and on 1 March.
pub table ModelBond | rate_in_millionths: Int | frequency: Frequency | per_year: Int
    | coupon_days: [Int] {
  fifteenth  | 12_370_000  | :monthly    | 12 | [-17, 14, 45, 74, 105]
  thirtieth  | 3_141_593   | :monthly    | 12
    | [-2, 29, 59, 89, 120, 150, 181, 211, 242, 273, 303, 334, 364, 395, 424, 454]
  quarterly  | 4_250_000   | :quarterly  | 4  | [-32, 59, 151, 243, 334, 424]
  semiannual | 1_000_000   | :semiannual | 2  | [-123, 59, 243, 424]
  annual     | 100_000_000 | :annual     | 1  | [-306, 60, 425, 790]
}

pub fn ModelBond.maturity(self) -> Int { @coupon_days[@coupon_days.size - 1] }

// The coupon days on or before this day, and after it.
pub fn ModelBond.coupons_around(self, day: Int) -> (Int, Int) {
  next = @coupon_days.count(coupon_day => coupon_day <= day)
  (@coupon_days[next - 1], @coupon_days[next])
}

const most_cents = 100_000_000_000_000

pub type ModelDay = Int where 0 <= it <= last_day
pub type ModelCents = Int where 1 <= it <= most_cents
pub type ModelMillionths = Int where 0 <= it <= 100_000_000

pub type Step =
  | buy(ModelBond, ModelCents, ModelDay)
  | sell(ModelBond, ModelCents, ModelDay)
  | sell_out(ModelBond, ModelDay)
  | buy_late(ModelBond, ModelCents, ModelDay)
  | sell_late(ModelBond, ModelCents, ModelDay)
  | cancel(which: u8, is_late: Bool)
  | fix_rate(ModelBond, ModelMillionths)
  | restore_rate(ModelBond)
  | send_last_trade_again
  | accrue(ModelDay)

data ModelTrade { bond: ModelBond, cents: Int, day: Int, is_cancelled: Bool = false }

// The residue is the fraction `carried / scale` of a cent.
pub data ModelPosting { day: Int, face: Int, cents: Int, carried: Int }

// It's dated `day`, and is for the period that begins on `start`.
pub data ModelCorrection { day: Int, cause: Text, start: Int, cents: Int }

// Every period's length divides this.
pub const scale = 29 * 30 * 31 * 90 * 91 * 92 * 181 * 365 * 366

// The model, and beside it the real book and its journal.
pub type Run {
  trades: List<ModelTrade> = [],
  fixed_rates: Map<ModelBond, Int> = Map(),
  postings: List<(ModelBond, ModelPosting)> = [],
  corrections: List<(ModelBond, ModelCorrection)> = [],
  first_accrued: Int? = none,
  pub readonly closed: Int? = none,
  pub readonly book: Book = Book.new(),
  pub readonly journal: List<Entry> = [],
}

fn held(trades: [ModelTrade], bond: ModelBond, day: Int) -> Int {
  trades.sum(trade => if trade.bond == bond and trade.day <= day and not trade.is_cancelled {
    trade.cents
  } else {
    0
  })
}

fn Run.rate(self, bond: ModelBond) -> Int { @fixed_rates.get(bond) else bond.rate_in_millionths }

// What would have been posted had just the standing trades been booked, on time and at the bond's
// present rate. A day's posting is the growth in the whole cents of all the interest that's been
// earned so far.
fn Run.on_time_postings(self, bond: ModelBond) -> List<ModelPosting> {
  var earned: i128 = 0, postings = List<ModelPosting>()
  for day in 0..min((@closed else -1) + 1, bond.maturity()) {
    face = held(@trades, bond, day)
    if face == 0 { continue }
    (start, end) = bond.coupons_around(day)
    coupon = (2 * i128(face) * @rate(bond) / (100_000_000 * bond.per_year) + 1) / 2
    before = earned / scale
    earned += coupon * scale / (end - start)
    cents = Int(earned / scale - before)
    postings.push(ModelPosting { day, face, cents, carried: Int(earned % scale) })
  }

  postings
}

pub fn Run.expected_postings(self, bond: ModelBond) -> List<ModelPosting> {
  @postings.filter(((its, _)) => its == bond).map(((_, posting)) => posting)
}

pub fn Run.expected_corrections(self, bond: ModelBond) -> List<ModelCorrection> {
  @corrections.filter(((its, _)) => its == bond).map(((_, correction)) => correction)
}

pub fn Run.expected_residue(self, bond: ModelBond) -> Int {
  @on_time_postings(bond).last()?.carried else 0
}

// The days that have been accrued, whether or not anything was held.
pub fn Run.expected_days(self) -> List<Date> {
  first = @first_accrued else return []
  model_date(first).through(model_date(@closed else -1))
}

fn Run.is_closed(self, day: Int) -> Bool { @closed is some(last) and day <= last }

fn range_refusal(trades: [ModelTrade], if_negative: Refusal) -> Refusal? {
  if trades.any(trade => held(trades, trade.bond, trade.day) < 0) { return if_negative }
  if trades.any(trade => held(trades, trade.bond, trade.day) > most_cents) { return :too_large }
  none
}

fn Run.expected_refusal(self, wanted: ModelTrade, is_late: Bool) -> Refusal? {
  if @is_closed(wanted.day) and not is_late { return :day_closed }
  if wanted.day >= wanted.bond.maturity() { return :outside_term }
  range_refusal(@trades + [wanted], :oversold)
}

fn cents_between(postings: [ModelPosting], start: Int, end: Int) -> Int {
  postings.sum(posting => if start <= posting.day < end { posting.cents } else { 0 })
}

// Gives every period of this bond what it should have, less what it has so far.
fn Run.correct(edit self, bond: ModelBond, cause: Str) {
  last = @closed else return
  (due, posted) = (@on_time_postings(bond), @expected_postings(bond))
  for at in 1..bond.coupon_days.size {
    (start, end) = (bond.coupon_days[at - 1], bond.coupon_days[at])
    corrected =
      @expected_corrections(bond).filter(made => made.start == start).sum(made => made.cents)
    cents = cents_between(due, start, end) - cents_between(posted, start, end) - corrected
    if cents == 0 { continue }
    @corrections.push((bond, ModelCorrection { day: last + 1, cause, start, cents }))
  }
}

// Carries out a request on the real book, which has to answer as the model does.
fn Run.carry_out(edit self, request: Request, expected: Refusal? = none) {
  var refusal: Refusal? = none
  {
    while advance(edit @book, request) is some(entry) { @journal.push(entry) }
  } catch e {
    refusal = e
  }

  expect refusal == expected
}

fn ModelTrade.request(self, number: Int, is_late: Bool = false) -> Request {
  trade = Trade {
    reference: "t{number}",
    bond: @bond.name,
    side: if @cents > 0 { :buy } else { :sell },
    face: Money.units(@cents.abs()),
    settles: model_date(@day),
  }

  :add_trade(trade, is_late)
}

fn Run.trade(edit self, wanted: ModelTrade, is_late: Bool = false) {
  refusal = @expected_refusal(wanted, is_late)
  @carry_out(wanted.request(@trades.size, is_late), refusal)
  if refusal is not none { return }
  @trades.push(wanted)
  @correct(wanted.bond, "t{@trades.size - 1}")
}

fn Run.cancel(edit self, number: Int, is_late: Bool) {
  request = Request.cancel("t{number}", is_late)
  trade = @trades.get(number) else return @carry_out(request, :unknown_reference)
  if trade.is_cancelled { return @carry_out(request) }
  if @is_closed(trade.day) and not is_late { return @carry_out(request, :day_closed) }

  var without_it = copy @trades
  without_it[number].is_cancelled = true
  refusal = range_refusal(without_it, :needed_by_sale)
  @carry_out(request, refusal)
  if refusal is not none { return }
  @trades = without_it
  @correct(trade.bond, "t{number}")
}

fn Run.fix_rate(edit self, bond: ModelBond, millionths: Int) {
  @carry_out(:fix_rate(bond.name, Percent.units(millionths)))
  @fixed_rates[bond] = millionths
  var shown = "{millionths / 1_000_000}.{(millionths % 1_000_000).zero_pad(6)}"
  while shown.ends_with("0") { _ = shown.pop() }
  @correct(bond, "rate {shown.trim_suffix(".")}%")
}

fn Run.accrue(edit self, through: Int) {
  @carry_out(:accrue_through(model_date(through)))
  earliest = @trades.filter(trade => not trade.is_cancelled).map(trade => trade.day).min()
  next = @closed.map(last => last + 1) else earliest else return
  if next > through { return }

  @first_accrued = @first_accrued else next
  @closed = through
  for bond in ModelBond.all {
    for posting in @on_time_postings(bond) {
      if posting.day >= next { @postings.push((bond, posting)) }
    }
  }
}

// Takes each step in both the model and a real book.
pub fn Run.new(steps: [Step]) -> Run {
  var run = Run {}
  for bond in ModelBond.all {
    rate = Percent.units(bond.rate_in_millionths)
    terms = Terms { rate, frequency: bond.frequency, matures: model_date(bond.maturity()) }
    run.carry_out(:add_bond(bond.name, terms))
  }

  for step in steps {
    match step {
      :buy(bond, cents, day) => run.trade(ModelTrade { bond, cents, day })
      :sell(bond, cents, day) => run.trade(ModelTrade { bond, cents: -cents, day })
      :sell_out(bond, day) => {
        cents = held(run.trades, bond, day)
        if cents > 0 { run.trade(ModelTrade { bond, cents: -cents, day }) }
      }
      :buy_late(bond, cents, day) => run.trade(ModelTrade { bond, cents, day }, is_late: true)
      :sell_late(bond, cents, day) =>
        run.trade(ModelTrade { bond, cents: -cents, day }, is_late: true)
      :cancel(which, is_late) => run.cancel(which % (run.trades.size + 1), is_late)
      :fix_rate(bond, millionths) => run.fix_rate(bond, millionths)
      :restore_rate(bond) => run.fix_rate(bond, bond.rate_in_millionths)
      :send_last_trade_again => if run.trades.last() is some(last) {
        run.carry_out(last.request(run.trades.size - 1))
      }
      :accrue(day) => run.accrue(day)
    }
  }

  run
}

// A long run in which most trades are late or cancelled, which generated steps seldom are. Amounts
// and rates are of every size, so that some corrections are a cent or nothing.
pub fn busy_steps(seed: u64) -> List<Step> {
  var rng = random.new(seed), steps = List<Step>()
  for today in 5..last_day by 3 {
    bond = ModelBond.all[rng.below(ModelBond.all.size)]
    cents = 1 + rng.below(10.pow(rng.below(15)))
    day = rng.below(today + 5)
    steps.push(match rng.below(9) {
      0 | 1 => :buy_late(bond, cents, day)
      2 => :sell_late(bond, cents, day)
      3 => :sell_out(bond, today)
      4 => :cancel(u8(rng.below(today / 10 + 1)), true)
      5 => :fix_rate(bond, rng.below(10.pow(rng.below(9))))
      6 => :restore_rate(bond)
      else => :accrue(today)
    })
  }

  steps
}

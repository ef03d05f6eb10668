import ./bonds { Frequency }
import ./helpers { date }
import ./money { Money, Percent }

const terms = Terms { rate: 12, frequency: :monthly, matures: date("2030-05-15") }

// A bond, a purchase and three days, with the book that they made.
fn history() -> (List<Entry>, Book) {
  trade = Trade { reference: "t1", bond: "A", side: :buy, face: 1000, settles: date("2026-04-15") }
  requests: List<Request> = [
    :add_bond("A", terms),
    :add_trade(trade),
    :accrue_through(date("2026-04-17")),
  ]
  var book = Book.new(), entries = List<Entry>()
  for request in requests {
    while advance(edit book, request) is some(entry) { entries.push(entry) }
  }

  (entries, book)
}

fn replayed(entries: [Entry]) -> Book? {
  var book = Book.new()
  for entry in entries {
    if not replay(edit book, entry) { return none }
  }

  book
}

test "replaying the entries rebuilds the book" {
  (entries, book) = history()
  expect entries.size == 5
  expect replayed(entries) == book
}

test "an entry that's there twice is rejected" {
  var entries = history().0
  at = each(0..5)
  entries.insert(at, entries[at])
  expect replayed(entries) is none
}

test "an entry that's missing before the end is noticed" {
  var entries = history().0
  _ = entries.remove(each(0..4))
  expect replayed(entries) is none
}

test "a posting that's off by a cent is rejected" {
  var entries = history().0
  :day(day) = edit entries[3] else panic("that's a day")
  day.postings[0].1.amount += 0.01
  expect replayed(entries) is none
}

// The model below is written from the rules in NOTES.md, and calls none of the book's arithmetic.
// Its days count from 2026-01-01.
table ModelBond | rate_in_hundredths: Int | frequency: Frequency | per_year: Int
    | coupon_days: [Int] {
  short | 1237 | :monthly   | 12 | [-17, 14, 45, 73, 104]
  long  | 425  | :quarterly | 4  | [-32, 58, 150]
}

type ModelDay = Int where 0 <= it <= 160
type ModelCents = Int where 1 <= it <= 1_000_000_000

type Step =
  | buy(ModelBond, ModelCents, ModelDay)
  | sell(ModelBond, ModelCents, ModelDay)
  | accrue(ModelDay)

data ModelTrade { bond: ModelBond, cents: Int, day: Int }

fn model_date(day: Int) -> Date {
  date("2026-01-01").plus_days(day) else panic("it's near 2026")
}

fn ModelBond.maturity(self) -> Int { @coupon_days[@coupon_days.size - 1] }

fn held(trades: [ModelTrade], bond: ModelBond, day: Int) -> Int {
  trades.sum(trade => if trade.bond == bond and trade.day <= day { trade.cents } else { 0 })
}

// A day's posting is the growth in the whole cents of all the interest that's been earned so far.
fn model_postings(trades: [ModelTrade], bond: ModelBond, through: Int) -> List<(Date, Int)> {
  scale = 28 * 31 * 90 * 92
  var earned = 0, postings = List<(Date, Int)>()
  for day in 0..min(through + 1, bond.maturity()) {
    face = held(trades, bond, day)
    if face == 0 { continue }
    next = bond.coupon_days.count(coupon_day => coupon_day <= day)
    coupon = (2 * face * bond.rate_in_hundredths / (10_000 * bond.per_year) + 1) / 2
    before = earned / scale
    earned += coupon * scale / (bond.coupon_days[next] - bond.coupon_days[next - 1])
    postings.push((model_date(day), earned / scale - before))
  }

  postings
}

// Carries out a request, and returns false if it's refused.
fn carry_out(edit book: Book, edit journal: List<Entry>, request: Request) -> Bool {
  loop {
    entry = (advance(edit book, request) catch _ { return false }) else return true
    journal.push(entry)
  }
}

test "the postings agree with a model, and replay to the same book" (steps: List<Step>) {
  var book = Book.new(), journal = List<Entry>(), trades = List<ModelTrade>(), closed = -1
  for bond in ModelBond.all {
    rate = Percent.units(bond.rate_in_hundredths * 10_000)
    bond_terms = Terms { rate, frequency: bond.frequency, matures: model_date(bond.maturity()) }
    expect carry_out(edit book, edit journal, :add_bond(bond.name, bond_terms))
  }

  for number, step in steps + [:accrue(160)] {
    wanted = match step {
      :buy(bond, cents, day) => ModelTrade { bond, cents, day }
      :sell(bond, cents, day) => ModelTrade { bond, cents: -cents, day }
      :accrue(day) => {
        expect carry_out(edit book, edit journal, :accrue_through(model_date(day)))
        if trades.any(trade => trade.day <= day) { closed = max(closed, day) }
        continue
      }
    }

    with_it = trades + [wanted]
    is_allowed = closed < wanted.day < wanted.bond.maturity()
      and with_it.all(trade => held(with_it, trade.bond, trade.day) >= 0)
    trade = Trade {
      reference: "t{number}",
      bond: wanted.bond.name,
      side: if wanted.cents > 0 { :buy } else { :sell },
      face: Money.units(wanted.cents.abs()),
      settles: model_date(wanted.day),
    }

    expect carry_out(edit book, edit journal, :add_trade(trade)) == is_allowed
    if is_allowed { trades.push(wanted) }
  }

  for bond in ModelBond.all {
    var posted = List<(Date, Int)>()
    for entry in journal {
      :day(day) = entry else continue
      for (name, posting) in day.postings {
        if name == bond.name { posted.push((day.date, posting.amount.units)) }
      }
    }

    expect posted == model_postings(trades, bond, closed)
  }

  expect replayed(journal) == book
}

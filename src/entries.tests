import ./accrual { parts_per_cent }
import ./helpers { date }
import ./model {
  ModelBond, ModelCorrection, ModelPosting, Run, Step, busy_steps, last_day, model_date, scale,
}
import ./wording { cause_of }

const terms = Terms { rate: 12, frequency: :monthly, matures: date("2030-05-15") }

// A bond, a purchase and three days, with the book that they made.
fn history() -> (List<Entry>, Book) {
  trade = Trade { reference: "t1", bond: "A", side: :buy, face: 1000, settles: date("2026-04-15") }
  requests: List<Request> = [
    :add_bond("A", terms),
    :add_trade(trade, false),
    :accrue_through(date("2026-04-17")),
  ]
  var book = Book.new(), entries = List<Entry>()
  for request in requests {
    while advance(edit book, request) is some(entry) { entries.push(entry) }
  }

  (entries, book)
}

fn replayed(entries: [Entry]) -> Book? {
  var book = Book.new()
  for entry in entries {
    if not replay(edit book, entry) { return none }
  }

  book
}

test "replaying the entries rebuilds the book" {
  (entries, book) = history()
  expect entries.size == 5
  expect replayed(entries) == book
}

test "an entry that's there twice is rejected" {
  var entries = history().0
  at = each(0..5)
  entries.insert(at, entries[at])
  expect replayed(entries) is none
}

test "an entry that's missing before the end is noticed" {
  var entries = history().0
  _ = entries.remove(each(0..4))
  expect replayed(entries) is none
}

test "a posting that's off by a cent is rejected" {
  var entries = history().0
  :day(day) = edit entries[3] else panic("that's a day")
  day.postings[0].1.amount += 0.01
  expect replayed(entries) is none
}

fn corrections_in(journal: [Entry], bond: ModelBond) -> List<ModelCorrection> {
  day_zero = model_date(0).day_number()
  var found = List<ModelCorrection>()
  for entry in journal {
    (its, cause, corrections) = match entry {
      :late_trade(trade, made) | :cancellation(trade, made) =>
        (trade.bond, "{trade.reference}", made)
      :rate_fix(fix, made) => (fix.bond, cause_of(fix), made)
      else => continue
    }

    if its != bond.name { continue }
    for made in corrections {
      found.push(ModelCorrection {
        day: made.made_after + 1 - day_zero,
        cause,
        start: made.period.start - day_zero,
        cents: made.amount.units,
      })
    }
  }

  found
}

// Takes the steps, accrues what's left, and compares the whole journal with the model.
fn check_against_model(steps: List<Step>) {
  run = Run(steps + [:accrue(last_day)])
  days = run.journal.filter_map(entry => if entry is :day(day) { some(day) } else { none })
  expect days.map(day => day.date) == run.expected_days()

  for bond in ModelBond.all {
    var posted = List<ModelPosting>()
    for day in days {
      for (name, posting) in day.postings {
        if name != bond.name { continue }
        scaled = i128(posting.residue) * scale
        expect scaled % parts_per_cent == 0
        posted.push(ModelPosting {
          day: time.days_between(model_date(0), day.date),
          face: posting.face.units,
          cents: posting.amount.units,
          carried: Int(scaled / parts_per_cent),
        })
      }
    }

    expect posted == run.expected_postings(bond)
    expect corrections_in(run.journal, bond) == run.expected_corrections(bond)
    expect i128(run.book.positions[bond.name].residue) * scale
      == i128(run.expected_residue(bond)) * parts_per_cent
  }

  expect replayed(run.journal) == run.book
}

test "the postings agree with a model, and replay to the same book" (steps: List<Step>) {
  check_against_model(steps)
}

test "the postings agree with the model when a position changes around the leap day" {
  bond = each(ModelBond.all)
  (sold, bought_back) = (each(58..=61), each(61, 62, 424))
  check_against_model([
    :buy(bond, 123_456_789, 0),
    :accrue(57),
    :sell_out(bond, sold),
    :buy(bond, 101, bought_back),
  ])
}

test "the corrections agree with the model over a long run" {
  check_against_model(busy_steps(u64(each(0..60))))
}

test "the corrections agree with the model around the leap day, a gap and maturity" {
  bond = each(ModelBond.all)
  (settles, accrued) = (each(0, 58, 59, 60, 104), each(58, 59, 60, 104, 105, 424))
  check_against_model([
    :buy(bond, 123_456_789, 10),
    :sell_out(bond, 12),
    :accrue(accrued),
    :buy_late(bond, 777_777, settles),
    :accrue(accrued + 1),
    :cancel(1, true),
    :cancel(0, true),
  ])
}

test "a rate fix agrees with the model before a trade, in a gap, past maturity and among late trades" {
  bond = each(ModelBond.all)
  (millionths, accrued) = (each(0, 4_520_000, 100_000_000), each(9, 10, 58, 59, 60, 105, 424))
  check_against_model([
    :buy(:annual, 100_000_000_000_000, 5),
    :buy(bond, 123_456_789, 10),
    :sell_out(bond, 12),
    :buy(bond, 777_777, 59),
    :accrue(accrued),
    :fix_rate(bond, millionths),
    :fix_rate(bond, millionths),
    :accrue(accrued + 1),
    :buy_late(bond, 101, 0),
    :cancel(0, true),
    :restore_rate(bond),
  ])
}

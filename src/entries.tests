import ./accrual { parts_per_cent }
import ./helpers { date }
import ./model { ModelBond, ModelPosting, Run, Step, last_day, model_date, scale }

const terms = Terms { rate: 12, frequency: :monthly, matures: date("2030-05-15") }

// A bond, a purchase and three days, with the book that they made.
fn history() -> (List<Entry>, Book) {
  trade = Trade { reference: "t1", bond: "A", side: :buy, face: 1000, settles: date("2026-04-15") }
  requests: List<Request> = [
    :add_bond("A", terms),
    :add_trade(trade, false),
    :accrue_through(date("2026-04-17")),
  ]
  var book = Book.new(), entries = List<Entry>()
  for request in requests {
    while advance(edit book, request) is some(entry) { entries.push(entry) }
  }

  (entries, book)
}

fn replayed(entries: [Entry]) -> Book? {
  var book = Book.new()
  for entry in entries {
    if not replay(edit book, entry) { return none }
  }

  book
}

test "replaying the entries rebuilds the book" {
  (entries, book) = history()
  expect entries.size == 5
  expect replayed(entries) == book
}

test "an entry that's there twice is rejected" {
  var entries = history().0
  at = each(0..5)
  entries.insert(at, entries[at])
  expect replayed(entries) is none
}

test "an entry that's missing before the end is noticed" {
  var entries = history().0
  _ = entries.remove(each(0..4))
  expect replayed(entries) is none
}

test "a posting that's off by a cent is rejected" {
  var entries = history().0
  :day(day) = edit entries[3] else panic("that's a day")
  day.postings[0].1.amount += 0.01
  expect replayed(entries) is none
}

// Takes the steps, accrues what's left, and compares the whole journal with the model.
fn check_against_model(steps: List<Step>) {
  run = Run(steps + [:accrue(last_day)])
  days = run.journal.filter_map(entry => if entry is :day(day) { some(day) } else { none })
  expect days.map(day => day.date) == run.expected_days()

  for bond in ModelBond.all {
    var posted = List<ModelPosting>()
    for day in days {
      for (name, posting) in day.postings {
        if name != bond.name { continue }
        scaled = i128(posting.residue) * scale
        expect scaled % parts_per_cent == 0
        posted.push(ModelPosting {
          day: time.days_between(model_date(0), day.date),
          face: posting.face.units,
          cents: posting.amount.units,
          carried: Int(scaled / parts_per_cent),
        })
      }
    }

    expect posted == run.expected_postings(bond)
  }

  expect replayed(run.journal) == run.book
}

test "the postings agree with a model, and replay to the same book" (steps: List<Step>) {
  check_against_model(steps)
}

test "the postings agree with the model when a position changes around the leap day" {
  bond = each(ModelBond.all)
  (sold, bought_back) = (each(58..=61), each(61, 62, 424))
  check_against_model([
    :buy(bond, 123_456_789, 0),
    :accrue(57),
    :sell_out(bond, sold),
    :buy(bond, 101, bought_back),
  ])
}

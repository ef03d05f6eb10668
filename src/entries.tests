import ./helpers { date }

const terms = Terms { rate: 12, frequency: :monthly, matures: date("2030-05-15") }

// A bond, a purchase and three days, with the book that they made.
fn history() -> (List<Entry>, Book) {
  trade = Trade { reference: "t1", bond: "A", side: :buy, face: 1000, settles: date("2026-04-15") }
  requests: List<Request> = [
    :add_bond("A", terms),
    :add_trade(trade),
    :accrue_through(date("2026-04-17")),
  ]
  var book = Book.new(), entries = List<Entry>()
  for request in requests {
    while advance(edit book, request) is some(entry) { entries.push(entry) }
  }

  (entries, book)
}

fn replayed(entries: [Entry]) -> Book? {
  var book = Book.new()
  for entry in entries {
    if not replay(edit book, entry) { return none }
  }

  book
}

test "replaying the entries rebuilds the book" {
  (entries, book) = history()
  expect entries.size == 5
  expect replayed(entries) == book
}

test "an entry that's there twice is rejected" {
  var entries = history().0
  at = each(0..5)
  entries.insert(at, entries[at])
  expect replayed(entries) is none
}

test "an entry that's missing before the end is noticed" {
  var entries = history().0
  _ = entries.remove(each(0..4))
  expect replayed(entries) is none
}

test "a posting that's off by a cent is rejected" {
  var entries = history().0
  :day(day) = edit entries[3] else panic("that's a day")
  day.postings[0].1.amount += 0.01
  expect replayed(entries) is none
}

import ./helpers { date }

// The coupon is 1% of the face amount, on the 15th of each month.
fn terms() -> Terms {
  Terms { rate: 12, frequency: :monthly, matures: date("2030-05-15") }
}

fn book_with_bonds() -> Book {
  var book = Book.new()
  for name in ["A", "B"] { _ = book.add_bond(name, terms()) }
  book
}

fn trade(reference: Name, bond: Name, side: Side, face: TradedFace, settles: Str) -> Trade {
  Trade { reference, bond, side, face, settles: date(settles) }
}

test "a bond's terms can be repeated, but not changed" {
  var book = book_with_bonds()
  expect book.add_bond("A", terms()) is none
  expect book.add_bond("A", Terms { ..terms(), rate: 11 }) fails :other_terms
}

test "a trade that's sent again is booked once" {
  var book = book_with_bonds()
  purchase = trade("t1", "A", :buy, 100, "2026-04-15")
  expect book.add_trade(purchase) == :trade(purchase)
  expect book.add_trade(purchase) is none
  expect book.add_trade(Trade { ..purchase, side: :sell }) fails :reference_taken
  expect book.positions["A"].face_on(purchase.settles.day_number()) == 100
}

test "a refused trade changes nothing" {
  var book = book_with_bonds()
  _ = book.add_trade(trade("t1", "A", :buy, 100, "2026-04-15"))
  before = copy book

  expect book.add_trade(trade("t2", "C", :buy, 1, "2026-04-15")) fails :unknown_bond
  expect book.add_trade(trade("t2", "A", :buy, 1, "2030-05-15")) fails :outside_term
  expect book.add_trade(trade("t2", "A", :sell, 100.01, "2026-04-15")) fails :oversold
  expect book.add_trade(trade("t2", "B", :sell, 1, "2026-04-15")) fails :oversold
  expect book.add_trade(trade("t2", "A", :buy, 1_000_000_000_000, "2026-04-15")) fails :too_large
  expect book == before
}

// Accrues through a date, and describes each day that was accrued.
fn Book.accrue(edit self, through: Str) -> List<Text> {
  var days = List<Text>()
  while @is_behind(date(through)) {
    day = @accrue_next_day()
    amounts = day.postings.map(((name, posting)) => " {name}={posting.amount}")
    days.push("{day.date}{amounts.join("")}")
  }

  days
}

test "accrual begins at the earliest trade, and takes each day once" {
  var book = book_with_bonds()
  expect book.accrue("2026-04-30").is_empty()

  _ = book.add_trade(trade("t1", "A", :buy, 3000, "2026-04-16"))
  _ = book.add_trade(trade("t2", "B", :buy, 1000, "2026-04-15"))
  expect book.accrue("2026-04-14").is_empty()
  expect book.accrue("2026-04-16") == ["2026-04-15 B=0.33", "2026-04-16 A=1.00 B=0.33"]
  expect book.accrue("2026-04-16").is_empty()
  expect book.accrue("2026-04-17") == ["2026-04-17 A=1.00 B=0.34"]
}

test "a day that has been accrued takes no new trade, but a repeat is still recognized" {
  var book = book_with_bonds()
  purchase = trade("t1", "A", :buy, 3000, "2026-04-15")
  _ = book.add_trade(purchase)
  _ = book.accrue("2026-04-16")

  expect book.add_trade(trade("t2", "B", :buy, 1, "2026-04-16")) fails :day_closed
  expect book.add_trade(purchase) is none
  sale = trade("t2", "A", :sell, 3000, "2026-04-17")
  expect book.add_trade(sale) == :trade(sale)
  expect book.accrue("2026-04-17") == ["2026-04-17"]
}

test "accrual stops at the end of the calendar" {
  var book = Book.new()
  _ = book.add_bond("A", Terms { ..terms(), matures: date("9999-12-31") })
  _ = book.add_trade(trade("t1", "A", :buy, 3100, "9999-12-30"))
  expect book.accrue("9999-12-31") == ["9999-12-30 A=1.00", "9999-12-31"]
}

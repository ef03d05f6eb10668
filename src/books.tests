import ./helpers { date }

// The coupon is 1% of the face amount, on the 15th of each month.
fn terms() -> Terms {
  Terms { rate: 12, frequency: :monthly, matures: date("2030-05-15") }
}

fn book_with_bonds() -> Book {
  var book = Book.new()
  for name in ["A", "B"] { _ = book.add_bond(name, terms()) }
  book
}

fn trade(reference: Name, bond: Name, side: Side, face: TradedFace, settles: Str) -> Trade {
  Trade { reference, bond, side, face, settles: date(settles) }
}

test "a bond's terms can be repeated, but not changed" {
  var book = book_with_bonds()
  expect book.add_bond("A", terms()) == :repeated
  expect book.add_bond("A", Terms { ..terms(), rate: 11 }) fails :other_terms
}

test "a trade that's sent again is booked once" {
  var book = book_with_bonds()
  purchase = trade("t1", "A", :buy, 100, "2026-04-15")
  expect book.add_trade(purchase) == :added
  expect book.add_trade(purchase) == :repeated
  expect book.add_trade(Trade { ..purchase, side: :sell }) fails :reference_taken
  expect book.positions["A"].face_on(purchase.settles.day_number()) == 100
}

test "a refused trade changes nothing" {
  var book = book_with_bonds()
  _ = book.add_trade(trade("t1", "A", :buy, 100, "2026-04-15"))
  before = copy book

  expect book.add_trade(trade("t2", "C", :buy, 1, "2026-04-15")) fails :unknown_bond
  expect book.add_trade(trade("t2", "A", :buy, 1, "2030-05-15")) fails :outside_term
  expect book.add_trade(trade("t2", "A", :sell, 100.01, "2026-04-15")) fails :oversold
  expect book.add_trade(trade("t2", "B", :sell, 1, "2026-04-15")) fails :oversold
  expect book.add_trade(trade("t2", "A", :buy, 1_000_000_000_000, "2026-04-15")) fails :too_large
  expect book == before
}

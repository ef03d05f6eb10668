import ./helpers { date }

// The coupon is 1% of the face amount, on the 15th of each month.
fn monthly_position() -> Position {
  Position.new(Terms { rate: 12, frequency: :monthly, matures: date("2026-05-15") })
}

fn Position.accrued_cents(edit self, first: Str, last: Str) -> Int {
  var cents = 0
  for day in date(first).through(date(last)) {
    if @accrue(day.day_number()) is some(posting) { cents += posting.amount.units }
  }

  cents
}

test "a residue from a broken period is carried through the whole ones" {
  var position = monthly_position()
  position.trade(date("2026-02-14"), 1000)

  // One day of 31 earns 32 and 8/31 cents.
  expect position.accrued_cents("2026-02-01", "2026-02-14") == 32
  expect position.accrued_cents("2026-02-15", "2026-03-14") == 1000
  expect position.accrued_cents("2026-03-15", "2026-04-14") == 1000
  expect position.residue == parts_per_cent / 31 * 8
  expect position.accruals.values().map(accrual => accrual.total.units) == [32, 1000, 1000]
}

test "the buyer earns the settlement day, and the seller doesn't" {
  var position = monthly_position()
  position.trade(date("2026-04-20"), 3000)
  position.trade(date("2026-04-22"), -3000)
  expect position.accrued_cents("2026-04-19", "2026-04-19") == 0
  expect position.accrued_cents("2026-04-20", "2026-04-21") == 200
  expect position.accrue(date("2026-04-22").day_number()) is none
}

test "nothing is earned or traded from maturity on" {
  var position = monthly_position()
  position.trade(date("2026-04-15"), 1000)
  expect position.trade(date("2026-05-15"), 1) fails OutsideTerm {}
  expect position.accrued_cents("2026-04-15", "2026-05-14") == 1000
  expect position.accrue(date("2026-05-15").day_number()) is none
}

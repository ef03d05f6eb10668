import ./helpers { date }

// The coupon is 1% of the face amount, on the 15th of each month.
fn monthly_position() -> Position {
  Position.new(Terms { rate: 12, frequency: :monthly, matures: date("2026-05-15") })
}

fn Position.accrued_cents(edit self, first: Str, last: Str) -> Int {
  var cents = 0
  for day in date(first).through(date(last)) {
    if @accrue(day.day_number()) is some(posting) { cents += posting.amount.units }
  }

  cents
}

test "a residue from a broken period is carried through the whole ones" {
  var position = monthly_position()
  position.trade(date("2026-02-14"), 1000)

  // One day of 31 earns 32 and 8/31 cents.
  expect position.accrued_cents("2026-02-01", "2026-02-14") == 32
  expect position.accrued_cents("2026-02-15", "2026-03-14") == 1000
  expect position.accrued_cents("2026-03-15", "2026-04-14") == 1000
  expect position.residue == parts_per_cent / 31 * 8
  expect position.accruals.values().map(accrual => accrual.total.units) == [32, 1000, 1000]
}

test "the buyer earns the settlement day, and the seller doesn't" {
  var position = monthly_position()
  position.trade(date("2026-04-20"), 3000)
  position.trade(date("2026-04-22"), -3000)
  expect position.accrued_cents("2026-04-19", "2026-04-19") == 0
  expect position.accrued_cents("2026-04-20", "2026-04-21") == 200
  expect position.accrue(date("2026-04-22").day_number()) is none
}

test "nothing is earned or traded from maturity on" {
  var position = monthly_position()
  position.trade(date("2026-04-15"), 1000)
  expect position.trade(date("2026-05-15"), 1) fails OutsideTerm {}
  expect position.accrued_cents("2026-04-15", "2026-05-14") == 1000
  expect position.accrue(date("2026-05-15").day_number()) is none
}

// Makes a late change, and gives each correction's period and cents.
fn Position.corrected(edit self, settles: Str, change: Change, last: Str) -> List<Text> {
  corrections = @trade_late(date(settles), change, date(last).day_number())
  expect corrections.all(made => made.made_after == date(last).day_number())
  corrections.map(made => "{Date.from_day_number(made.period.start)} {made.amount.units}")
}

test "a late trade corrects each period from its own on, as far as it has been accrued" {
  var position = monthly_position()
  position.trade(date("2026-03-15"), 1000)
  expect position.accrued_cents("2026-03-15", "2026-04-17") == 1100

  expect position.corrected("2026-02-14", 1000, "2026-04-17")
    == ["2026-01-15 32", "2026-02-15 1000", "2026-03-15 1000", "2026-04-15 100"]
  expect position.residue == parts_per_cent / 31 * 8
  expect position.accrued_cents("2026-04-18", "2026-05-14") == 1800
}

test "a period whose holding is unchanged may need a cent, and a zero isn't posted" {
  var position = monthly_position()
  position.trade(date("2026-01-20"), 1000)
  position.trade(date("2026-01-23"), -1000)
  position.trade(date("2026-04-15"), 1000)

  // Three days of 31 earn 96 and 24/31 cents, and one of 30 earns 33 and 1/3.
  expect position.accrued_cents("2026-01-20", "2026-04-15") == 96 + 34
  expect position.corrected("2026-01-23", 1000, "2026-04-15")
    == ["2026-01-15 742", "2026-02-15 1000", "2026-03-15 1000", "2026-04-15 33"]

  // The two trades add a day in January, which uses up the residue that April's cent came from.
  expect position.corrected("2026-01-24", -1000, "2026-04-15")
    == ["2026-01-15 -709", "2026-02-15 -1000", "2026-03-15 -1000", "2026-04-15 -34"]
  expect position.corrected("2026-01-20", 0.01, "2026-04-15").is_empty()
}

test "a late trade after a sell-out starts from the residue that was left" {
  var position = monthly_position()
  position.trade(date("2026-01-20"), 1000)
  position.trade(date("2026-01-23"), -1000)
  expect position.accrued_cents("2026-01-20", "2026-06-30") == 96
  expect position.corrected("2026-05-14", 1000, "2026-06-30") == ["2026-04-15 34"]
}

test "a late trade that's refused changes nothing" {
  var position = monthly_position()
  position.trade(date("2026-04-15"), 1000)
  _ = position.accrued_cents("2026-04-15", "2026-05-20")
  before = copy position

  expect position.corrected("2026-04-14", -1, "2026-05-20") fails :oversold
  expect position.corrected("2026-05-15", 1, "2026-05-20") fails OutsideTerm {}
  expect position == before
}

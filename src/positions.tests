import ./helpers { date }

// The coupon is 1% of the face amount, on the 15th of each month.
fn monthly_position() -> Position {
  Position.new(Terms { rate: 12, frequency: :monthly, matures: date("2026-05-15") })
}

fn Position.accrued_cents(edit self, first: Str, last: Str) -> Int {
  var cents = 0
  for day in date(first).through(date(last)) {
    if @accrue(day.day_number()) is some(posting) { cents += posting.amount.units }
  }

  cents
}

test "a residue from a broken period is carried through the whole ones" {
  var position = monthly_position()
  position.trade(date("2026-02-14"), 1000)

  // One day of 31 earns 32 and 8/31 cents.
  expect position.accrued_cents("2026-02-01", "2026-02-14") == 32
  expect position.accrued_cents("2026-02-15", "2026-03-14") == 1000
  expect position.accrued_cents("2026-03-15", "2026-04-14") == 1000
  expect position.residue == parts_per_cent / 31 * 8
  expect position.accruals.values().map(accrual => accrual.total.units) == [32, 1000, 1000]
}

test "the buyer earns the settlement day, and the seller doesn't" {
  var position = monthly_position()
  position.trade(date("2026-04-20"), 3000)
  position.trade(date("2026-04-22"), -3000)
  expect position.accrued_cents("2026-04-19", "2026-04-19") == 0
  expect position.accrued_cents("2026-04-20", "2026-04-21") == 200
  expect position.accrue(date("2026-04-22").day_number()) is none
}

test "nothing is earned or traded from maturity on" {
  var position = monthly_position()
  position.trade(date("2026-04-15"), 1000)
  expect position.trade(date("2026-05-15"), 1) fails OutsideTerm {}
  expect position.accrued_cents("2026-04-15", "2026-05-14") == 1000
  expect position.accrue(date("2026-05-15").day_number()) is none
}

// Each correction's period and cents.
fn described(corrections: [Correction], last: Str) -> List<Text> {
  expect corrections.all(made => made.made_after == date(last).day_number())
  corrections.map(made => "{Date.from_day_number(made.period.start)} {made.amount.units}")
}

fn Position.corrected(edit self, settles: Str, change: Change, last: Str) -> List<Text> {
  described(@trade_late(date(settles), change, date(last).day_number()), last)
}

test "a late trade corrects each period from its own on, as far as it has been accrued" {
  var position = monthly_position()
  position.trade(date("2026-03-15"), 1000)
  expect position.accrued_cents("2026-03-15", "2026-04-17") == 1100

  expect position.corrected("2026-02-14", 1000, "2026-04-17")
    == ["2026-01-15 32", "2026-02-15 1000", "2026-03-15 1000", "2026-04-15 100"]
  expect position.residue == parts_per_cent / 31 * 8
  expect position.accrued_cents("2026-04-18", "2026-05-14") == 1800
}

test "a period whose holding is unchanged may need a cent, and a zero isn't posted" {
  var position = monthly_position()
  position.trade(date("2026-01-20"), 1000)
  position.trade(date("2026-01-23"), -1000)
  position.trade(date("2026-04-15"), 1000)

  // Three days of 31 earn 96 and 24/31 cents, and one of 30 earns 33 and 1/3.
  expect position.accrued_cents("2026-01-20", "2026-04-15") == 96 + 34
  expect position.corrected("2026-01-23", 1000, "2026-04-15")
    == ["2026-01-15 742", "2026-02-15 1000", "2026-03-15 1000", "2026-04-15 33"]

  // The two trades add a day in January, which uses up the residue that April's cent came from.
  expect position.corrected("2026-01-24", -1000, "2026-04-15")
    == ["2026-01-15 -709", "2026-02-15 -1000", "2026-03-15 -1000", "2026-04-15 -34"]
  expect position.corrected("2026-01-20", 0.01, "2026-04-15").is_empty()
}

test "a late trade after a sell-out starts from the residue that was left" {
  var position = monthly_position()
  position.trade(date("2026-01-20"), 1000)
  position.trade(date("2026-01-23"), -1000)
  expect position.accrued_cents("2026-01-20", "2026-06-30") == 96
  expect position.corrected("2026-05-14", 1000, "2026-06-30") == ["2026-04-15 34"]
}

test "a late trade that's refused changes nothing" {
  var position = monthly_position()
  position.trade(date("2026-04-15"), 1000)
  _ = position.accrued_cents("2026-04-15", "2026-05-20")
  before = copy position

  expect position.corrected("2026-04-14", -1, "2026-05-20") fails :oversold
  expect position.corrected("2026-05-15", 1, "2026-05-20") fails OutsideTerm {}
  expect position == before
}

fn Position.fixed(edit self, rate: Rate, last: Str) -> List<Text> {
  described(@fix_rate(rate, date(last).day_number()), last)
}

test "a rate fix corrects every period that has been accrued, and the residue" {
  var position = monthly_position()
  position.trade(date("2026-02-14"), 1000)
  expect position.accrued_cents("2026-02-14", "2026-04-17") == 32 + 1000 + 1000 + 100

  // One day of 31 now earns 16 and 4/31 cents.
  expect position.fixed(6, "2026-04-17")
    == ["2026-01-15 -16", "2026-02-15 -500", "2026-03-15 -500", "2026-04-15 -50"]
  expect position.residue == parts_per_cent / 31 * 4
  expect position.accrued_cents("2026-04-18", "2026-05-14") == 450
}

test "a rate fix reaches back past a sell-out and maturity, and can be undone" {
  var position = monthly_position()
  position.trade(date("2026-01-20"), 1000)
  position.trade(date("2026-01-23"), -1000)
  position.trade(date("2026-04-15"), 1000)
  expect position.accrued_cents("2026-01-20", "2026-06-30") == 96 + 1000

  expect position.fixed(0, "2026-06-30") == ["2026-01-15 -96", "2026-04-15 -1000"]
  expect position.residue == 0
  expect position.fixed(12, "2026-06-30") == ["2026-01-15 96", "2026-04-15 1000"]
  expect position.residue == parts_per_cent / 31 * 24
}

test "a rate fix that needs no correction may still move the residue" {
  var position = monthly_position()
  position.trade(date("2026-04-15"), 1000)
  expect position.accrued_cents("2026-04-15", "2026-04-15") == 33
  expect position.fixed(12.012, "2026-04-15").is_empty()
  expect position.residue == parts_per_cent / 30 * 11
}

test "a rate fix corrects nothing until something has been earned" {
  var position = monthly_position()
  expect position.fix_rate(1, none).is_empty()
  expect position.fixed(2, "2026-04-14").is_empty()

  position.trade(date("2026-04-20"), 3000)
  expect position.fixed(3, "2026-04-14").is_empty()
  expect position.fixed(6, "2026-04-19").is_empty()
  expect position.accrued_cents("2026-04-20", "2026-04-20") == 50
}

import ./model { ModelBond, ModelDay, Run, Step, last_day, model_date, scale }

expect in_cents(0) == "0.0000"
expect in_cents(parts_per_cent / 3 * 2) == "0.6666"
expect in_cents(parts_per_cent - 1) == "0.9999"

fn history_of(run: Run, bond: ModelBond) -> History {
  var history = History.new(bond.name)
  for entry in run.journal { history.gather(entry) }
  history
}

// The statement's rows and total, with one space between the columns.
fn History.rows(self, run: Run, span: Span) -> List<Text> {
  @statement(run.book, span).lines()[2..].map(line => line.words().list().join(" "))
}

fn money(cents: Int) -> Text { "{cents / 100}.{(cents % 100).zero_pad(2)}" }

fn expected_rows(run: Run, bond: ModelBond, first: Int, last: Int) -> List<Text> {
  var rows = List<Text>(), total = 0
  for posting in run.expected_postings(bond) {
    if posting.day < first or posting.day > last { continue }
    carried = Int(i128(posting.carried) * 10_000 / scale).zero_pad(4)
    rows.push("{model_date(posting.day)} {money(posting.face)} {money(posting.cents)} 0.{carried}")
    total += posting.cents
  }

  rows + ["total {money(total)}"]
}

fn check_range(run: Run, bond: ModelBond, from: Int?, to: Int?) {
  span = Span.between(from.map(day => model_date(day)), to.map(day => model_date(day)))
  expect history_of(run, bond).rows(run, span)
    == expected_rows(run, bond, from else 0, to else last_day)
}

fn check_period(run: Run, bond: ModelBond, day: Int) {
  history = history_of(run, bond)
  span = Span.coupon_period(model_date(day))
  if day >= bond.maturity() {
    expect history.rows(run, span) fails :outside_term
  } else {
    (start, end) = bond.coupons_around(day)
    expect history.rows(run, span) == expected_rows(run, bond, start, end - 1)
  }
}

test "a statement's rows and total agree with the model" (
  steps: List<Step>,
  from: ModelDay?,
  to: ModelDay?,
  day_in_period: ModelDay,
) {
  run = Run(steps + [:accrue(last_day)])
  for bond in ModelBond.all {
    check_range(run, bond, from, to)
    check_period(run, bond, day_in_period)
  }
}

test "every range and period is right around a gap, a coupon date and the last day accrued" {
  run = Run([
    :buy(:quarterly, 777_777, 54),
    :buy(:thirtieth, 100_000, 55),
    :sell_out(:thirtieth, 57),
    :buy(:thirtieth, 333_333, 58),
    :accrue(61),
  ])

  var ends: List<Int?> = [none]
  for day in 53..=62 { ends.push(day) }
  for bond in ModelBond.all {
    for from in ends {
      for to in ends { check_range(run, bond, from, to) }
    }

    for day in 53..=62 { check_period(run, bond, day) }
  }
}

import ./model {
  ModelBond, ModelCorrection, ModelDay, Run, Step, busy_steps, last_day, model_date, scale,
}

expect in_cents(0) == "0.0000"
expect in_cents(parts_per_cent / 3 * 2) == "0.6666"
expect in_cents(parts_per_cent - 1) == "0.9999"

fn history_of(run: Run, bond: ModelBond) -> History {
  var history = History.new(bond.name)
  for entry in run.journal { history.gather(entry) }
  history
}

// The statement's rows and total, with one space between the columns.
fn History.rows(self, run: Run, span: Span) -> List<Text> {
  @statement(run.book, span).lines()[2..].map(line => line.words().list().join(" "))
}

fn money(cents: Int) -> Text {
  if cents < 0 { "-{money(-cents)}" } else { "{cents / 100}.{(cents % 100).zero_pad(2)}" }
}

fn expected_rows(
  run: Run,
  bond: ModelBond,
  first: Int,
  last: Int,
  shows: fn(ModelCorrection) -> Bool,
) -> List<Text> {
  var rows = List<Text>(), total = 0
  for posting in run.expected_postings(bond) {
    if posting.day < first or posting.day > last { continue }
    carried = Int(i128(posting.carried) * 10_000 / scale).zero_pad(4)
    rows.push("{model_date(posting.day)} {money(posting.face)} {money(posting.cents)} 0.{carried}")
    total += posting.cents
  }

  rows.push("total {money(total)}")
  corrections = run.expected_corrections(bond).filter(shows)
  for ModelCorrection { day, cause, start, cents } in corrections {
    rows.push(
      "correction {model_date(day)} for {cause}, period from {model_date(start)}: {money(cents)}"
    )
    total += cents
  }

  if not corrections.is_empty() { rows.push("total with corrections: {money(total)}") }
  rows
}

fn check_range(run: Run, bond: ModelBond, from: Int?, to: Int?) {
  span = Span.between(from.map(day => model_date(day)), to.map(day => model_date(day)))
  (first, last) = (from else 0, to else last_day + 1)
  expect history_of(run, bond).rows(run, span)
    == expected_rows(run, bond, first, last, made => first <= made.day <= last)
}

fn check_period(run: Run, bond: ModelBond, day: Int) {
  history = history_of(run, bond)
  span = Span.coupon_period(model_date(day))
  if day >= bond.maturity() {
    expect history.rows(run, span) fails :outside_term
  } else {
    (start, end) = bond.coupons_around(day)
    expect history.rows(run, span)
      == expected_rows(run, bond, start, end - 1, made => made.start == start)
  }
}

test "a statement's rows and total agree with the model" (
  steps: List<Step>,
  from: ModelDay?,
  to: ModelDay?,
  day_in_period: ModelDay,
) {
  run = Run(steps + [:accrue(last_day)])
  for bond in ModelBond.all {
    check_range(run, bond, from, to)
    check_period(run, bond, day_in_period)
  }
}

test "every range and period is right around a gap, a coupon date and the last day accrued" {
  run = Run([
    :buy(:quarterly, 777_777, 54),
    :buy(:thirtieth, 100_000, 55),
    :sell_out(:thirtieth, 57),
    :buy(:thirtieth, 333_333, 58),
    :accrue(61),
  ])

  var ends: List<Int?> = [none]
  for day in 53..=62 { ends.push(day) }
  for bond in ModelBond.all {
    for from in ends {
      for to in ends { check_range(run, bond, from, to) }
    }

    for day in 53..=62 { check_period(run, bond, day) }
  }
}

test "a statement's corrections agree with the model over a long run" {
  run = Run(busy_steps(u64(each(0..8))))
  for bond in ModelBond.all {
    for start in bond.coupon_days { check_period(run, bond, start) }
    for day in Set.of(run.expected_corrections(bond).map(made => made.day)) {
      for end in day - 1..=day + 1 {
        check_range(run, bond, end, none)
        check_range(run, bond, none, end)
      }
    }
  }
}

test "the report for a range of accrued dates never changes" {
  steps = busy_steps(u64(each(0..8)))
  (earlier, later) = (Run(steps[..each(40, 80)]), Run(steps))
  span = Span.between(none, model_date(earlier.closed else panic("it has accrued by now")))
  for bond in ModelBond.all {
    expect history_of(later, bond).rows(later, span)
      == history_of(earlier, bond).rows(earlier, span)
  }
}

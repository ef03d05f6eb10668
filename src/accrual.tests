import ./helpers { date }

// Posts each day of a period at one face amount.
fn whole_period(terms: Terms, days: PeriodDays, face: Amount, carried: Residue) -> Accrual {
  var accrual = Accrual.new(terms, Period { start: 0, days }, carried)
  for day in 0..days { _ = accrual.post(day, face) }
  accrual
}

test "the fractions build up until they make a cent" {
  // The coupon is 0.10, so each day earns a third of a cent.
  terms = Terms { rate: 12, frequency: :monthly, matures: date("2030-05-15") }
  accrual = whole_period(terms, 30, 10, 0)
  expect accrual.postings.values().map(posting => posting.amount.units)[..6] == [0, 0, 1, 0, 0, 1]
  expect accrual.postings[0].residue == parts_per_cent / 3
  expect accrual.posted_cents() == 10
}

test "a whole period adds up to the coupon, and hands on the residue that it was given" (
  terms: Terms,
  face: Amount,
  carried: Residue,
) {
  for days in [28, 29, 30, 31, 89, 90, 91, 92, 181, 182, 183, 184, 365, 366] {
    accrual = whole_period(terms, days, face, carried)
    expect accrual.posted_cents() == terms.coupon(face).units
    expect accrual.residue == carried
  }
}

import ./bonds { Terms }
import ./helpers { date }

// Each day's amount and residue, for a whole period at one face amount.
fn whole_period(
  terms: Terms,
  days: PeriodDays,
  face: Amount,
  carried: Residue,
) -> List<(Amount, Residue)> {
  var posted = List<(Amount, Residue)>()
  for _ in 0..days {
    posted.push(split_day(terms.coupon(face), days, posted.last()?.1 else carried))
  }

  posted
}

test "the fractions build up until they make a cent" {
  // The coupon is 0.10, so each day earns a third of a cent.
  terms = Terms { rate: 12, frequency: :monthly, matures: date("2030-05-15") }
  posted = whole_period(terms, 30, 10, 0)
  expect posted.map(((amount, _)) => amount.units)[..6] == [0, 0, 1, 0, 0, 1]
  expect posted[0].1 == parts_per_cent / 3
  expect posted.sum(((amount, _)) => amount.units) == 10
}

test "a whole period adds up to the coupon, and hands on the residue that it was given" (
  terms: Terms,
  face: Amount,
  carried: Residue,
) {
  for days in [28, 29, 30, 31, 89, 90, 91, 92, 181, 182, 183, 184, 365, 366] {
    posted = whole_period(terms, days, face, carried)
    expect posted.sum(((amount, _)) => amount.units) == terms.coupon(face).units
    expect posted[days - 1].1 == carried
  }
}

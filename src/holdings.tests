test "a sale can't take what a later sale needs" {
  var holdings = Holdings.new()
  holdings.change_from(10, 100)
  holdings.change_from(20, -70)
  expect holdings.change_from(9, -0.01) fails :oversold
  expect holdings.change_from(15, -30.01) fails :oversold

  holdings.change_from(15, -30)
  expect [9, 10, 14, 15, 19, 20].map(day => holdings.face_on(day).units / 100)
    == [0, 100, 100, 70, 70, 0]
}

test "a purchase can't take a later day over the limit" {
  var holdings = Holdings.new()
  holdings.change_from(20, 1_000_000_000_000)
  expect holdings.change_from(10, 0.01) fails :too_large
}

type FewDays = Int where 0 <= it < 5
type FewCents = Int where -3 <= it <= 5

test "holdings agree with a list that has every day" (trades: List<(FewDays, FewCents)>) {
  var holdings = Holdings.new(), model = [0; 5]
  for (day, cents) in trades {
    if model[day..].any(held => held + cents < 0) {
      expect holdings.change_from(day, Money.units(cents)) fails :oversold
    } else {
      holdings.change_from(day, Money.units(cents))
      for later in day..5 { model[later] += cents }
    }

    for other, held in model { expect holdings.face_on(other).units == held }
  }
}

import ./helpers { date }

fn terms(rate: Rate, frequency: Frequency, matures: Str = "2030-05-15") -> Terms {
  Terms { rate, frequency, matures: date(matures) }
}

test "a coupon is rounded to the nearest cent, and half a cent goes up" {
  expect terms(4.25, :semiannual).coupon(1_000_000) == 21_250
  expect terms(5, :monthly).coupon(1000) == 4.17
  expect terms(1, :monthly).coupon(1000) == 0.83
  expect terms(1, :semiannual).coupon(1) == 0.01
  expect terms(1, :semiannual).coupon(0.99) == 0
  expect terms(0, :annual).coupon(1000) == 0
  expect terms(100, :annual).coupon(1_000_000_000_000) == 1_000_000_000_000
}

fn period(frequency: Frequency, matures: Str, on: Str) -> Text {
  found = terms(5, frequency, matures).period_on(date(on)) else return "none"
  "{Date.from_day_number(found.start)} +{found.days}"
}

test "a coupon date begins a new period" {
  expect period(:semiannual, "2030-05-15", "2026-05-14") == "2025-11-15 +181"
  expect period(:semiannual, "2030-05-15", "2026-05-15") == "2026-05-15 +184"
  expect period(:annual, "2030-05-15", "2024-02-29") == "2023-05-15 +366"
}

test "a short month moves only its own coupon date" {
  expect period(:semiannual, "2030-08-30", "2026-03-01") == "2026-02-28 +183"
  expect period(:semiannual, "2030-08-30", "2026-02-27") == "2025-08-30 +182"
}

test "a bond that matures at a month's end pays at each month's end" {
  expect period(:semiannual, "2030-02-28", "2023-12-01") == "2023-08-31 +182"
  expect period(:quarterly, "2030-04-30", "2026-01-30") == "2025-10-31 +92"
}

test "there's no period from maturity on, or before the calendar begins" {
  expect period(:monthly, "2030-05-15", "2030-05-14") == "2030-04-15 +30"
  expect period(:monthly, "2030-05-15", "2030-05-15") == "none"
  expect period(:monthly, "2030-05-15", "9999-12-31") == "none"
  expect period(:annual, "2030-05-15", "0000-05-14") == "none"
  expect period(:annual, "9999-12-31", "9999-12-30") == "9998-12-31 +365"
}

// The years take in a leap year, and 2100, which isn't one.
test "the periods follow one another up to maturity, with no gap or overlap" {
  frequency = each(Frequency.all)
  for matures in date("2104-01-01").through(date("2104-12-31")) {
    bond = Terms { rate: 5, frequency, matures }
    var end = matures.day_number()
    for _ in 0..6 * frequency.per_year {
      found = bond.period_on(Date.from_day_number(end - 1)) else panic("a day has no period")
      expect found.start + found.days == end
      expect bond.period_on(Date.from_day_number(found.start)) == found
      end = found.start
    }

    expect Date.from_day_number(end).year == 2098
  }
}

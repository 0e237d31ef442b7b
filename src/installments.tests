fn amounts(debt: Won, months: Months, rate: AnnualPercent) -> List<Int> {
  split(debt, months, rate).map(it => it.amount())
}

test "without interest, the last installment takes up the rounding" {
  expect amounts(1_000_000, 24, 0) == List.filled(23, 41_667) + [41_659]
  expect amounts(1_200_000, 24, 0) == List.filled(24, 50_000)
}

test "interest is charged on what's still owed" {
  expect split(100_000, 2, 12) == [
    Installment { principal: 49_751, interest: 1_000 },
    Installment { principal: 50_249, interest: 502 },
  ]
}

test "a tiny debt is paid off early, and never overpaid" {
  expect amounts(2, 4, 5.9) == [1, 1, 0, 0]
  expect amounts(0, 2, 5.9) == [0, 0]
}

test "no installment is more than the first" (debt: Won, months: Months, rate: AnnualPercent) {
  all = amounts(debt, months, rate)
  expect all.all(amount => amount <= all[0])
}

// The formula is written as a sum, since its closed form loses digits at a low rate.
fn won_from_annuity(debt: Won, months: Months, rate: AnnualPercent) -> F64 {
  growth = 1.0 + F64(rate.units) / 120_000.0
  var present_value = 0.0
  for _ in 0..months { present_value = (present_value + 1.0) / growth }
  (F64(amounts(debt, months, rate)[0]) - F64(debt) / present_value).abs()
}

// Rounding the interest down saves under a won a month, and rounding the amount up adds under one.
test "the amount is within a won of the annuity formula's" (
  debt: Won,
  months: Months,
  rate: AnnualPercent,
) {
  expect won_from_annuity(debt, months, rate) <= 1.0
}

test "interest of 624.999925 won is rounded down" {
  expect split(24_999_997, 1, 0.03) == [Installment { principal: 24_999_997, interest: 624 }]
  expect won_from_annuity(24_999_997, 1, 0.03) <= 1.0
}

import ./samples { discount }

// Each add-on has two spellings, and a fee that shows in one digit of a sum.
table Service | spellings: [Str; 2]  | fee: u16 {
  care        | ["Care", "care "]    | 1
  music       | ["뮤직", " 뮤직"]    | 100
  video       | ["뮤-직", "뮤 - 직"] | 10_000
}

type Few = Int where 1 <= it <= 4
data Asked { service: Service, is_retyped: Bool, months: Few }
type Asks = List<Asked> where it.size <= 3

test "each add-on is billed once in each month that any discount needs it" (drawn: [Asks; 3]) {
  discounts = drawn.map(
    asks => discount(
      "a",
      :won_off_plan(0),
      asks.map(it => {
        samples.add_on(
          it.service.spellings[if it.is_retyped { 1 } else { 0 }],
          it.service.fee,
          it.months,
        )
      }),
    )
  )

  expected = List.filled_by(4, at => Service.all.sum(service => {
    is_needed = drawn.any(asks => asks.any(it => it.service == service and at < it.months))
    if is_needed { Int(service.fee) } else { 0 }
  }))

  expect fees_by_month(discounts, 4) == expected
}

import ./samples { discount, family_deal }

fn needed(deal: Deal, headline: Headline) -> Quote { quote_for(deal, headline, :banner) }

// Leaves out the plan and the installments, which every headline relies on.
fn extras(quote: Quote) -> List<Condition> { copy quote.conditions[2..] }

test "the first month's price relies on every discount, and on when it rises" {
  first = needed(family_deal(), :payment_in_month(1))
  expect first.text == "갤럭시 S27 월 81,250원"
  expect extras(first) == [
    :requirement(:contract_months(24)),
    :requirement(:family_lines(3)),
    :requirement(:autopay),
    :requirement(:trade_in),
    :discount_period("웰컴", 6),
    :price_period(1, 6, 86_250),
  ]
}

test "a later month's price doesn't rely on a discount that has run out" {
  later = needed(family_deal(), :payment_in_month(7))
  expect later.price == 86_250
  expect extras(later)
    == [:requirement(:contract_months(24)), :requirement(:family_lines(3)), :requirement(:trade_in)]
}

// The trade-in isn't mentioned, so the highest payment is that of a customer who makes none.
test "a price from after the device is paid off says what comes first" {
  expect extras(needed(Deal { ..family_deal(), months: 36 }, :payment_in_month(25))) == [
    :requirement(:contract_months(24)),
    :requirement(:family_lines(3)),
    :price_period(25, 36, 96_250),
  ]
}

test "the device's price relies only on the device's discounts" {
  device = needed(family_deal(), :device_price)
  expect device.text == "갤럭시 S27 기기값 960,000원"
    and extras(device) == [:requirement(:trade_in)]
}

expect needed(family_deal(), :total).text == "갤럭시 S27 24개월 총 2,040,000원"
expect needed(family_deal(), :payment_in_month(25)) fails BadHeadline.month_is_after_offer

expect needed(
  Deal { ..family_deal(), device: none, discounts: [] },
  :device_price,
) fails BadHeadline.offer_has_no_device

test "the earliest last day is the deadline" {
  (march, april) =
    (time.Date { year: 2027, month: 3, day: 31 }, time.Date { year: 2027, month: 4, day: 1 })
  discounts = [april, march, april].map(day => discount("a", :won_off_plan(1), last_day: day))
  expect extras(needed(Deal { ..family_deal(), discounts }, :total)) == [:deadline(march)]
}

// These are small, so that most generated deals can be priced and their months often tie.
type Few = Int where 1 <= it <= 6
type Cut = plan(Few, Few?) | percent(Few, Few?) | device(Few)
type Need = lines(Few) | autopay | trade_in
type Shown = month(Few) | total | device_price

fn small_deal(cuts: [(Cut, Need)], installments: Few) -> Deal {
  discounts = cuts.first_items(8).map(((cut, need)) => {
    requirement: Requirement = match need {
      :lines(n) => :family_lines(n + 1)
      :autopay => :autopay
      :trade_in => :trade_in
    }

    match cut {
      :plan(n, months) => discount("p", :won_off_plan(n * 1_000), [requirement], months)
      :percent(n, months) => discount("c", :percent_off_plan(n), [requirement], months)
      :device(n) => discount("d", :won_off_device(n * 1_001), [requirement])
    }
  })

  device = Device { name: "a", price: 50_000, installments, annual_percent: 5.9 }
  Deal { months: 6, plan: Plan { name: "a", monthly_fee: 55_555 }, device, discounts }
}

test "a customer who does only what's stated pays the headline price, and is warned of any more" (
  cuts: List<(Cut, Need)>,
  installments: Few,
  shown: Shown,
) {
  headline: Headline = match shown {
    :month(month) => :payment_in_month(month)
    :total => :total
    :device_price => :device_price
  }

  deal = small_deal(cuts, installments)
  advertised = needed(deal, headline)
  expect advertised.price == quote_for(deal, headline, :listing).price

  earned = deal.discounts.filter(it => it.requires.all(need => match need {
    :family_lines(n) =>
      advertised.conditions.any(c => c is :requirement(:family_lines(m)) and m >= n)
    else => advertised.conditions.has(:requirement(need))
  }))

  bills = pricing.schedule(Deal { ..deal, discounts: earned }).bills
  match shown {
    :total => expect bills.sum(bill => bill.payment) == advertised.price
    :device_price => expect bills.sum(bill => bill.device) == advertised.price
    :month(month) => {
      expect bills[month - 1].payment == advertised.price
      for bill in bills.filter(bill => bill.payment > advertised.price) {
        expect advertised.conditions.any(
          c => c is :price_period(first, last, highest)
            and not (first <= bill.month <= last)
            and bill.payment <= highest
        )
      }
    }
  }
}

import ./samples { discount, family_deal }

fn payments(deal: Deal) -> List<Int> { schedule(deal).bills.map(bill => bill.payment) }

test "the payment rises when a discount ends" {
  expect payments(family_deal()) == List.filled(6, 81_250) + List.filled(18, 86_250)
  expect schedule(family_deal()).total == 2_040_000
}

test "the payment falls when the device is paid off" {
  deal = Deal { ..family_deal(), months: 36 }
  expect payments(deal)[23..26] == [86_250, 46_250, 46_250]
}

test "interest is part of the payment" {
  device = Device { name: "a", price: 100_000, installments: 2, annual_percent: 12 }
  deal = Deal { months: 3, plan: Plan { name: "a", monthly_fee: 1_000 }, device, discounts: [] }
  expect payments(deal) == [51_751, 51_751, 1_000]
}

test "percentages are each of the full fee, rounded down" {
  quarter = discount("a", :percent_off_plan(25))
  plan = Plan { name: "a", monthly_fee: 999 }
  expect payments(Deal { months: 1, plan, device: none, discounts: [quarter, quarter] }) == [501]
}

test "discounts can make the plan or the device free, but no less" {
  with_extra = each(0, 1)
  var plan_deal = family_deal(), device_deal = family_deal()
  plan_deal.discounts.push(discount("a", :won_off_plan(41_250 + with_extra)))
  device_deal.discounts.push(discount("a", :won_off_device(960_000 + with_extra)))
  if with_extra == 0 {
    expect payments(plan_deal)[0] == 40_000 and payments(device_deal)[0] == 41_250
  } else {
    expect schedule(plan_deal) fails :discounts_exceed_plan_fee
    expect schedule(device_deal) fails :discounts_exceed_device_price
  }
}

expect schedule(Deal { ..family_deal(), device: none }) fails :discounts_exceed_device_price

test "a deal can't end before the customer's commitments do" {
  var deal = Deal { ..family_deal(), months: 23 }
  expect schedule(deal) fails :installments_outlast_offer
  deal.device = Device { name: "a", price: 240_000, installments: 12, annual_percent: 0 }
  expect schedule(deal) fails :contract_outlasts_offer
}

test "every bill has a figure for add-ons if a discount requires one, even one that's free" {
  var deal = family_deal()
  expect schedule(deal).bills.all(bill => bill.add_ons is none)
  deal.discounts.push(discount("a", :won_off_plan(0), [samples.add_on("a", 0, 1)]))
  expect schedule(deal).bills.all(bill => bill.add_ons == 0)
}

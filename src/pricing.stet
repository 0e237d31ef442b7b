// What a customer pays in each month of a deal.
import json { Json }
import time
import server/store
import ./add_ons
import ./discounts { Discount }
import ./installments { AnnualPercent }
import ./values { Months, Name, Won }

pub data Plan { name: Name, monthly_fee: Won }
pub data Device { name: Name, price: Won, installments: Months, annual_percent: AnnualPercent }

// All that decides an offer's price.
pub data Deal { months: Months, plan: Plan, device: Device?, discounts: List<Discount> }

// One month's payment, and its parts.
pub data Bill {
  month: Months,
  plan_fee: Won,
  discount: Won,
  device: Won,
  interest: Won,
  add_ons: Int? = none,  // Every bill of a deal with add-ons has this, and no other does.
  payment: Int,
}

pub type Schedule { pub readonly bills: List<Bill>, pub readonly total: Int }
  // **Payments add up.** The total that's advertised is the sum of the monthly payments.
  claim @total == @bills.sum(bill => bill.payment)

pub Schedule is Json, store.Row

// Why a deal has no honest price.
pub type Unpriceable =
  | discounts_exceed_plan_fee
  | discounts_exceed_device_price
  | installments_outlast_offer
  | contract_outlasts_offer
  | add_on_outlasts_offer(discount: Name, months: Months)

pub fn schedule(deal: Deal) -> Schedule {
  claim if succeeds { result.bills.size == deal.months }
  claim if succeeds {
    every at, bill in result.bills {
      bill.month == at + 1
        and bill.plan_fee == deal.plan.monthly_fee
        and bill.discount == off_bill(deal, at + 1)
        and bill.payment
          == bill.plan_fee - bill.discount + bill.device + bill.interest + add_on_fees(deal, at + 1)
    }
  }

  claim if succeeds {
    every at, bill in result.bills {
      if deal.discounts.any(it => it.requires_add_on()) {
        bill.add_ons is some(fees) and fees == add_on_fees(deal, at + 1)
      } else {
        bill.add_ons is none
      }
    }
  }

  // The carrier never pays the customer, and the device is paid for exactly once.
  claim if succeeds {
    every bill in result.bills { bill.payment >= 0 }
  }

  claim if succeeds { result.bills.sum(bill => bill.device) == owed(deal) }

  // The installments depend on the discounts only through the device's price.
  claim if succeeds {
    every at, bill in result.bills {
      if deal.device is some(device) and at < device.installments {
        installments.split(owed(deal), device.installments, device.annual_percent)[at]
          == installments.Installment { principal: bill.device, interest: bill.interest }
      } else {
        bill.device == 0 and bill.interest == 0
      }
    }
  }

  // A deal is refused for these reasons, and no others.
  claim succeeds == can_be_priced(deal)

  // The total would leave out payments that the customer is bound to.
  if deal.device is some(device) and device.installments > deal.months {
    fail Unpriceable.installments_outlast_offer
  }

  if deal.discounts.any(
    it => it.requires.any(need => need is :contract_months(n) and n > deal.months)
  ) {
    fail Unpriceable.contract_outlasts_offer
  }

  for discount in deal.discounts {
    for need in discount.requires {
      if need is :add_on(add_on) and add_on.months > deal.months {
        fail Unpriceable.add_on_outlasts_offer(discount.name, add_on.months)
      }
    }
  }

  debt = Won.of(deal.device_price()) else fail Unpriceable.discounts_exceed_device_price
  var due = List<installments.Installment>()
  if deal.device is some(device) {
    due = installments.split(debt, device.installments, device.annual_percent)
  }

  due.grow_to(deal.months, installments.Installment { principal: 0, interest: 0 })

  has_add_ons = deal.discounts.any(it => it.requires_add_on())
  fees = add_ons.fees_by_month(deal.discounts, deal.months)
  var bills = List<Bill>()
  for at, installment in due {
    invariant bills.sum(bill => bill.device) == due[..at].sum(it => it.principal)

    bills.push(bill_for(deal, at + 1, installment, if has_add_ons { some(fees[at]) } else { none }))
  }

  Schedule { total: bills.sum(bill => bill.payment), bills }
}

// The customer's commitments end within the deal, and no discount is more than what it comes off.
pub spec fn can_be_priced(deal: Deal) -> Bool {
  (if deal.device is some(device) { device.installments <= deal.months })
    and (every discount in deal.discounts {
      every need in discount.requires {
        (if need is :contract_months(n) { n <= deal.months })
          and (if need is :add_on(add_on) { add_on.months <= deal.months })
      }
    })
    and owed(deal) >= 0
    and every at in 0..deal.months { off_bill(deal, at + 1) <= deal.plan.monthly_fee }
}

// What all of the deal's discounts take off one month's bill.
pub spec fn off_bill(deal: Deal, month: Int) -> Int {
  deal.discounts.sum(it => if it.months is some(last) and month > last {
    0
  } else {
    match it.benefit {
      :won_off_plan(won) => won
      :percent_off_plan(percent) => deal.plan.monthly_fee * percent / 100
      :won_off_device(_) => 0
    }
  })
}

pub spec fn add_on_fees(deal: Deal, month: Int) -> Int {
  add_ons.fees_in(add_ons.required_by(deal.discounts), month)
}

// The payment in a month after the deal's own, by when the installments and add-ons are over.
pub spec fn later_payment(deal: Deal, month: Int) -> Int {
  deal.plan.monthly_fee - off_bill(deal, month)
}

// What's left of the device's price after all of the deal's discounts.
pub spec fn owed(deal: Deal) -> Int {
  (deal.device?.price else 0)
    - deal.discounts.sum(it => if it.benefit is :won_off_device(won) { won } else { 0 })
}

fn bill_for(deal: Deal, month: Months, installment: installments.Installment, fees: Int?) -> Bill {
  claim succeeds == (off_bill(deal, month) <= deal.plan.monthly_fee)
  claim if succeeds { result.discount == off_bill(deal, month) }

  plan_fee = deal.plan.monthly_fee
  discount = deal.discounts.sum(it => off_plan(it, deal.plan, month))
  if discount > plan_fee { fail Unpriceable.discounts_exceed_plan_fee }

  Bill {
    month,
    plan_fee,
    discount,
    device: installment.principal,
    interest: installment.interest,
    add_ons: fees,
    payment: plan_fee - discount + installment.amount() + (fees else 0),
  }
}

// The device's price after its discounts, and before interest. It's negative if they exceed it.
pub fn Deal.device_price(self) -> Int {
  claim result == owed(self)

  (@device?.price else 0) - @discounts.sum(it => off_device(it))
}

// What each month costs once the device is paid off, and all else that ends has ended.
pub fn Deal.lasting_payment(self) -> Int {
  claim every month: Int { later_payment(self, month) <= result }
  claim result == later_payment(self, 121)  // No deal or discount has that many months.

  @plan.monthly_fee
    - @discounts.sum(it => if it.months is none { off_plan(it, @plan, 1) } else { 0 })
}

// The last day on which a customer can sign up for all of its discounts.
pub fn Deal.last_day(self) -> time.Date? { @discounts.filter_map(it => it.last_day).min() }

// A percentage is of the plan's full fee, so the order of the discounts doesn't matter.
pub fn off_plan(discount: Discount, plan: Plan, month: Int) -> Won {
  if discount.months is some(last) and month > last { return 0 }

  match discount.benefit {
    :won_off_plan(won) => won
    :percent_off_plan(percent) => plan.monthly_fee * percent / 100
    :won_off_device(_) => 0
  }
}

pub fn off_device(discount: Discount) -> Won {
  if discount.benefit is :won_off_device(won) { won } else { 0 }
}

pub spec fn differs_only_in_last_days(deal: Deal, moved: Deal) -> Bool {
  moved.months == deal.months
    and moved.plan == deal.plan
    and moved.device == deal.device
    and moved.discounts.size == deal.discounts.size
    and every at, it in deal.discounts { it.is_same_but_for_last_day(moved.discounts[at]) }
}

// **Last days change no bill,** or whether a deal has a price.
pub proof fn same_bills(deal: Deal, moved: Deal) {
  require differs_only_in_last_days(deal, moved)
  claim can_be_priced(deal) == can_be_priced(moved)
  claim if schedule(deal) returns before and schedule(moved) returns after { before == after }

  flat_map_same(
    deal.discounts,
    it => it.requires.filter_map(need => need.as_add_on()),
    moved.discounts,
    it => it.requires.filter_map(need => need.as_add_on()),
  )
  prove owed(deal) == owed(moved)
  prove every month: Int { off_bill(deal, month) == off_bill(moved, month) }
  if schedule(deal) returns before and schedule(moved) returns after {
    prove before.bills == after.bills
  }
}

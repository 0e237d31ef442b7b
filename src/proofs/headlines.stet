// Why a quote that's made from only the discounts that it relies on is true of the whole deal.
part of headlines

// A price that's billed with enough of the discounts is billed with all of them.
pub proof fn same_price(narrowed: Deal, deal: Deal, headline: Headline, price: Int) {
  require is_enough(narrowed, deal, headline)
  claim if pricing.schedule(deal) returns whole
      and pricing.schedule(narrowed) returns narrow
      and is_billed(price, headline, narrow) {
    is_billed(price, headline, whole)
  }
}

// The deal has the same installments as `narrowed`, or else none of them is over its limit.
pub spec fn is_within_limits(narrowed: Deal, deal: Deal, limits: [Int]) -> Bool {
  if deal.device is some(device)
      and owed(deal) != owed(narrowed)
      and Won.of(owed(deal)) is some(debt) {
    limits.size == device.installments
      and if installments.split(debt, device.installments, device.annual_percent) returns due {
        every at, it in due { it.principal + it.interest <= limits[at] }
      }
  }
}

// The discounts that are left out make no month dearer than the limits allow for.
proof fn no_month_is_dearer(narrowed: Deal, deal: Deal, month: Months, limits: [Int], at: Int) {
  require is_enough(narrowed, deal, :payment_in_month(month)),
    is_within_limits(narrowed, deal, limits)
  require 0 <= at < deal.months
  claim if pricing.schedule(deal) returns whole and pricing.schedule(narrowed) returns narrow {
    whole.bills[at].payment <= at_most(narrow.bills[at], limits)
      and if at >= limits.size or owed(narrowed) == owed(deal) {
        whole.bills[at].payment <= narrow.bills[at].payment
      }
  }
}

// So a period and its highest payment are as true with all of the discounts.
pub proof fn same_warning(basis: Basis, deal: Deal) {
  require is_enough(basis.deal, deal, basis.headline)
  require is_within_limits(basis.deal, deal, basis.installment_limits)
  claim if basis.headline is :payment_in_month(_)
      and quote(basis) returns quoted
      and pricing.schedule(deal) returns whole {
    warns_of_rises(quoted.conditions, quoted.price, whole)
      and keeps_to_periods(quoted.conditions, quoted.price, whole)
      and keeps_to_highest_payment(quoted.conditions, deal, whole)
  }

  limits = basis.installment_limits
  if basis.headline is :payment_in_month(month)
      and pricing.schedule(basis.deal) returns narrow
      and pricing.schedule(deal) returns whole {
    prove every at in 0..deal.months {
      whole.bills[at].payment <= at_most(narrow.bills[at], limits)
        and if at >= limits.size or owed(basis.deal) == owed(deal) {
          whole.bills[at].payment <= narrow.bills[at].payment
        }
    } by {
      no_month_is_dearer(basis.deal, deal, month, limits, at)
    }
  }
}

// Without add-ons the limits change nothing. Some bill really is more than the price, and the
// highest payment is one that the customer gets.
pub proof fn is_exact_without_add_ons(deal: Deal, month: Months, format: Format) {
  require every it in deal.discounts { not it.requires_add_on() }

  spec narrowed = relied_on(deal, :payment_in_month(month), format)
  claim if Basis(deal, :payment_in_month(month), format) returns basis
      and quote(basis) returns quoted
      and pricing.schedule(narrowed) returns narrow {
    every it in quoted.conditions {
      if it is :price_period(_, _, highest) {
        (any bill in narrow.bills { bill.payment > quoted.price })
          and ((any bill in narrow.bills { bill.payment == highest }) or any later: Int {
            later > deal.months and pricing.later_payment(narrowed, later) == highest
          })
      }
    }
  }

  if installment_limits(deal, :payment_in_month(month), format) returns limits
      and pricing.schedule(narrowed) returns narrow
      and format is not :listing {
    prove add_ons.required_by(narrowed.discounts).size == 0
    prove every at in 0..month { off_bill(narrowed, at + 1) == off_bill(narrowed, 1) }
    prove limits.size < month
    prove every limit in limits { limit <= narrow.bills[0].device + narrow.bills[0].interest }
    prove every bill in narrow.bills {
      at_most(bill, limits) <= max(bill.payment, narrow.bills[0].payment)
    }
  }
}

// A customer who gets any device discount that's left out gets at least the smallest one off.
pub proof fn limits_hold_for(deal: Deal, headline: Headline, format: Format, customer: Customer) {
  require every it in relied_on(deal, headline, format).discounts {
    it.requires.all(need => meets(customer, need))
  }

  claim if installment_limits(deal, headline, format) returns limits {
    is_within_limits(relied_on(deal, headline, format), earned_by(customer, deal), limits)
  }

  sum_gains_least(
    deal.discounts,
    it => it.requires.all(need => meets(customer, need)),
    it => is_relied_on(it, deal, headline, format),
    it => if it.benefit is :won_off_device(won) { won } else { 0 },
    smallest_left_out(deal, headline, format),
  )
}

// The discounts that a payment or a total leaves out have no add-ons.
proof fn keeps_add_ons(deal: Deal, headline: Headline, format: Format) {
  claim headline is :device_price
    or add_ons.required_by(deal.discounts.filter(it => is_relied_on(it, deal, headline, format)))
      == add_ons.required_by(deal.discounts)

  if headline is not :device_price {
    filter_flat_map(
      deal.discounts,
      it => is_relied_on(it, deal, headline, format),
      it => it.requires.filter_map(need => need.as_add_on()),
    )
  }
}

// For a customer who has earned the discounts that a headline relies on, it relies on the same
// ones.
pub proof fn earns_enough(deal: Deal, headline: Headline, format: Format, customer: Customer) {
  require every it in relied_on(deal, headline, format).discounts {
    it.requires.all(need => meets(customer, need))
  }

  claim relied_on(earned_by(customer, deal), headline, format) == relied_on(deal, headline, format)

  earned = earned_by(customer, deal)
  filter_same(
    earned.discounts,
    it => is_relied_on(it, earned, headline, format),
    it => is_relied_on(it, deal, headline, format),
  )
  filter_twice(
    deal.discounts,
    it => it.requires.all(need => meets(customer, need)),
    it => is_relied_on(it, deal, headline, format),
  )
}

proof fn filter_twice<T: Exact>(items: [T], wide: fn(T) -> Bool, narrow: fn(T) -> Bool) {
  require every it in items { wide(it) or not narrow(it) }
  claim identical(items.filter(wide).filter(narrow), items.filter(narrow))
}

// A wider filter adds nothing to a sum, or else at least the least that the narrow one leaves out.
proof fn sum_gains_least<T: Exact>(
  items: [T],
  wide: fn(T) -> Bool,
  narrow: fn(T) -> Bool,
  amount: fn(T) -> Int,
  least: Int?,
) {
  require every it in items {
    amount(it) >= 0
      and if narrow(it) {
        wide(it)
      } else {
        amount(it) == 0 or (least is some(n) and amount(it) >= n)
      }
  }

  claim items.filter(wide).sum(amount) <= items.sum(amount)
  claim items.filter(wide).sum(amount) == items.filter(narrow).sum(amount)
    or (least is some(n) and items.filter(wide).sum(amount) >= items.filter(narrow).sum(amount) + n)

  if items.size > 0 {
    sum_gains_least(items[..items.size - 1], wide, narrow, amount, least)
  }
}

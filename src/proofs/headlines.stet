// Why a quote that's made from only the discounts that it relies on is true of the whole deal.
part of headlines

// A price that's billed with enough of the discounts is billed with all of them.
pub proof fn same_price(basis: Deal, deal: Deal, headline: Headline, price: Int) {
  require is_enough(basis, deal, headline)
  claim if pricing.schedule(deal) returns whole
      and pricing.schedule(basis) returns narrow
      and is_billed(price, headline, narrow) {
    is_billed(price, headline, whole)
  }
}

// The discounts that are left out make no month dearer, unless they change its installment.
proof fn no_month_is_dearer(basis: Deal, deal: Deal, month: Months, at: Int) {
  require is_enough(basis, deal, :payment_in_month(month)), 0 <= at < deal.months
  claim if pricing.schedule(deal) returns whole and pricing.schedule(basis) returns narrow {
    if deal.device is some(device) and at < device.installments and owed(basis) != owed(deal) {
      whole.bills[at].payment <= narrow.bills[0].payment
    } else {
      whole.bills[at].payment <= narrow.bills[at].payment
    }
  }

  if pricing.schedule(deal) returns _
      and pricing.schedule(basis) returns _
      and deal.device is some(device) {
    installments.less_costs_no_more(
      owed(deal),
      owed(basis),
      device.installments,
      device.annual_percent,
    )
  }
}

// So a period that keeps clear of such installments is as true with all of the discounts.
pub proof fn same_warning(
  basis: Deal,
  deal: Deal,
  headline: Headline,
  earliest: Int,
  is_listing: Bool,
) {
  require is_enough(basis, deal, headline)
  require earliest
    == if deal.device is some(device) and owed(basis) != owed(deal) {
      device.installments + 1
    } else {
      1
    }

  claim if headline is :payment_in_month(_)
      and quote(basis, headline, earliest, is_listing) returns quoted
      and pricing.schedule(deal) returns whole {
    warns_of_rises(quoted.conditions, quoted.price, whole)
      and keeps_to_periods(quoted.conditions, quoted.price, whole)
  }

  if headline is :payment_in_month(month)
      and pricing.schedule(basis) returns narrow
      and pricing.schedule(deal) returns whole {
    prove every at in 0..deal.months {
      whole.bills[at].payment <= narrow.bills[if at + 1 < earliest { 0 } else { at }].payment
    } by {
      no_month_is_dearer(basis, deal, month, at)
    }
  }
}

// A highest payment holds with all of the discounts too, wherever its period is.
pub proof fn same_cap(basis: Deal, deal: Deal, headline: Headline, conditions: [Condition]) {
  require is_enough(basis, deal, headline)
  claim if headline is :payment_in_month(_)
      and pricing.schedule(basis) returns narrow
      and pricing.schedule(deal) returns whole
      and caps_every_bill(conditions, basis, narrow) {
    caps_every_bill(conditions, deal, whole)
  }

  if headline is :payment_in_month(month)
      and pricing.schedule(basis) returns narrow
      and pricing.schedule(deal) returns whole {
    prove every at in 0..deal.months {
      whole.bills[at].payment <= max(narrow.bills[0].payment, narrow.bills[at].payment)
    } by {
      no_month_is_dearer(basis, deal, month, at)
    }
  }
}

// For a customer who has earned the discounts that a headline relies on, it relies on the same
// ones.
pub proof fn earns_enough(deal: Deal, headline: Headline, customer: Customer) {
  require every it in relied_on(deal, headline).discounts {
    it.requires.all(need => meets(customer, need))
  }

  claim relied_on(earned_by(customer, deal), headline) == relied_on(deal, headline)

  earned = earned_by(customer, deal)
  filter_same(
    earned.discounts,
    it => is_relied_on(it, earned, headline),
    it => is_relied_on(it, deal, headline),
  )
  filter_twice(
    deal.discounts,
    it => it.requires.all(need => meets(customer, need)),
    it => is_relied_on(it, deal, headline),
  )
}

proof fn filter_twice<T: Exact>(items: [T], wide: fn(T) -> Bool, narrow: fn(T) -> Bool) {
  require every it in items { wide(it) or not narrow(it) }
  claim identical(items.filter(wide).filter(narrow), items.filter(narrow))
}

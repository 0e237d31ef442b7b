// Why a quote that's made from only the discounts that it relies on is true of the whole deal.
part of headlines

// **No hidden conditions.** A customer who does what an edition asks, and gets just the discounts
// that they qualify for, is billed its price.
pub proof fn price_is_within_reach(
  deal: Deal,
  headline: Headline,
  format: Format,
  customer: Customer,
) {
  claim if quote_for(deal, headline, format) returns quote
      and follows(customer, quote.conditions)
      and pricing.schedule(earned_by(customer, deal)) returns theirs {
    is_billed(quote.price, headline, theirs)
  }

  if quote_for(deal, headline, format) returns quote and follows(customer, quote.conditions) {
    quoted = relied_on(deal, headline, format)
    earned = earned_by(customer, deal)
    reliance.earns_enough(deal, headline, format, customer)
    same_price(quoted, earned, headline, quote.price)
  }
}

// **The highest payment is the highest.** That same customer never gets a bill for more than the
// edition states, during the offer or after it.
pub proof fn no_bill_is_higher(deal: Deal, headline: Headline, format: Format, customer: Customer) {
  claim if quote_for(deal, headline, format) returns quote
      and follows(customer, quote.conditions)
      and pricing.schedule(earned_by(customer, deal)) returns theirs {
    keeps_to_highest_payment(quote.conditions, earned_by(customer, deal), theirs)
  }

  if quote_for(deal, headline, format) returns quote and follows(customer, quote.conditions) {
    reliance.earns_enough(deal, headline, format, customer)
    reliance.limits_hold_for(deal, headline, format, customer)
    if Basis(deal, headline, format) returns basis {
      same_warning(basis, earned_by(customer, deal))
    }
  }
}

// **Last days change no headline's price,** in any format.
pub proof fn same_prices(deal: Deal, moved: Deal, headline: Headline, format: Format) {
  require pricing.differs_only_in_last_days(deal, moved)
  claim if quote_for(deal, headline, format) returns before
      and quote_for(moved, headline, format) returns after
      and pricing.schedule(deal) returns _
      and pricing.schedule(moved) returns _ {
    before.price == after.price
  }

  pricing.same_bills(deal, moved)
}

// A price that's billed with enough of the discounts is billed with all of them.
pub proof fn same_price(narrowed: Deal, deal: Deal, headline: Headline, price: Int) {
  require is_enough(narrowed, deal, headline)
  claim if pricing.schedule(deal) returns whole
      and pricing.schedule(narrowed) returns narrow
      and is_billed(price, headline, narrow) {
    is_billed(price, headline, whole)
  }
}

// The discounts that are left out make no month dearer than the limits allow for.
proof fn no_month_is_dearer(narrowed: Deal, deal: Deal, month: Months, limits: [Int], at: Int) {
  require is_enough(narrowed, deal, :payment_in_month(month)),
    is_within_limits(narrowed, deal, limits)
  require 0 <= at < deal.months
  claim if pricing.schedule(deal) returns whole and pricing.schedule(narrowed) returns narrow {
    whole.bills[at].payment <= at_most(narrow.bills[at], limits)
      and if at >= limits.size or owed(narrowed) == owed(deal) {
        whole.bills[at].payment <= narrow.bills[at].payment
      }
  }
}

// So a period and its highest payment are as true with all of the discounts.
pub proof fn same_warning(basis: Basis, deal: Deal) {
  require is_enough(basis.deal, deal, basis.headline)
  require is_within_limits(basis.deal, deal, basis.installment_limits)
  claim if basis.headline is :payment_in_month(_)
      and quote_from(basis) returns quoted
      and pricing.schedule(deal) returns whole {
    warns_of_rises(quoted.conditions, quoted.price, whole)
      and keeps_to_periods(quoted.conditions, quoted.price, whole)
      and keeps_to_highest_payment(quoted.conditions, deal, whole)
  }

  limits = basis.installment_limits
  if basis.headline is :payment_in_month(month)
      and pricing.schedule(basis.deal) returns narrow
      and pricing.schedule(deal) returns whole {
    prove every at in 0..deal.months {
      whole.bills[at].payment <= at_most(narrow.bills[at], limits)
        and if at >= limits.size or owed(basis.deal) == owed(deal) {
          whole.bills[at].payment <= narrow.bills[at].payment
        }
    } by {
      no_month_is_dearer(basis.deal, deal, month, limits, at)
    }
  }
}

// Without add-ons the limits change nothing. Some bill really is more than the price, and the
// highest payment is one that the customer gets.
pub proof fn is_exact_without_add_ons(deal: Deal, month: Months, format: Format) {
  require every it in deal.discounts { not it.requires_add_on() }

  spec narrowed = relied_on(deal, :payment_in_month(month), format)
  claim if Basis(deal, :payment_in_month(month), format) returns basis
      and quote_from(basis) returns quoted
      and pricing.schedule(narrowed) returns narrow {
    every it in quoted.conditions {
      if it is :price_period(_, _, highest) {
        (any bill in narrow.bills { bill.payment > quoted.price })
          and ((any bill in narrow.bills { bill.payment == highest }) or any later: Int {
            later > deal.months and pricing.later_payment(narrowed, later) == highest
          })
      }
    }
  }

  if reliance.installment_limits(deal, :payment_in_month(month), format) returns limits
      and pricing.schedule(narrowed) returns narrow
      and format is not :listing {
    prove add_ons.required_by(narrowed.discounts).size == 0
    prove every at in 0..month { off_bill(narrowed, at + 1) == off_bill(narrowed, 1) }
    prove limits.size < month
    prove every limit in limits { limit <= narrow.bills[0].device + narrow.bills[0].interest }
    prove every bill in narrow.bills {
      at_most(bill, limits) <= max(bill.payment, narrow.bills[0].payment)
    }
  }
}

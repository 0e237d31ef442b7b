// Why a basis holds for any customer who gets its discounts, whichever others they get.
part of reliance

// A customer who gets any device discount that's left out gets at least the smallest one off.
pub proof fn limits_hold_for(deal: Deal, headline: Headline, format: Format, customer: Customer) {
  require every it in relied_on(deal, headline, format).discounts {
    it.requires.all(need => meets(customer, need))
  }

  claim if installment_limits(deal, headline, format) returns limits {
    is_within_limits(relied_on(deal, headline, format), earned_by(customer, deal), limits)
  }

  sum_gains_least(
    deal.discounts,
    it => it.requires.all(need => meets(customer, need)),
    it => is_relied_on(it, deal, headline, format),
    it => if it.benefit is :won_off_device(won) { won } else { 0 },
    smallest_left_out(deal, headline, format),
  )
}

// The discounts that a payment or a total leaves out have no add-ons.
proof fn keeps_add_ons(deal: Deal, headline: Headline, format: Format) {
  claim headline is :device_price
    or add_ons.required_by(deal.discounts.filter(it => is_relied_on(it, deal, headline, format)))
      == add_ons.required_by(deal.discounts)

  if headline is not :device_price {
    filter_flat_map(
      deal.discounts,
      it => is_relied_on(it, deal, headline, format),
      it => it.requires.filter_map(need => need.as_add_on()),
    )
  }
}

// For a customer who has earned the discounts that a headline relies on, it relies on the same
// ones.
pub proof fn earns_enough(deal: Deal, headline: Headline, format: Format, customer: Customer) {
  require every it in relied_on(deal, headline, format).discounts {
    it.requires.all(need => meets(customer, need))
  }

  claim relied_on(earned_by(customer, deal), headline, format) == relied_on(deal, headline, format)

  earned = earned_by(customer, deal)
  filter_same(
    earned.discounts,
    it => is_relied_on(it, earned, headline, format),
    it => is_relied_on(it, deal, headline, format),
  )
  filter_twice(
    deal.discounts,
    it => it.requires.all(need => meets(customer, need)),
    it => is_relied_on(it, deal, headline, format),
  )
}

proof fn filter_twice<T: Exact>(items: [T], wide: fn(T) -> Bool, narrow: fn(T) -> Bool) {
  require every it in items { wide(it) or not narrow(it) }
  claim identical(items.filter(wide).filter(narrow), items.filter(narrow))
}

// A wider filter adds nothing to a sum, or else at least the least that the narrow one leaves out.
proof fn sum_gains_least<T: Exact>(
  items: [T],
  wide: fn(T) -> Bool,
  narrow: fn(T) -> Bool,
  amount: fn(T) -> Int,
  least: Int?,
) {
  require every it in items {
    amount(it) >= 0
      and if narrow(it) {
        wide(it)
      } else {
        amount(it) == 0 or (least is some(n) and amount(it) >= n)
      }
  }

  claim items.filter(wide).sum(amount) <= items.sum(amount)
  claim items.filter(wide).sum(amount) == items.filter(narrow).sum(amount)
    or (least is some(n) and items.filter(wide).sum(amount) >= items.filter(narrow).sum(amount) + n)

  if items.size > 0 {
    sum_gains_least(items[..items.size - 1], wide, narrow, amount, least)
  }
}

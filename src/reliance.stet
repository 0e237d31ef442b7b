// Which of a deal's discounts an edition relies on, and what the others could do to its bills.
part proofs/reliance

import ./add_ons
import ./discounts { Discount }
import ./headlines { Headline }
import ./installments
import ./pricing { Deal, off_bill, owed }
import ./requirements { Customer, meets }
import ./sentences { Format }
import ./values { Won }

// What one edition's quote is worked out from. Only `Basis.new` makes one, so its parts agree.
pub type Basis {
  pub readonly headline: Headline,
  pub readonly format: Format,
  pub readonly deal: Deal,  // This has only the discounts that the edition relies on.
  // These allow for the device discounts that it doesn't.
  pub readonly installment_limits: List<Int>,
}

pub fn Basis.new(deal: Deal, headline: Headline, format: Format) -> Basis {
  Basis {
    headline,
    format,
    deal: relied_on(deal, headline, format),
    installment_limits: installment_limits(deal, headline, format),
  }
}

// A price period promises that none of its months costs more. A month whose installment is only
// known by its limit might, so the period doesn't reach back into those.
pub fn Basis.earliest_period_month(self) -> Int { @installment_limits.size + 1 }

// Returns the deal without the discounts that make no difference to this edition. Its quote has
// the same price as the whole deal's, and only the conditions that the price needs.
pub fn relied_on(deal: Deal, headline: Headline, format: Format) -> Deal {
  claim is_enough(result, deal, headline)
  claim if format is :listing { result == deal }
  claim every discount in result.discounts { deal.discounts.has(discount) }
  claim if pricing.can_be_priced(deal) { pricing.can_be_priced(result) }
  claim if headline is :payment_in_month(month) {
    every discount in deal.discounts {
      if pricing.off_plan(discount, deal.plan, month) > 0 { result.discounts.has(discount) }
    }
  }

  proof keeps_add_ons(deal, headline, format)
  Deal { ..deal, discounts: deal.discounts.filter(it => is_relied_on(it, deal, headline, format)) }
}

// A listing shows every payment and the total, so it relies on every discount.
//
// A discount that requires an add-on puts its fee on the bills, even where it takes nothing off.
// Without that discount, a monthly price, its highest payment or a total could be less than what
// the listing shows. A device's price has no such fees.
pub fn is_relied_on(discount: Discount, deal: Deal, headline: Headline, format: Format) -> Bool {
  format is :listing
    or lowers_price(discount, deal, headline)
    or (headline is not :device_price and discount.requires_add_on())
}

fn lowers_price(discount: Discount, deal: Deal, headline: Headline) -> Bool {
  lowers_device = pricing.off_device(discount) > 0
  match headline {
    :payment_in_month(month) => pricing.off_plan(discount, deal.plan, month) > 0
      or (lowers_device and deal.device is some(device) and month <= device.installments)
    :total => lowers_device or pricing.off_plan(discount, deal.plan, 1) > 0
    :device_price => lowers_device
  }
}

// The most that each installment can be, for a customer who also gets some of the device discounts
// that the edition doesn't rely on. It's empty if there are none. Such a discount never raises the
// first installment, but the last ones take up the rounding, so it may raise those.
pub fn installment_limits(deal: Deal, headline: Headline, format: Format) -> List<Int> {
  claim if succeeds {
    is_within_limits(relied_on(deal, headline, format), deal, result)
  }

  // There are none unless a device discount is left out, and none is over the first installment.
  claim if succeeds and not result.is_empty() {
    deal.device is some(device)
      and result.size == device.installments
      and (any it in deal.discounts {
        pricing.off_device(it) > 0 and not is_relied_on(it, deal, headline, format)
      })
  }

  claim if succeeds
      and deal.device is some(device)
      and Won.of(owed(relied_on(deal, headline, format))) is some(debt)
      and installments.split(debt, device.installments, device.annual_percent) returns due {
    every limit in result { limit <= due[0].principal + due[0].interest }
  }

  device = deal.device else return []
  smallest = smallest_left_out(deal, headline, format) else return []
  most_owed = Won.of(relied_on(deal, headline, format).device_price() - smallest)
    else fail pricing.Unpriceable.discounts_exceed_device_price

  proof sum_gains_least(
    deal.discounts,
    _ => true,
    it => is_relied_on(it, deal, headline, format),
    it => if it.benefit is :won_off_device(won) { won } else { 0 },
    smallest,
  )
  installments.limits(deal.device_price(), most_owed, device.installments, device.annual_percent)
}

fn smallest_left_out(deal: Deal, headline: Headline, format: Format) -> Int? {
  claim if result is some(won) {
    won > 0 and any it in deal.discounts {
      pricing.off_device(it) == won and not is_relied_on(it, deal, headline, format)
    }
  }

  claim every it in deal.discounts {
    if pricing.off_device(it) > 0 and not is_relied_on(it, deal, headline, format) {
      result is some(won) and won <= pricing.off_device(it)
    }
  }

  deal.discounts
    .filter(it => pricing.off_device(it) > 0 and not is_relied_on(it, deal, headline, format))
    .map(it => Int(pricing.off_device(it)))
    .min()
}

// Whether `narrowed` is the deal with only some of its discounts, which take off as much as all of
// them do wherever the headline looks, and no more anywhere else. A payment or a total also needs
// the same add-ons.
pub spec fn is_enough(narrowed: Deal, deal: Deal, headline: Headline) -> Bool {
  narrowed.months == deal.months
    and narrowed.plan == deal.plan
    and narrowed.device == deal.device
    and (every month: Int { off_bill(narrowed, month) <= off_bill(deal, month) })
    and owed(narrowed) >= owed(deal)
    and (headline is :device_price
      or add_ons.required_by(narrowed.discounts) == add_ons.required_by(deal.discounts))
    and match headline {
      :payment_in_month(month) => off_bill(narrowed, month) == off_bill(deal, month)
        and (if deal.device is some(device) and month <= device.installments {
          owed(narrowed) == owed(deal)
        })
      :total => owed(narrowed) == owed(deal)
        and every at in 0..deal.months { off_bill(narrowed, at + 1) == off_bill(deal, at + 1) }
      :device_price => owed(narrowed) == owed(deal)
    }
}

// The deal has the same installments as `narrowed`, or else none of them is over its limit.
pub spec fn is_within_limits(narrowed: Deal, deal: Deal, limits: [Int]) -> Bool {
  if deal.device is some(device)
      and owed(deal) != owed(narrowed)
      and Won.of(owed(deal)) is some(debt) {
    limits.size == device.installments
      and if installments.split(debt, device.installments, device.annual_percent) returns due {
        every at, it in due { it.principal + it.interest <= limits[at] }
      }
  }
}

// The deal with just the discounts whose requirements this customer meets.
pub spec fn earned_by(customer: Customer, deal: Deal) -> Deal {
  Deal {
    ..deal,
    discounts: deal.discounts.filter(it => it.requires.all(need => meets(customer, need))),
  }
}

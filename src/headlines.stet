// The prices that an offer can advertise, and the conditions that each one relies on.
part proofs/headlines

import json { Json }
import time
import ./add_ons
import ./discounts { Discount }
import ./pricing { Deal, Device, Plan, Schedule, off_bill, owed }
import ./reliance { Basis, earned_by, is_enough, is_within_limits, relied_on }
import ./requirements { Customer, Requirement, meets }
import ./sentences { Format }
import ./values { Months, Name, Won }

pub type Headline = payment_in_month(Months) | total | device_price
pub Headline is Json

// Something that a customer has to do or to know to get a price.
pub type Condition =
  | plan(Plan)
  | installments(Device)
  | requirement(Requirement)
  | discount_period(name: Name, months: Months)
  | price_period(first: Months, last: Months, highest_payment: Int)
  | deadline(time.Date)

// A headline with its price filled in, and all that has to be said beside it.
pub data Quote { text: Text, price: Int, conditions: List<Condition> }

pub type BadHeadline = month_is_after_offer | offer_has_no_device

// The price of one edition's headline, and the conditions that its fine print has to give.
pub fn quote_for(deal: Deal, headline: Headline, format: Format) -> Quote {
  claim if succeeds { result == quote_from(Basis(deal, headline, format)) }

  // The conditions have the terms of every discount that went into the price. A listing's have
  // those of all the deal's discounts.
  claim if succeeds {
    states_terms(result.conditions, relied_on(deal, headline, format), headline, format)
  }

  claim if succeeds and format is :listing {
    states_terms(result.conditions, deal, headline, format)
  }

  // **One price.** In every format, it's what the whole offer's bills come to.
  claim if succeeds and pricing.schedule(deal) returns whole {
    is_billed(result.price, headline, whole)
  }

  // **No price ends unannounced.** If a monthly price needs a discount that ends, the conditions
  // say how long that lasts, however few months the offer has. Every listing says so of them all.
  claim if succeeds {
    every discount in deal.discounts {
      if discount.months is some(months)
          and (format is :listing
            or (headline is :payment_in_month(month)
              and pricing.off_plan(discount, deal.plan, month) > 0)) {
        result.conditions.has(:discount_period(discount.name, months))
      }
    }
  }

  // **No edition contradicts the listing.** With all of the offer's discounts, no month of a stated
  // period costs more than the price, and no other month costs more than is stated.
  claim if succeeds and headline is :payment_in_month(_) and pricing.schedule(deal) returns whole {
    warns_of_rises(result.conditions, result.price, whole)
      and keeps_to_periods(result.conditions, result.price, whole)
  }

  basis = Basis(deal, headline, format)
  quote = quote_from(basis)

  // What's true with the quoted discounts is true with all of them.
  proof same_price(basis.deal, deal, headline, quote.price)
  proof same_warning(basis, deal)
  quote
}

// The price and the conditions come from the same discounts, so none can lower the price unsaid.
fn quote_from(basis: Basis) -> Quote {
  spec deal = basis.deal
  spec headline = basis.headline
  spec limits = basis.installment_limits
  claim if succeeds {
    states_terms(result.conditions, deal, headline, basis.format)
  }

  // **The advertised price is what's billed.**
  claim if succeeds { is_billed(result.price, headline, pricing.schedule(deal)) }

  // A customer reads the words, so they end with that price.
  claim if succeeds { result.text.ends_with(" {result.price.with_commas()}원") }

  // **No rise goes unannounced.** A monthly price has a period if any month costs more. Its months
  // are all those around the headline's that don't, and its highest payment is the highest bill,
  // during the deal or after it.
  claim if succeeds and headline is :payment_in_month(_) {
    warns_of_rises(result.conditions, result.price, pricing.schedule(deal))
      and every bill in pricing.schedule(deal).bills {
        if at_most(bill, limits) > result.price {
          any it in result.conditions { it is :price_period(_, _, _) }
        }
      }
  }

  claim if succeeds {
    every it in result.conditions {
      if it is :price_period(first, last, highest) {
        headline is :payment_in_month(month)
          and is_true_period(first, last, highest, month, limits, deal, pricing.schedule(deal))
      }
    }
  }

  // **No surprises.** A customer who does what the conditions ask is refused no discount.
  claim every customer: Customer {
    if succeeds and follows(customer, result.conditions) {
      every discount in deal.discounts { discount.requires.all(need => meets(customer, need)) }
    }
  }

  schedule = pricing.schedule(basis.deal)
  var conditions = terms_of(basis.deal, basis.headline, basis.format)
  subject = basis.deal.device?.name else basis.deal.plan.name
  match basis.headline {
    :payment_in_month(month) => {
      bill = schedule.bills.get(month - 1) else fail BadHeadline.month_is_after_offer
      if price_period(basis, schedule, month) is some(period) { conditions.push(period) }
      Quote { text: "{subject} 월 {bill.payment.with_commas()}원", price: bill.payment, conditions }
    }
    :total => {
      text = "{subject} {basis.deal.months}개월 총 {schedule.total.with_commas()}원"
      Quote { text, price: schedule.total, conditions }
    }
    :device_price => {
      if basis.deal.device is none { fail BadHeadline.offer_has_no_device }
      price = basis.deal.device_price()
      Quote { text: "{subject} 기기값 {price.with_commas()}원", price, conditions }
    }
  }
}

fn terms_of(deal: Deal, headline: Headline, format: Format) -> List<Condition> {
  claim states_terms(result, deal, headline, format)
  claim every it in result { it is not :price_period(_, _, _) }

  var terms: List<Condition> = [:plan(deal.plan)]
  if deal.device is some(device) { terms.push(:installments(device)) }
  terms.append(requirement_terms(deal.discounts))
  terms.append(period_terms(deal, headline, format))
  if deal.last_day() is some(day) { terms.push(:deadline(day)) }
  terms
}

fn requirement_terms(discounts: [Discount]) -> List<Condition> {
  claim states_requirements(result, discounts)
  claim every it in result { it is :requirement(_) }

  needs = discounts.flat_map(it => copy it.requires)
  requirements.strictest(needs).map(need => Condition.requirement(need))
}

// A customer goes on paying after the offer's months, so a monthly price needs the end of every
// discount, and so do a listing's payments. Other editions only speak for the offer's months.
fn period_terms(deal: Deal, headline: Headline, format: Format) -> List<Condition> {
  claim states_periods(result, deal, headline, format)
  claim every it in result { it is :discount_period(_, _) }

  var periods = List<Condition>()
  for discount in deal.discounts {
    if discount.months is some(months)
        and (format is :listing or headline is :payment_in_month(_) or months < deal.months) {
      periods.push_unique(:discount_period(discount.name, months))
    }
  }

  periods
}

// If some month costs more than the advertised one, returns the months around it that don't. A
// customer goes on paying after the deal's months, so the highest payment counts those bills too.
fn price_period(basis: Basis, schedule: Schedule, month: Months) -> Condition? {
  require month <= schedule.bills.size
  claim match result {
    none => every bill in schedule.bills {
      at_most(bill, basis.installment_limits) <= schedule.bills[month - 1].payment
    }
    some(period) => period is :price_period(first, last, highest)
      and is_true_period(
        first, last, highest, month, basis.installment_limits, basis.deal, schedule,
      )
  }

  payments = schedule.bills.map(bill => bill.payment)
  ceilings = schedule.bills.map(bill => {
    limit = basis.installment_limits.get(bill.month - 1) else return bill.payment
    bill.payment + max(limit - bill.device - bill.interest, 0)
  })

  (price, highest) = (payments[month - 1], try ceilings.max())
  if highest == price { return none }

  var first = month, last = month
  while first > basis.earliest_period_month() and payments[first - 2] <= price { first -= 1 }
  while last < payments.size and payments[last] <= price { last += 1 }
  :price_period(first, last, max(highest, basis.deal.lasting_payment()))
}

pub spec fn is_billed(price: Int, headline: Headline, schedule: Schedule) -> Bool {
  match headline {
    :payment_in_month(month) =>
      schedule.bills.get(month - 1) is some(bill) and price == bill.payment
    :total => price == schedule.bills.sum(bill => bill.payment)
    :device_price => price == schedule.bills.sum(bill => bill.device)
  }
}

// Each month that costs more than the price is outside a stated period, and within its highest
// payment.
pub spec fn warns_of_rises(conditions: [Condition], price: Int, schedule: Schedule) -> Bool {
  every at, bill in schedule.bills {
    if bill.payment > price {
      any it in conditions {
        it is :price_period(first, last, highest)
          and not (first <= at + 1 <= last)
          and bill.payment <= highest
      }
    }
  }
}

// No month of a stated period costs more than the price.
pub spec fn keeps_to_periods(conditions: [Condition], price: Int, schedule: Schedule) -> Bool {
  every it in conditions {
    if it is :price_period(first, last, _) {
      every at, bill in schedule.bills {
        if first <= at + 1 <= last { bill.payment <= price }
      }
    }
  }
}

// No bill is more than a stated highest payment, in the deal's months or in any month after them.
pub spec fn keeps_to_highest_payment(
  conditions: [Condition],
  deal: Deal,
  schedule: Schedule,
) -> Bool {
  every it in conditions {
    if it is :price_period(_, _, highest) { is_never_exceeded(highest, deal, schedule) }
  }
}

spec fn is_never_exceeded(highest: Int, deal: Deal, schedule: Schedule) -> Bool {
  (every bill in schedule.bills { bill.payment <= highest }) and every month: Int {
    if month > deal.months { pricing.later_payment(deal, month) <= highest }
  }
}

// A bill's payment, or what it would be with its installment's limit if that's more.
spec fn at_most(bill: pricing.Bill, limits: [Int]) -> Int {
  limit = limits.get(bill.month - 1) else return bill.payment
  max(bill.payment, bill.payment - bill.device - bill.interest + limit)
}

// The period is every month around `month` that costs no more, back to the last limit at most, and
// `highest` is the most that a bill can be, during the deal or after it.
spec fn is_true_period(
  first: Int,
  last: Int,
  highest: Int,
  month: Int,
  limits: [Int],
  deal: Deal,
  schedule: Schedule,
) -> Bool {
  bills = schedule.bills
  if not (1 <= first <= month <= last <= bills.size) { return false }

  (price, earliest) = (bills[month - 1].payment, limits.size + 1)
  (every at in first - 1..last { bills[at].payment <= price })
    and (first >= earliest or first == month)
    and (first <= earliest or bills[first - 2].payment > price)
    and (last == bills.size or bills[last].payment > price)
    and (any bill in bills { at_most(bill, limits) > price })
    and (every bill in bills { at_most(bill, limits) <= highest })
    and is_never_exceeded(highest, deal, schedule)
    and ((any bill in bills { at_most(bill, limits) == highest }) or any later: Int {
      later > deal.months and pricing.later_payment(deal, later) == highest
    })
}

// The conditions name the plan and the installments, ask at least as much as each discount does,
// and say when each one runs out or closes.
pub spec fn states_terms(
  conditions: [Condition],
  deal: Deal,
  headline: Headline,
  format: Format,
) -> Bool {
  conditions.has(:plan(deal.plan))
    and (if deal.device is some(device) { conditions.has(:installments(device)) })
    and states_requirements(conditions, deal.discounts)
    and states_periods(conditions, deal, headline, format)
    and every discount in deal.discounts {
      if discount.last_day is some(day) {
        any it in conditions { it is :deadline(stated) and stated <= day }
      }
    }
}

spec fn states_requirements(conditions: [Condition], discounts: [Discount]) -> Bool {
  every discount in discounts {
    every need in discount.requires {
      any it in conditions { it is :requirement(stated) and stated.includes(need) }
    }
  }
}

spec fn states_periods(
  conditions: [Condition],
  deal: Deal,
  headline: Headline,
  format: Format,
) -> Bool {
  every discount in deal.discounts {
    if discount.months is some(months)
        and (format is :listing or headline is :payment_in_month(_) or months < deal.months) {
      conditions.has(:discount_period(discount.name, months))
    }
  }
}

pub spec fn follows(customer: Customer, conditions: [Condition]) -> Bool {
  every it in conditions {
    if it is :requirement(stated) { meets(customer, stated) }
  }
}

// An edition is one headline in one format, with its fine print.
import server/store
import ./fine_print { Library, Line }
import ./headlines { Basis, Headline, Quote }
import ./pricing { Deal, Schedule }
import ./requirements { Customer }
import ./sentences { Format }

// Only `assemble` makes one, and only an Edition can be released.
pub type Edition {
  pub readonly headline: Headline,
  pub readonly format: Format,
  pub readonly quote: Quote,
  pub readonly lines: List<Line>,
  pub readonly schedule: Schedule?,  // Only a listing has this.
}
  // allow(slow-guard): the limits on a draft allow a few hundred conditions at most.
  claim every condition in @quote.conditions { @lines.any(line => line.discloses.has(condition)) }

pub Edition is store.Row

pub fn quote_for(deal: Deal, headline: Headline, format: Format) -> Quote {
  claim if succeeds { result == headlines.quote(Basis(deal, headline, format)) }

  // The conditions have the terms of every discount that went into the price. A listing's have
  // those of all the deal's discounts.
  claim if succeeds {
    headlines.states_terms(
      result.conditions,
      headlines.relied_on(deal, headline, format),
      headline,
      format,
    )
  }

  claim if succeeds and format is :listing {
    headlines.states_terms(result.conditions, deal, headline, format)
  }

  // **One price.** In every format, it's what the whole offer's bills come to.
  claim if succeeds and pricing.schedule(deal) returns whole {
    headlines.is_billed(result.price, headline, whole)
  }

  // **No price ends unannounced.** If a monthly price needs a discount that ends, the conditions
  // say how long that lasts, however few months the offer has. Every listing says so of them all.
  claim if succeeds {
    every discount in deal.discounts {
      if discount.months is some(months)
          and (format is :listing
            or (headline is :payment_in_month(month)
              and pricing.off_plan(discount, deal.plan, month) > 0)) {
        result.conditions.has(:discount_period(discount.name, months))
      }
    }
  }

  // **No edition contradicts the listing.** With all of the offer's discounts, no month of a stated
  // period costs more than the price, and no other month costs more than is stated.
  claim if succeeds and headline is :payment_in_month(_) and pricing.schedule(deal) returns whole {
    headlines.warns_of_rises(result.conditions, result.price, whole)
      and headlines.keeps_to_periods(result.conditions, result.price, whole)
  }

  basis = Basis(deal, headline, format)
  quote = headlines.quote(basis)

  // What's true with the quoted discounts is true with all of them.
  proof headlines.same_price(basis.deal, deal, headline, quote.price)
  proof headlines.same_warning(basis, deal)
  quote
}

// **No hidden conditions.** A customer who does what an edition asks, and gets just the discounts
// that they qualify for, is billed its price.
pub proof fn price_is_within_reach(
  deal: Deal,
  headline: Headline,
  format: Format,
  customer: Customer,
) {
  claim if quote_for(deal, headline, format) returns quote
      and headlines.follows(customer, quote.conditions)
      and pricing.schedule(headlines.earned_by(customer, deal)) returns theirs {
    headlines.is_billed(quote.price, headline, theirs)
  }

  if quote_for(deal, headline, format) returns quote
      and headlines.follows(customer, quote.conditions) {
    quoted = headlines.relied_on(deal, headline, format)
    earned = headlines.earned_by(customer, deal)
    headlines.earns_enough(deal, headline, format, customer)
    headlines.same_price(quoted, earned, headline, quote.price)
  }
}

// **The highest payment is the highest.** That same customer never gets a bill for more than the
// edition states, during the offer or after it.
pub proof fn no_bill_is_higher(deal: Deal, headline: Headline, format: Format, customer: Customer) {
  claim if quote_for(deal, headline, format) returns quote
      and headlines.follows(customer, quote.conditions)
      and pricing.schedule(headlines.earned_by(customer, deal)) returns theirs {
    headlines.keeps_to_highest_payment(
      quote.conditions,
      headlines.earned_by(customer, deal),
      theirs,
    )
  }

  if quote_for(deal, headline, format) returns quote
      and headlines.follows(customer, quote.conditions) {
    headlines.earns_enough(deal, headline, format, customer)
    headlines.limits_hold_for(deal, headline, format, customer)
    if Basis(deal, headline, format) returns basis {
      headlines.same_warning(basis, headlines.earned_by(customer, deal))
    }
  }
}

// **Last days change no headline's price,** in any format.
pub proof fn same_prices(deal: Deal, moved: Deal, headline: Headline, format: Format) {
  require pricing.differs_only_in_last_days(deal, moved)
  claim if quote_for(deal, headline, format) returns before
      and quote_for(moved, headline, format) returns after
      and pricing.schedule(deal) returns _
      and pricing.schedule(moved) returns _ {
    before.price == after.price
  }

  pricing.same_bills(deal, moved)
}

// Fails with Withheld if the approved sentences can't disclose every condition in the space.
pub fn assemble(deal: Deal, headline: Headline, format: Format, library: Library) -> Edition {
  // It has this deal's quote, so all that `quote_for` claims is true of it.
  claim if succeeds {
    result.headline == headline and result.format == format and belongs_to(result, deal)
  }

  // **Full disclosure,** in approved words that are only about this quote and fit this format.
  claim if succeeds {
    fine_print.discloses_all(result.lines, result.quote.conditions)
      and has_approved_words(result, library)
      and fine_print.discloses_only(result.lines, result.quote.conditions)
      and sentences.columns_of(result.fine_print()) <= result.format.space
  }

  // **One fee reads as one.** Each add-on is in just one sentence.
  claim if succeeds {
    every it in result.quote.conditions {
      if it is :requirement(:add_on(_)) { result.lines.count(line => line.discloses.has(it)) == 1 }
    }
  }

  quote = quote_for(deal, headline, format)
  lines = fine_print.compose(quote.conditions, format, library)
  schedule = if format is :listing { some(pricing.schedule(deal)) } else { none }
  Edition { headline, format, quote, lines, schedule }
}

pub fn Edition.fine_print(self) -> Text { fine_print.text_of(@lines) }

// Whether a customer who signs up by its deadline, if it has one, is in time for each discount that
// it relies on. That stops being true if a last day is brought forward after it's made.
pub fn Edition.has_safe_deadline(self, deal: Deal) -> Bool {
  claim result == states_deadline(self, deal)

  deal.discounts.all(discount => {
    last_day = discount.last_day else return true
    is_relied_on = headlines.is_relied_on(discount, deal, @headline, @format)
    not is_relied_on or @quote.conditions.any(it => it is :deadline(stated) and stated <= last_day)
  })
}

// Whether it has this deal's price, conditions and payments.
pub fn Edition.is_for(self, deal: Deal) -> Bool {
  claim result == belongs_to(self, deal)

  quote = quote_for(deal, @headline, @format) catch _ { return false }
  if @quote != quote { return false }
  if @format is not :listing { return @schedule is none }

  schedule = pricing.schedule(deal) catch _ { return false }
  @schedule == schedule
}

pub spec fn belongs_to(edition: Edition, deal: Deal) -> Bool {
  quote_for(deal, edition.headline, edition.format) returns quote
    and edition.quote == quote
    and if edition.format is :listing {
      pricing.schedule(deal) returns schedule and edition.schedule == schedule
    } else {
      edition.schedule is none
    }
}

// It has a deadline that's no later than the last day of any discount that it's quoted from.
pub spec fn states_deadline(edition: Edition, deal: Deal) -> Bool {
  every discount in headlines.relied_on(deal, edition.headline, edition.format).discounts {
    if discount.last_day is some(day) {
      any it in edition.quote.conditions { it is :deadline(stated) and stated <= day }
    }
  }
}

pub spec fn has_approved_words(edition: Edition, library: Library) -> Bool {
  library.size <= Size.max_items()
    and fine_print.is_approved(edition.lines, edition.format, library) returns _
    and fine_print.is_approved(edition.lines, edition.format, library)
}

// An edition is one headline in one format, with its fine print.
import server/store
import ./fine_print { Library, Line }
import ./headlines { Headline, Quote, quote_for }
import ./pricing { Deal, Schedule }
import ./reliance
import ./sentences { Format }

// Only `assemble` makes one, and only an Edition can be released.
pub type Edition {
  pub readonly headline: Headline,
  pub readonly format: Format,
  pub readonly quote: Quote,
  pub readonly lines: List<Line>,
  pub readonly schedule: Schedule?,  // Only a listing has this.
}
  // allow(slow-guard): the limits on a draft allow a few hundred conditions at most.
  claim every condition in @quote.conditions { @lines.any(line => line.discloses.has(condition)) }

pub Edition is store.Row

// Fails with Withheld if the approved sentences can't disclose every condition in the space.
pub fn assemble(deal: Deal, headline: Headline, format: Format, library: Library) -> Edition {
  // It has this deal's quote, so all that `quote_for` claims is true of it.
  claim if succeeds {
    result.headline == headline and result.format == format and belongs_to(result, deal)
  }

  // **Full disclosure,** in approved words that are only about this quote and fit this format.
  claim if succeeds {
    fine_print.discloses_all(result.lines, result.quote.conditions)
      and has_approved_words(result, library)
      and fine_print.discloses_only(result.lines, result.quote.conditions)
      and sentences.columns_of(result.fine_print()) <= result.format.space
  }

  // **One fee reads as one.** Each add-on is in just one sentence.
  claim if succeeds {
    every it in result.quote.conditions {
      if it is :requirement(:add_on(_)) { result.lines.count(line => line.discloses.has(it)) == 1 }
    }
  }

  quote = quote_for(deal, headline, format)
  lines = fine_print.compose(quote.conditions, format, library)
  schedule = if format is :listing { some(pricing.schedule(deal)) } else { none }
  Edition { headline, format, quote, lines, schedule }
}

pub fn Edition.fine_print(self) -> Text { fine_print.text_of(@lines) }

// Whether a customer who signs up by its deadline, if it has one, is in time for each discount that
// it relies on. That stops being true if a last day is brought forward after it's made.
pub fn Edition.has_safe_deadline(self, deal: Deal) -> Bool {
  claim result == states_deadline(self, deal)

  deal.discounts.all(discount => {
    last_day = discount.last_day else return true
    is_relied_on = reliance.is_relied_on(discount, deal, @headline, @format)
    not is_relied_on or @quote.conditions.any(it => it is :deadline(stated) and stated <= last_day)
  })
}

// Whether it has this deal's price, conditions and payments.
pub fn Edition.is_for(self, deal: Deal) -> Bool {
  claim result == belongs_to(self, deal)

  quote = quote_for(deal, @headline, @format) catch _ { return false }
  if @quote != quote { return false }
  if @format is not :listing { return @schedule is none }

  schedule = pricing.schedule(deal) catch _ { return false }
  @schedule == schedule
}

pub spec fn belongs_to(edition: Edition, deal: Deal) -> Bool {
  quote_for(deal, edition.headline, edition.format) returns quote
    and edition.quote == quote
    and if edition.format is :listing {
      pricing.schedule(deal) returns schedule and edition.schedule == schedule
    } else {
      edition.schedule is none
    }
}

// It has a deadline that's no later than the last day of any discount that it's quoted from.
pub spec fn states_deadline(edition: Edition, deal: Deal) -> Bool {
  every discount in reliance.relied_on(deal, edition.headline, edition.format).discounts {
    if discount.last_day is some(day) {
      any it in edition.quote.conditions { it is :deadline(stated) and stated <= day }
    }
  }
}

pub spec fn has_approved_words(edition: Edition, library: Library) -> Bool {
  library.size <= Size.max_items()
    and fine_print.is_approved(edition.lines, edition.format, library) returns _
    and fine_print.is_approved(edition.lines, edition.format, library)
}

// Offers as marketers draft them, and as reviewers see them.
import json { Json }
import server/store
import ./discounts { CatalogEntry }
import ./editions { Edition }
import ./eligibility
import ./fine_print { Library, Withheld }
import ./headlines { Headline, Quote }
import ./pricing { Deal, Device, Plan, Schedule }
import ./sentences { Format, Sentence }
import ./values { Months, Name, is_distinct }

pub type Catalog = store.Table<Text, CatalogEntry>

pub type DiscountIds = List<Text>
  where it.size <= 20 and is_distinct(it), "must list up to 20, each once"

pub type Headlines = List<Headline>
  where 1 <= it.size <= 8 and is_distinct(it), "must list 1 to 8, each once"

pub data Draft {
  title: Name,  // This is for staff, and is never published.
  months: Months,
  plan: Plan,
  device: Device? = none,
  discounts: DiscountIds = [],
  headlines: Headlines,
}

pub Draft is Json

// A draft's terms are all of it but its title.
pub fn Draft.has_terms_of(self, other: Draft) -> Bool {
  claim result
    == (@months == other.months
      and @plan == other.plan
      and @device == other.device
      and @discounts == other.discounts
      and @headlines == other.headlines)

  Draft { ..self, title: other.title } == other
}

// `drafted_by` is the member who last changed the draft's terms.
pub data Offer { draft: Draft, drafted_by: Text, release: Release? = none, takedowns: Size = 0 }

pub Offer is store.Row {
  version = 2

  // Version 1 didn't count takedowns, so any offer with no release may have had one.
  fn upgrade(take old: OfferV1) -> Offer {
    takedowns = if old.release is none { 1 } else { 0 }
    Offer { draft: old.draft, drafted_by: old.drafted_by, release: old.release, takedowns }
  }
}

data OfferV1 { draft: Draft, drafted_by: Text, release: Release? = none }
pub OfferV1 is store.Row

// The editions are kept as the reviewer read them, whatever sentences are approved later.
pub data Release { by: Text, editions: List<Edition> }

// Whether each edition is of one of this draft's headlines, with the draft's price, conditions and
// payments, in words that are approved now.
pub fn Release.is_of(
  self,
  draft: Draft,
  catalog: Catalog,
  approved: store.Table<Text, Sentence>,
) -> Bool {
  // What the draft's preview has passes.
  claim if draft.deal(catalog) returns deal and every it in @editions {
    draft.headlines.has(it.headline)
      and editions.belongs_to(it, deal)
      and editions.has_approved_words(it, approved.entries())
  } {
    result
  }

  deal = draft.deal(catalog) catch UnknownDiscount(_) { return false }
  @editions.all(
    it => draft.headlines.has(it.headline) and it.is_for(deal) and is_worded_from(it, approved)
  )
}

fn is_worded_from(edition: Edition, approved: store.Table<Text, Sentence>) -> Bool {
  // What's composed from a list of these sentences passes.
  claim if editions.has_approved_words(edition, approved.entries()) { result }

  edition.lines.all(line => {
    approved.get(line.sentence_id) is some(sentence) and line.is_from(sentence, edition.format)
  })
}

pub type Status = draft | released | discount_closed

pub fn Offer.status(self, catalog: Catalog, now: Moment) -> Status {
  if not @draft.is_open(catalog, now) { return :discount_closed }
  if @release is none { :draft } else { :released }
}

// Whether a customer can still sign up for all of its discounts.
pub fn Draft.is_open(self, catalog: Catalog, now: Moment) -> Bool {
  @discounts.all(id => catalog.read(id, entry => entry.is_open(now)) == true)
}

// Whether anyone could get all of its discounts at once, on its plan and device.
pub fn Draft.is_obtainable(self, catalog: Catalog) -> Bool {
  claim result == (@deal(catalog) returns deal and eligibility.is_obtainable(deal))

  eligibility.check_terms(@deal(catalog)) catch _ { return false }
  true
}

pub data UnknownDiscount {}

pub fn Draft.deal(self, catalog: Catalog) -> Deal {
  // It has the draft's own terms, and just the discounts that the draft lists.
  claim succeeds == every id in @discounts { catalog.row(id) is not none }
  claim if succeeds {
    result.months == @months
      and result.plan == @plan
      and result.device == @device
      and result.discounts.size == @discounts.size
      and every at, id in @discounts { catalog.row(id)?.discount == result.discounts[at] }
  }

  var discounts = List<discounts.Discount>()
  for id in @discounts {
    entry = catalog.get(id) else fail UnknownDiscount {}
    discounts.push(entry.discount)
  }

  Deal { months: @months, plan: @plan, device: @device, discounts }
}

// What releasing a draft would publish, and what it would withhold.
pub data Preview { schedule: Schedule, editions: List<Candidate> }
pub data Candidate { headline: Headline, format: Format, quote: Quote, outcome: Outcome }
pub type Outcome = fits(Edition) | withheld(Withheld)

pub fn Draft.preview(self, catalog: Catalog, library: Library) -> Preview {
  claim if succeeds {
    @deal(catalog) returns deal
      and result.schedule == pricing.schedule(deal)
      and every it in result.editions {
        @headlines.has(it.headline) and is_faithful(it, deal, library)
      }
  }

  claim if succeeds {
    @deal(catalog) returns deal and eligibility.is_obtainable(deal)
  }

  // No edition is left out without the reviewer's seeing why.
  claim if succeeds {
    every headline in @headlines {
      every format in Format.all {
        any it in result.editions { it.headline == headline and it.format == format }
      }
    }
  }

  deal = @deal(catalog)
  eligibility.check_terms(deal)
  var candidates = List<Candidate>()
  for headline in @headlines {
    for format in Format.all {
      candidates.push(candidate_for(deal, headline, format, library))
    }
  }

  Preview { schedule: pricing.schedule(deal), editions: candidates }
}

fn candidate_for(deal: Deal, headline: Headline, format: Format, library: Library) -> Candidate {
  claim if succeeds {
    result.headline == headline and result.format == format and is_faithful(result, deal, library)
  }

  outcome = Outcome.fits(editions.assemble(deal, headline, format, library)) catch Withheld(why) {
    :withheld(why)
  }

  Candidate { headline, format, quote: headlines.quote_for(deal, headline, format), outcome }
}

// If it fits, its edition is the one that it describes, is of this deal, and has approved words.
spec fn is_faithful(candidate: Candidate, deal: Deal, library: Library) -> Bool {
  if candidate.outcome is :fits(edition) {
    edition.headline == candidate.headline
      and edition.format == candidate.format
      and edition.quote == candidate.quote
      and editions.belongs_to(edition, deal)
      and editions.has_approved_words(edition, library)
  }
}

pub fn Preview.editions_that_fit(self) -> List<Edition> {
  claim every edition in result {
    any it in @editions { it.outcome == :fits(edition) }
  }

  claim every it in @editions {
    if it.outcome is :fits(edition) { result.has(edition) }
  }

  @editions.filter_map(it => if it.outcome is :fits(edition) { some(edition) } else { none })
}

// Offers as marketers draft them, and as reviewers see them.
import json { Json }
import server/store
import ./discounts { CatalogEntry }
import ./editions { Edition }
import ./fine_print { Library, Withheld }
import ./headlines { Headline, Quote }
import ./pricing { Deal, Device, Plan, Schedule }
import ./sentences { Format }
import ./values { Months, Name, is_distinct }

pub type Catalog = store.Table<Text, CatalogEntry>

pub type DiscountIds = List<Text>
  where it.size <= 20 and is_distinct(it), "must list up to 20, each once"

pub type Headlines = List<Headline>
  where 1 <= it.size <= 8 and is_distinct(it), "must list 1 to 8, each once"

pub data Draft {
  title: Name,  // This is for staff, and is never published.
  months: Months,
  plan: Plan,
  device: Device? = none,
  discounts: DiscountIds = [],
  headlines: Headlines,
}

pub Draft is Json

// `drafted_by` is the member who last saved the draft.
pub data Offer { draft: Draft, drafted_by: Text, release: Release? = none }

// The editions are kept as the reviewer read them, whatever sentences are approved later.
pub data Release { by: Text, editions: List<Edition> }

pub type Status = draft | released | discount_closed

pub fn Offer.status(self, catalog: Catalog, now: Moment) -> Status {
  if not @draft.is_open(catalog, now) { return :discount_closed }
  if @release is none { :draft } else { :released }
}

// Whether a customer can still sign up for all of its discounts.
pub fn Draft.is_open(self, catalog: Catalog, now: Moment) -> Bool {
  @discounts.all(id => catalog.get(id) is some(entry) and entry.is_open(now))
}

pub data UnknownDiscount {}

pub fn Draft.deal(self, catalog: Catalog) -> Deal {
  var discounts = List<discounts.Discount>()
  for id in @discounts {
    entry = catalog.get(id) else fail UnknownDiscount {}
    discounts.push(entry.discount)
  }

  Deal { months: @months, plan: @plan, device: @device, discounts }
}

// What releasing a draft would publish, and what it would withhold.
pub data Preview { schedule: Schedule, editions: List<Candidate> }
pub data Candidate { headline: Headline, format: Format, quote: Quote, outcome: Outcome }
pub type Outcome = fits(Edition) | withheld(Withheld)

pub fn Draft.preview(self, catalog: Catalog, library: Library) -> Preview {
  deal = @deal(catalog)
  var candidates = List<Candidate>()
  for headline in @headlines {
    for format in Format.all {
      outcome = Outcome.fits(
        editions.assemble(deal, headline, format, library)
      ) catch Withheld(why) {
        :withheld(why)
      }

      quote = editions.quote_for(deal, headline, format)
      candidates.push(Candidate { headline, format, quote, outcome })
    }
  }

  Preview { schedule: pricing.schedule(deal), editions: candidates }
}

pub fn Preview.editions_that_fit(self) -> List<Edition> {
  @editions.filter_map(it => if it.outcome is :fits(edition) { some(edition) } else { none })
}

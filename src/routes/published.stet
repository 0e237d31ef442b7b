// What stores fetch. These are advertisements, so they need no sign-in.
import error
import json { Json }
import time
import server/http { Anyone, Request, Response }
import server/verbs { Verbs }
import ../editions { Edition }
import ../headlines { Headline }
import ../offers { Offer, Preview, UnknownDiscount }
import ../pricing { Schedule }
import ../published
import ../sentences { Format }
import ../state { State, database }
import ./paging { Page, Wanted }

pub fn add_routes(edit router: http.Router<Text>) {
  router.read("GET /published/:format", list)
  router.read("GET /published/:format/:id", show)
}

// `last_day` tells a store when to take down what it has printed, unless the offer closes early.
data Advertisement is Json { id: Text, last_day: time.Date?, editions: List<EditionView> }

data EditionView {
  headline: Headline,
  text: Text,
  price: Int,
  fine_print: Text,
  schedule: Schedule?,
}

fn edition_view(edition: Edition) -> EditionView {
  EditionView {
    headline: edition.headline,
    text: edition.quote.text,
    price: edition.quote.price,
    fine_print: edition.fine_print(),
    schedule: edition.schedule,
  }
}

// Whether releasing the preview would change what stores get. Two editions may be made from other
// sentences and still read the same, so this compares them as they're sent.
pub fn is_outdated(state: State, offer: Offer, preview: Preview, now: Moment) -> Bool {
  fresh = preview.editions_that_fit()
  Format.all.any(format => {
    published.editions_of(state, offer, format, now).map(it => edition_view(it))
      != fresh.filter(it => it.format == format).map(it => edition_view(it))
  })
}

fn advertisement(
  state: State,
  id: Str,
  offer: Offer,
  format: Format,
  now: Moment,
) -> Advertisement? {
  // Each edition that may be shown goes out once, with its own price, fine print and payments.
  spec shown = published.editions_of(state, offer, format, now)
  claim (result is none) == shown.is_empty()
  claim if result is some(sent) {
    sent.id == id and sent.editions.size == shown.size and every at, it in sent.editions {
      it.headline == shown[at].headline
        and it.text == shown[at].quote.text
        and it.price == shown[at].quote.price
        and it.fine_print == shown[at].fine_print()
        and it.schedule == shown[at].schedule
    }
  }

  // A store is never told to keep it up past a discount's last day.
  claim if result is some(sent) {
    every discount_id in offer.draft.discounts {
      if state.discounts.row(discount_id)?.discount.last_day is some(day) {
        sent.last_day is some(stated) and stated <= day
      }
    }
  }

  // Nor is it told to take it down sooner.
  claim if result?.last_day is some(stated) {
    any discount_id in offer.draft.discounts {
      state.discounts.row(discount_id)?.discount.last_day == stated
    }
  }

  editions = published.editions_of(state, offer, format, now).map(it => edition_view(it))
  if editions.is_empty() { return none }
  deal = offer.draft.deal(state.discounts) catch UnknownDiscount(_) {
    panic("a discount is never removed")
  }

  Advertisement { id, last_day: deal.last_day(), editions }
}

fn list(_: Anyone, request: Request, format: Format, wanted: Wanted) -> Response {
  now = Clock.now()
  uncached(database.read(request, state => {
    page = state.offers.all()
      .page(wanted.from, wanted.limit, (id, offer) => advertisement(state, id, offer, format, now))
    http.json_of(200, Page { items: page.items, next: page.next })
  }))
}

// A draft, a withheld edition and an offer that has come down all get the same 404.
fn show(_: Anyone, request: Request, format: Format, id: Str) -> Response {
  now = Clock.now()
  uncached(database.read(request, state => http.json_of(200, find(state, id, format, now))))
}

fn find(state: State, id: Str, format: Format, now: Moment) -> Advertisement {
  offer = error.found(state.offers.get(id))
  error.found(advertisement(state, id, offer, format, now))
}

// **Drafts are for staff.** Adding or editing one makes no difference to what a store gets for any
// id, or to how it's refused. Nothing calls this, since it's only here to be proved.
pub fn hides_drafts(
  edit state: State,
  draft_id: Str,
  draft: Offer,
  id: Str,
  format: Format,
  now: Moment,
) -> ProofOnly<Bool> fails nothing {
  claim result

  if draft.release is not none or state.offers.get(draft_id)?.release is not none {
    return proof_only(true)
  }

  before = answer(state, id, format, now)
  state.offers.put(draft_id, draft)
  after = answer(state, id, format, now)
  proof_only(identical(before, after))
}

type Answer = found(Advertisement) | refused(error.Error)

fn answer(state: State, id: Str, format: Format, now: Moment) -> Answer {
  :found(find(state, id, format, now) catch refusal { return :refused(refusal) })
}

// A cache would go on showing an offer that has come down.
fn uncached(take response: Response) -> Response { response.header("cache-control", "no-store") }

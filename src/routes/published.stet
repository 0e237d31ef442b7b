// What stores fetch. These are advertisements, so they need no sign-in.
import error
import json { Json }
import time
import server/http { Anyone, Request, Response }
import server/verbs { Verbs }
import ../headlines { Headline }
import ../offers { Offer, UnknownDiscount }
import ../pricing { Schedule }
import ../published
import ../sentences { Format }
import ../state { State, database }
import ./paging { Page, Wanted }

pub fn add_routes(edit router: http.Router<Text>) {
  router.read("GET /published/:format", list)
  router.read("GET /published/:format/:id", show)
}

// `last_day` tells a store when to take down what it has printed, unless the offer closes early.
data Advertisement is Json { id: Text, last_day: time.Date?, editions: List<EditionView> }

data EditionView {
  headline: Headline,
  text: Text,
  price: Int,
  fine_print: Text,
  schedule: Schedule?,
}

fn advertisement(
  state: State,
  id: Str,
  offer: Offer,
  format: Format,
  now: Moment,
) -> Advertisement? {
  // Each edition that may be shown goes out once, with its own price, fine print and payments.
  spec shown = published.editions_of(state, offer, format, now)
  claim (result is none) == shown.is_empty()
  claim if result is some(sent) {
    sent.id == id and sent.editions.size == shown.size and every at, it in sent.editions {
      it.headline == shown[at].headline
        and it.text == shown[at].quote.text
        and it.price == shown[at].quote.price
        and it.fine_print == shown[at].fine_print()
        and it.schedule == shown[at].schedule
    }
  }

  // A store is never told to keep it up past a discount's last day.
  claim if result is some(sent) {
    every discount_id in offer.draft.discounts {
      if state.discounts.row(discount_id)?.discount.last_day is some(day) {
        sent.last_day is some(stated) and stated <= day
      }
    }
  }

  editions = published.editions_of(state, offer, format, now).map(it => EditionView {
    headline: it.headline,
    text: it.quote.text,
    price: it.quote.price,
    fine_print: it.fine_print(),
    schedule: it.schedule,
  })

  if editions.is_empty() { return none }
  deal = offer.draft.deal(state.discounts) catch UnknownDiscount(_) {
    panic("a discount is never removed")
  }

  Advertisement { id, last_day: deal.last_day(), editions }
}

fn list(_: Anyone, request: Request, format: Format, wanted: Wanted) -> Response {
  now = Clock.now()
  uncached(database.read(request, state => {
    page = state.offers.all()
      .page(wanted.from, wanted.limit, (id, offer) => advertisement(state, id, offer, format, now))
    http.json_of(200, Page { items: page.items, next: page.next })
  }))
}

// A draft, a withheld edition and an offer that has come down all get the same 404.
fn show(_: Anyone, request: Request, format: Format, id: Str) -> Response {
  now = Clock.now()
  uncached(database.read(request, state => {
    offer = error.found(state.offers.get(id))
    http.json_of(200, error.found(advertisement(state, id, offer, format, now)))
  }))
}

// A cache would go on showing an offer that has come down.
fn uncached(take response: Response) -> Response { response.header("cache-control", "no-store") }

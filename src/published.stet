// What stores may show, and what staff are told about that. It's decided at each fetch, so an offer
// comes down the moment that a discount closes, with no job that could run late.
import json { Json }
import time
import ./discounts { has_closed }
import ./editions { Edition }
import ./headlines { Headline }
import ./offers { Offer, Preview, UnknownDiscount }
import ./pricing { Deal, Schedule }
import ./sentences { Format }
import ./state { State }

pub fn editions_of(state: State, offer: Offer, format: Format, now: Moment) -> List<Edition> {
  // **No stale offers.** Nothing is shown once any of the offer's discounts has closed.
  claim if not result.is_empty() { has_every_discount(state, offer, now) }

  // Only what was released is shown, and only while all of its sentences are approved and its
  // deadline isn't too late.
  claim every edition in result {
    offer.release is some(release)
      and release.editions.has(edition)
      and edition.format == format
      and is_still_approved(state, edition)
      and is_in_time(state, offer, edition)
  }

  // Nothing is taken down for any other reason.
  claim if offer.release is some(release) and has_every_discount(state, offer, now) {
    every edition in release.editions {
      if edition.format == format
          and is_still_approved(state, edition)
          and is_in_time(state, offer, edition) {
        result.has(edition)
      }
    }
  }

  release = offer.release else return []
  if not offer.draft.is_open(state.discounts, now) { return [] }
  deal = deal_of(state, offer)
  release.editions.filter(edition => edition.format == format and is_up(state, deal, edition))
}

// `last_day` tells a store when to take down what it has printed, unless the offer closes early.
pub data Advertisement { id: Text, last_day: time.Date?, editions: List<EditionView> }
pub Advertisement is Json

pub data EditionView {
  headline: Headline,
  text: Text,
  price: Int,
  fine_print: Text,
  schedule: Schedule?,
}

fn edition_view(edition: Edition) -> EditionView {
  EditionView {
    headline: edition.headline,
    text: edition.quote.text,
    price: edition.quote.price,
    fine_print: edition.fine_print(),
    schedule: edition.schedule,
  }
}

// It's none if stores get no edition of the offer in this format.
pub fn advertisement(
  state: State,
  id: Str,
  offer: Offer,
  format: Format,
  now: Moment,
) -> Advertisement? {
  // Each edition that may be shown goes out once, with its own price, fine print and payments.
  spec shown = editions_of(state, offer, format, now)
  claim (result is none) == shown.is_empty()
  claim if result is some(sent) {
    sent.id == id and sent.editions.size == shown.size and every at, it in sent.editions {
      it.headline == shown[at].headline
        and it.text == shown[at].quote.text
        and it.price == shown[at].quote.price
        and it.fine_print == shown[at].fine_print()
        and it.schedule == shown[at].schedule
    }
  }

  // A store is never told to keep it up past a discount's last day.
  claim if result is some(sent) {
    every discount_id in offer.draft.discounts {
      if state.discounts.row(discount_id)?.discount.last_day is some(day) {
        sent.last_day is some(stated) and stated <= day
      }
    }
  }

  // Nor is it told to take it down sooner.
  claim if result?.last_day is some(stated) {
    any discount_id in offer.draft.discounts {
      state.discounts.row(discount_id)?.discount.last_day == stated
    }
  }

  editions = editions_of(state, offer, format, now).map(it => edition_view(it))
  if editions.is_empty() { return none }
  Advertisement { id, last_day: deal_of(state, offer).last_day(), editions }
}

// Whether releasing the preview would change what stores get. Two editions may be made from other
// sentences and still read the same, so this compares them as they're sent.
pub fn is_outdated(state: State, offer: Offer, preview: Preview, now: Moment) -> Bool {
  fresh = preview.editions_that_fit()
  Format.all.any(format => {
    editions_of(state, offer, format, now).map(it => edition_view(it))
      != fresh.filter(it => it.format == format).map(it => edition_view(it))
  })
}

// How many of the released editions stores don't get. Only a `released` offer has this count.
pub fn editions_down(state: State, offer: Offer, now: Moment) -> Int? {
  claim (result is not none) == (offer.status(state.discounts, now) is :released)
  claim if result is some(count) and offer.release is some(release) {
    count == release.editions.count(
      it => not (is_still_approved(state, it) and is_in_time(state, offer, it))
    )
  }

  // **No unseen outages.** It's 0 just when stores get every edition that was released.
  claim if result is some(count) and offer.release is some(release) {
    (count == 0)
      == every it in release.editions { editions_of(state, offer, it.format, now).has(it) }
  }

  release = try offer.release
  if not offer.draft.is_open(state.discounts, now) { return none }
  deal = deal_of(state, offer)
  release.editions.count(edition => not is_up(state, deal, edition))
}

// Whether stores get this edition, given that its offer's discounts are open.
fn is_up(state: State, deal: Deal, edition: Edition) -> Bool {
  edition.lines.all(line => state.sentences.has(line.sentence_id))
    and edition.has_safe_deadline(deal)
}

fn deal_of(state: State, offer: Offer) -> Deal {
  offer.draft.deal(state.discounts) catch UnknownDiscount(_) {
    panic("a discount is never removed")
  }
}

spec fn has_every_discount(state: State, offer: Offer, now: Moment) -> Bool {
  every id in offer.draft.discounts {
    state.discounts.row(id) is some(it) and not has_closed(it, now)
  }
}

spec fn is_still_approved(state: State, edition: Edition) -> Bool {
  every line in edition.lines { state.sentences.row(line.sentence_id) is not none }
}

spec fn is_in_time(state: State, offer: Offer, edition: Edition) -> Bool {
  offer.draft.deal(state.discounts) returns deal and editions.states_deadline(edition, deal)
}

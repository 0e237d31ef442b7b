// What stores may show. This is decided at each fetch, so an offer comes down the moment that a
// discount closes, with no job that could run late.
import ./discounts { has_closed }
import ./editions { Edition }
import ./offers { Offer, UnknownDiscount }
import ./pricing { Deal }
import ./sentences { Format }
import ./state { State }

pub fn editions_of(state: State, offer: Offer, format: Format, now: Moment) -> List<Edition> {
  // **No stale offers.** Nothing is shown once any of the offer's discounts has closed.
  claim if not result.is_empty() { has_every_discount(state, offer, now) }

  // Only what was released is shown, and only while all of its sentences are approved and its
  // deadline isn't too late.
  claim every edition in result {
    offer.release is some(release)
      and release.editions.has(edition)
      and edition.format == format
      and is_still_approved(state, edition)
      and is_in_time(state, offer, edition)
  }

  // Nothing is taken down for any other reason.
  claim if offer.release is some(release) and has_every_discount(state, offer, now) {
    every edition in release.editions {
      if edition.format == format
          and is_still_approved(state, edition)
          and is_in_time(state, offer, edition) {
        result.has(edition)
      }
    }
  }

  release = offer.release else return []
  if not offer.draft.is_open(state.discounts, now) { return [] }
  deal = deal_of(state, offer)
  release.editions.filter(edition => edition.format == format and is_up(state, deal, edition))
}

// How many of the released editions stores don't get. Only a `released` offer has this count.
pub fn editions_down(state: State, offer: Offer, now: Moment) -> Int? {
  claim (result is not none) == (offer.status(state.discounts, now) is :released)
  claim if result is some(count) and offer.release is some(release) {
    count == release.editions.count(
      it => not (is_still_approved(state, it) and is_in_time(state, offer, it))
    )
  }

  // **No unseen outages.** It's 0 just when stores get every edition that was released.
  claim if result is some(count) and offer.release is some(release) {
    (count == 0)
      == every it in release.editions { editions_of(state, offer, it.format, now).has(it) }
  }

  release = try offer.release
  if not offer.draft.is_open(state.discounts, now) { return none }
  deal = deal_of(state, offer)
  release.editions.count(edition => not is_up(state, deal, edition))
}

// Whether stores get this edition, given that its offer's discounts are open.
fn is_up(state: State, deal: Deal, edition: Edition) -> Bool {
  edition.lines.all(line => state.sentences.has(line.sentence_id))
    and edition.has_safe_deadline(deal)
}

fn deal_of(state: State, offer: Offer) -> Deal {
  offer.draft.deal(state.discounts) catch UnknownDiscount(_) {
    panic("a discount is never removed")
  }
}

spec fn has_every_discount(state: State, offer: Offer, now: Moment) -> Bool {
  every id in offer.draft.discounts {
    state.discounts.row(id) is some(it) and not has_closed(it, now)
  }
}

spec fn is_still_approved(state: State, edition: Edition) -> Bool {
  every line in edition.lines { state.sentences.row(line.sentence_id) is not none }
}

spec fn is_in_time(state: State, offer: Offer, edition: Edition) -> Bool {
  offer.draft.deal(state.discounts) returns deal and editions.states_deadline(edition, deal)
}

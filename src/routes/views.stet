// How an offer is shown to staff.
import codec
import json { Json }
import sha256
import ../fine_print { Withheld }
import ../headlines { Headline }
import ../offers { Candidate, Draft, Offer, Preview, Status }
import ../pricing { Schedule }
import ../published { editions_down, is_outdated }
import ../sentences { Disclosure, Format, disclosure }
import ../state { State }

pub data OfferView {
  id: Text,
  status: Status,
  draft: Draft,
  drafted_by: Text,
  released_by: Text?,
  outdated: Bool?,  // Only an offer whose status is `released` has this and the next.
  editions_down: Int?,
  schedule: Schedule,
  editions: List<CandidateView>,
  fingerprint: Text,
}

pub OfferView is Json

// It has either `fine_print` or `withheld`.
pub data CandidateView {
  headline: Headline,
  format: Format,
  text: Text,
  price: Int,
  conditions: List<Disclosure>,
  fine_print: Text? = none,
  withheld: Withheld? = none,
}

CandidateView is Json

pub fn offer_view(state: State, id: Str, offer: Offer, preview: Preview, now: Moment) -> OfferView {
  claim (result.outdated is not none) == (result.status is :released)
  claim (result.editions_down is not none) == (result.status is :released)

  status = offer.status(state.discounts, now)
  OfferView {
    id,
    status,
    draft: offer.draft,
    drafted_by: offer.drafted_by,
    released_by: offer.release?.by,
    outdated: if status is :released {
      some(is_outdated(state, offer, preview, now))
    } else {
      none
    },
    editions_down: editions_down(state, offer, now),
    schedule: preview.schedule,
    editions: preview.editions.map(it => candidate_view(it)),
    fingerprint: fingerprint(id, offer, preview),
  }
}

// A release sends this back, to say what the reviewer read. It changes with the draft, with any
// edition's wording, and at each takedown.
pub fn fingerprint(id: Str, offer: Offer, preview: Preview) -> Text {
  seen = json.encode(offer.draft) + json.encode(preview.editions.map(it => candidate_view(it)))

  // An offer with no takedowns keeps the fingerprint that it had before they were counted, so a
  // release from then can still be repeated. After a takedown it also has the offer's id, or it
  // could be read in advance from another offer with the same draft.
  takedown = if offer.takedowns == 0 { "" } else { "takedown {offer.takedowns} of {id}" }
  codec.hex(sha256.sha256(seen + takedown))
}

fn candidate_view(candidate: Candidate) -> CandidateView {
  // A reviewer is shown the fine print of just the editions that a release would save.
  claim result.headline == candidate.headline
    and result.format == candidate.format
    and result.text == candidate.quote.text
    and result.price == candidate.quote.price
    and match candidate.outcome {
      :fits(edition) => result.fine_print == edition.fine_print()
      :withheld(_) => result.fine_print is none
    }

  Candidate { headline, format, quote, outcome } = candidate
  conditions = quote.conditions.map(it => disclosure(it))
  shown = CandidateView { headline, format, text: quote.text, price: quote.price, conditions }
  match outcome {
    :fits(edition) => CandidateView { ..shown, fine_print: edition.fine_print() }
    :withheld(why) => CandidateView { ..shown, withheld: why }
  }
}

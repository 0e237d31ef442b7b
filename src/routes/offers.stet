// Drafting offers, and releasing them.
import error
import json { Json }
import server/http { Created, Reply, Request, Response }
import server/saved_state { Tx }
import server/verbs { Verbs }
import ../access { Marketer, Reviewer }
import ../eligibility { Ineligible }
import ../headlines { BadHeadline }
import ../legibility { refuse_blanks }
import ../offers { Draft, Offer, Preview, Release, Status, UnknownDiscount }
import ../pricing { Unpriceable }
import ../published
import ../state { State, database }
import ./paging { Page, Wanted }
import ./refusals
import ./views { OfferView, offer_view }

pub fn add_routes(edit router: http.Router<Text>) {
  router.read("GET /offers", list)
  router.write("POST /offers", create)
  router.read("GET /offers/:id", show)
  router.write("PUT /offers/:id", replace_draft)
  router.write("POST /offers/:id/release", release)
  router.write("DELETE /offers/:id/release", take_down)
}

data Summary is Json { id: Text, title: Text, status: Status, editions_down: Int? }

fn list(_: Marketer, request: Request, wanted: Wanted) -> Page<Summary> {
  now = Clock.now()
  database.read(request, state => {
    page = state.offers.all().page(wanted.from, wanted.limit, (id, offer) => {
      Summary {
        id,
        title: offer.draft.title,
        status: offer.status(state.discounts, now),
        editions_down: published.editions_down(state, offer, now),
      }
    })

    Page { items: page.items, next: page.next }
  })
}

fn show(_: Marketer, request: Request, id: Str) -> OfferView {
  now = Clock.now()
  database.read(request, state => {
    offer = error.found(state.offers.get(id))
    offer_view(state, id, offer, preview_of(state, offer.draft), now)
  })
}

fn create(by: Marketer, request: Request, draft: Draft) -> Response {
  refuse_blanks(draft)
  database.write(request, by.caller, (state, tx) => {
    id = tx.new_id()
    Created(save_draft(edit state, tx, id, draft)).respond()
  })
}

fn replace_draft(by: Marketer, request: Request, id: Str, draft: Draft) -> Response {
  refuse_blanks(draft)
  database.write(request, by.caller, (state, tx) => {
    if not state.offers.has(id) { fail error.not_found() }
    http.json_of(200, save_draft(edit state, tx, id, draft))
  })
}

fn save_draft(edit state: State, tx: Tx, id: Str, draft: Draft) -> OfferView {
  var offer = state.offers.get(id) else Offer { draft, drafted_by: tx.user_id }
  if offer.release is not none {
    fail error.conflict("Withdraw the release before changing the draft.", code: "released")
  }

  preview = preview_of(state, draft)
  if not draft.has_terms_of(offer.draft) { offer.drafted_by = tx.user_id }
  offer.draft = draft
  state.offers.put(id, offer)
  offer_view(state, id, offer, preview, tx.now)
}

data Reviewed is Json { fingerprint: Text }

// Releasing an offer again replaces its editions, as when a new sentence lets a banner fit.
fn release(by: Reviewer, request: Request, id: Str, reviewed: Reviewed) -> Response {
  database.write(request, by.caller, (state, tx) => {
    http.json_of(200, save_release(edit state, tx, id, reviewed.fingerprint))
  })
}

fn save_release(edit state: State, tx: Tx, id: Str, fingerprint: Str) -> OfferView {
  // **Released as read.** It's accepted just if it's someone else's draft, whose discounts are
  // open, with this fingerprint and an edition that fits. Then every edition that fits is saved.
  claim if (old state).offers.row(id) is some(offer)
      and preview_of(old state, offer.draft) returns seen {
    succeeds
        == (offer.drafted_by != tx.user_id
          and offer.draft.is_open((old state).discounts, tx.now)
          and fingerprint == views.fingerprint(id, offer, seen)
          and not seen.editions_that_fit().is_empty())
      and if succeeds {
        state.offers.row(id)?.release
          == Release { by: tx.user_id, editions: seen.editions_that_fit() }
      }
  } else {
    fails
  }

  claim if succeeds {
    state.offers.row(id) is some(saved) and saved.draft.is_obtainable(state.discounts)
  }

  var offer = error.found(state.offers.get(id))
  if offer.drafted_by == tx.user_id {
    fail error.forbidden("Another reviewer has to release your draft.", code: "own_draft")
  }

  if not offer.draft.is_open(state.discounts, tx.now) {
    fail error.conflict("A discount in this offer has closed.", code: "discount_closed")
  }

  preview = preview_of(state, offer.draft)
  if fingerprint != views.fingerprint(id, offer, preview) {
    fail error.conflict("The offer or its wording has changed. Read it again.", code: "changed")
  }

  editions = preview.editions_that_fit()
  if editions.is_empty() {
    fail error.conflict("Every edition is withheld.", code: "nothing_fits")
  }

  offer.release = Release { by: tx.user_id, editions }
  state.offers.put(id, offer)
  offer_view(state, id, offer, preview, tx.now)
}

// Taking an offer down can't mislead anyone, so it doesn't wait for a reviewer.
fn take_down(by: Marketer, request: Request, id: Str) -> Response {
  database.write(request, by.caller, (state, tx) => {
    tx.allow_when_full()
    save_takedown(edit state, id)
    http.empty(204)
  })
}

fn save_takedown(edit state: State, id: Str) {
  offer = error.found(state.offers.get(id))
  if offer.release is none { return }
  state.offers.put(id, Offer { ..offer, release: none, takedowns: offer.takedowns + 1 })
}

// A draft that can't be priced, or that nobody could get, gets 422, so it's never saved.
fn preview_of(state: State, draft: Draft) -> Preview {
  draft.preview(state.discounts, state.sentences.all().to_list()) catch e {
    match e {
      UnknownDiscount(_) => fail refusals.unknown_discount()
      Ineligible(why) => fail refusals.ineligible(why)
      Unpriceable(why) => fail refusals.unpriceable(why)
      BadHeadline(why) => fail refusals.bad_headline(why)
    }
  }
}

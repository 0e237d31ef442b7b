// Drafting offers, and seeing what they'd publish.
import error
import json { Json }
import server/http { Created, Reply, Request, Response }
import server/verbs { Verbs }
import ../access { Marketer }
import ../fine_print { Withheld }
import ../headlines { BadHeadline, Headline }
import ../offers { Candidate, Draft, Offer, Preview, UnknownDiscount }
import ../pricing { Schedule, Unpriceable }
import ../sentences { Disclosure, Format, disclosure }
import ../state { State, database }
import ./paging { Page, Wanted }

pub fn add_routes(edit router: http.Router<Text>) {
  router.read("GET /offers", list)
  router.write("POST /offers", create)
  router.read("GET /offers/:id", show)
  router.write("PUT /offers/:id", replace_draft)
}

data Summary is Json { id: Text, title: Text }

fn list(_: Marketer, request: Request, wanted: Wanted) -> Page<Summary> {
  database.read(request, state => {
    page = state.offers.all()
      .page(wanted.from, wanted.limit, (id, offer) => Summary { id, title: offer.draft.title })
    Page { items: page.items, next: page.next }
  })
}

fn show(_: Marketer, request: Request, id: Str) -> OfferView {
  database.read(request, state => view(state, id, error.found(state.offers.get(id))))
}

fn create(by: Marketer, request: Request, draft: Draft) -> Response {
  database.write(request, by.caller, (state, tx) => {
    (id, offer) = (tx.new_id(), Offer { draft, drafted_by: tx.user_id })
    shown = view(state, id, offer)
    state.offers.insert(id, offer)
    Created(shown).respond()
  })
}

fn replace_draft(by: Marketer, request: Request, id: Str, draft: Draft) -> Response {
  database.write(request, by.caller, (state, tx) => {
    _ = error.found(state.offers.get(id))
    offer = Offer { draft, drafted_by: tx.user_id }
    shown = view(state, id, offer)
    state.offers.put(id, offer)
    http.json_of(200, shown)
  })
}

// A draft that can't be priced gets 422, so it's never saved.
fn preview_of(state: State, draft: Draft) -> Preview {
  draft.preview(state.discounts, state.sentences.all().to_list()) catch e {
    match e {
      UnknownDiscount(_) => fail error.new(422, code: "unknown_discount")
      Unpriceable(why) => fail error.new(422, code: "{why}")
      BadHeadline(why) => fail error.new(422, code: "{why}")
    }
  }
}

data OfferView is Json {
  id: Text,
  draft: Draft,
  drafted_by: Text,
  schedule: Schedule,
  editions: List<CandidateView>,
}

// It has either `fine_print` or `withheld`.
data CandidateView {
  headline: Headline,
  format: Format,
  text: Text,
  price: Int,
  conditions: List<Disclosure>,
  fine_print: Text? = none,
  withheld: Withheld? = none,
}

fn view(state: State, id: Str, offer: Offer) -> OfferView {
  preview = preview_of(state, offer.draft)
  OfferView {
    id,
    draft: offer.draft,
    drafted_by: offer.drafted_by,
    schedule: preview.schedule,
    editions: preview.editions.map(it => candidate_view(it)),
  }
}

fn candidate_view(candidate: Candidate) -> CandidateView {
  Candidate { headline, format, quote, outcome } = candidate
  conditions = quote.conditions.map(it => disclosure(it))
  shown = CandidateView { headline, format, text: quote.text, price: quote.price, conditions }
  match outcome {
    :fits(edition) => CandidateView { ..shown, fine_print: edition.fine_print() }
    :withheld(why) => CandidateView { ..shown, withheld: why }
  }
}

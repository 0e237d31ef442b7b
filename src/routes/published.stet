// What stores fetch. These are advertisements, so they need no sign-in.
part proofs/published

import error
import server/http { Anyone, Request, Response }
import server/verbs { Verbs }
import ../offers { Offer }
import ../published { Advertisement, advertisement }
import ../sentences { Format }
import ../state { State, database }
import ./paging { Page, Wanted }

pub fn add_routes(edit router: http.Router<Text>) {
  router.read("GET /published/:format", list)
  router.read("GET /published/:format/:id", show)
}

fn list(_: Anyone, request: Request, format: Format, wanted: Wanted) -> Response {
  now = Clock.now()
  uncached(database.read(request, state => {
    page = state.offers.all()
      .page(wanted.from, wanted.limit, (id, offer) => advertisement(state, id, offer, format, now))
    http.json_of(200, Page { items: page.items, next: page.next })
  }))
}

// A draft, a withheld edition and an offer that has come down all get the same 404.
fn show(_: Anyone, request: Request, format: Format, id: Str) -> Response {
  now = Clock.now()
  uncached(database.read(request, state => http.json_of(200, find(state, id, format, now))))
}

fn find(state: State, id: Str, format: Format, now: Moment) -> Advertisement {
  offer = error.found(state.offers.get(id))
  error.found(advertisement(state, id, offer, format, now))
}

// A cache would go on showing an offer that has come down.
fn uncached(take response: Response) -> Response { response.header("cache-control", "no-store") }

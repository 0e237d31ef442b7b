// The catalog of discounts, which offers share.
import error
import json { Json }
import time
import server/http { Created, Reply, Request, Response }
import server/verbs { Verbs }
import ../access { Marketer }
import ../discounts { CatalogEntry, Discount, Unmovable }
import ../legibility { refuse_blanks }
import ../state { database }
import ./paging { Page, Wanted }

pub fn add_routes(edit router: http.Router<Text>) {
  router.read("GET /discounts", list)
  router.write("POST /discounts/:id/close", close)
  router.write("PUT /discounts/:id/last_day", move_last_day)

  // The longest lists of names take about 90 KB if a client escapes every character.
  router.with(http.Options { max_body: 131_072 }, group => group.write("POST /discounts", add))
}

data DiscountView is Json { id: Text, discount: Discount, is_open: Bool }

fn view(id: Str, entry: CatalogEntry, now: Moment) -> DiscountView {
  DiscountView { id, discount: entry.discount, is_open: entry.is_open(now) }
}

fn list(_: Marketer, request: Request, wanted: Wanted) -> Page<DiscountView> {
  now = Clock.now()
  database.read(request, state => {
    page =
      state.discounts.all().page(wanted.from, wanted.limit, (id, entry) => view(id, entry, now))
    Page { items: page.items, next: page.next }
  })
}

fn add(by: Marketer, request: Request, discount: Discount) -> Response {
  refuse_blanks(discount)
  database.write(request, by.caller, (state, tx) => {
    (id, entry) = (tx.new_id(), CatalogEntry { discount })
    state.discounts.insert(id, entry)
    Created(view(id, entry, tx.now)).respond()
  })
}

fn close(by: Marketer, request: Request, id: Str) -> Response {
  database.write(request, by.caller, (state, tx) => {
    tx.allow_when_full()  // A full disk mustn't keep an offer up.
    closed = CatalogEntry { ..error.found(state.discounts.get(id)), is_closed_early: true }
    state.discounts.put(id, closed)
    http.json_of(200, view(id, closed, tx.now))
  })
}

data Move is Json { last_day: time.Date }

fn move_last_day(by: Marketer, request: Request, id: Str, move: Move) -> Response {
  database.write(request, by.caller, (state, tx) => {
    entry = error.found(state.discounts.get(id))
    moved = entry.with_last_day(move.last_day, tx.now) catch Unmovable(why) { fail refusal(why) }
    state.discounts.put(id, moved)
    http.json_of(200, view(id, moved, tx.now))
  })
}

fn refusal(why: Unmovable) -> error.Error {
  match why {
    :discount_closed =>
      error.conflict("This discount has closed, so enter it again.", code: "discount_closed")
    :day_has_passed =>
      error.new(422, "That day has passed in Korea. Choose today or later.", code: "day_has_passed")
  }
}

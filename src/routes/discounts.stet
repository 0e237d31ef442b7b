// The catalog of discounts, which offers share.
import json { Json }
import server/http { Created, Reply, Request, Response }
import server/verbs { Verbs }
import ../access { Marketer }
import ../discounts { Discount }
import ../state { CatalogEntry, database }

pub fn add_routes(edit router: http.Router<Text>) { router.write("POST /discounts", add) }

data DiscountView is Json { id: Text, discount: Discount }

fn add(by: Marketer, request: Request, discount: Discount) -> Response {
  database.write(request, by.caller, (state, tx) => {
    id = tx.new_id()
    state.discounts.insert(id, CatalogEntry { discount })
    Created(DiscountView { id, discount }).respond()
  })
}

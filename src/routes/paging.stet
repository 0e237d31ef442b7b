// Every list is sent in pages, in the same way.
import json { Json }
import server/http

pub type PageSize = Int where 1 <= it <= 200

// `from` is the previous page's `next`.
pub data Wanted { from: Text = "", limit: PageSize = 50 }
pub Wanted is http.Query

pub data Page<Item> { items: List<Item>, next: Text? }
pub Page<Item: Json> is Json

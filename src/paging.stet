// How a long list is asked for and sent.
import json { Json }
import server/http
import server/store

type PageSize = Int where 1 <= it <= 200
pub data Wanted is http.Query { from: Text = "", limit: PageSize = 50 }

// `next` is the `from` of the following page, and is left out of the last one.
pub data Page<T> { items: List<T>, next: Text? }
pub Page<T: Json> is Json

pub fn reply<T: Owned>(take page: store.Page<T>) -> Page<T> {
  Page { items: page.items, next: page.next }
}

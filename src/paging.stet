// Long lists are sent in pages. A client passes one page's `next` as `from` to get the next one.
import json { Json }
import server/http
import server/store

pub type PageSize = Int where 1 <= it <= 1_000
pub data PageQuery is http.Query { from: Text = "", limit: PageSize = 200 }

pub data Page<T> { items: List<T>, next: Text? }
pub Page<T: Json> is Json { writes_null = true }

pub fn page<T: Owned>(take rows: store.Page<T>) -> Page<T> {
  Page { items: rows.items, next: rows.next }
}

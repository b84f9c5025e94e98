// The query and the reply that every list shares.
import json { Json }
import server/http
import server/store

pub type PageSize = Int where 1 <= it <= 200

// `from` is the previous page's `next`.
pub data Paging is http.Query { from: Text = "", limit: PageSize = 50 }

pub data Paged<T> { items: List<T>, next: Text? }
pub Paged<T: Json> is Json { writes_null = true }

pub fn Paged.new<T: Owned>(take page: store.Page<T>) -> Paged<T> {
  Paged { items: page.items, next: page.next }
}

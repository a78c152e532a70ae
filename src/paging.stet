// Every list comes in pages. A client sends one page's `next` as `from` to get the one after it.
import json { Json }
import server/http
import server/store
import ./names { SoughtName }

pub type PageSize = Int where 1 <= it <= 200
pub const usual_size = 50

pub data Wanted is http.Query { from: Text = "", limit: PageSize = usual_size }

// For a list that can be narrowed to one holder's rows.
pub data ByHolder is http.Query {
  holder: SoughtName? = none,
  from: Text = "",
  limit: PageSize = usual_size,
}

pub data Page<T: Owned> { items: List<T>, next: Text? }
pub Page<T: Json> is Json { writes_null = true }

pub fn of<T: Owned>(take page: store.Page<T>) -> Page<T> {
  Page { items: take page.items, next: take page.next }
}

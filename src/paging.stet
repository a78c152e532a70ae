// Every list comes in pages. A client sends one page's `next` as `from` to get the one after it.
import json { Json }
import server/http
import server/store
import ./names { SoughtName }

pub type PageSize = Int where 1 <= it <= 200
const usual_size = 50

// A list's query is named for the filters that it has. They can't be one type, since a list ignores
// a filter that it doesn't have, even a malformed one.
pub data PlainQuery is http.Query { from: Text = "", limit: PageSize = usual_size }

pub data HolderQuery is http.Query {
  holder: SoughtName? = none,
  from: Text = "",
  limit: PageSize = usual_size,
}

pub data HolderAndRetiredQuery is http.Query {
  holder: SoughtName? = none,
  retired: Bool = false,
  from: Text = "",
  limit: PageSize = usual_size,
}

pub data Page<T: Owned> { items: List<T>, next: Text? }
pub Page<T: Json> is Json { writes_null = true }

pub fn of<T: Owned>(take page: store.Page<T>) -> Page<T> {
  Page { items: take page.items, next: take page.next }
}

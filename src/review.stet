// How an owner reviews who holds what.
import server/http { Request, SignedIn }
import server/verbs { Verbs }
import ./access
import ./keys { KeyResponse }
import ./paging { Page, PageSize }
import ./state { database, holder_key, Name }

pub fn add_routes(edit router: http.Router<Text>) {
  router.read("GET /buildings/:id/holdings", list_holdings)
  router.read("GET /buildings/:id/keys", list_history)
}

data Search is http.Query {
  holder: Name? = none,
  from: Text = "",
  limit: PageSize = paging.usual_size,
}

// The keys that are still out, including lost ones, with each holder's together.
fn list_holdings(
  caller: SignedIn<Text>,
  request: Request,
  id: Str,
  search: Search,
) -> Page<KeyResponse> {
  database.read(request, state => {
    access.permit_read(state, caller, id)
    all = state.keys.all_by(it => it.holdings)
    rows = if search.holder is some(holder) {
      all.under((id, holder_key(holder)))
    } else {
      all.under(id)
    }

    paging.of(rows.page(search.from, search.limit, (serial, key) => keys.response_for(serial, key)))
  })
}

// Every key that was ever issued, by serial number.
fn list_history(
  caller: SignedIn<Text>,
  request: Request,
  id: Str,
  wanted: paging.Wanted,
) -> Page<KeyResponse> {
  database.read(request, state => {
    access.permit_read(state, caller, id)
    rows = state.keys.all_with_key(it => it.building, id)
    paging.of(rows.page(wanted.from, wanted.limit, (serial, key) => keys.response_for(serial, key)))
  })
}

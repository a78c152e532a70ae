// How an owner reviews who holds what.
import server/http { Request, SignedIn }
import server/store
import server/verbs { Verbs }
import ./access
import ./keys { KeyResponse }
import ./marking { Marking }
import ./names { is_sought, search_form }
import ./paging { Page }
import ./state { database, Key, State }

pub fn add_routes(edit router: http.Router<Text>) {
  router.read("GET /buildings/:id/holdings", list_holdings)
  router.read("GET /buildings/:id/keys", list_history)
}

// The keys that are out, with each holder's together. It has either
// those that open a door today, or those of retired patterns.
fn list_holdings(
  caller: SignedIn<Text>,
  request: Request,
  id: Str,
  query: paging.HolderAndRetiredQuery,
) -> Page<KeyResponse> {
  database.read(request, state => holdings_page(state, caller, id, query))
}

pub fn holdings_page(
  state: State,
  caller: SignedIn<Text>,
  building: Str,
  query: paging.HolderAndRetiredQuery,
) -> Page<KeyResponse> {
  claim if succeeds {
    every item in result.items { item.building == building }
  }

  // So no key is in both lists.
  claim if succeeds {
    every item in result.items {
      (state.patterns.row(item.pattern)?.retired is not none) == query.retired
    }
  }

  access.permit_read(state, caller, building)
  all = state.keys.all_by(it => it.holdings)
  rows = if query.holder is some(holder) {
    all.under((building, search_form(holder)))
  } else {
    all.under(building)
  }

  found = responses_for(state, rows.page<(Marking, Key)>(query.from, query.limit, (serial, key) => {
    is_retired = state.patterns.get(key.pattern)?.retired is not none
    if is_retired == query.retired { (serial, key) } else { none }
  }))

  // The proof doesn't follow a range of this index, so the claim rests on this check.
  if found.items.any(item => item.building != building) {
    panic("the range has only this building's keys")
  }

  found
}

// Every key that was ever issued, by serial number.
fn list_history(
  caller: SignedIn<Text>,
  request: Request,
  id: Str,
  query: paging.HolderQuery,
) -> Page<KeyResponse> {
  database.read(request, state => history_page(state, caller, id, query))
}

pub fn history_page(
  state: State,
  caller: SignedIn<Text>,
  building: Str,
  query: paging.HolderQuery,
) -> Page<KeyResponse> {
  claim if succeeds {
    every item in result.items {
      item.building == building and is_sought(item.holder, query.holder)
    }
  }

  access.permit_read(state, caller, building)
  rows = if query.holder is some(holder) {
    state.keys.all_with_key(it => it.holder, (building, search_form(holder)))
  } else {
    state.keys.all_with_key(it => it.building, building)
  }

  responses_for(state, rows.page(query.from, query.limit, (serial, key) => (serial, key)))
}

// This comes once the page is made, since a proof can't follow a lookup that may panic inside one.
fn responses_for(state: State, found: store.Page<(Marking, Key)>) -> Page<KeyResponse> {
  items = found.items.map(((serial, key)) => keys.response_for(state, serial, key))
  Page { items, next: found.next }
}

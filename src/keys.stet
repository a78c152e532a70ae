// The keys that have been issued.
import error
import json { Json }
import server/http { Request, SignedIn }
import server/verbs { Verbs }
import ./access
import ./marking
import ./state { database, Key, Stamp }

pub fn add_routes(edit router: http.Router<Text>) { router.read("GET /keys/:serial", show) }

pub data KeyResponse is Json {
  serial: Text,
  building: Text,
  pattern: Text,
  holder: Text,
  request: Text,
  approved: Stamp,
  issued: Stamp,
}

pub fn response_for(serial: Str, key: Key) -> KeyResponse {
  Key { building, pattern, holder, request, approved, issued } = key
  KeyResponse { serial, building, pattern, holder, request, approved, issued }
}

fn show(caller: SignedIn<Text>, request: Request, serial: Str) -> KeyResponse {
  marked = marking.in_path(serial)
  database.read(request, state => {
    key = error.found(state.keys.get(marked))
    access.permit_read(state, caller, key.building)
    response_for(marked, key)
  })
}

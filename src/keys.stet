// What becomes of a key once it has been issued.
import error
import json { Json }
import server/http { Request, Response, SignedIn }
import server/verbs { Verbs }
import ./access
import ./accounts
import ./marking
import ./state { database, Key, KeyStatus, Stamp }

pub fn add_routes(edit router: http.Router<Text>) {
  router.read("GET /keys/:serial", show)
  router.write("POST /keys/:serial/lost", record_loss)
  router.write("POST /keys/:serial/returned", record_return)
  router.write("POST /keys/:serial/destroyed", record_destruction)
}

pub data KeyResponse is Json {
  serial: Text,
  building: Text,
  pattern: Text,
  holder: Text,
  status: KeyStatus,
  request: Text,
  approved: Stamp,
  issued: Stamp,
  lost: Stamp?,
  returned: Stamp?,
  destroyed: Stamp?,
}

pub fn response_for(serial: Str, key: Key) -> KeyResponse {
  Key { building, pattern, holder, request, approved, issued, lost, returned, destroyed } = key
  KeyResponse {
    serial,
    building,
    pattern,
    holder,
    status: key.status(),
    request,
    approved,
    issued,
    lost,
    returned,
    destroyed,
  }
}

fn show(caller: SignedIn<Text>, request: Request, serial: Str) -> KeyResponse {
  marked = marking.in_path(serial)
  database.read(request, state => {
    key = error.found(state.keys.get(marked))
    access.permit_read(state, caller, key.building)
    response_for(marked, key)
  })
}

table Event   | action: access.Action {
  loss        | :report_loss
  handing_in  | :take_back
  destruction | :take_back
}

// A lost key can't be destroyed, which would free its place while it may still open doors.
table can_happen(status: KeyStatus, event: Event) -> Bool {
  :held     | _            => true
  :lost     | :handing_in  => true
  :returned | :destruction => true
  _         | _            => false
}

fn record_loss(caller: SignedIn<Text>, request: Request, serial: Str) -> Response {
  record(caller, request, serial, :loss)
}

fn record_return(caller: SignedIn<Text>, request: Request, serial: Str) -> Response {
  record(caller, request, serial, :handing_in)
}

fn record_destruction(caller: SignedIn<Text>, request: Request, serial: Str) -> Response {
  record(caller, request, serial, :destruction)
}

fn record(caller: SignedIn<Text>, request: Request, serial: Str, event: Event) -> Response {
  marked = marking.in_path(serial)
  database.write(request, caller, (state, tx) => {
    var key = error.found(state.keys.get(marked))
    access.permit_change(state, tx, key.building, event.action)
    if not can_happen(key.status(), event) { fail conflict_for(key.status()) }

    stamp = accounts.stamp(tx)
    match event {
      :loss => key.lost = stamp
      :handing_in => key.returned = stamp
      :destruction => key.destroyed = stamp
    }

    state.keys.put(marked, key)
    http.json_of(200, response_for(marked, key))
  })
}

fn conflict_for(status: KeyStatus) -> error.Error {
  match status {
    :held => panic("anything can happen to a key that's held")
    :lost =>
      error.conflict("This key is lost. If it's found, record its return.", code: "key_is_lost")
    :returned => error.conflict("This key has been returned.", code: "key_is_returned")
    :destroyed => error.conflict("This key has been destroyed.", code: "key_is_destroyed")
  }
}

// What becomes of a key once it has been issued.
import error
import json { Json }
import server/http { Request, Response, SignedIn }
import server/saved_state { Tx }
import server/verbs { Verbs }
import ./access
import ./accounts
import ./marking { Marking }
import ./state { database, Key, KeyStatus, locksmith_role, Stamp, State }

pub fn add_routes(edit router: http.Router<Text>) {
  router.read("GET /keys/:serial", show)
  router.write("POST /keys/:serial/lost", record_loss)
  router.write("POST /keys/:serial/written-off", record_write_off)
  router.write("POST /keys/:serial/returned", record_return)
  router.write("POST /keys/:serial/destroyed", record_destruction)
}

pub data KeyResponse is Json {
  serial: Text,
  building: Text,
  pattern: Text,
  holder: Text,
  status: KeyStatus,
  request: Text,
  approved: Stamp,
  issued: Stamp,
  lost: Stamp?,
  written_off: Stamp?,
  returned: Stamp?,
  destroyed: Stamp?,
  retired: Stamp?,
}

pub fn response_for(state: State, serial: Str, key: Key) -> KeyResponse {
  Key {
    building,
    pattern,
    holder,
    request,
    approved,
    issued,
    lost,
    written_off,
    returned,
    destroyed,
  } = key

  KeyResponse {
    serial,
    building,
    pattern,
    holder,
    status: key.status(),
    request,
    approved,
    issued,
    lost,
    written_off,
    returned,
    destroyed,
    retired: state.retirement_of(key),
  }
}

fn show(caller: SignedIn<Text>, request: Request, serial: Str) -> KeyResponse {
  marked = marking.in_path(serial)
  database.read(request, state => view(state, caller, marked))
}

pub fn view(state: State, caller: SignedIn<Text>, serial: Marking) -> KeyResponse {
  key = error.found(state.keys.get(serial))
  access.permit_read(state, caller, key.building)
  response_for(state, serial, key)
}

pub table Event | action: access.Action {
  loss          | :report_loss
  write_off     | :write_off
  handing_in    | :take_back
  destruction   | :take_back
}

// A lost key can't be destroyed, which would free its place while it may still open doors.
table can_happen(status: KeyStatus, event: Event) -> Bool {
  :held        | :loss or :handing_in or :destruction => true
  :lost        | :write_off or :handing_in            => true
  :written_off | :handing_in                          => true
  :returned    | :destruction                         => true
  _            | _                                    => false
}

fn record_loss(caller: SignedIn<Text>, request: Request, serial: Str) -> Response {
  record(caller, request, serial, :loss)
}

fn record_write_off(caller: SignedIn<Text>, request: Request, serial: Str) -> Response {
  record(caller, request, serial, :write_off)
}

fn record_return(caller: SignedIn<Text>, request: Request, serial: Str) -> Response {
  record(caller, request, serial, :handing_in)
}

fn record_destruction(caller: SignedIn<Text>, request: Request, serial: Str) -> Response {
  record(caller, request, serial, :destruction)
}

fn record(caller: SignedIn<Text>, request: Request, serial: Str, event: Event) -> Response {
  marked = marking.in_path(serial)
  database.write(request, caller, (state, tx) => {
    key = add_event(edit state, tx, marked, event)
    http.json_of(200, response_for(state, marked, key))
  })
}

pub fn add_event(edit state: State, tx: Tx, serial: Marking, event: Event) -> Key {
  claim succeeds
    == ((old state).keys.row(serial) is some(key) and is_due(old state, tx, key, event))
  claim if succeeds {
    (old state).keys.row(serial) is some(earlier)
      and gains_only(earlier, result, event)
      and state.keys.row(serial) == result
      and state.keys.differs_only_at((old state).keys, serial)
  }

  var key = error.found(state.keys.get(serial))
  access.permit_change(state, tx, key.building, event.action)
  if not can_happen(key.status(), event) { fail conflict_for(key.status()) }

  stamp = accounts.stamp(tx)
  match event {
    :loss => key.lost = stamp
    :write_off => key.written_off = stamp
    :handing_in => key.returned = stamp
    :destruction => key.destroyed = stamp
  }

  state.keys.put(serial, key)
  key
}

spec fn is_due(state: State, tx: Tx, key: Key, event: Event) -> Bool {
  went_missing = key.lost is not none or key.written_off is not none
  access.has_part(state, tx.user_id, tx.role, key.building)
    and key.destroyed is none
    and match event {
      :loss => not went_missing and key.returned is none
      :write_off => access.owns(state, tx.user_id, key.building)
        and key.lost is not none
        and key.written_off is none
        and key.returned is none
      :handing_in => tx.role >= locksmith_role and key.returned is none
      :destruction => tx.role >= locksmith_role and (not went_missing or key.returned is not none)
    }
}

// The key has the event's stamp, and is otherwise as it was.
spec fn gains_only(earlier: Key, later: Key, event: Event) -> Bool {
  match event {
    :loss => later.lost is not none and later == Key { ..earlier, lost: later.lost }
    :write_off => later.written_off is not none
      and later == Key { ..earlier, written_off: later.written_off }
    :handing_in => later.returned is not none
      and later == Key { ..earlier, returned: later.returned }
    :destruction => later.destroyed is not none
      and later == Key { ..earlier, destroyed: later.destroyed }
  }
}

fn conflict_for(status: KeyStatus) -> error.Error {
  match status {
    :held => error.conflict("This key hasn't been reported lost.", code: "key_is_held")
    :lost =>
      error.conflict("This key is lost. If it's found, record its return.", code: "key_is_lost")
    :written_off => error.conflict(
      "This key has been written off. If it's found, record its return.",
      code: "key_is_written_off",
    )
    :returned => error.conflict("This key has been returned.", code: "key_is_returned")
    :destroyed => error.conflict("This key has been destroyed.", code: "key_is_destroyed")
  }
}

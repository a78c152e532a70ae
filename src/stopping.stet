// A change that stops keys from being issued matters more than remembering its Idempotency-Key.
import server/http { Request, Response }
import server/saved_state { Author, Edit }
import ./state { database, State }

// Like `database.write`, for a change that always stops keys. If there's no room for its
// Idempotency-Key, the change is made without it, and a repeat is then a new change.
pub inline fn write(
  request: Request,
  caller: any Author,
  change: Edit<State, Response>,
) -> Response {
  write_maybe_stop(request, caller, is_stop: _ => true, change: change)
}

// For a change that only sometimes stops keys, as a new limit does. `is_stop` says whether this one
// does, from the state before it. If not, it needs room for its Idempotency-Key as usual.
pub inline fn write_maybe_stop(
  request: Request,
  caller: any Author,
  is_stop: pure fn(State) -> Bool,
  change: Edit<State, Response>,
) -> Response {
  database.write(request, caller, change) catch refusal {
    lacks_room = refusal.status == 507 or refusal.server_kind() is :too_many_keys
    if not (lacks_room and refusal.had_no_effect()) { fail refusal }

    database.change(caller, (state, tx) => {
      stops = is_stop(state)

      // Its own refusals come first, or an outsider would learn what `is_stop` saw.
      response = change(edit state, edit tx)
      if not stops { fail refusal }
      response
    })
  }
}

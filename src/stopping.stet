// A change that stops keys from being issued matters more than remembering its Idempotency-Key.
import server/http { Request, Response }
import server/saved_state { Author, Edit }
import ./state { database, State }

// Like `database.write`. But if there's no room for the key, and `is_stop` holds of the state as it
// was, the change is made without it. A repeat is then a new change.
pub inline fn write(
  request: Request,
  caller: any Author,
  is_stop: pure fn(State) -> Bool,
  change: Edit<State, Response>,
) -> Response {
  database.write(request, caller, change) catch refusal {
    lacks_room = refusal.status == 507 or refusal.server_kind() is :too_many_keys
    if not (lacks_room and refusal.had_no_effect()) { fail refusal }

    database.change(caller, (state, tx) => {
      stops = is_stop(state)

      // Its own refusals come first, or an outsider would learn what `is_stop` saw.
      response = change(edit state, edit tx)
      if not stops { fail refusal }
      response
    })
  }
}

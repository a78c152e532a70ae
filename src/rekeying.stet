// Changing a building's locks. The owner orders a pattern's replacement, and a locksmith retires
// the pattern once the locks have been changed.
import error
import json { Json }
import server/http { Request, Response, SignedIn }
import server/saved_state { Tx }
import server/verbs { Verbs }
import ./access
import ./accounts
import ./marking { Marking }
import ./patterns
import ./state { database, Pattern, State }

pub fn add_routes(edit router: http.Router<Text>) {
  router.write("PUT /patterns/:code/replacement", order)
  router.write("DELETE /patterns/:code/replacement", cancel)
  router.write("POST /patterns/:code/retire", retire)
}

// ## The owner's order

data NewOrder is Json { code: Text }

fn order(caller: SignedIn<Text>, request: Request, code: Str, new: NewOrder) -> Response {
  (marked, replacement) = (marking.in_path(code), marking.in_field("code", new.code))
  database.write(request, caller, (state, tx) => {
    pattern = place_order(edit state, tx, marked, replacement)
    http.json_of(200, patterns.response_for(state, marked, pattern))
  })
}

// This takes the place of any earlier order.
pub fn place_order(edit state: State, tx: Tx, code: Marking, replacement: Marking) -> Pattern {
  var pattern = error.found(state.patterns.get(code))
  access.permit_change(state, tx, pattern.building, :order_replacement)
  if replacement == code { fail error.bad_request("A pattern can't replace itself.") }

  successor = error.found(state.patterns.get(replacement))
  if successor.building != pattern.building { fail error.not_found() }

  patterns.refuse_if_retired(pattern)
  patterns.refuse_if_retired(successor)
  pattern.replacement = replacement
  state.patterns.put(code, pattern)
  pattern
}

fn cancel(caller: SignedIn<Text>, request: Request, code: Str) -> Response {
  marked = marking.in_path(code)
  database.write(request, caller, (state, tx) => {
    cancel_order(edit state, edit tx, marked)
    http.empty(204)
  })
}

// A full store mustn't leave an order standing, since a locksmith could still carry it out.
pub fn cancel_order(edit state: State, edit tx: Tx, code: Marking) {
  var pattern = error.found(state.patterns.get(code))
  access.permit_change(state, tx, pattern.building, :order_replacement)
  patterns.refuse_if_retired(pattern)
  pattern.replacement = none
  state.patterns.put(code, pattern)
  tx.allow_when_full()
}

// ## Retiring a pattern

// The locksmith names the replacement, in case the owner has changed the order since it was read.
data Retirement is Json { replacement: Text }

// It's all one change, so an issue comes either before it, or after and finds no request.
fn retire(caller: SignedIn<Text>, request: Request, code: Str, sent: Retirement) -> Response {
  (marked, replacement) = (marking.in_path(code), marking.in_field("replacement", sent.replacement))
  database.write(request, caller, (state, tx) => {
    pattern = retire_pattern(edit state, tx, marked, replacement)
    http.json_of(200, patterns.response_for(state, marked, pattern))
  })
}

pub fn retire_pattern(edit state: State, tx: Tx, code: Marking, replacement: Marking) -> Pattern {
  var pattern = error.found(state.patterns.get(code))
  access.permit_change(state, tx, pattern.building, :retire)
  if pattern.replacement != replacement {
    fail error.conflict("The owner hasn't ordered that replacement.", code: "not_ordered")
  }

  patterns.refuse_if_retired(pattern)
  patterns.refuse_if_retired(state.patterns.get(replacement) else panic("a replacement stays"))

  for id in open_requests(state, code) { state.requests.remove(id) }
  pattern.retired = accounts.stamp(tx)
  state.patterns.put(code, pattern)
  pattern
}

fn open_requests(state: State, code: Marking) -> List<Text> {
  rows = state.requests.all_with_key(it => it.pattern, code)
  rows.filter_map(row => if row.value().stage is :issued(_) { none } else { some(row.key()) })
}

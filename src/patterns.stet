// Key patterns and their copy limits. A locksmith registers each pattern, or an owner could claim
// the code that opens someone else's doors.
import error
import json { Json }
import server/http { Created, Reply, Request, Response, SignedIn }
import server/saved_state { Tx }
import server/verbs { Verbs }
import ./access
import ./marking { Marking }
import ./paging { Page }
import ./state { CopyLimit, database, locksmith_role, Pattern, Stamp, State }
import ./stopping

pub fn add_routes(edit router: http.Router<Text>) {
  router.write("POST /buildings/:id/patterns", register)
  router.read("GET /buildings/:id/patterns", list)
  router.write("PUT /patterns/:code/limit", set_limit)
  router.write("DELETE /patterns/:code", unregister)
}

pub data PatternResponse {
  code: Text,
  building: Text,
  limit: Int,
  out: Int,
  written_off: Int,
  replacement: Marking?,
  retired: Stamp?,
}

pub PatternResponse is Json { out as "unreturned" }

pub fn response_for(state: State, code: Str, pattern: Pattern) -> PatternResponse {
  // The two figures add up to the one that the limit's rule goes by.
  claim result.out + result.written_off == state.keys.count_by(it => it.counted, code)
  claim result.written_off == state.keys.count_by(it => it.written_off, code)

  Pattern { building, limit, replacement, retired } = pattern
  written_off = state.written_off_keys(code)
  out = state.counted_keys(code) - written_off
  PatternResponse { code, building, limit, out, written_off, replacement, retired }
}

pub fn refuse_if_retired(pattern: Pattern) {
  if pattern.retired is not none {
    fail error.conflict("That pattern is retired.", code: "pattern_retired")
  }
}

data NewPattern is Json { code: Text }

fn register(caller: SignedIn<Text>, request: Request, id: Str, new: NewPattern) -> Response {
  code = marking.in_field("code", new.code)
  database.write(request, caller, (state, tx) => {
    pattern = add_pattern(edit state, tx, id, code)
    Created(response_for(state, code, pattern)).respond()
  })
}

// No copy can be issued until the owner raises the limit.
pub fn add_pattern(edit state: State, tx: Tx, building: Str, code: Marking) -> Pattern {
  access.permit_change(state, tx, building, :add_pattern)
  if state.patterns.has(code) {
    fail error.conflict("That pattern is already registered.", code: "pattern_taken")
  }

  pattern = Pattern { building, limit: 0 }
  state.patterns.insert(code, pattern)
  pattern
}

fn list(
  caller: SignedIn<Text>,
  request: Request,
  id: Str,
  query: paging.PlainQuery,
) -> Page<PatternResponse> {
  database.read(request, state => page(state, caller, id, query))
}

pub fn page(
  state: State,
  caller: SignedIn<Text>,
  building: Str,
  query: paging.PlainQuery,
) -> Page<PatternResponse> {
  claim if succeeds {
    every item in result.items { item.building == building }
  }

  access.permit_read(state, caller, building)
  rows = state.patterns.all_with_key(it => it.building, building)

  // The keys are counted once the page is made, since the proof can't follow a count inside it.
  found = rows.page(query.from, query.limit, (code, pattern) => (code, pattern))
  items = found.items.map(((code, pattern)) => response_for(state, code, pattern))
  Page { items, next: found.next }
}

data NewLimit is Json { limit: CopyLimit }

// A higher limit has to be remembered, or its late repeat could undo a lower one.
fn set_limit(caller: SignedIn<Text>, request: Request, code: Str, new: NewLimit) -> Response {
  marked = marking.in_path(code)
  stopping.write_maybe_stop(
    request,
    caller,
    is_stop: state => not is_raise(state, marked, new.limit),
    change: (state, tx) => {
      pattern = change_limit(edit state, edit tx, marked, new.limit)
      http.json_of(200, response_for(state, marked, pattern))
    },
  )
}

fn is_raise(state: State, code: Marking, limit: CopyLimit) -> Bool {
  state.patterns.get(code) is some(pattern) and limit > pattern.limit
}

// The limit may go below the number of keys that count against it, which stops any more until
// enough are back.
pub fn change_limit(edit state: State, edit tx: Tx, code: Marking, limit: CopyLimit) -> Pattern {
  claim succeeds
    == ((old state).patterns.row(code) is some(pattern)
      and access.owns(old state, (old tx).user_id, pattern.building)
      and pattern.retired is none)
  claim if succeeds {
    state.patterns.row(code) == result
      and result.limit == limit
      and state.patterns.differs_only_at((old state).patterns, code)
  }

  claim if succeeds { Tx.allow_when_full called }

  var pattern = error.found(state.patterns.get(code))
  access.permit_change(state, tx, pattern.building, :set_limit)
  refuse_if_retired(pattern)
  pattern.limit = limit
  state.patterns.put(code, pattern)
  tx.allow_when_full()
  pattern
}

// The check and the removal are in one change, so no request can come in between.
fn unregister(caller: SignedIn<Text>, request: Request, code: Str) -> Response {
  marked = marking.in_path(code)
  database.write(request, caller, (state, tx) => {
    remove_pattern(edit state, tx, marked)
    http.empty(204)
  })
}

// Takes back a mistaken registration, which frees the code for any building.
pub fn remove_pattern(edit state: State, tx: Tx, code: Marking) {
  claim succeeds
    == (tx.role >= locksmith_role
      and (old state).patterns.row(code) is some(pattern)
      and (old state).buildings.row(pattern.building) is not none
      and is_unused(old state, code))
  claim if succeeds {
    state.patterns.row(code) is none and state.patterns.differs_only_at((old state).patterns, code)
  }

  pattern = error.found(state.patterns.get(code))
  access.permit_change(state, tx, pattern.building, :unregister)
  if state.requests.count_by(it => it.pattern, code) > 0
      or state.keys.count_by(it => it.pattern, code) > 0 {
    fail error.conflict("This pattern has a request, or has had a key.", code: "pattern_in_use")
  }

  if pattern.retired is not none or state.patterns.count_by(it => it.replacement, code) > 0 {
    fail error.conflict(
      "This pattern is retired, or is another's replacement.",
      code: "pattern_in_use",
    )
  }

  state.patterns.remove(code)
}

spec fn is_unused(state: State, code: Marking) -> Bool {
  state.patterns.row(code)?.retired is none
    and (every id: Text { state.requests.row(id)?.pattern != code })
    and (every serial: Marking { state.keys.row(serial)?.pattern != code })
    and (every other: Marking { state.patterns.row(other)?.replacement != code })
}

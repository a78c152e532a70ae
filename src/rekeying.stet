// Changing a building's locks. The owner orders a pattern's replacement, and a locksmith retires
// the pattern once the locks have been changed.
import error
import format
import json { Json }
import unicode
import server/http { Request, Response, SignedIn }
import server/saved_state { Tx }
import server/verbs { Verbs }
import ./access
import ./accounts
import ./marking { Marking }
import ./names { Name, strict_form }
import ./patterns { PatternResponse }
import ./requests
import ./state { database, KeyRequest, locksmith_role, Pattern, State }
import ./stopping

pub fn add_routes(edit router: http.Router<Text>) {
  router.write("PUT /patterns/:code/replacement", order)
  router.write("DELETE /patterns/:code/replacement", cancel)

  // One change counts every key of two patterns and may rewrite 10,000 requests, which can take
  // more than a request's usual second and 256 MiB.
  router.with(http.Options { cpu: 20s, memory: 1 << 30 }, group => {
    group.write("POST /patterns/:code/retire", retire)
  })
}

// ## The owner's order

data NewOrder is Json { code: Text }

fn order(caller: SignedIn<Text>, request: Request, code: Str, new: NewOrder) -> Response {
  (marked, replacement) = (marking.in_path(code), marking.in_field("code", new.code))
  database.write(request, caller, (state, tx) => {
    pattern = place_order(edit state, tx, marked, replacement)
    http.json_of(200, patterns.response_for(state, marked, pattern))
  })
}

// This takes the place of any earlier order.
pub fn place_order(edit state: State, tx: Tx, code: Marking, replacement: Marking) -> Pattern {
  claim succeeds
    == (may_reorder(old state, tx.user_id, code)
      and replacement != code
      and (old state).patterns.row(replacement) is some(named)
      and (old state).patterns.row(code)?.building == named.building
      and named.retired is none)
  claim if succeeds {
    (old state).patterns.row(code) is some(earlier)
      and result == Pattern { ..earlier, replacement }
      and state.patterns.row(code) == result
      and state.patterns.differs_only_at((old state).patterns, code)
  }

  var pattern = error.found(state.patterns.get(code))
  access.permit_change(state, tx, pattern.building, :order_replacement)
  if replacement == code { fail error.bad_request("A pattern can't replace itself.") }

  successor = error.found(state.patterns.get(replacement))
  if successor.building != pattern.building { fail error.not_found() }

  patterns.refuse_if_retired(pattern)
  patterns.refuse_if_retired(successor)
  pattern.replacement = replacement
  state.patterns.put(code, pattern)
  pattern
}

fn cancel(caller: SignedIn<Text>, request: Request, code: Str) -> Response {
  marked = marking.in_path(code)
  stopping.write(request, caller, (state, tx) => {
    cancel_order(edit state, edit tx, marked)
    http.empty(204)
  })
}

// A full store mustn't leave an order standing, since a locksmith could still carry it out.
pub fn cancel_order(edit state: State, edit tx: Tx, code: Marking) {
  claim succeeds == may_reorder(old state, (old tx).user_id, code)
  claim if succeeds {
    (old state).patterns.row(code) is some(earlier)
      and state.patterns.row(code) == Pattern { ..earlier, replacement: none }
      and state.patterns.differs_only_at((old state).patterns, code)
  }

  claim if succeeds { Tx.allow_when_full called }

  var pattern = error.found(state.patterns.get(code))
  access.permit_change(state, tx, pattern.building, :order_replacement)
  patterns.refuse_if_retired(pattern)
  pattern.replacement = none
  state.patterns.put(code, pattern)
  tx.allow_when_full()
}

spec fn may_reorder(state: State, user_id: Str, code: Marking) -> Bool {
  state.patterns.row(code) is some(pattern)
    and access.owns(state, user_id, pattern.building)
    and pattern.retired is none
}

// ## Retiring a pattern

// The locksmith names the replacement, in case the owner has changed the order since it was read.
data Retirement is Json { replacement: Text }

data RetiredResponse is Json { pattern: format.Flat<PatternResponse>, new_requests: Int }

// It's all one change, so an issue comes either before it, or after and finds no request.
fn retire(caller: SignedIn<Text>, request: Request, code: Str, sent: Retirement) -> Response {
  (marked, replacement) = (marking.in_path(code), marking.in_field("replacement", sent.replacement))
  database.write(request, caller, (state, tx) => {
    (pattern, new_requests) = retire_pattern(edit state, edit tx, marked, replacement)
    shown = format.Flat(patterns.response_for(state, marked, pattern))
    http.json_of(200, RetiredResponse { pattern: shown, new_requests })
  })
}

// Returns the pattern, and how many requests were made for its replacement.
pub fn retire_pattern(
  edit state: State,
  edit tx: Tx,
  code: Marking,
  replacement: Marking,
) -> (Pattern, Int) {
  claim if is_due(old state, (old tx).role, code, replacement) {
    succeeds or (fails error.Error(refusal) and identical(refusal, requests.too_many()))
  }

  claim if succeeds {
    (old state).patterns.row(code) is some(earlier)
      and earlier.replacement == replacement
      and result.0.retired is not none
      and result.0 == Pattern { ..earlier, retired: result.0.retired }
      and state.patterns.row(code) == result.0
      and state.patterns.differs_only_at((old state).patterns, code)
  }

  // Nobody is left waiting for a key that would open nothing.
  claim if succeeds {
    every id: Text { not is_open_for(state.requests.row(id), code) }
  }

  // And nobody loses any other request, or its approval.
  claim if succeeds {
    every id: Text {
      if (old state).requests.row(id) is some(asked) and not is_open_for(asked, code) {
        state.requests.row(id) == asked
      }
    }
  }

  var pattern = error.found(state.patterns.get(code))
  building = pattern.building
  access.permit_change(state, tx, building, :retire)
  if pattern.replacement != replacement {
    fail error.conflict("The owner hasn't ordered that replacement.", code: "not_ordered")
  }

  patterns.refuse_if_retired(pattern)
  successor = state.patterns.get(replacement) else panic("a replacement isn't removed")
  if replacement == code or successor.building != building {
    panic("an order names another of the building's patterns")
  }

  patterns.refuse_if_retired(successor)

  withdrawn = open_request_ids(state, code)
  holders = unmatched(holders_of(state, code), holders_of(state, replacement))
  left_open = state.requests.count_by(it => it.open, building) - withdrawn.size
  if left_open + holders.size > requests.max_open_per_building { fail requests.too_many() }

  stamp = accounts.stamp(tx)
  for holder in holders {
    invariant every id: Text {
      state.requests.row(id) == (old state).requests.row(id)
        or ((old state).requests.row(id) is none
          and state.requests.row(id) is some(added)
          and added.building == building
          and added.pattern == replacement)
    }

    asked = KeyRequest { building, pattern: replacement, holder, requested: stamp }
    state.requests.insert(tx.new_id(), asked)
  }

  // These go last, so that the proofs can tell that no new request took a withdrawn one's id.
  spec with_both = state.requests
  for done, id in withdrawn {
    invariant every other: Text {
      state.requests.row(other)
        == if withdrawn[..done].has(other) { none } else { with_both.row(other) }
    }

    state.requests.remove(id)
  }

  pattern.retired = stamp
  state.patterns.put(code, pattern)
  (pattern, holders.size)
}

spec fn is_due(state: State, role: Int, code: Marking, replacement: Marking) -> Bool {
  role >= locksmith_role
    and state.patterns.row(code) is some(pattern)
    and state.buildings.row(pattern.building) is not none
    and pattern.replacement == replacement
    and pattern.retired is none
    and state.patterns.row(replacement)?.retired is none
}

fn open_request_ids(state: State, code: Marking) -> List<Text> {
  claim every id in result { is_open_for(state.requests.row(id), code) }
  claim every id: Text {
    if is_open_for(state.requests.row(id), code) { result.has(id) }
  }

  ids = state.requests.all_with_key(it => it.pattern, code).keys()
  prove every id: Text {
    if state.requests.row(id)?.pattern == code { ids.has(id) }
  }

  ids.filter(id => state.requests.get(id)?.stage is not some(:issued(_)))
}

spec fn is_open_for(request: KeyRequest?, code: Marking) -> Bool {
  request is some(asked) and asked.pattern == code and asked.stage is :pending | :approved(_)
}

// A name for each of the pattern's held keys, and for each of its open requests.
fn holders_of(state: State, code: Marking) -> List<Name> {
  var holders = List<Name>()
  for row in state.keys.all_with_key(it => it.counted, code) {
    if row.value().status() is :held { holders.push(row.value().holder) }
  }

  for row in state.requests.all_with_key(it => it.pattern, code) {
    if row.value().stage is not :issued(_) { holders.push(row.value().holder) }
  }

  holders
}

// What's left of `wanted` once each name in `covered` has cancelled one of the same holder's.
fn unmatched(wanted: [Name], covered: [Name]) -> List<Name> {
  claim every form: Text {
    times_in(result, form) == max(times_in(wanted, form) - times_in(covered, form), 0)
  }

  claim every name in result { wanted.has(name) }

  var spare = Map<Text, Int>(), left = List<Name>()
  for done, name in covered {
    invariant every other: Text {
      (spare.get(other) else 0) == times_in(covered[..done], other)
    }

    spare.increment(strict_form(name))
  }

  for done, name in wanted {
    invariant every other: Text {
      short = times_in(wanted[..done], other) - times_in(covered, other)
      times_in(left, other) == max(short, 0) and (spare.get(other) else 0) == max(-short, 0)
    }

    invariant every kept in left { wanted.has(kept) }

    form = strict_form(name)
    if spare.get(form) is some(count) and count > 0 {
      spare[form] = count - 1
    } else {
      left.push(name)
    }
  }

  left
}

spec fn times_in(names: [Name], form: Str) -> Int { names.count(each => unicode.nfc(each) == form) }

expect unmatched(["Hana", "di", "Hana", "Di"], ["Di", "Di", "Hana", "Bo"]) == ["di", "Hana"]

// Proves that a building's records can't be told from missing ones by anyone who has no part in it.
// Nothing calls this code. Each list's own claim says that it has no other building's rows.
import error
import server/http { SignedIn }
import server/saved_state { Tx }
import ./access
import ./buildings
import ./issuing
import ./keys { Event }
import ./marking { Marking }
import ./names { Name }
import ./paging { HolderAndRetiredQuery, HolderQuery, PlainQuery }
import ./patterns
import ./rekeying
import ./requests
import ./review
import ./signatories
import ./state { CopyLimit, State }

// Every route that names a building, a pattern, a request or a key is a Read or a Change. Add a
// case for each new one, and keep its handler to one call of the function that the case names.
pub type Read =
  | building(Text)
  | signatories(Text, PlainQuery)
  | patterns(Text, PlainQuery)
  | requests(Text, HolderQuery)
  | holdings(Text, HolderAndRetiredQuery)
  | history(Text, HolderQuery)
  | request(Text)
  | key(Marking)

pub type Change =
  | remove_building(Text)
  | appoint(building: Text, name: Text)
  | remove(building: Text, name: Text)
  | add_pattern(building: Text, code: Marking)
  | remove_pattern(Marking)
  | set_limit(Marking, CopyLimit)
  | order(Marking, Marking)
  | cancel_order(Marking)
  | retire(Marking, Marking)
  | ask(Marking, Name)
  | approve(Text)
  | approve_together(building: Text, ids: List<Text>)
  | withdraw(Text)
  | issue(Text, Marking, Text)
  | record(Marking, Event)

// An outsider's read gets the same 404 whatever is stored, and whether or not the record exists.
pub fn outsider_reads_nothing(state: State, caller: SignedIn<Text>, wanted: Read) -> ProofOnly<Bool>
    fails nothing {
  claim result

  refusal = refusal_of(() => send_read(state, caller, wanted))
  proof_only(
    is_insider(state, caller.id, caller.role, building_read(state, wanted)) or is_plain_404(refusal)
  )
}

// So does an outsider's change, and the store saves nothing of a change that fails.
pub fn outsider_changes_nothing(edit state: State, edit tx: Tx, change: Change) -> ProofOnly<Bool>
    fails nothing {
  claim result

  refusal = refusal_of(() => send_change(edit state, edit tx, change))
  proof_only(
    is_insider(old state, (old tx).user_id, (old tx).role, building_changed(old state, change))
      or is_plain_404(refusal)
  )
}

fn refusal_of(send: fn() fails error.Error) -> error.Error? {
  send() catch refusal { return refusal }
  none
}

spec fn is_plain_404(refusal: error.Error?) -> Bool {
  refusal is some(failure) and identical(failure, error.not_found())
}

// `building` is none if the record doesn't exist.
spec fn is_insider(state: State, user_id: Str, role: Int, building: Text?) -> Bool {
  building is some(id) and access.has_part(state, user_id, role, id)
}

fn send_read(state: State, caller: SignedIn<Text>, wanted: Read) {
  match wanted {
    :building(id) => _ = buildings.view(state, caller, id)
    :signatories(id, query) => _ = signatories.page(state, caller, id, query)
    :patterns(id, query) => _ = patterns.page(state, caller, id, query)
    :requests(id, query) => _ = requests.page(state, caller, id, query)
    :holdings(id, query) => _ = review.holdings_page(state, caller, id, query)
    :history(id, query) => _ = review.history_page(state, caller, id, query)
    :request(id) => _ = requests.view(state, caller, id)
    :key(serial) => _ = keys.view(state, caller, serial)
  }
}

spec fn building_read(state: State, wanted: Read) -> Text? {
  match wanted {
    :building(id) | :signatories(id, _) | :patterns(id, _) | :requests(id, _) => id
    :holdings(id, _) | :history(id, _) => id
    :request(id) => state.requests.row(id)?.building
    :key(serial) => state.keys.row(serial)?.building
  }
}

fn send_change(edit state: State, edit tx: Tx, change: Change) {
  claim if not is_insider(
    old state,
    (old tx).user_id,
    (old tx).role,
    building_changed(old state, change),
  ) {
    fails error.Error(refusal) and identical(refusal, error.not_found())
  }

  match change {
    :remove_building(id) => buildings.remove_building(edit state, edit tx, id)
    :appoint(id, name) => signatories.begin_appointment(edit state, edit tx, id, name)
    :remove(id, name) => _ = signatories.end_appointment(edit state, edit tx, id, name)
    :add_pattern(id, code) => _ = patterns.add_pattern(edit state, tx, id, code)
    :remove_pattern(code) => patterns.remove_pattern(edit state, tx, code)
    :set_limit(code, limit) => _ = patterns.change_limit(edit state, edit tx, code, limit)
    :order(code, replacement) => _ = rekeying.place_order(edit state, tx, code, replacement)
    :cancel_order(code) => rekeying.cancel_order(edit state, edit tx, code)
    :retire(code, replacement) =>
      _ = rekeying.retire_pattern(edit state, edit tx, code, replacement)
    :ask(code, holder) => _ = requests.add_request(edit state, edit tx, code, holder)
    :approve(id) => _ = requests.add_approval(edit state, tx, id)
    :approve_together(id, ids) => requests.add_approvals(edit state, tx, id, ids)
    :withdraw(id) => requests.remove_request(edit state, tx, id)
    :issue(id, serial, holder) => _ = issuing.issue(edit state, tx, id, serial, holder)
    :record(serial, event) => _ = keys.add_event(edit state, tx, serial, event)
  }
}

spec fn building_changed(state: State, change: Change) -> Text? {
  match change {
    :remove_building(id) | :appoint(id, _) | :remove(id, _) | :add_pattern(id, _) => id
    :approve_together(id, _) => id
    :remove_pattern(code) | :set_limit(code, _) | :ask(code, _) =>
      state.patterns.row(code)?.building
    :order(code, _) | :cancel_order(code) | :retire(code, _) => state.patterns.row(code)?.building
    :approve(id) | :withdraw(id) | :issue(id, _, _) => state.requests.row(id)?.building
    :record(serial, _) => state.keys.row(serial)?.building
  }
}

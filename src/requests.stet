// A request asks for one copy of a pattern for one holder, and a signatory approves it.
import error
import json { Json }
import server/http { Created, Reply, Request, Response, SignedIn }
import server/saved_state { Tx }
import server/verbs { Verbs }
import ./access
import ./accounts
import ./marking { Marking }
import ./names { is_sought, Name, NewName, search_form }
import ./paging { Page }
import ./patterns
import ./state { Approval, database, KeyRequest, Stamp, State }

pub const max_open_per_building = 10_000

pub fn add_routes(edit router: http.Router<Text>) {
  router.write("POST /requests", create)
  router.read("GET /requests/:id", show)
  router.read("GET /buildings/:id/requests", list_open)
  router.write("POST /requests/:id/approve", approve)
  router.write("POST /buildings/:id/approve", approve_together)
  router.write("DELETE /requests/:id", withdraw)
}

// An approval has `lapsed` once its signatory has been removed.
pub type Status = pending | approved | lapsed | issued

pub data RequestResponse is Json {
  id: Text,
  building: Text,
  pattern: Text,
  holder: Text,
  status: Status,
  requested: Stamp,
  approved: Stamp? = none,
  serial: Text? = none,
}

fn response_for(state: State, id: Str, asked: KeyRequest) -> RequestResponse {
  KeyRequest { building, pattern, holder, requested, stage } = asked
  var response = RequestResponse { id, building, pattern, holder, status: :pending, requested }
  match stage {
    :pending => {}
    :approved(approval) => {
      response.status = if stands(state, building, approval) { :approved } else { :lapsed }
      response.approved = approval.given
    }
    :issued(serial) => {
      response.status = :issued
      response.serial = serial
    }
  }

  response
}

// Returns whether the approver has been a signatory ever since they approved.
pub fn stands(state: State, building: Str, approval: Approval) -> Bool {
  state.signatories.get((building, approval.given.by.id)) is some(appointment)
    and appointment.id == approval.appointment
}

data NewRequest is Json { pattern: Text, holder: NewName }

fn create(caller: SignedIn<Text>, request: Request, new: NewRequest) -> Response {
  pattern = marking.in_field("pattern", new.pattern)
  database.write(request, caller, (state, tx) => {
    (id, asked) = add_request(edit state, edit tx, pattern, new.holder)
    Created(response_for(state, id, asked)).respond()
  })
}

// Returns the new request and its id.
pub fn add_request(
  edit state: State,
  edit tx: Tx,
  pattern: Marking,
  holder: Name,
) -> (Text, KeyRequest) {
  claim succeeds
    == ((old state).patterns.row(pattern) is some(row)
      and access.has_part(old state, (old tx).user_id, (old tx).role, row.building)
      and row.retired is none
      and (old state).requests.rows_with(it => it.open, row.building).size() < 10_000)
  claim if succeeds {
    state.requests.row(result.0) == result.1
      and result.1.pattern == pattern
      and result.1.holder == holder
      and result.1.stage is :pending
  }

  registered = error.found(state.patterns.get(pattern))
  building = registered.building
  access.permit_change(state, tx, building, :ask)
  patterns.refuse_if_retired(registered)
  if state.requests.count_by(it => it.open, building) >= max_open_per_building { fail too_many() }

  asked = KeyRequest { building, pattern, holder, requested: accounts.stamp(tx) }
  id = tx.new_id()
  state.requests.insert(id, asked)
  (id, asked)
}

pub fn too_many() -> error.Error {
  error.conflict("This building has too many open requests.", code: "too_many_requests")
}

fn show(caller: SignedIn<Text>, request: Request, id: Str) -> RequestResponse {
  database.read(request, state => view(state, caller, id))
}

pub fn view(state: State, caller: SignedIn<Text>, id: Str) -> RequestResponse {
  asked = error.found(state.requests.get(id))
  access.permit_read(state, caller, asked.building)
  response_for(state, id, asked)
}

fn list_open(
  caller: SignedIn<Text>,
  request: Request,
  id: Str,
  query: paging.HolderQuery,
) -> Page<RequestResponse> {
  database.read(request, state => page(state, caller, id, query))
}

pub fn page(
  state: State,
  caller: SignedIn<Text>,
  building: Str,
  query: paging.HolderQuery,
) -> Page<RequestResponse> {
  claim if succeeds {
    every item in result.items {
      item.building == building and is_sought(item.holder, query.holder)
    }
  }

  access.permit_read(state, caller, building)
  rows = state.requests.all_with_key(it => it.open, building)

  // The quota keeps this walk short, and an index of holders would make every request larger.
  sought = query.holder.map(name => search_form(name))
  found = rows.page<(Text, KeyRequest)>(
    query.from,
    query.limit,
    (id, asked) => if_sought(id, asked, sought),
  )

  prove every row in found.items { row.1.building == building }
  prove every row in found.items { is_sought(row.1.holder, query.holder) }
  Page { items: found.items.map(((id, asked)) => response_for(state, id, asked)), next: found.next }
}

// A proof can follow `search_form` inside a page only from a function whose result is optional.
fn if_sought(id: Str, asked: KeyRequest, sought: Text?) -> (Text, KeyRequest)? {
  claim if result is some(row) {
    row.1 == asked and (sought is none or sought == search_form(asked.holder))
  }

  if sought is none or sought == search_form(asked.holder) { (id, asked) } else { none }
}

fn approve(caller: SignedIn<Text>, request: Request, id: Str) -> Response {
  database.write(request, caller, (state, tx) => {
    asked = add_approval(edit state, tx, id)
    http.json_of(200, response_for(state, id, asked))
  })
}

pub fn add_approval(edit state: State, tx: Tx, id: Str) -> KeyRequest {
  claim succeeds == awaits_approval(old state, tx.user_id, id)
  claim if succeeds {
    state.requests.row(id) == result
      and result.stage is :approved(approval)
      and approval.given.by.id == tx.user_id
      and not state.has_lapsed(result)
      and state.requests.differs_only_at((old state).requests, id)
  }

  claim if succeeds {
    (old state).requests.row(id) is some(earlier)
      and result == KeyRequest { ..earlier, stage: result.stage }
      and state.patterns.row(result.pattern)?.retired is none
  }

  var asked = permit_on_open_request(state, tx, id, :approve)
  if asked.stage is :approved(earlier) and stands(state, asked.building, earlier) {
    fail error.conflict("This request is already approved.", code: "already_approved")
  }

  appointment =
    state.signatories.get((asked.building, tx.user_id)) else panic("only a signatory may approve")
  asked.stage = :approved(Approval { given: accounts.stamp(tx), appointment: appointment.id })
  state.requests.put(id, asked)
  asked
}

// The user signs for the request's building, and it has no approval, or one that has lapsed.
spec fn awaits_approval(state: State, user_id: Str, id: Str) -> Bool {
  state.requests.row(id) is some(asked)
    and state.buildings.row(asked.building) is not none
    and state.signatories.row((asked.building, user_id)) is not none
    and (asked.stage is :pending or state.has_lapsed(asked))
}

pub type RequestIds = List<Text> where is_batch(it), "must be 1 to 200 different ids"

fn is_batch(ids: [Text]) -> Bool { 1 <= ids.size <= 200 and Set.of(ids).size == ids.size }

data Batch is Json { requests: RequestIds }

fn approve_together(caller: SignedIn<Text>, request: Request, id: Str, batch: Batch) -> Response {
  database.write(request, caller, (state, tx) => {
    add_approvals(edit state, tx, id, batch.requests)
    http.empty(204)
  })
}

// The first refusal fails the change, so the store saves none of the approvals before it.
pub fn add_approvals(edit state: State, tx: Tx, building: Str, ids: [Text]) {
  claim if access.has_part(old state, tx.user_id, tx.role, building)
      and (old state).signatories.row((building, tx.user_id)) is not none
      and (every at, id in ids {
        (old state).requests.row(id)?.building == building
          and awaits_approval(old state, tx.user_id, id)
          and not ids[..at].has(id)
      }) {
    succeeds
  }

  claim if succeeds { approves_just(old state, state, tx.user_id, building, ids) }

  access.permit_change(state, tx, building, :approve)
  for done, id in ids {
    invariant approves_just(old state, state, tx.user_id, building, ids[..done])

    if state.requests.get(id)?.building != building { fail error.not_found() }
    _ = add_approval(edit state, tx, id)
  }
}

// Each of those requests is the building's and has gained the user's approval. No other has
// changed.
spec fn approves_just(
  before: State,
  after: State,
  user_id: Str,
  building: Str,
  ids: [Text],
) -> Bool {
  every id: Text {
    if ids.has(id) {
      before.requests.row(id) is some(earlier)
        and earlier.building == building
        and after.requests.row(id) is some(later)
        and later == KeyRequest { ..earlier, stage: later.stage }
        and later.stage is :approved(approval)
        and approval.given.by.id == user_id
        and not after.has_lapsed(later)
    } else {
      after.requests.row(id) == before.requests.row(id)
    }
  }
}

// This is also how a signatory declines a request, or takes an approval back.
fn withdraw(caller: SignedIn<Text>, request: Request, id: Str) -> Response {
  database.write(request, caller, (state, tx) => {
    remove_request(edit state, tx, id)
    http.empty(204)
  })
}

pub fn remove_request(edit state: State, tx: Tx, id: Str) {
  claim succeeds
    == ((old state).requests.row(id) is some(asked)
      and asked.stage is not :issued(_)
      and access.has_part(old state, tx.user_id, tx.role, asked.building))
  claim if succeeds {
    state.requests.row(id) is none and state.requests.differs_only_at((old state).requests, id)
  }

  _ = permit_on_open_request(state, tx, id, :withdraw)
  state.requests.remove(id)
}

// Returns the request, if the caller may do that with it and its key hasn't been issued.
pub fn permit_on_open_request(state: State, tx: Tx, id: Str, action: access.Action) -> KeyRequest {
  asked = error.found(state.requests.get(id))
  access.permit_change(state, tx, asked.building, action)
  if asked.stage is :issued(_) {
    fail error.conflict("This request's key has been issued.", code: "already_issued")
  }

  if state.patterns.get(asked.pattern)?.retired is not none {
    panic("a retired pattern has no open request")
  }

  asked
}
